// These tests run the real server beside an empty database, on a simulated network and clock.
import json
import random
import sim
import sql
import server/db
import server/scenarios { kill, start, wait }
import server/test_db
import /src/helpers/by_hand { saved_rows }
import /src/helpers/desk { Desk, add_book, admin, post_book, with_desk }
import /src/helpers/notation { audio_in_austria, french, open, rights, shown, sole, sole_at }
import /src/helpers/replies {
  changed_by, expect_conflict, expect_exists, expect_refused, statuses_of, terms_listed,
}
import /src/helpers/small_book { SmallBook, Steps, codes_of_right, rights_and_terms, small_book }
import ./codes { Rights }
import ./database
import ./model {
  Area, Contract, Deal, Model, Pick, Step, When, dated_start, nested_start, terms_of,
}
import ./register { Terms }
import ./scopes { Right }

with main

// ## Accounts and books

test "books that were saved before duplicates were refused go on working, and count" {
  inserts: List<Sql> = [
    """
      insert into book (title, author)
      values ('Été', 'Zoë Roux'), ('Été', 'Zoë Roux'), (' ', 'Ida Marsh')
      """,
    """
      insert into contract (book_id, reference, licensee, above)
      values (1, 'A', 'Adler', array[]::bigint[]), (2, 'B', 'Biene', array[]::bigint[])
      """,
    """
      insert into grant_record
        (contract_id, exclusive, royalty_percent, conditions, languages, territories, formats)
      select id, true, 8, '', array['de'], array['AT', 'DE'], array['audio'] from contract
      """,
  ]

  with_upgrade(database.before_match_keys, inserts, () => {
    desk = Desk { manager: admin(), agent: admin(), book: 2 }
    listed = desk.agent.get("/books")
    expect listed.int_at("items.size") == 3
    expect [0, 1, 2].map(at => listed.text_at("items.{at}.title")) == ["Été", "Été", " "]

    held: List<Text> = ["sole 8.00: de / AT DE / audio"]
    expect desk.held(1) == held and desk.held(2) == held
    expect desk.take_back(2, "de / AT / audio").status() == 201
    expect desk.held(1) == held and desk.held(2) == ["sole 8.00: de / DE / audio"]
    expect_exists(post_book(desk.manager, "ÉTÉ", "Zoë Roux"), 1)
    expect test_db.rows("select id from book where match_key is null").is_empty()
  })
}

// ## Grants

test "grants are rejoined only if their terms are identical" {
  with_desk(desk => {
    adler = desk.license("Adler", "de / DE / ebook")
    for scope in ["de / AT / audio", "de / AT / ebook", "de / DE / audio"] {
      expect desk.grant(adler, scope).int_at("changed.0.contract") == adler
    }

    expect desk.held(adler) == ["sole 8.00: de / AT DE / ebook audio"]

    _ = desk.grant(adler, "de / CH / ebook audio", Terms { ..sole, royalty_percent: 8.01 })
    _ = desk.grant(adler, "de / LI / ebook audio", Terms { ..sole, conditions: "Unabridged only" })
    _ = desk.grant(adler, "de / LU / ebook audio", open)
    expect desk.held(adler) == [
      "sole 8.00: de / AT DE / ebook audio",
      "sole 8.00: de / LI / ebook audio",
      "sole 8.01: de / CH / ebook audio",
      "open 8.00: de / LU / ebook audio",
    ]
  })
}

test "an exclusive right isn't shared, whichever grant comes first" {
  with_desk(desk => {
    adler = desk.license("Adler", "de / * / *")
    _ = desk.license("Belin", "fr / FR / ebook", open)
    late = desk.contract("Corvo")
    refused = desk.grant(late, "de it / CH / audio", open)
    expect refused.status() == 409 and refused.text_at("code") == "blocked"
    expect refused.text_at("error") == "Contract {adler} holds some of those rights."
    expect desk.grant(late, "fr / * / *").text_at("code") == "blocked"
    expect desk.held(late) == []

    expect desk.grant(late, "fr / * / *", open).status() == 201
    expect desk.grant(late, "fr / BE / audio", open).text_at("code") == "already_held"

    other = Desk { ..copy desk, book: add_book(desk.manager, "Another") }
    expect other.held(other.license("Adler", "* / * / *")) == ["sole 8.00: * / * / *"]
  })
}

test "a sublicense stays inside the contract above it" {
  with_desk(desk => {
    adler = desk.license("Adler", "de / DE / *")
    _ = desk.grant(adler, "de / AT / *", open)
    biene = desk.contract("Biene", under: adler)
    expect desk.grant(biene, "de / DE CH / audio", open).text_at("code") == "beyond_grantor"
    expect desk.grant(biene, "de / DE AT / audio").text_at("code") == "beyond_grantor"
    expect desk.grant(biene, "de / DE AT / audio", open).status() == 201
  })
}

test "a grant with bad rights or terms is refused" {
  with_desk(desk => {
    adler = desk.contract("Adler")
    expect desk.grant(adler, "en / US UK / audio").text_at("field") == "territories[1]"
    expect desk.grant(adler, "en / US / ").text_at("field") == "formats"
    expect desk.grant(99, "en / US / audio").status() == 404
    for terms in [`{"royalty_percent":8}`, `{"exclusive":true,"royalty_percent":100.01}`] {
      body = `{"rights":{"languages":["en"],"territories":["US"],"formats":["audio"]},"terms":`
      expect desk.manager.post("/contracts/{adler}/grants", "{body}{terms}}").status() == 400
    }

    expect desk.held(adler) == []
  })
}

test "when several managers grant one right at once, only one succeeds" {
  with_desk(desk => {
    rivals = ["Adler", "Biene", "Corvo"].map(reference => desk.contract(reference))
    statuses = statuses_of(desk.race(3, at => desk.grant(rivals[at], "de / DE / audio")))

    expect statuses.sorted() == [201, 409, 409]
    expect rivals.count(contract => not desk.held(contract).is_empty()) == 1
  })
}

// ## Returns and resales

test "handing back audio in two countries divides the grant and trims its sublicenses" {
  with_desk(desk => {
    adler = desk.license("Adler", "de / AT CH DE / paperback ebook audio")
    audio = desk.license("Audio", "de / AT CH DE / audio", under: adler)
    alpine = desk.license("Alpine", "de / AT CH / audio", open, under: audio)
    pocket = desk.license("Pocket", "de / AT / paperback", under: adler)
    belin = desk.license("Belin", "fr / CH / audio")

    expect changed_by(desk.take_back(adler, "* / AT CH / audio")) == [adler, audio, alpine]
    kill()
    start([])
    expect desk.held(adler) == ["sole 8.00: de / AT CH DE / paperback ebook + de / DE / audio"]
    expect desk.held(audio) == ["sole 8.00: de / DE / audio"]
    expect desk.held(alpine) == []
    expect desk.held(pocket) == ["sole 8.00: de / AT / paperback"]
    expect desk.held(belin) == ["sole 8.00: fr / CH / audio"]
    expect desk.take_back(adler, "* / AT CH / audio").text_at("code") == "not_held"

    // The pieces rejoin when the rights come back, but the sublicenses stay trimmed.
    expect changed_by(desk.grant(adler, "de / AT CH / audio")) == [adler]
    expect desk.held(adler) == ["sole 8.00: de / AT CH DE / paperback ebook audio"]
  })
}

test "a sublicensee's return goes back to the contract above, and not to the publisher" {
  with_desk(desk => {
    adler = desk.license("Adler", "de / DE / *")
    audio = desk.license("Audio", "de / DE / audio", under: adler)
    expect changed_by(desk.take_back(audio, "* / * / *")) == [audio]
    expect desk.grant(desk.contract("Rival"), "de / DE / audio").text_at("code") == "blocked"
    expect desk.grant(desk.contract("Next", under: adler), "de / DE / audio").status() == 201
  })
}

test "resold rights keep their terms, and rejoin the buyer's" {
  with_desk(desk => {
    adler = desk.license("Adler", "de / AT DE / ebook")
    _ = desk.grant(adler, "de / AT DE / audio", Terms { ..sole, royalty_percent: 25 })
    audio = desk.license("Audio", "de / AT DE / audio", under: adler)
    biene = desk.license("Biene", "de / CH / ebook")

    expect changed_by(desk.resell(adler, biene, "* / AT / *")) == [adler, audio, biene]
    expect desk.held(adler) == ["sole 8.00: de / DE / ebook", "sole 25.00: de / DE / audio"]
    expect desk.held(audio) == ["sole 8.00: de / DE / audio"]
    expect desk.held(biene) == ["sole 8.00: de / AT CH / ebook", "sole 25.00: de / AT / audio"]

    other = Desk { ..copy desk, book: add_book(desk.manager, "Another") }
    expect desk.resell(adler, other.contract("Corvo"), "* / * / *").text_at("field") == "buyer"
    expect desk.resell(adler, audio, "* / * / *").text_at("code") == "not_side_by_side"
    expect desk.resell(adler, biene, "* / AT / *").text_at("code") == "not_held"
  })
}

test "a sublicense that races with a return never outlasts it" {
  with_desk(desk => {
    adler = desk.license("Adler", "de / AT CH DE / audio")
    audio = desk.contract("Audio", under: adler)
    statuses = statuses_of(desk.race(3, at => match at {
      0 => desk.grant(audio, "de / AT DE / audio")
      1 => desk.take_back(adler, "de / AT / audio")
      else => desk.take_back(adler, "de / CH / audio")
    }))

    expect statuses[0] is 201 | 409 and statuses[1..] == [201, 201]
    left: List<Text> = ["sole 8.00: de / DE / audio"]
    expect desk.held(adler) == left
    expect desk.held(audio) == if statuses[0] == 201 { left } else { [] }
  })
}

test "when one right is resold to two buyers at once, only one gets it" {
  with_desk(desk => {
    adler = desk.license("Adler", "de / AT DE / audio")
    buyers = [desk.contract("Biene"), desk.contract("Corvo")]
    replies = desk.race(2, at => desk.resell(adler, buyers[at], "de / AT / audio"))

    (winner, loser) = if replies[0].status() == 201 { (0, 1) } else { (1, 0) }
    expect replies[winner].status() == 201 and replies[loser].text_at("code") == "not_held"
    expect desk.held(buyers[winner]) == ["sole 8.00: de / AT / audio"]
    expect desk.held(buyers[loser]) == []
    expect desk.held(adler) == ["sole 8.00: de / DE / audio"]
  })
}

test "a resale is saved whole or not at all, and a retry completes it, whatever fails" {
  set_time_limit(5m)
  with_desk(desk => {
    (adler, biene) = (desk.license("Adler", "de / AT DE / audio"), desk.contract("Biene"))
    audio = desk.license("Audio", "de / AT / audio", under: adler)
    keyed = Desk { ..copy desk, manager: desk.manager.with_header("idempotency-key", "k") }
    first = simulate(() => keyed.resell(adler, biene, "de / AT / audio"))

    // A write goes on after its client is cut off, and mustn't commit between the three reads
    // below.
    wait(1m)
    found = [adler, audio, biene].map(contract => desk.held(contract).join(""))
    before: List<Text> = ["sole 8.00: de / AT DE / audio", "sole 8.00: de / AT / audio", ""]
    after: List<Text> = ["sole 8.00: de / DE / audio", "", "sole 8.00: de / AT / audio"]
    expect found == after or (found == before and first.end is not :status(201))

    expect changed_by(keyed.resell(adler, biene, "de / AT / audio")) == [adler, biene, audio]
    expect [adler, audio, biene].map(contract => desk.held(contract).join("")) == after
    expect desk.manager.get("/books/{desk.book}/history").int_at("items.size") == 3
  })
}

test "the history has one entry for each change, and none for a refusal" {
  with_desk(desk => {
    (adler, biene) = (desk.license("Adler", "de / AT CH DE / *"), desk.contract("Biene"))
    audio = desk.license("Audio", "de / AT DE / audio", under: adler)
    _ = desk.take_back(adler, "* / CH AT / audio")
    expect desk.take_back(biene, "* / * / *").status() == 409
    _ = desk.resell(adler, biene, "de / CH / *")

    listed = desk.manager.get("/books/{desk.book}/history")
    expect listed.int_at("items.size") == 4
    kinds = [0, 1, 2, 3].map(at => listed.text_at("items.{at}.kind"))
    expect kinds == ["grant", "grant", "return", "resale"]
    expect json.decode<Terms>(listed.json_at("items.0.terms")) == sole
    expect json.decode<Rights>(listed.json_at("items.2.rights")) == rights("* / AT CH / audio")
    expect listed.json_at("items.2.changed") == json.encode([adler, audio])
    expect listed.int_at("items.2.account_id") == 2 and listed.int_at("items.3.buyer") == biene

    other = add_book(desk.manager, "Another")
    expect desk.manager.get("/books/{other}/history").int_at("items.size") == 0
  })
}

// ## Agents' questions

test "a stored record that can't be read is an error, and never shows its rights as free" {
  with_desk(desk => {
    _ = desk.license("Adler", "en / GB / audio")
    with db.Pool = db.new_pool(), db.Db = test_db.of_scene() {
      _ = db.execute("update grant_record set territories = array['UK']")
    }

    expect desk.agent.get("/books/{desk.book}/free").status() == 500
    expect desk.grant(desk.contract("Biene"), "en / GB / audio").status() == 500
  })
}

// A trigger stands in for a slip in saving. None of these breaks a rule that the database checks.
test "a change that doesn't read back as it was saved is undone" {
  slip = each(["lose", "widen", "reprice"])
  with_desk(desk => {
    adler = desk.license("Adler", "de / AT DE / audio")
    with db.Pool = db.new_pool(), db.Db = test_db.of_scene() {
      _ = db.execute("""
        create function slip() returns trigger language plpgsql as $$
        begin
          case new.conditions
            when 'lose' then return null;
            when 'widen' then new.territories := new.territories || array['LU'];
            when 'reprice' then new.royalty_percent := 9;
            else null;
          end case;
          return new;
        end $$
        """)
      _ = db.execute(
        "create trigger a_slip before insert on grant_record for each row execute function slip()"
      )
    }

    expect desk.grant(adler, "de / CH / audio", Terms { ..sole, conditions: slip }).status() == 500
    expect desk.held(adler) == ["sole 8.00: de / AT DE / audio"]
    expect desk.manager.get("/books/{desk.book}/history").int_at("items.size") == 1
    expect desk.grant(adler, "de / CH / audio").status() == 201
  })
}

test "records that were saved before the database had rules are covered by them" {
  inserts: List<Sql> = [
    "insert into book (title, author) values ('The Salt Road', 'Ida Marsh')",
    "insert into contract (book_id, reference, licensee, above) values (1, 'A', 'Adler', array[]::bigint[])",
    """
      insert into grant_record
        (contract_id, exclusive, royalty_percent, conditions, languages, territories, formats)
      values (1, true, 8, '', array['de'], array['AT', 'DE'], array['audio'])
      """,
  ]

  with_upgrade(database.before_rules, inserts, () => {
    desk = Desk { manager: admin(), agent: admin(), book: 1 }

    // The database would refuse this if it didn't see the old record.
    audio = desk.license("Audio", "de / AT / audio", under: 1)
    expect changed_by(desk.take_back(1, "de / AT / audio")) == [1, audio]
    expect desk.held(1) == ["sole 8.00: de / DE / audio"]
  })
}

// ## Dates

const one_old_grant: List<Sql> = [
  "insert into book (title, author) values ('The Salt Road', 'Ida Marsh')",
  "insert into contract (book_id, reference, licensee, above) values (1, 'A', 'Adler', array[]::bigint[])",
  """
    insert into grant_record
      (contract_id, exclusive, royalty_percent, conditions, languages, territories, formats)
    values (1, true, 8, '', array['de'], array['DE'], array['audio'])
    """,
  """
    insert into history (book_id, account_id, kind, contract, rights, changed)
    values (1, 1, 'grant', 1, jsonb_build_object(
      'languages', array['de'], 'territories', array['DE'], 'formats', array['audio']), array[1])
    """,
]

test "rights that were saved before there were dates have no start and no end" {
  with_upgrade(database.before_dates, one_old_grant, () => {
    desk = Desk { manager: admin(), agent: admin(), book: 1 }
    undated = `{"languages":["de"],"territories":["DE"],"formats":["audio"]}`
    expect desk.manager.get("/contracts/1/grants").json_at("grants.0.records") == "[{undated}]"
    expect desk.manager.get("/books/1/history").json_at("items.0.rights") == undated

    expect desk.take_back(1, "de / DE / audio @ 2030-01-01..").status() == 201
    expect desk.held(1) == ["sole 8.00: de / DE / audio @ ..2029-12-31"]
    expect desk.take_back(1, "de / DE / audio").status() == 201
    expect desk.held(1) == [] and desk.expiries("") == []
  })
}

// Replaces some contracts' records as a copy of the server from before dates does, which names no
// days. Returns whether that was saved.
fn save_without_days(contracts: [Int], records: [(Int, Terms, Rights)]) -> Bool {
  with db.Pool = db.new_pool(), db.Db = test_db.of_scene() {
    db.transaction(tx => {
      tx.execute("delete from grant_record where contract_id = any({contracts})")
      for (contract, terms, listed) in records {
        tx.execute("""
          insert into grant_record
            (contract_id, exclusive, royalty_percent, conditions, languages, territories, formats)
          values ({contract}, {terms.exclusive}, {terms.royalty_percent}, {terms.conditions},
            {listed.languages}::text[], {listed.territories}::text[], {listed.formats}::text[])
          """)
      }
    }) catch _ {
      return false
    }
  }

  true
}

test "a return through a copy from before dates doesn't make the rest of a license perpetual" {
  with_upgrade(database.before_dates, () => {
    desk = Desk { manager: admin(), agent: admin(), book: add_book(admin()) }
    adler = desk.license("Adler", "de / DE / ebook audio @ 2027-01-01..2030-12-31")
    before = saved_rows()
    expect not save_without_days([adler], [(adler, sole, rights("de / DE / ebook"))])
    expect saved_rows() == before
  })
}

// ## Amendments

// Adler has German, and Lauscher has some of its audio.
fn Desk.audio_sublicense(self) -> (Int, Int) {
  adler = @license("Adler", "de / AT DE / ebook audio @ 2027-01-01..2033-12-31")
  (adler, @license("Lauscher", "de / DE / audio @ 2028-01-01..2032-12-31", sole_at(20), adler))
}

test "amendments divide and rejoin a contract's records, and leave its sublicense and expiries alone" {
  with_desk(desk => {
    (adler, lauscher) = desk.audio_sublicense()
    (adlers, lauschers) = (desk.grants_body(adler), desk.grants_body(lauscher))

    amended = desk.amend(adler, "de / * / audio", sole_at(12))
    expect amended.status() == 201 and changed_by(amended) == [adler]
    expect amended.json_at("changed.0") == desk.grants_body(adler)
    expect desk.held(adler) == [
      "sole 8.00: de / AT DE / ebook @ 2027-01-01..2033-12-31",
      "sole 12.00: de / AT DE / audio @ 2027-01-01..2033-12-31",
    ]
    expect desk.grants_body(lauscher) == lauschers

    listed = desk.history()
    expect listed.int_at("items.size") == 3 and listed.text_at("items.2.kind") == "amendment"
    expect listed.int_at("items.2.contract") == adler
    expect listed.json_at("items.2.rights")
      == `{"languages":["de"],"territories":["*"],"formats":["audio"]}`
    expect json.decode<Terms>(listed.json_at("items.2.terms")) == sole_at(12)

    expect desk.amend(adler, "* / * / * @ 2031-01-01..", sole_at(10)).status() == 201
    expect desk.held(adler) == [
      "sole 8.00: de / AT DE / ebook @ 2027-01-01..2030-12-31",
      "sole 12.00: de / AT DE / audio @ 2027-01-01..2030-12-31",
      "sole 10.00: de / AT DE / ebook audio @ 2031-01-01..2033-12-31",
    ]
    expect desk.expiries("")
      == ["2032-12-31 Lauscher: de / DE / audio", "2033-12-31 Adler: de / AT DE / ebook audio"]

    expect changed_by(desk.amend(adler, "* / * / *", sole)) == [adler]
    expect desk.grants_body(adler) == adlers and desk.grants_body(lauscher) == lauschers

    again = desk.amend(adler, "* / * / *", sole)
    expect again.status() == 201 and changed_by(again) == []
    expect desk.history().int_at("items.size") == 6
  })
}

test "an amendment needs a manager, a contract that holds some of the rights, and valid terms" {
  with_desk(desk => {
    (adler, _) = desk.audio_sublicense()
    before = saved_rows()
    expect_conflict(desk.amend(adler, "fr / FR / ebook", sole), "not_held")
    expect_conflict(desk.amend(adler, "de / DE / ebook @ 2034-01-01..", sole), "not_held")
    for terms in ["", `,"terms":{"exclusive":true,"royalty_percent":101}`] {
      body = "\{{audio_in_austria}{terms}}"
      expect desk.manager.post("/contracts/{adler}/amendments", body).status() == 400
    }

    expect_refused(desk.amend(adler, "de / UK / audio", sole), "territories[0]")
    expect_refused(desk.amend(adler, "* / * / * @ 2030-01-02..2030-01-01", sole), "until")
    as_agent = Desk { ..copy desk, manager: desk.agent }
    expect as_agent.amend(adler, "* / * / *", sole_at(12)).status() == 403
    expect desk.amend(99, "* / * / *", sole).status() == 404
    expect saved_rows() == before
  })
}

test "new terms replace the old ones whole, and a right that's no longer exclusive can be shared" {
  with_desk(desk => {
    unabridged = Terms { ..sole, conditions: "Unabridged" }
    roux = desk.license("Roux", "fr / FR / ebook", unabridged)
    named = json.encode(rights(french(["2030-01-01.."])))
    body = "\{\"rights\":{named},\"terms\":\{\"exclusive\":false,\"royalty_percent\":5}}"
    amended = desk.manager.post("/contracts/{roux}/amendments", body)
    expect desk.held(roux)
      == ["sole 8.00: {french(["..2029-12-31"])}", "open 5.00: {french(["2030-01-01.."])}"]
    expect amended.text_at("changed.0.grants.0.terms.conditions") == "Unabridged"
    expect amended.text_at("changed.0.grants.1.terms.conditions") == ""

    free = desk.free("languages=fr&territories=FR&formats=ebook&exclusive=false")
    expect free == french(["2030-01-01.."])
    expect desk.grant(desk.contract("Blanc"), free, open).status() == 201
  })
}

test "an amendment can't make a right exclusive that's shared, or isn't exclusive above" {
  with_desk(desk => {
    roux = desk.license("Roux", "fr / BE FR / ebook", open)
    petit = desk.license("Petit", "fr / BE FR / ebook", open, under: roux)
    blanc = desk.license("Blanc", "fr / CH FR / ebook @ 2030-01-01..", open)
    before = saved_rows()
    refused = desk.amend(roux, "* / * / * @ ..2030-01-01", sole)
    expect_conflict(refused, "blocked")
    expect refused.text_at("error") == "Contract {blanc} holds some of those rights."
    expect_conflict(desk.amend(petit, "fr / BE / ebook", sole), "beyond_grantor")
    expect saved_rows() == before

    // Its own sublicense doesn't block it, and nor does a right that it names but doesn't hold.
    expect changed_by(desk.amend(roux, "* / * / * @ ..2029-12-31", sole)) == [roux]
    expect changed_by(desk.amend(roux, "fr / BE CH / ebook", sole)) == [roux]
    expect changed_by(desk.amend(petit, "fr / BE / ebook", sole)) == [petit]
  })
}

test "a right stays exclusive while a sublicense has it exclusively" {
  with_desk(desk => {
    (adler, lauscher) = desk.audio_sublicense()
    before = saved_rows()
    refused = desk.amend(adler, "* / * / * @ 2032-12-31..", open)
    expect_conflict(refused, "blocked")
    expect refused.text_at("error")
      == "Contract {lauscher} has an exclusive sublicense of some of those rights."
    expect saved_rows() == before

    expect changed_by(desk.amend(adler, "* / * / * @ 2033-01-01..", open)) == [adler]
    expect changed_by(desk.amend(lauscher, "* / * / *", open)) == [lauscher]
    expect changed_by(desk.amend(adler, "* / * / *", open)) == [adler]
  })
}

test "an amendment is saved whole or not at all, and a retry completes it, whatever fails" {
  set_time_limit(5m)
  with_desk(desk => {
    adler = desk.license("Adler", "de / AT DE / audio")
    keyed = Desk { ..copy desk, manager: desk.manager.with_header("idempotency-key", "k") }
    first = simulate(() => keyed.amend(adler, "de / AT / audio", sole_at(12)))

    found = desk.held(adler)
    after: List<Text> = ["sole 8.00: de / DE / audio", "sole 12.00: de / AT / audio"]
    expect found == after
      or (found == ["sole 8.00: de / AT DE / audio"] and first.end is not :status(201))

    wait(1m)  // A write goes on after its client is cut off.
    expect changed_by(keyed.amend(adler, "de / AT / audio", sole_at(12))) == [adler]
    expect desk.held(adler) == after and desk.history().int_at("items.size") == 2
  })
}

test "rights that were saved before there were amendments can be amended, once for each key" {
  with_upgrade(database.before_clearing_admin_token, one_old_grant, () => {
    desk = Desk { manager: admin().with_header("idempotency-key", "k"), agent: admin(), book: 1 }
    listed = desk.history()
    expect listed.int_at("items.size") == 1 and listed.text_at("items.0.kind") == "grant"

    first = desk.amend(1, "de / DE / audio", sole_at(9))
    second = desk.amend(1, "de / DE / audio", sole_at(9))
    expect first.status() == 201 and second.status() == 201
    expect changed_by(first) == [1] and second.body == first.body
    expect desk.held(1) == ["sole 9.00: de / DE / audio"]
    expect desk.history().int_at("items.size") == 2
    expect desk.history().json_at("items.0") == listed.json_at("items.0")
  })
}

// ## The order of a contract's terms

test "undoing a correction leaves a contract's grants reading as they did" {
  with_desk(desk => {
    (early, late) = ("de / DE / ebook @ ..2029-12-31", "de / DE / ebook @ 2030-01-01..")
    adler = desk.license("Adler", late, sole_at(12))
    expect desk.grant(adler, early).status() == 201
    expect desk.held(adler) == ["sole 8.00: {early}", "sole 12.00: {late}"]
    before = desk.grants_body(adler)

    amended = desk.amend(adler, early, sole_at(15))
    expect amended.json_at("changed.0") == desk.grants_body(adler)
    expect desk.held(adler) == ["sole 15.00: {early}", "sole 12.00: {late}"]
    expect desk.amend(adler, early, sole).json_at("changed.0") == before
    expect desk.grants_body(adler) == before
  })
}

const five_grants: List<(Text, Terms)> = [
  ("de / DE / large_print @ 2030-01-01..", sole_at(2)),
  ("de / DE / hardcover", Terms { ..open, royalty_percent: 5 }),
  ("de / DE / ebook", sole_at(10)),
  ("de / DE / audio", Terms { ..sole, conditions: "Unabridged" }),
  ("de / DE / paperback", sole),
]

const five_in_order: List<Text> = [
  "sole 8.00: de / DE / paperback",
  "sole 8.00: de / DE / audio",
  "sole 10.00: de / DE / ebook",
  "open 5.00: de / DE / hardcover",
  "sole 2.00: de / DE / large_print @ 2030-01-01..",
]

test "sets of terms are listed by first day, exclusivity, royalty and conditions" (seed: u64) {
  with_desk(desk => {
    var grants = copy five_grants, rng = random.new(seed)
    rng.shuffle(edit grants)
    adler = desk.contract("Adler")
    for (scope, terms) in grants { expect desk.grant(adler, scope, terms).status() == 201 }
    expect desk.held(adler) == five_in_order
  })
}

test "sets of terms that differ only in their conditions are listed by code point" {
  with_desk(desk => {
    in_order: List<Text> = ["", "10", "9", "Z", "a", "a ", "é", "\u{ff5e}", "\u{1f4d6}"]
    adler = desk.contract("Adler")
    for at, conditions in in_order.reversed() {
      scope = "de / {codes.all().territories[at]} / audio"
      expect desk.grant(adler, scope, Terms { ..sole, conditions }).status() == 201
    }

    listed = terms_listed(json.parse(desk.grants_body(adler)).root())
    expect listed.map(terms => Text(terms.conditions)) == in_order
  })
}

test "sets of terms that were saved before they had an order are listed in it" {
  records: Sql = """
    insert into grant_record (contract_id, exclusive, royalty_percent, conditions,
      languages, territories, formats, first_day)
    select 1, exclusive, royalty, conditions, array['de'], array['DE'], array[format], day::date
    from (values (true, 2, '', 'large_print', '2030-01-01'), (false, 5, '', 'hardcover', '1900-01-01'),
      (true, 10, '', 'ebook', '1900-01-01'), (true, 8, 'Unabridged', 'audio', '1900-01-01'),
      (true, 8, '', 'paperback', '1900-01-01')) saved (exclusive, royalty, conditions, format, day)
    """

  with_upgrade(database.before_clearing_admin_token, one_old_grant[..2] + [records], () => {
    expect Desk { manager: admin(), agent: admin(), book: 1 }.held(1) == five_in_order
  })
}

// ## The server against a plain list

test "the routes and the database agree with a plain list of rights" (
  is_nested: Bool,
  steps: Steps,
) {
  set_time_limit(2m)
  with_desk(desk => {
    (book, bystander) = (small_book(desk), small_book(desk, "A Bystander"))
    untouched = bystander.begin_with(nested_start)
    var plain = book.begin_with(if is_nested { nested_start } else { [] })
    var entries = book.history_size()
    for step in steps {
      before = copy plain
      reply = book.send(step)
      if plain.apply(step) {
        expect reply.status() == 201
        entries += 1
        changed = model.changed_between(before, plain)
        expect changed_by(reply) == changed.map(contract => book.ids[contract])
        expect json.parse(reply.body).at("changed").items().map(item => rights_and_terms(item))
          == changed.map(contract => plain.held_by(contract))
      } else {
        expect reply.status() == 409
      }

      expect book.holdings() == plain.holdings()
    }

    expect book.history_size() == entries
    expect bystander.holdings() == untouched.holdings()
  })
}

// Gives a new book's contract the same rights, one at a time and in a drawn order. Returns its
// grants.
fn Desk.twin_grants(self, title: Str, entries: [model.Entry], is_by_hand: Bool) -> Text {
  twin = Desk { ..copy self, book: add_book(@manager, title) }.contract("Twin")
  var left = copy entries
  while not left.is_empty() {
    entry = left.swap_remove(Sim.below(left.size))
    (from, until) = model.calendar[entry.right.day]
    (one, terms) = (Rights { ..codes_of_right(entry.right), from, until }, terms_of(entry.deal))
    if not is_by_hand {
      expect @grant(twin, shown([one]), terms).status() == 201
      continue
    }

    with db.Pool = db.new_pool(), db.Db = test_db.of_scene() {
      _ = db.execute("""
        insert into grant_record (contract_id, exclusive, royalty_percent, conditions,
          languages, territories, formats, first_day, last_day)
        values ({twin}, {terms.exclusive}, {terms.royalty_percent}, {terms.conditions},
          {one.languages}::text[], {one.territories}::text[], {one.formats}::text[],
          {from else "1900-01-01"}::text::date, {until else "9999-12-31"}::text::date)
        """)
    }
  }

  @manager.get("/contracts/{twin}/grants").json_at("grants")
}

test "contracts with the same rights and terms read the same, whatever their history" (
  steps: Steps,
) {
  set_time_limit(2m)
  with_desk(desk => {
    book = small_book(desk)
    var plain = book.begin_with(nested_start + dated_start)
    amendments = Deal.all.map(deal => {
      Step.amend(:a, deal, Area { formats: sim.one_of(Pick.all), when: sim.one_of(When.all) })
    })

    for step in steps + amendments {
      before = copy plain
      reply = book.send(step)
      if not plain.apply(step) { continue }
      expect json.parse(reply.body).at("changed").items().map(item => terms_listed(item))
        == model.changed_between(before, plain).map(contract => plain.terms_in_order(contract))
    }

    grants = desk.manager.get("/contracts/{book.ids[:a]}/grants")
    expect terms_listed(json.parse(grants.body).root()) == plain.terms_in_order(:a)
    held = plain.entries.filter(entry => entry.contract == :a)
    expect desk.twin_grants("Granted", held, is_by_hand: false) == grants.json_at("grants")
    expect desk.twin_grants("Edited", held, is_by_hand: true) == grants.json_at("grants")
  })
}

// Makes a change as a copy from before dates does, and returns whether it was saved. That copy
// reads each record as being for every day, so one day stands for them all.
fn SmallBook.send_without_days(self, plain: Model, step: Step) -> Bool {
  undated = plain.entries.map(it => model.Entry { ..it, right: Right { ..it.right, day: 0 } })
  seen = Model { entries: Set.of(undated).keys() }
  var left = copy seen
  if not left.apply(step) { return false }

  changed = model.changed_between(seen, left)
  var records = List<(Int, Terms, Rights)>()
  for (contract, deal), held in left.entries.group_by(it => (it.contract, it.deal)) {
    if not changed.has(contract) { continue }
    for record in scopes.tidy(held.map(it => codes_of_right(it.right).scope())) {
      records.push((@ids[contract], terms_of(deal), codes.spell(record)))
    }
  }

  save_without_days(changed.map(it => @ids[it]), records)
}

test "a change through a copy from before dates is right, or saves nothing" (steps: Steps) {
  set_time_limit(2m)
  with_desk(desk => {
    book = small_book(desk)
    var plain = book.begin_with(nested_start + dated_start)
    for step in steps {
      expect (book.send(step).status() == 201) == plain.apply(step)
    }

    for contract in Contract.all.reversed() {
      area = Area { languages: sim.one_of(Pick.all), territories: sim.one_of(Pick.all) }
      for step in [
        Step.take_back(contract, Area { ..area, formats: :first }),
        :resell(contract, sim.one_of(Contract.all), area),
        :grant(contract, :open, area),
        :take_back(contract, area),
      ] {
        if book.send_without_days(plain, step) { expect plain.apply(step) }
      }

      expect book.holdings() == plain.holdings()
    }
  })
}

const first_language = Area { languages: :first }
const first_corner = Area { languages: :first, territories: :first }

// Each of these touches rights that `a` is reselling to `b`.
const rivals_of_resale: List<Step> = [
  :take_back(:a, first_corner),
  :take_back(:a1, first_corner),
  :take_back(:b, first_corner),
  :grant(:a2, :sole, Area { languages: :first, formats: :second }),
  :grant(:b1, :sole, first_corner),
  :resell(:a, :b, first_corner),
  :resell(:b, :a, first_corner),
  :resell(:a1, :a2, first_corner),
  :take_back(:a, Area { ..first_corner, when: :from_2 }),
  :resell(:b, :a, Area { ..first_corner, when: :on_1 }),
  :amend(:a, :sole_and_dear, first_corner),
]

// Makes the changes in `start_with`, and then sends two more at once.
fn expect_one_comes_first(start_with: [Step], steps: [Step]) {
  with_desk(desk => {
    book = small_book(desk)
    begun = book.begin_with(start_with)
    statuses = statuses_of(desk.race(2, at => book.send(steps[at])))

    outcomes = [[0, 1], [1, 0]].map(order => {
      var plain = copy begun, expected: List<Int> = [0, 0]
      for at in order {
        expected[at] = if plain.apply(steps[at]) { 201 } else { 409 }
      }

      (expected, plain.holdings())
    })

    expect outcomes.has((statuses, book.holdings()))
    expect book.history_size() == start_with.size + statuses.count(status => status == 201)
  })
}

test "a resale that races with another change ends as if one of them came first" {
  set_time_limit(5m)
  expect_one_comes_first(nested_start[..3], [
    Step.resell(:a, :b, first_language),
    each(rivals_of_resale),
  ])
}

const unshared = Area { languages: :second }
const not_sublicensed = Area { languages: :first, formats: :second }

// Either of a pair would be accepted alone.
const amendment_races: List<(Step, Step)> = [
  (:amend(:a, :sole, unshared), :grant(:b, :open, unshared)),
  (:amend(:a, :open, not_sublicensed), :grant(:a2, :sole, not_sublicensed)),
  (:amend(:a1, :open, Area {}), :amend(:a1x, :sole, Area {})),
  (:amend(:a, :sole_and_dear, first_language), :amend(:a, :sole_unabridged, first_corner)),
  (:amend(:a1, :sole, Area {}), :take_back(:a, first_corner)),
]

test "an amendment that races with another change ends as if one of them came first" {
  set_time_limit(5m)
  (amendment, rival) = each(amendment_races)
  expect_one_comes_first(nested_start[..4], [amendment, rival])
}
