// These tests run the real server beside an empty database, on a simulated network and clock.
import json
import random
import sim
import sql
import server/db
import server/scenarios { Reply, anonymous, kill, start, wait }
import server/test_db
import /src/helpers/by_hand { saved_rows }
import /src/helpers/desk { Desk, add_book, add_user, admin, post_book, with_desk }
import /src/helpers/notation { audio_in_austria, french, open, rights, shown, sole, sole_at }
import /src/helpers/replies {
  PageSize, changed_by, expect_conflict, expect_exists, expect_refused, expect_unknown, records_at,
  statuses_of, terms_listed,
}
import ./codes { Rights }
import ./database
import ./model {
  Area, Contract, Deal, Model, Pick, Step, When, dated_start, nested_start, parent_of, small_world,
  terms_of,
}
import ./register { Terms }
import ./scopes { Right }
import ./spans { Day }

with main

// ## Accounts and books

test "books that were saved before duplicates were refused go on working, and count" {
  inserts: List<Sql> = [
    """
      insert into book (title, author)
      values ('Été', 'Zoë Roux'), ('Été', 'Zoë Roux'), (' ', 'Ida Marsh')
      """,
    """
      insert into contract (book_id, reference, licensee, above)
      values (1, 'A', 'Adler', array[]::bigint[]), (2, 'B', 'Biene', array[]::bigint[])
      """,
    """
      insert into grant_record
        (contract_id, exclusive, royalty_percent, conditions, languages, territories, formats)
      select id, true, 8, '', array['de'], array['AT', 'DE'], array['audio'] from contract
      """,
  ]

  with_upgrade(database.before_match_keys, inserts, () => {
    desk = Desk { manager: admin(), agent: admin(), book: 2 }
    listed = desk.agent.get("/books")
    expect listed.int_at("items.size") == 3
    expect [0, 1, 2].map(at => listed.text_at("items.{at}.title")) == ["Été", "Été", " "]

    held: List<Text> = ["sole 8.00: de / AT DE / audio"]
    expect desk.held(1) == held and desk.held(2) == held
    expect desk.take_back(2, "de / AT / audio").status() == 201
    expect desk.held(1) == held and desk.held(2) == ["sole 8.00: de / DE / audio"]
    expect_exists(post_book(desk.manager, "ÉTÉ", "Zoë Roux"), 1)
    expect test_db.rows("select id from book where match_key is null").is_empty()
  })
}

// ## The search

test "agents can list the codes" {
  with_server(() => {
    expect add_user("abe", "agent").get("/codes").text_at("territories.0") == "AD"
  })
}

// ## Grants

test "grants are rejoined only if their terms are identical" {
  with_desk(desk => {
    adler = desk.license("Adler", "de / DE / ebook")
    for scope in ["de / AT / audio", "de / AT / ebook", "de / DE / audio"] {
      expect desk.grant(adler, scope).int_at("changed.0.contract") == adler
    }

    expect desk.held(adler) == ["sole 8.00: de / AT DE / ebook audio"]

    _ = desk.grant(adler, "de / CH / ebook audio", Terms { ..sole, royalty_percent: 8.01 })
    _ = desk.grant(adler, "de / LI / ebook audio", Terms { ..sole, conditions: "Unabridged only" })
    _ = desk.grant(adler, "de / LU / ebook audio", open)
    expect desk.held(adler) == [
      "sole 8.00: de / AT DE / ebook audio",
      "sole 8.00: de / LI / ebook audio",
      "sole 8.01: de / CH / ebook audio",
      "open 8.00: de / LU / ebook audio",
    ]
  })
}

test "an exclusive right isn't shared, whichever grant comes first" {
  with_desk(desk => {
    adler = desk.license("Adler", "de / * / *")
    _ = desk.license("Belin", "fr / FR / ebook", open)
    late = desk.contract("Corvo")
    refused = desk.grant(late, "de it / CH / audio", open)
    expect refused.status() == 409 and refused.text_at("code") == "blocked"
    expect refused.text_at("error") == "Contract {adler} holds some of those rights."
    expect desk.grant(late, "fr / * / *").text_at("code") == "blocked"
    expect desk.held(late) == []

    expect desk.grant(late, "fr / * / *", open).status() == 201
    expect desk.grant(late, "fr / BE / audio", open).text_at("code") == "already_held"

    other = Desk { ..copy desk, book: add_book(desk.manager, "Another") }
    expect other.held(other.license("Adler", "* / * / *")) == ["sole 8.00: * / * / *"]
  })
}

test "a sublicense stays inside the contract above it" {
  with_desk(desk => {
    adler = desk.license("Adler", "de / DE / *")
    _ = desk.grant(adler, "de / AT / *", open)
    biene = desk.contract("Biene", under: adler)
    expect desk.grant(biene, "de / DE CH / audio", open).text_at("code") == "beyond_grantor"
    expect desk.grant(biene, "de / DE AT / audio").text_at("code") == "beyond_grantor"
    expect desk.grant(biene, "de / DE AT / audio", open).status() == 201
  })
}

test "a grant with bad rights or terms is refused" {
  with_desk(desk => {
    adler = desk.contract("Adler")
    expect desk.grant(adler, "en / US UK / audio").text_at("field") == "territories[1]"
    expect desk.grant(adler, "en / US / ").text_at("field") == "formats"
    expect desk.grant(99, "en / US / audio").status() == 404
    for terms in [`{"royalty_percent":8}`, `{"exclusive":true,"royalty_percent":100.01}`] {
      body = `{"rights":{"languages":["en"],"territories":["US"],"formats":["audio"]},"terms":`
      expect desk.manager.post("/contracts/{adler}/grants", "{body}{terms}}").status() == 400
    }

    expect desk.held(adler) == []
  })
}

test "when several managers grant one right at once, only one succeeds" {
  with_desk(desk => {
    rivals = ["Adler", "Biene", "Corvo"].map(reference => desk.contract(reference))
    statuses = statuses_of(desk.race(3, at => desk.grant(rivals[at], "de / DE / audio")))

    expect statuses.sorted() == [201, 409, 409]
    expect rivals.count(contract => not desk.held(contract).is_empty()) == 1
  })
}

// ## Returns and resales

test "handing back audio in two countries divides the grant and trims its sublicenses" {
  with_desk(desk => {
    adler = desk.license("Adler", "de / AT CH DE / paperback ebook audio")
    audio = desk.license("Audio", "de / AT CH DE / audio", under: adler)
    alpine = desk.license("Alpine", "de / AT CH / audio", open, under: audio)
    pocket = desk.license("Pocket", "de / AT / paperback", under: adler)
    belin = desk.license("Belin", "fr / CH / audio")

    expect changed_by(desk.take_back(adler, "* / AT CH / audio")) == [adler, audio, alpine]
    kill()
    start([])
    expect desk.held(adler) == ["sole 8.00: de / AT CH DE / paperback ebook + de / DE / audio"]
    expect desk.held(audio) == ["sole 8.00: de / DE / audio"]
    expect desk.held(alpine) == []
    expect desk.held(pocket) == ["sole 8.00: de / AT / paperback"]
    expect desk.held(belin) == ["sole 8.00: fr / CH / audio"]
    expect desk.take_back(adler, "* / AT CH / audio").text_at("code") == "not_held"

    // The pieces rejoin when the rights come back, but the sublicenses stay trimmed.
    expect changed_by(desk.grant(adler, "de / AT CH / audio")) == [adler]
    expect desk.held(adler) == ["sole 8.00: de / AT CH DE / paperback ebook audio"]
  })
}

test "a sublicensee's return goes back to the contract above, and not to the publisher" {
  with_desk(desk => {
    adler = desk.license("Adler", "de / DE / *")
    audio = desk.license("Audio", "de / DE / audio", under: adler)
    expect changed_by(desk.take_back(audio, "* / * / *")) == [audio]
    expect desk.grant(desk.contract("Rival"), "de / DE / audio").text_at("code") == "blocked"
    expect desk.grant(desk.contract("Next", under: adler), "de / DE / audio").status() == 201
  })
}

test "resold rights keep their terms, and rejoin the buyer's" {
  with_desk(desk => {
    adler = desk.license("Adler", "de / AT DE / ebook")
    _ = desk.grant(adler, "de / AT DE / audio", Terms { ..sole, royalty_percent: 25 })
    audio = desk.license("Audio", "de / AT DE / audio", under: adler)
    biene = desk.license("Biene", "de / CH / ebook")

    expect changed_by(desk.resell(adler, biene, "* / AT / *")) == [adler, audio, biene]
    expect desk.held(adler) == ["sole 8.00: de / DE / ebook", "sole 25.00: de / DE / audio"]
    expect desk.held(audio) == ["sole 8.00: de / DE / audio"]
    expect desk.held(biene) == ["sole 8.00: de / AT CH / ebook", "sole 25.00: de / AT / audio"]

    other = Desk { ..copy desk, book: add_book(desk.manager, "Another") }
    expect desk.resell(adler, other.contract("Corvo"), "* / * / *").text_at("field") == "buyer"
    expect desk.resell(adler, audio, "* / * / *").text_at("code") == "not_side_by_side"
    expect desk.resell(adler, biene, "* / AT / *").text_at("code") == "not_held"
  })
}

test "a sublicense that races with a return never outlasts it" {
  with_desk(desk => {
    adler = desk.license("Adler", "de / AT CH DE / audio")
    audio = desk.contract("Audio", under: adler)
    statuses = statuses_of(desk.race(3, at => match at {
      0 => desk.grant(audio, "de / AT DE / audio")
      1 => desk.take_back(adler, "de / AT / audio")
      else => desk.take_back(adler, "de / CH / audio")
    }))

    expect statuses[0] is 201 | 409 and statuses[1..] == [201, 201]
    left: List<Text> = ["sole 8.00: de / DE / audio"]
    expect desk.held(adler) == left
    expect desk.held(audio) == if statuses[0] == 201 { left } else { [] }
  })
}

test "when one right is resold to two buyers at once, only one gets it" {
  with_desk(desk => {
    adler = desk.license("Adler", "de / AT DE / audio")
    buyers = [desk.contract("Biene"), desk.contract("Corvo")]
    replies = desk.race(2, at => desk.resell(adler, buyers[at], "de / AT / audio"))

    (winner, loser) = if replies[0].status() == 201 { (0, 1) } else { (1, 0) }
    expect replies[winner].status() == 201 and replies[loser].text_at("code") == "not_held"
    expect desk.held(buyers[winner]) == ["sole 8.00: de / AT / audio"]
    expect desk.held(buyers[loser]) == []
    expect desk.held(adler) == ["sole 8.00: de / DE / audio"]
  })
}

test "a resale is saved whole or not at all, and a retry completes it, whatever fails" {
  set_time_limit(5m)
  with_desk(desk => {
    (adler, biene) = (desk.license("Adler", "de / AT DE / audio"), desk.contract("Biene"))
    audio = desk.license("Audio", "de / AT / audio", under: adler)
    keyed = Desk { ..copy desk, manager: desk.manager.with_header("idempotency-key", "k") }
    first = simulate(() => keyed.resell(adler, biene, "de / AT / audio"))

    // A write goes on after its client is cut off, and mustn't commit between the three reads
    // below.
    wait(1m)
    found = [adler, audio, biene].map(contract => desk.held(contract).join(""))
    before: List<Text> = ["sole 8.00: de / AT DE / audio", "sole 8.00: de / AT / audio", ""]
    after: List<Text> = ["sole 8.00: de / DE / audio", "", "sole 8.00: de / AT / audio"]
    expect found == after or (found == before and first.end is not :status(201))

    expect changed_by(keyed.resell(adler, biene, "de / AT / audio")) == [adler, biene, audio]
    expect [adler, audio, biene].map(contract => desk.held(contract).join("")) == after
    expect desk.manager.get("/books/{desk.book}/history").int_at("items.size") == 3
  })
}

test "the history has one entry for each change, and none for a refusal" {
  with_desk(desk => {
    (adler, biene) = (desk.license("Adler", "de / AT CH DE / *"), desk.contract("Biene"))
    audio = desk.license("Audio", "de / AT DE / audio", under: adler)
    _ = desk.take_back(adler, "* / CH AT / audio")
    expect desk.take_back(biene, "* / * / *").status() == 409
    _ = desk.resell(adler, biene, "de / CH / *")

    listed = desk.manager.get("/books/{desk.book}/history")
    expect listed.int_at("items.size") == 4
    kinds = [0, 1, 2, 3].map(at => listed.text_at("items.{at}.kind"))
    expect kinds == ["grant", "grant", "return", "resale"]
    expect json.decode<Terms>(listed.json_at("items.0.terms")) == sole
    expect json.decode<Rights>(listed.json_at("items.2.rights")) == rights("* / AT CH / audio")
    expect listed.json_at("items.2.changed") == json.encode([adler, audio])
    expect listed.int_at("items.2.account_id") == 2 and listed.int_at("items.3.buyer") == biene

    other = add_book(desk.manager, "Another")
    expect desk.manager.get("/books/{other}/history").int_at("items.size") == 0
  })
}

// ## Agents' questions

test "an agent sees what remains free, from the publisher or from a licensee" {
  with_desk(desk => {
    expect desk.free("") == "* / * / *"

    adler = desk.license("Adler", "de / * / *")
    _ = desk.license("Audio", "de / DE / audio", under: adler)
    _ = desk.license("Belin", "fr / FR / ebook", open)
    expect desk.free("languages=de") == ""

    _ = desk.take_back(adler, "* / AT CH / audio")
    expect desk.free("languages=de") == "de / AT CH / audio"
    expect desk.free("languages=fr&territories=BE,FR&formats=ebook") == "fr / BE / ebook"
    expect desk.free("languages=fr&exclusive=false") == "fr / * / *"
    expect desk.free("under={adler}&territories=AT&territories=DE,LU&formats=audio")
      == "de / LU / audio"
  })
}

test "an agent is told each contract that blocks an offer, and just where" {
  with_desk(desk => {
    adler = desk.license("Adler", "de / DE / *")
    _ = desk.grant(adler, "de / AT / *", Terms { ..sole, royalty_percent: 25 })
    audio = desk.license("Audio", "de / DE / audio", under: adler)
    _ = desk.license("Belin", "fr / CH / *", open)

    verdict = desk.blockers("territories=AT,CH,DE&formats=audio")
    expect verdict.json_at("can_be_granted") == "false" and verdict.int_at("blockers.size") == 3
    expect verdict.text_at("blockers.0.contract.reference") == "Adler"
    expect records_at(verdict, "blockers.0.records") == "de / AT DE / audio"
    expect verdict.int_at("blockers.1.contract.under") == adler
    expect records_at(verdict, "blockers.2.records") == "fr / CH / audio"
    expect not verdict.contains("royalty")

    expect desk.blockers("languages=fr&exclusive=false").json_at("can_be_granted") == "true"

    sublicense = desk.blockers("under={adler}&languages=de&territories=CH,DE&formats=audio")
    expect sublicense.int_at("blockers.size") == 1
    expect sublicense.int_at("blockers.0.contract.id") == audio
    expect records_at(sublicense, "beyond_grantor") == "de / CH / audio"
    expect desk.blockers("under={adler}&languages=it").json_at("can_be_granted") == "false"
  })
}

test "an agent is never offered a sublicense that would make the chain of title too long" {
  with_desk(desk => {
    var last = desk.license("Level 1", "de / DE / audio")
    for level in 2..=20 {
      query = "under={last}&languages=de&territories=DE&formats=audio"
      expect desk.blockers(query).json_at("can_be_granted") == "true"
      last = desk.license("Level {level}", "de / DE / audio", under: last)
    }

    for route in ["free", "blockers"] {
      query = "under={last}&languages=de&territories=DE&formats=audio"
      refused = desk.agent.get("/books/{desk.book}/{route}?{query}")
      expect refused.status() == 409 and refused.text_at("code") == "too_deep"
    }
  })
}

test "a question about an unknown book, code or contract is refused" {
  with_desk(desk => {
    for route in ["free", "blockers"] {
      expect desk.agent.get("/books/99/{route}").status() == 404
      for query in ["territories=UK", "languages=de,", "under=99", "exclusive=maybe"] {
        expect desk.agent.get("/books/{desk.book}/{route}?{query}").status() == 400
      }
    }
  })
}

test "a stored record that can't be read is an error, and never shows its rights as free" {
  with_desk(desk => {
    _ = desk.license("Adler", "en / GB / audio")
    with db.Pool = db.new_pool(), db.Db = test_db.of_scene() {
      _ = db.execute("update grant_record set territories = array['UK']")
    }

    expect desk.agent.get("/books/{desk.book}/free").status() == 500
    expect desk.grant(desk.contract("Biene"), "en / GB / audio").status() == 500
  })
}

// A trigger stands in for a slip in saving. None of these breaks a rule that the database checks.
test "a change that doesn't read back as it was saved is undone" {
  slip = each(["lose", "widen", "reprice"])
  with_desk(desk => {
    adler = desk.license("Adler", "de / AT DE / audio")
    with db.Pool = db.new_pool(), db.Db = test_db.of_scene() {
      _ = db.execute("""
        create function slip() returns trigger language plpgsql as $$
        begin
          case new.conditions
            when 'lose' then return null;
            when 'widen' then new.territories := new.territories || array['LU'];
            when 'reprice' then new.royalty_percent := 9;
            else null;
          end case;
          return new;
        end $$
        """)
      _ = db.execute(
        "create trigger a_slip before insert on grant_record for each row execute function slip()"
      )
    }

    expect desk.grant(adler, "de / CH / audio", Terms { ..sole, conditions: slip }).status() == 500
    expect desk.held(adler) == ["sole 8.00: de / AT DE / audio"]
    expect desk.manager.get("/books/{desk.book}/history").int_at("items.size") == 1
    expect desk.grant(adler, "de / CH / audio").status() == 201
  })
}

test "records that were saved before the database had rules are covered by them" {
  inserts: List<Sql> = [
    "insert into book (title, author) values ('The Salt Road', 'Ida Marsh')",
    "insert into contract (book_id, reference, licensee, above) values (1, 'A', 'Adler', array[]::bigint[])",
    """
      insert into grant_record
        (contract_id, exclusive, royalty_percent, conditions, languages, territories, formats)
      values (1, true, 8, '', array['de'], array['AT', 'DE'], array['audio'])
      """,
  ]

  with_upgrade(database.before_rules, inserts, () => {
    desk = Desk { manager: admin(), agent: admin(), book: 1 }

    // The database would refuse this if it didn't see the old record.
    audio = desk.license("Audio", "de / AT / audio", under: 1)
    expect changed_by(desk.take_back(1, "de / AT / audio")) == [1, audio]
    expect desk.held(1) == ["sole 8.00: de / DE / audio"]
  })
}

// ## Dates

const german_audio: Str = "languages=de&territories=DE&formats=audio"

// Adds Adler, Berg and Lauscher, who is under Adler. Only Adler has rights yet.
fn Desk.german_contracts(self) -> (Int, Int, Int) {
  adler = @license("Adler", "de / AT DE / ebook audio @ 2027-01-01..2033-12-31")
  (adler, @contract("Berg"), @contract("Lauscher", under: adler))
}

test "licenses clash only on days that they share" {
  with_desk(desk => {
    (adler, berg, _) = desk.german_contracts()
    expect_conflict(desk.grant(berg, "de / DE / audio @ 2033-12-31.."), "blocked")
    verdict = desk.blockers("{german_audio}&from=2033-12-31")
    expect verdict.int_at("blockers.size") == 1
      and verdict.int_at("blockers.0.contract.id") == adler
    expect records_at(verdict, "blockers.0.records") == "de / DE / audio @ 2033-12-31..2033-12-31"

    expect desk.grant(berg, "de / DE / audio @ 2034-01-01..2040-12-31").status() == 201
    expect desk.free("{german_audio}&from=2030-01-01") == "de / DE / audio @ 2041-01-01.."
    expect desk.free(german_audio)
      == "de / DE / audio @ ..2026-12-31 + de / DE / audio @ 2041-01-01.."
  })
}

test "a sublicense that runs longer than the contract above is refused, and not shortened" {
  with_desk(desk => {
    (adler, berg, lauscher) = desk.german_contracts()
    expect desk.grant(berg, "de / DE / audio @ 2034-01-01..2040-12-31").status() == 201
    expect_conflict(
      desk.grant(lauscher, "de / AT DE / audio @ 2028-01-01..2034-06-30"),
      "beyond_grantor",
    )

    offer = "languages=de&territories=AT,DE&formats=audio&from=2028-01-01&until=2034-06-30"
    verdict = desk.blockers("{offer}&under={adler}")
    expect records_at(verdict, "beyond_grantor") == "de / AT DE / audio @ 2034-01-01..2034-06-30"
    expect verdict.int_at("blockers.size") == 1 and verdict.int_at("blockers.0.contract.id") == berg
    expect records_at(verdict, "blockers.0.records") == "de / DE / audio @ 2034-01-01..2034-06-30"

    expect_conflict(desk.grant(lauscher, "de / AT DE / audio"), "beyond_grantor")
    expect desk.held(lauscher) == []
    expect desk.grant(lauscher, "de / AT DE / audio @ 2028-01-01..2032-12-31").status() == 201
  })
}

// Berg follows Adler, Lauscher sublicenses the audio, and Adler then hands some of it back.
fn Desk.german_deals(self) -> (Int, Int, Int) {
  (adler, berg, lauscher) = @german_contracts()
  expect @grant(berg, "de / DE / audio @ 2034-01-01..2040-12-31").status() == 201
  expect @grant(lauscher, "de / AT DE / audio @ 2028-01-01..2032-12-31").status() == 201
  expect changed_by(@take_back(adler, "de / AT / audio @ 2030-07-01..")) == [adler, lauscher]
  (adler, berg, lauscher)
}

test "a return moves only the days that it names, and the history shows those" {
  with_desk(desk => {
    (adler, _, lauscher) = desk.german_deals()
    expect desk.held(adler) == [
      "sole 8.00: de / AT DE / ebook @ 2027-01-01..2033-12-31"
        + " + de / DE / audio @ 2027-01-01..2033-12-31 + de / AT / audio @ 2027-01-01..2030-06-30",
    ]
    expect desk.held(lauscher) == [
      "sole 8.00: de / DE / audio @ 2028-01-01..2032-12-31 + de / AT / audio @ 2028-01-01..2030-06-30",
    ]

    expect desk.manager.get("/books/{desk.book}/history").json_at("items.3.rights")
      == `{"languages":["de"],"territories":["AT"],"formats":["audio"],"from":"2030-07-01"}`
    expect_conflict(desk.take_back(adler, "de / AT / audio @ 2030-07-01.."), "not_held")
  })
}

const dearer = Terms { ..sole, royalty_percent: 10 }

// Roux holds one right from 2027 to 2031, and its royalty rises in 2030.
fn Desk.rising_royalty(self) -> Int {
  roux = @license("Roux", french(["2027-01-01..2028-02-28"]))
  expect @grant(roux, french(["2028-03-01..2029-12-31"])).status() == 201
  expect @held(roux)
    == ["sole 8.00: {french(["2027-01-01..2028-02-28", "2028-03-01..2029-12-31"])}"]
  expect @grant(roux, french(["2028-02-29..2028-02-29"])).status() == 201
  expect @held(roux) == ["sole 8.00: {french(["2027-01-01..2029-12-31"])}"]
  expect @grant(roux, french(["2030-01-01..2031-12-31"]), dearer).status() == 201
  roux
}

test "a renewal on the same terms rejoins, and a blocker's runs are joined across its terms" {
  with_desk(desk => {
    roux = desk.rising_royalty()
    expect desk.held(roux) == [
      "sole 8.00: {french(["2027-01-01..2029-12-31"])}",
      "sole 10.00: {french(["2030-01-01..2031-12-31"])}",
    ]

    verdict = desk.blockers("languages=fr&territories=FR&formats=ebook")
    expect verdict.int_at("blockers.size") == 1 and verdict.int_at("blockers.0.contract.id") == roux
    expect records_at(verdict, "blockers.0.records") == french(["2027-01-01..2031-12-31"])
  })
}

// Petit sublicenses from Roux across the rise, and Roux then resells a year that spans it to Blanc.
fn Desk.french_deals(self) -> (Int, Int, Int) {
  roux = @rising_royalty()
  petit = @license("Petit", french(["2028-01-01..2031-12-31"]), under: roux)
  blanc = @contract("Blanc")
  expect @resell(roux, blanc, french(["2029-07-01..2030-06-30"])).status() == 201
  (roux, petit, blanc)
}

test "a buyer gets each day on the terms that it had, and sublicenses lose just those days" {
  with_desk(desk => {
    (roux, petit, blanc) = desk.french_deals()
    expect desk.held(blanc) == [
      "sole 8.00: {french(["2029-07-01..2029-12-31"])}",
      "sole 10.00: {french(["2030-01-01..2030-06-30"])}",
    ]
    expect desk.held(roux) == [
      "sole 8.00: {french(["2027-01-01..2029-06-30"])}",
      "sole 10.00: {french(["2030-07-01..2031-12-31"])}",
    ]
    expect desk.held(petit)
      == ["sole 8.00: {french(["2028-01-01..2029-06-30", "2030-07-01..2031-12-31"])}"]
  })
}

test "of licenses that are granted at once, one is refused only if it shares a day" {
  with_desk(desk => {
    rivals = ["Adler", "Berg", "Corvo"].map(reference => desk.contract(reference))
    runs = ["2027-01-01..2029-12-31", "2029-12-31..2031-12-31", "2032-01-01.."]
    statuses = statuses_of(desk.race(3, at => desk.grant(rivals[at], french([runs[at]]))))
    expect statuses[..2].sorted() == [201, 409] and statuses[2] == 201
    expect rivals.map(it => desk.held(it).is_empty()) == statuses.map(it => it == 409)
  })
}

test "a wrong date is refused by name, and the calendar's ends are the same as no dates" {
  with_desk(desk => {
    adler = desk.contract("Adler")
    for bad in ["2027-02-29", "2027-1-5", "1899-12-31", ""] {
      for field in ["from", "until"] {
        named = `"languages":["de"],"territories":["DE"],"formats":["audio"]`
        body = "\{\"rights\":\{{named},\"{field}\":\"{bad}\"},\"terms\":{json.encode(sole)}}"
        expect_refused(desk.manager.post("/contracts/{adler}/grants", body), field)
        expect_refused(desk.agent.get("/books/{desk.book}/free?{field}={bad}"), field)
      }
    }

    backwards = "de / DE / audio @ 2030-01-02..2030-01-01"
    expect_refused(desk.take_back(adler, backwards), "until")
    expect_refused(desk.resell(adler, desk.contract("Berg"), backwards), "until")
    expect_refused(desk.blockers("from=2030-01-02&until=2030-01-01"), "until")

    endless =
      `{"rights":{"languages":["de"],"territories":["DE"],"formats":["audio"],"until":null}}`
    expect_refused(desk.manager.post("/contracts/{adler}/returns", endless), "rights.until")

    granted = desk.grant(adler, "de / DE / audio @ 1900-01-01..9999-12-31")
    undated = `{"languages":["de"],"territories":["DE"],"formats":["audio"]}`
    expect granted.json_at("changed.0.grants.0.records.0") == undated
    expect desk.expiries("") == [] and desk.expiries("from=9999-12-31") == []
    expect desk.manager.get("/books/{desk.book}/history").json_at("items.0.rights") == undated
  })
}

const one_old_grant: List<Sql> = [
  "insert into book (title, author) values ('The Salt Road', 'Ida Marsh')",
  "insert into contract (book_id, reference, licensee, above) values (1, 'A', 'Adler', array[]::bigint[])",
  """
    insert into grant_record
      (contract_id, exclusive, royalty_percent, conditions, languages, territories, formats)
    values (1, true, 8, '', array['de'], array['DE'], array['audio'])
    """,
  """
    insert into history (book_id, account_id, kind, contract, rights, changed)
    values (1, 1, 'grant', 1, jsonb_build_object(
      'languages', array['de'], 'territories', array['DE'], 'formats', array['audio']), array[1])
    """,
]

test "rights that were saved before there were dates have no start and no end" {
  with_upgrade(database.before_dates, one_old_grant, () => {
    desk = Desk { manager: admin(), agent: admin(), book: 1 }
    undated = `{"languages":["de"],"territories":["DE"],"formats":["audio"]}`
    expect desk.manager.get("/contracts/1/grants").json_at("grants.0.records") == "[{undated}]"
    expect desk.manager.get("/books/1/history").json_at("items.0.rights") == undated

    expect desk.take_back(1, "de / DE / audio @ 2030-01-01..").status() == 201
    expect desk.held(1) == ["sole 8.00: de / DE / audio @ ..2029-12-31"]
    expect desk.take_back(1, "de / DE / audio").status() == 201
    expect desk.held(1) == [] and desk.expiries("") == []
  })
}

// Replaces some contracts' records as a copy of the server from before dates does, which names no
// days. Returns whether that was saved.
fn save_without_days(contracts: [Int], records: [(Int, Terms, Rights)]) -> Bool {
  with db.Pool = db.new_pool(), db.Db = test_db.of_scene() {
    db.transaction(tx => {
      tx.execute("delete from grant_record where contract_id = any({contracts})")
      for (contract, terms, listed) in records {
        tx.execute("""
          insert into grant_record
            (contract_id, exclusive, royalty_percent, conditions, languages, territories, formats)
          values ({contract}, {terms.exclusive}, {terms.royalty_percent}, {terms.conditions},
            {listed.languages}::text[], {listed.territories}::text[], {listed.formats}::text[])
          """)
      }
    }) catch _ {
      return false
    }
  }

  true
}

test "a return through a copy from before dates doesn't make the rest of a license perpetual" {
  with_upgrade(database.before_dates, () => {
    desk = Desk { manager: admin(), agent: admin(), book: add_book(admin()) }
    adler = desk.license("Adler", "de / DE / ebook audio @ 2027-01-01..2030-12-31")
    before = saved_rows()
    expect not save_without_days([adler], [(adler, sole, rights("de / DE / ebook"))])
    expect saved_rows() == before
  })
}

// ## Expiries

test "expiries are listed by day and then by contract, in pages of any size" {
  with_desk(desk => {
    _ = desk.german_deals()
    listed: List<Text> = [
      "2030-06-30 Adler: de / AT / audio",
      "2030-06-30 Lauscher: de / AT / audio",
      "2032-12-31 Lauscher: de / DE / audio",
      "2033-12-31 Adler: de / AT DE / ebook + de / DE / audio",
    ]

    window = "from=2030-06-30&until=2033-12-31"
    expect desk.expiries(window) == listed and desk.expiries("{window}&limit=1") == listed
    expect desk.expiries("") == listed + ["2040-12-31 Berg: de / DE / audio"]
    expect desk.expiries("from=2030-07-01&until=2033-12-30") == listed[2..3]

    first = desk.agent.get("/expiries?limit=1")
    expect first.int_at("items.size") == 1
    expect first.json_at("items.0.book") == desk.agent.get("/books").json_at("items.0")
    expect first.json_at("items.0.contract")
      == desk.agent.get("/books/{desk.book}/contracts").json_at("items.0")
  })
}

test "a renewal or a change of terms isn't an expiry, but what it leaves out is" {
  with_desk(desk => {
    roux = desk.rising_royalty()
    expect desk.expiries("") == ["2031-12-31 Roux: fr / FR / ebook"]

    _ = desk.grant(roux, "fr / BE CH / ebook @ ..2031-12-31", open)
    _ = desk.grant(roux, "fr / BE LU MC / ebook @ 2032-01-01..9999-12-30")
    expect desk.expiries("")
      == ["2031-12-31 Roux: fr / CH FR / ebook", "9999-12-30 Roux: fr / BE LU MC / ebook"]
  })
}

test "the seller in a dated resale has expiries, as do its sublicense and the buyer" {
  with_desk(desk => {
    _ = desk.french_deals()
    ends = [
      "2029-06-30 Roux", "2029-06-30 Petit", "2030-06-30 Blanc", "2031-12-31 Roux",
      "2031-12-31 Petit",
    ]
    expect desk.expiries("") == ends.map(end => "{end}: fr / FR / ebook")
  })
}

test "a request for expiries needs a token, and a query that's right" {
  with_desk(desk => {
    expect anonymous().get("/expiries").status() == 401
    expect_unknown(desk.agent.get("/expiries?form=2030-01-01"), "form")
    expect_refused(desk.agent.get("/expiries?from=2030-01-02&until=2030-01-01"), "until")
    expect desk.agent.get("/expiries?after=2030-01-01").status() == 400
    for field in ["from", "until"] {
      for bad in ["", "2027-02-29", "1899-12-31", "2027-01-01&{field}=2028-01-01"] {
        expect_refused(desk.agent.get("/expiries?{field}={bad}"), field)
      }
    }
  })
}

// ## Amendments

// Adler has German, and Lauscher has some of its audio.
fn Desk.audio_sublicense(self) -> (Int, Int) {
  adler = @license("Adler", "de / AT DE / ebook audio @ 2027-01-01..2033-12-31")
  (adler, @license("Lauscher", "de / DE / audio @ 2028-01-01..2032-12-31", sole_at(20), adler))
}

test "amendments divide and rejoin a contract's records, and leave its sublicense and expiries alone" {
  with_desk(desk => {
    (adler, lauscher) = desk.audio_sublicense()
    (adlers, lauschers) = (desk.grants_body(adler), desk.grants_body(lauscher))

    amended = desk.amend(adler, "de / * / audio", sole_at(12))
    expect amended.status() == 201 and changed_by(amended) == [adler]
    expect amended.json_at("changed.0") == desk.grants_body(adler)
    expect desk.held(adler) == [
      "sole 8.00: de / AT DE / ebook @ 2027-01-01..2033-12-31",
      "sole 12.00: de / AT DE / audio @ 2027-01-01..2033-12-31",
    ]
    expect desk.grants_body(lauscher) == lauschers

    listed = desk.history()
    expect listed.int_at("items.size") == 3 and listed.text_at("items.2.kind") == "amendment"
    expect listed.int_at("items.2.contract") == adler
    expect listed.json_at("items.2.rights")
      == `{"languages":["de"],"territories":["*"],"formats":["audio"]}`
    expect json.decode<Terms>(listed.json_at("items.2.terms")) == sole_at(12)

    expect desk.amend(adler, "* / * / * @ 2031-01-01..", sole_at(10)).status() == 201
    expect desk.held(adler) == [
      "sole 8.00: de / AT DE / ebook @ 2027-01-01..2030-12-31",
      "sole 12.00: de / AT DE / audio @ 2027-01-01..2030-12-31",
      "sole 10.00: de / AT DE / ebook audio @ 2031-01-01..2033-12-31",
    ]
    expect desk.expiries("")
      == ["2032-12-31 Lauscher: de / DE / audio", "2033-12-31 Adler: de / AT DE / ebook audio"]

    expect changed_by(desk.amend(adler, "* / * / *", sole)) == [adler]
    expect desk.grants_body(adler) == adlers and desk.grants_body(lauscher) == lauschers

    again = desk.amend(adler, "* / * / *", sole)
    expect again.status() == 201 and changed_by(again) == []
    expect desk.history().int_at("items.size") == 6
  })
}

test "an amendment needs a manager, a contract that holds some of the rights, and valid terms" {
  with_desk(desk => {
    (adler, _) = desk.audio_sublicense()
    before = saved_rows()
    expect_conflict(desk.amend(adler, "fr / FR / ebook", sole), "not_held")
    expect_conflict(desk.amend(adler, "de / DE / ebook @ 2034-01-01..", sole), "not_held")
    for terms in ["", `,"terms":{"exclusive":true,"royalty_percent":101}`] {
      body = "\{{audio_in_austria}{terms}}"
      expect desk.manager.post("/contracts/{adler}/amendments", body).status() == 400
    }

    expect_refused(desk.amend(adler, "de / UK / audio", sole), "territories[0]")
    expect_refused(desk.amend(adler, "* / * / * @ 2030-01-02..2030-01-01", sole), "until")
    as_agent = Desk { ..copy desk, manager: desk.agent }
    expect as_agent.amend(adler, "* / * / *", sole_at(12)).status() == 403
    expect desk.amend(99, "* / * / *", sole).status() == 404
    expect saved_rows() == before
  })
}

test "new terms replace the old ones whole, and a right that's no longer exclusive can be shared" {
  with_desk(desk => {
    unabridged = Terms { ..sole, conditions: "Unabridged" }
    roux = desk.license("Roux", "fr / FR / ebook", unabridged)
    named = json.encode(rights(french(["2030-01-01.."])))
    body = "\{\"rights\":{named},\"terms\":\{\"exclusive\":false,\"royalty_percent\":5}}"
    amended = desk.manager.post("/contracts/{roux}/amendments", body)
    expect desk.held(roux)
      == ["sole 8.00: {french(["..2029-12-31"])}", "open 5.00: {french(["2030-01-01.."])}"]
    expect amended.text_at("changed.0.grants.0.terms.conditions") == "Unabridged"
    expect amended.text_at("changed.0.grants.1.terms.conditions") == ""

    free = desk.free("languages=fr&territories=FR&formats=ebook&exclusive=false")
    expect free == french(["2030-01-01.."])
    expect desk.grant(desk.contract("Blanc"), free, open).status() == 201
  })
}

test "an amendment can't make a right exclusive that's shared, or isn't exclusive above" {
  with_desk(desk => {
    roux = desk.license("Roux", "fr / BE FR / ebook", open)
    petit = desk.license("Petit", "fr / BE FR / ebook", open, under: roux)
    blanc = desk.license("Blanc", "fr / CH FR / ebook @ 2030-01-01..", open)
    before = saved_rows()
    refused = desk.amend(roux, "* / * / * @ ..2030-01-01", sole)
    expect_conflict(refused, "blocked")
    expect refused.text_at("error") == "Contract {blanc} holds some of those rights."
    expect_conflict(desk.amend(petit, "fr / BE / ebook", sole), "beyond_grantor")
    expect saved_rows() == before

    // Its own sublicense doesn't block it, and nor does a right that it names but doesn't hold.
    expect changed_by(desk.amend(roux, "* / * / * @ ..2029-12-31", sole)) == [roux]
    expect changed_by(desk.amend(roux, "fr / BE CH / ebook", sole)) == [roux]
    expect changed_by(desk.amend(petit, "fr / BE / ebook", sole)) == [petit]
  })
}

test "a right stays exclusive while a sublicense has it exclusively" {
  with_desk(desk => {
    (adler, lauscher) = desk.audio_sublicense()
    before = saved_rows()
    refused = desk.amend(adler, "* / * / * @ 2032-12-31..", open)
    expect_conflict(refused, "blocked")
    expect refused.text_at("error")
      == "Contract {lauscher} has an exclusive sublicense of some of those rights."
    expect saved_rows() == before

    expect changed_by(desk.amend(adler, "* / * / * @ 2033-01-01..", open)) == [adler]
    expect changed_by(desk.amend(lauscher, "* / * / *", open)) == [lauscher]
    expect changed_by(desk.amend(adler, "* / * / *", open)) == [adler]
  })
}

test "an amendment is saved whole or not at all, and a retry completes it, whatever fails" {
  set_time_limit(5m)
  with_desk(desk => {
    adler = desk.license("Adler", "de / AT DE / audio")
    keyed = Desk { ..copy desk, manager: desk.manager.with_header("idempotency-key", "k") }
    first = simulate(() => keyed.amend(adler, "de / AT / audio", sole_at(12)))

    found = desk.held(adler)
    after: List<Text> = ["sole 8.00: de / DE / audio", "sole 12.00: de / AT / audio"]
    expect found == after
      or (found == ["sole 8.00: de / AT DE / audio"] and first.end is not :status(201))

    wait(1m)  // A write goes on after its client is cut off.
    expect changed_by(keyed.amend(adler, "de / AT / audio", sole_at(12))) == [adler]
    expect desk.held(adler) == after and desk.history().int_at("items.size") == 2
  })
}

test "rights that were saved before there were amendments can be amended, once for each key" {
  with_upgrade(database.before_clearing_admin_token, one_old_grant, () => {
    desk = Desk { manager: admin().with_header("idempotency-key", "k"), agent: admin(), book: 1 }
    listed = desk.history()
    expect listed.int_at("items.size") == 1 and listed.text_at("items.0.kind") == "grant"

    first = desk.amend(1, "de / DE / audio", sole_at(9))
    second = desk.amend(1, "de / DE / audio", sole_at(9))
    expect first.status() == 201 and second.status() == 201
    expect changed_by(first) == [1] and second.body == first.body
    expect desk.held(1) == ["sole 9.00: de / DE / audio"]
    expect desk.history().int_at("items.size") == 2
    expect desk.history().json_at("items.0") == listed.json_at("items.0")
  })
}

// ## The order of a contract's terms

test "undoing a correction leaves a contract's grants reading as they did" {
  with_desk(desk => {
    (early, late) = ("de / DE / ebook @ ..2029-12-31", "de / DE / ebook @ 2030-01-01..")
    adler = desk.license("Adler", late, sole_at(12))
    expect desk.grant(adler, early).status() == 201
    expect desk.held(adler) == ["sole 8.00: {early}", "sole 12.00: {late}"]
    before = desk.grants_body(adler)

    amended = desk.amend(adler, early, sole_at(15))
    expect amended.json_at("changed.0") == desk.grants_body(adler)
    expect desk.held(adler) == ["sole 15.00: {early}", "sole 12.00: {late}"]
    expect desk.amend(adler, early, sole).json_at("changed.0") == before
    expect desk.grants_body(adler) == before
  })
}

const five_grants: List<(Text, Terms)> = [
  ("de / DE / large_print @ 2030-01-01..", sole_at(2)),
  ("de / DE / hardcover", Terms { ..open, royalty_percent: 5 }),
  ("de / DE / ebook", sole_at(10)),
  ("de / DE / audio", Terms { ..sole, conditions: "Unabridged" }),
  ("de / DE / paperback", sole),
]

const five_in_order: List<Text> = [
  "sole 8.00: de / DE / paperback",
  "sole 8.00: de / DE / audio",
  "sole 10.00: de / DE / ebook",
  "open 5.00: de / DE / hardcover",
  "sole 2.00: de / DE / large_print @ 2030-01-01..",
]

test "sets of terms are listed by first day, exclusivity, royalty and conditions" (seed: u64) {
  with_desk(desk => {
    var grants = copy five_grants, rng = random.new(seed)
    rng.shuffle(edit grants)
    adler = desk.contract("Adler")
    for (scope, terms) in grants { expect desk.grant(adler, scope, terms).status() == 201 }
    expect desk.held(adler) == five_in_order
  })
}

test "sets of terms that differ only in their conditions are listed by code point" {
  with_desk(desk => {
    in_order: List<Text> = ["", "10", "9", "Z", "a", "a ", "é", "\u{ff5e}", "\u{1f4d6}"]
    adler = desk.contract("Adler")
    for at, conditions in in_order.reversed() {
      scope = "de / {codes.all().territories[at]} / audio"
      expect desk.grant(adler, scope, Terms { ..sole, conditions }).status() == 201
    }

    listed = terms_listed(json.parse(desk.grants_body(adler)).root())
    expect listed.map(terms => Text(terms.conditions)) == in_order
  })
}

test "sets of terms that were saved before they had an order are listed in it" {
  records: Sql = """
    insert into grant_record (contract_id, exclusive, royalty_percent, conditions,
      languages, territories, formats, first_day)
    select 1, exclusive, royalty, conditions, array['de'], array['DE'], array[format], day::date
    from (values (true, 2, '', 'large_print', '2030-01-01'), (false, 5, '', 'hardcover', '1900-01-01'),
      (true, 10, '', 'ebook', '1900-01-01'), (true, 8, 'Unabridged', 'audio', '1900-01-01'),
      (true, 8, '', 'paperback', '1900-01-01')) saved (exclusive, royalty, conditions, format, day)
    """

  with_upgrade(database.before_clearing_admin_token, one_old_grant[..2] + [records], () => {
    expect Desk { manager: admin(), agent: admin(), book: 1 }.held(1) == five_in_order
  })
}

// ## The server against a plain list

fn numbers_of(names: [Text], known: [Text]) -> List<Size> {
  names.map(name => known.find(name) else panic("no request named {name}"))
}

// The model's days that a record's dates stand for.
fn days_of(record: Rights) -> List<Day> {
  first = model.calendar.find_where(it => it.0 == record.from) else panic("no request began then")
  last = model.calendar.find_where(it => it.1 == record.until) else panic("no request ended then")
  expect first <= last
  var days = List<Day>()
  for day in first..=last { days.push(day) }
  days
}

fn rights_in(record: Rights) -> List<Right> {
  var found = List<Right>()
  for language in numbers_of(record.languages, small_world.languages) {
    for territory in numbers_of(record.territories, small_world.territories) {
      for format in numbers_of(record.formats, small_world.formats) {
        for day in days_of(record) { found.push(Right { language, territory, format, day }) }
      }
    }
  }

  found
}

// Returns the rights in some records of a reply, and expects the records to be tidy.
fn tidy_rights(node: json.Node) -> Set<Right> {
  records = node.decode<List<Rights>>()
  listed = records.flat_map(rights_in)
  found = Set.of(listed)
  expect found.size == listed.size
  for at, record in records {
    axes = [record.languages, record.territories, record.formats]
    expect axes.all(names => not names.is_empty())
    for other in records[..at] {
      if days_of(other) != days_of(record) { continue }
      other_axes = [other.languages, other.territories, other.formats]
      expect [0, 1, 2].count(axis => axes[axis] == other_axes[axis]) < 2
    }

    // No run goes on in another record.
    for right in rights_in(record) {
      for day in [right.day - 1, right.day + 1] {
        expect found.has(Right { ..right, day }) == days_of(record).has(day)
      }
    }
  }

  found
}

fn rights_and_terms(holdings: json.Node) -> Set<(Terms, Right)> {
  var found = Set<(Terms, Right)>()
  for grant in holdings.at("grants").items() {
    terms = grant.at("terms").decode<Terms>()
    expect not found.any(((earlier, _)) => earlier == terms)
    for right in tidy_rights(grant.at("records")) { found.add((terms, right)) }
  }

  found
}

// A book that has the model's contracts, and their ids.
data SmallBook { desk: Desk, ids: Map<Contract, Int> }

fn Desk.small_book(self, title: Str = "A Small Book") -> SmallBook {
  var book = SmallBook { desk: Desk { ..copy self, book: add_book(@manager, title) }, ids: Map() }
  for contract in Contract.all {
    id = book.desk.contract(contract.name, under: book.id_of(parent_of(contract)))
    book.ids[contract] = id
  }

  book
}

fn SmallBook.id_of(self, contract: Contract?) -> Int? { @ids[try contract] }

fn SmallBook.send(self, step: Step) -> Reply {
  match step {
    :grant(contract, deal, area) =>
      @desk.grant(@ids[contract], shown([area.names()]), terms_of(deal))
    :take_back(contract, area) => @desk.take_back(@ids[contract], shown([area.names()]))
    :resell(seller, buyer, area) => @desk.resell(@ids[seller], @ids[buyer], shown([area.names()]))
    :amend(contract, deal, area) =>
      @desk.amend(@ids[contract], shown([area.names()]), terms_of(deal))
  }
}

// Makes changes that are all valid, and returns the model that they lead to.
fn SmallBook.begin_with(self, steps: [Step]) -> Model {
  var plain = Model {}
  for step in steps { expect plain.apply(step) and @send(step).status() == 201 }
  plain
}

// What each contract holds, in the order of `Contract.all`.
fn SmallBook.holdings(self) -> List<Set<(Terms, Right)>> {
  Contract.all.map(contract => {
    reply = @desk.manager.get("/contracts/{@ids[contract]}/grants")
    rights_and_terms(json.parse(reply.body).root())
  })
}

fn SmallBook.history_size(self) -> Int {
  @desk.manager.get("/books/{@desk.book}/history").int_at("items.size")
}

type Steps = List<Step> where it.size <= 16

test "the routes and the database agree with a plain list of rights" (
  is_nested: Bool,
  steps: Steps,
) {
  set_time_limit(2m)
  with_desk(desk => {
    (book, bystander) = (desk.small_book(), desk.small_book("A Bystander"))
    untouched = bystander.begin_with(nested_start)
    var plain = book.begin_with(if is_nested { nested_start } else { [] })
    var entries = book.history_size()
    for step in steps {
      before = copy plain
      reply = book.send(step)
      if plain.apply(step) {
        expect reply.status() == 201
        entries += 1
        changed = model.changed_between(before, plain)
        expect changed_by(reply) == changed.map(contract => book.ids[contract])
        expect json.parse(reply.body).at("changed").items().map(item => rights_and_terms(item))
          == changed.map(contract => plain.held_by(contract))
      } else {
        expect reply.status() == 409
      }

      expect book.holdings() == plain.holdings()
    }

    expect book.history_size() == entries
    expect bystander.holdings() == untouched.holdings()
  })
}

fn codes_of_right(right: Right) -> Rights {
  Rights {
    languages: [small_world.languages[right.language]],
    territories: [small_world.territories[right.territory]],
    formats: [small_world.formats[right.format]],
  }
}

// Gives a new book's contract the same rights, one at a time and in a drawn order. Returns its
// grants.
fn Desk.twin_grants(self, title: Str, entries: [model.Entry], is_by_hand: Bool) -> Text {
  twin = Desk { ..copy self, book: add_book(@manager, title) }.contract("Twin")
  var left = copy entries
  while not left.is_empty() {
    entry = left.swap_remove(Sim.below(left.size))
    (from, until) = model.calendar[entry.right.day]
    (one, terms) = (Rights { ..codes_of_right(entry.right), from, until }, terms_of(entry.deal))
    if not is_by_hand {
      expect @grant(twin, shown([one]), terms).status() == 201
      continue
    }

    with db.Pool = db.new_pool(), db.Db = test_db.of_scene() {
      _ = db.execute("""
        insert into grant_record (contract_id, exclusive, royalty_percent, conditions,
          languages, territories, formats, first_day, last_day)
        values ({twin}, {terms.exclusive}, {terms.royalty_percent}, {terms.conditions},
          {one.languages}::text[], {one.territories}::text[], {one.formats}::text[],
          {from else "1900-01-01"}::text::date, {until else "9999-12-31"}::text::date)
        """)
    }
  }

  @manager.get("/contracts/{twin}/grants").json_at("grants")
}

test "contracts with the same rights and terms read the same, whatever their history" (
  steps: Steps,
) {
  set_time_limit(2m)
  with_desk(desk => {
    book = desk.small_book()
    var plain = book.begin_with(nested_start + dated_start)
    amendments = Deal.all.map(deal => {
      Step.amend(:a, deal, Area { formats: sim.one_of(Pick.all), when: sim.one_of(When.all) })
    })

    for step in steps + amendments {
      before = copy plain
      reply = book.send(step)
      if not plain.apply(step) { continue }
      expect json.parse(reply.body).at("changed").items().map(item => terms_listed(item))
        == model.changed_between(before, plain).map(contract => plain.terms_in_order(contract))
    }

    grants = desk.manager.get("/contracts/{book.ids[:a]}/grants")
    expect terms_listed(json.parse(grants.body).root()) == plain.terms_in_order(:a)
    held = plain.entries.filter(entry => entry.contract == :a)
    expect desk.twin_grants("Granted", held, is_by_hand: false) == grants.json_at("grants")
    expect desk.twin_grants("Edited", held, is_by_hand: true) == grants.json_at("grants")
  })
}

// Makes a change as a copy from before dates does, and returns whether it was saved. That copy
// reads each record as being for every day, so one day stands for them all.
fn SmallBook.send_without_days(self, plain: Model, step: Step) -> Bool {
  undated = plain.entries.map(it => model.Entry { ..it, right: Right { ..it.right, day: 0 } })
  seen = Model { entries: Set.of(undated).keys() }
  var left = copy seen
  if not left.apply(step) { return false }

  changed = model.changed_between(seen, left)
  var records = List<(Int, Terms, Rights)>()
  for (contract, deal), held in left.entries.group_by(it => (it.contract, it.deal)) {
    if not changed.has(contract) { continue }
    for record in scopes.tidy(held.map(it => codes_of_right(it.right).scope())) {
      records.push((@ids[contract], terms_of(deal), codes.spell(record)))
    }
  }

  save_without_days(changed.map(it => @ids[it]), records)
}

test "a change through a copy from before dates is right, or saves nothing" (steps: Steps) {
  set_time_limit(2m)
  with_desk(desk => {
    book = desk.small_book()
    var plain = book.begin_with(nested_start + dated_start)
    for step in steps {
      expect (book.send(step).status() == 201) == plain.apply(step)
    }

    for contract in Contract.all.reversed() {
      area = Area { languages: sim.one_of(Pick.all), territories: sim.one_of(Pick.all) }
      for step in [
        Step.take_back(contract, Area { ..area, formats: :first }),
        :resell(contract, sim.one_of(Contract.all), area),
        :grant(contract, :open, area),
        :take_back(contract, area),
      ] {
        if book.send_without_days(plain, step) { expect plain.apply(step) }
      }

      expect book.holdings() == plain.holdings()
    }
  })
}

const first_language = Area { languages: :first }
const first_corner = Area { languages: :first, territories: :first }

// Each of these touches rights that `a` is reselling to `b`.
const rivals_of_resale: List<Step> = [
  :take_back(:a, first_corner),
  :take_back(:a1, first_corner),
  :take_back(:b, first_corner),
  :grant(:a2, :sole, Area { languages: :first, formats: :second }),
  :grant(:b1, :sole, first_corner),
  :resell(:a, :b, first_corner),
  :resell(:b, :a, first_corner),
  :resell(:a1, :a2, first_corner),
  :take_back(:a, Area { ..first_corner, when: :from_2 }),
  :resell(:b, :a, Area { ..first_corner, when: :on_1 }),
  :amend(:a, :sole_and_dear, first_corner),
]

// Makes the changes in `start_with`, and then sends two more at once.
fn expect_one_comes_first(start_with: [Step], steps: [Step]) {
  with_desk(desk => {
    book = desk.small_book()
    begun = book.begin_with(start_with)
    statuses = statuses_of(desk.race(2, at => book.send(steps[at])))

    outcomes = [[0, 1], [1, 0]].map(order => {
      var plain = copy begun, expected: List<Int> = [0, 0]
      for at in order {
        expected[at] = if plain.apply(steps[at]) { 201 } else { 409 }
      }

      (expected, plain.holdings())
    })

    expect outcomes.has((statuses, book.holdings()))
    expect book.history_size() == start_with.size + statuses.count(status => status == 201)
  })
}

test "a resale that races with another change ends as if one of them came first" {
  set_time_limit(5m)
  expect_one_comes_first(nested_start[..3], [
    Step.resell(:a, :b, first_language),
    each(rivals_of_resale),
  ])
}

const unshared = Area { languages: :second }
const not_sublicensed = Area { languages: :first, formats: :second }

// Either of a pair would be accepted alone.
const amendment_races: List<(Step, Step)> = [
  (:amend(:a, :sole, unshared), :grant(:b, :open, unshared)),
  (:amend(:a, :open, not_sublicensed), :grant(:a2, :sole, not_sublicensed)),
  (:amend(:a1, :open, Area {}), :amend(:a1x, :sole, Area {})),
  (:amend(:a, :sole_and_dear, first_language), :amend(:a, :sole_unabridged, first_corner)),
  (:amend(:a1, :sole, Area {}), :take_back(:a, first_corner)),
]

test "an amendment that races with another change ends as if one of them came first" {
  set_time_limit(5m)
  (amendment, rival) = each(amendment_races)
  expect_one_comes_first(nested_start[..4], [amendment, rival])
}

// Asks both of an agent's questions, and returns `can_be_granted`.
fn SmallBook.expect_answers(
  self,
  plain: Model,
  grantor: Contract?,
  deal: Deal,
  area: Area,
) -> Bool {
  Rights { languages, territories, formats, from, until } = area.names()
  var query = "languages={languages.join(",")}&territories={territories.join(",")}"
  query += "&formats={formats.join(",")}&exclusive={deal != :open}"
  if from is some(date) { query += "&from={date}" }
  if until is some(date) { query += "&until={date}" }
  if @id_of(grantor) is some(id) { query += "&under={id}" }

  free = area.rights().filter(right => plain.is_free(grantor, deal, right))
  reply = json.parse(@desk.agent.get("/books/{@desk.book}/free?{query}").body)
  expect tidy_rights(reply.at("free")) == Set.of(free)

  var rivals = List<(Int, Set<Right>)>()
  for contract, id in @ids {
    disputed = area.rights().filter(right => {
      plain.rivals(grantor, deal, right).any(entry => entry.contract == contract)
    })

    if not disputed.is_empty() { rivals.push((id, Set.of(disputed))) }
  }

  verdict = json.parse(@desk.blockers(query).body)
  blockers = verdict.at("blockers").items()
  expect blockers.map(it => (it.at("contract").at("id").int(), tidy_rights(it.at("records"))))
    == rivals
  expect tidy_rights(verdict.at("beyond_grantor"))
    == Set.of(area.rights().filter(right => not plain.can_give(grantor, deal, right)))
  expect verdict.at("can_be_granted").bool() == (free == area.rights())
  verdict.at("can_be_granted").bool()
}

type Offers = List<(Contract?, Deal, Area)> where 1 <= it.size <= 8

test "agents' answers agree with a plain list, and foretell whether a grant is accepted" (
  steps: Steps,
  offers: Offers,
) {
  set_time_limit(2m)
  with_desk(desk => {
    book = desk.small_book()
    var plain = book.begin_with(nested_start)
    for step in steps {
      expect (book.send(step).status() == 201) == plain.apply(step)
    }

    for at, (grantor, deal, area) in offers {
      can_be_granted = book.expect_answers(plain, grantor, deal, area)
      new = book.desk.contract("Offer {at}", under: book.id_of(grantor))
      status = book.desk.grant(new, shown([area.names()]), terms_of(deal)).status()
      expect status == if can_be_granted { 201 } else { 409 }

      // The model doesn't have this contract.
      if can_be_granted { expect book.desk.take_back(new, "* / * / *").status() == 201 }
    }
  })
}

test "the expiries of several books agree with a plain list" (
  steps: Steps,
  window: When,
  limit: PageSize,
) {
  set_time_limit(2m)
  with_desk(desk => {
    books = [desk.small_book(), desk.small_book("A Bystander")]
    var plains = books.map(book => book.begin_with(nested_start + dated_start))
    for step in steps {
      expect (books[0].send(step).status() == 201) == plains[0].apply(step)
    }

    var expected = List<(Text?, Int, Int, Set<Right>)>()
    for day in window.first..=window.last {
      for at, book in books {
        for contract, id in book.ids {
          ending = plains[at].expiring(contract, day)
          if ending.is_empty() { continue }

          // A record with no dates reads as every day.
          undated = Area {}.rights().filter(right => ending.has(Right { ..right, day }))
          expected.push((model.calendar[day].1, book.desk.book, id, Set.of(undated)))
        }
      }
    }

    var query = "limit={limit}"
    if model.calendar[window.first].0 is some(date) { query += "&from={date}" }
    if model.calendar[window.last].1 is some(date) { query += "&until={date}" }
    expect expected == desk.expiry_items(query).map(text => {
      item = json.parse(text)
      (book, contract) = (item.at("book").at("id").int(), item.at("contract").at("id").int())
      (some(item.at("last_day").text()), book, contract, tidy_rights(item.at("records")))
    })
  })
}
