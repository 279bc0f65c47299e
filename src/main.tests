// These tests run the real server beside an empty database, on a simulated network and clock.
import json
import random
import sim
import sql
import server/db
import server/test_db
import /src/helpers/by_hand { saved_rows }
import /src/helpers/desk { Desk, add_book, admin, post_book, with_desk }
import /src/helpers/notation { open, rights, shown, sole, sole_at }
import /src/helpers/replies { changed_by, expect_exists, terms_listed }
import /src/helpers/small_book { SmallBook, Steps, codes_of_right, small_book }
import ./codes { Rights }
import ./database
import ./model {
  Area, Contract, Deal, Model, Pick, Step, When, dated_start, nested_start, terms_of,
}
import ./register { Terms }
import ./scopes { Right }

with main

// ## Accounts and books

test "books that were saved before duplicates were refused go on working, and count" {
  inserts: List<Sql> = [
    """
      insert into book (title, author)
      values ('Été', 'Zoë Roux'), ('Été', 'Zoë Roux'), (' ', 'Ida Marsh')
      """,
    """
      insert into contract (book_id, reference, licensee, above)
      values (1, 'A', 'Adler', array[]::bigint[]), (2, 'B', 'Biene', array[]::bigint[])
      """,
    """
      insert into grant_record
        (contract_id, exclusive, royalty_percent, conditions, languages, territories, formats)
      select id, true, 8, '', array['de'], array['AT', 'DE'], array['audio'] from contract
      """,
  ]

  with_upgrade(database.before_match_keys, inserts, () => {
    desk = Desk { manager: admin(), agent: admin(), book: 2 }
    listed = desk.agent.get("/books")
    expect listed.int_at("items.size") == 3
    expect [0, 1, 2].map(at => listed.text_at("items.{at}.title")) == ["Été", "Été", " "]

    held: List<Text> = ["sole 8.00: de / AT DE / audio"]
    expect desk.held(1) == held and desk.held(2) == held
    expect desk.take_back(2, "de / AT / audio").status() == 201
    expect desk.held(1) == held and desk.held(2) == ["sole 8.00: de / DE / audio"]
    expect_exists(post_book(desk.manager, "ÉTÉ", "Zoë Roux"), 1)
    expect test_db.rows("select id from book where match_key is null").is_empty()
  })
}

// ## Agents' questions

test "a stored record that can't be read is an error, and never shows its rights as free" {
  with_desk(desk => {
    _ = desk.license("Adler", "en / GB / audio")
    with db.Pool = db.new_pool(), db.Db = test_db.of_scene() {
      _ = db.execute("update grant_record set territories = array['UK']")
    }

    expect desk.agent.get("/books/{desk.book}/free").status() == 500
    expect desk.grant(desk.contract("Biene"), "en / GB / audio").status() == 500
  })
}

// A trigger stands in for a slip in saving. None of these breaks a rule that the database checks.
test "a change that doesn't read back as it was saved is undone" {
  slip = each(["lose", "widen", "reprice"])
  with_desk(desk => {
    adler = desk.license("Adler", "de / AT DE / audio")
    with db.Pool = db.new_pool(), db.Db = test_db.of_scene() {
      _ = db.execute("""
        create function slip() returns trigger language plpgsql as $$
        begin
          case new.conditions
            when 'lose' then return null;
            when 'widen' then new.territories := new.territories || array['LU'];
            when 'reprice' then new.royalty_percent := 9;
            else null;
          end case;
          return new;
        end $$
        """)
      _ = db.execute(
        "create trigger a_slip before insert on grant_record for each row execute function slip()"
      )
    }

    expect desk.grant(adler, "de / CH / audio", Terms { ..sole, conditions: slip }).status() == 500
    expect desk.held(adler) == ["sole 8.00: de / AT DE / audio"]
    expect desk.manager.get("/books/{desk.book}/history").int_at("items.size") == 1
    expect desk.grant(adler, "de / CH / audio").status() == 201
  })
}

test "records that were saved before the database had rules are covered by them" {
  inserts: List<Sql> = [
    "insert into book (title, author) values ('The Salt Road', 'Ida Marsh')",
    "insert into contract (book_id, reference, licensee, above) values (1, 'A', 'Adler', array[]::bigint[])",
    """
      insert into grant_record
        (contract_id, exclusive, royalty_percent, conditions, languages, territories, formats)
      values (1, true, 8, '', array['de'], array['AT', 'DE'], array['audio'])
      """,
  ]

  with_upgrade(database.before_rules, inserts, () => {
    desk = Desk { manager: admin(), agent: admin(), book: 1 }

    // The database would refuse this if it didn't see the old record.
    audio = desk.license("Audio", "de / AT / audio", under: 1)
    expect changed_by(desk.take_back(1, "de / AT / audio")) == [1, audio]
    expect desk.held(1) == ["sole 8.00: de / DE / audio"]
  })
}

// ## Dates

const one_old_grant: List<Sql> = [
  "insert into book (title, author) values ('The Salt Road', 'Ida Marsh')",
  "insert into contract (book_id, reference, licensee, above) values (1, 'A', 'Adler', array[]::bigint[])",
  """
    insert into grant_record
      (contract_id, exclusive, royalty_percent, conditions, languages, territories, formats)
    values (1, true, 8, '', array['de'], array['DE'], array['audio'])
    """,
  """
    insert into history (book_id, account_id, kind, contract, rights, changed)
    values (1, 1, 'grant', 1, jsonb_build_object(
      'languages', array['de'], 'territories', array['DE'], 'formats', array['audio']), array[1])
    """,
]

test "rights that were saved before there were dates have no start and no end" {
  with_upgrade(database.before_dates, one_old_grant, () => {
    desk = Desk { manager: admin(), agent: admin(), book: 1 }
    undated = `{"languages":["de"],"territories":["DE"],"formats":["audio"]}`
    expect desk.manager.get("/contracts/1/grants").json_at("grants.0.records") == "[{undated}]"
    expect desk.manager.get("/books/1/history").json_at("items.0.rights") == undated

    expect desk.take_back(1, "de / DE / audio @ 2030-01-01..").status() == 201
    expect desk.held(1) == ["sole 8.00: de / DE / audio @ ..2029-12-31"]
    expect desk.take_back(1, "de / DE / audio").status() == 201
    expect desk.held(1) == [] and desk.expiries("") == []
  })
}

// Replaces some contracts' records as a copy of the server from before dates does, which names no
// days. Returns whether that was saved.
fn save_without_days(contracts: [Int], records: [(Int, Terms, Rights)]) -> Bool {
  with db.Pool = db.new_pool(), db.Db = test_db.of_scene() {
    db.transaction(tx => {
      tx.execute("delete from grant_record where contract_id = any({contracts})")
      for (contract, terms, listed) in records {
        tx.execute("""
          insert into grant_record
            (contract_id, exclusive, royalty_percent, conditions, languages, territories, formats)
          values ({contract}, {terms.exclusive}, {terms.royalty_percent}, {terms.conditions},
            {listed.languages}::text[], {listed.territories}::text[], {listed.formats}::text[])
          """)
      }
    }) catch _ {
      return false
    }
  }

  true
}

test "a return through a copy from before dates doesn't make the rest of a license perpetual" {
  with_upgrade(database.before_dates, () => {
    desk = Desk { manager: admin(), agent: admin(), book: add_book(admin()) }
    adler = desk.license("Adler", "de / DE / ebook audio @ 2027-01-01..2030-12-31")
    before = saved_rows()
    expect not save_without_days([adler], [(adler, sole, rights("de / DE / ebook"))])
    expect saved_rows() == before
  })
}

// ## Amendments

test "rights that were saved before there were amendments can be amended, once for each key" {
  with_upgrade(database.before_clearing_admin_token, one_old_grant, () => {
    desk = Desk { manager: admin().with_header("idempotency-key", "k"), agent: admin(), book: 1 }
    listed = desk.history()
    expect listed.int_at("items.size") == 1 and listed.text_at("items.0.kind") == "grant"

    first = desk.amend(1, "de / DE / audio", sole_at(9))
    second = desk.amend(1, "de / DE / audio", sole_at(9))
    expect first.status() == 201 and second.status() == 201
    expect changed_by(first) == [1] and second.body == first.body
    expect desk.held(1) == ["sole 9.00: de / DE / audio"]
    expect desk.history().int_at("items.size") == 2
    expect desk.history().json_at("items.0") == listed.json_at("items.0")
  })
}

// ## The order of a contract's terms

test "undoing a correction leaves a contract's grants reading as they did" {
  with_desk(desk => {
    (early, late) = ("de / DE / ebook @ ..2029-12-31", "de / DE / ebook @ 2030-01-01..")
    adler = desk.license("Adler", late, sole_at(12))
    expect desk.grant(adler, early).status() == 201
    expect desk.held(adler) == ["sole 8.00: {early}", "sole 12.00: {late}"]
    before = desk.grants_body(adler)

    amended = desk.amend(adler, early, sole_at(15))
    expect amended.json_at("changed.0") == desk.grants_body(adler)
    expect desk.held(adler) == ["sole 15.00: {early}", "sole 12.00: {late}"]
    expect desk.amend(adler, early, sole).json_at("changed.0") == before
    expect desk.grants_body(adler) == before
  })
}

const five_grants: List<(Text, Terms)> = [
  ("de / DE / large_print @ 2030-01-01..", sole_at(2)),
  ("de / DE / hardcover", Terms { ..open, royalty_percent: 5 }),
  ("de / DE / ebook", sole_at(10)),
  ("de / DE / audio", Terms { ..sole, conditions: "Unabridged" }),
  ("de / DE / paperback", sole),
]

const five_in_order: List<Text> = [
  "sole 8.00: de / DE / paperback",
  "sole 8.00: de / DE / audio",
  "sole 10.00: de / DE / ebook",
  "open 5.00: de / DE / hardcover",
  "sole 2.00: de / DE / large_print @ 2030-01-01..",
]

test "sets of terms are listed by first day, exclusivity, royalty and conditions" (seed: u64) {
  with_desk(desk => {
    var grants = copy five_grants, rng = random.new(seed)
    rng.shuffle(edit grants)
    adler = desk.contract("Adler")
    for (scope, terms) in grants { expect desk.grant(adler, scope, terms).status() == 201 }
    expect desk.held(adler) == five_in_order
  })
}

test "sets of terms that differ only in their conditions are listed by code point" {
  with_desk(desk => {
    in_order: List<Text> = ["", "10", "9", "Z", "a", "a ", "é", "\u{ff5e}", "\u{1f4d6}"]
    adler = desk.contract("Adler")
    for at, conditions in in_order.reversed() {
      scope = "de / {codes.all().territories[at]} / audio"
      expect desk.grant(adler, scope, Terms { ..sole, conditions }).status() == 201
    }

    listed = terms_listed(json.parse(desk.grants_body(adler)).root())
    expect listed.map(terms => Text(terms.conditions)) == in_order
  })
}

test "sets of terms that were saved before they had an order are listed in it" {
  records: Sql = """
    insert into grant_record (contract_id, exclusive, royalty_percent, conditions,
      languages, territories, formats, first_day)
    select 1, exclusive, royalty, conditions, array['de'], array['DE'], array[format], day::date
    from (values (true, 2, '', 'large_print', '2030-01-01'), (false, 5, '', 'hardcover', '1900-01-01'),
      (true, 10, '', 'ebook', '1900-01-01'), (true, 8, 'Unabridged', 'audio', '1900-01-01'),
      (true, 8, '', 'paperback', '1900-01-01')) saved (exclusive, royalty, conditions, format, day)
    """

  with_upgrade(database.before_clearing_admin_token, one_old_grant[..2] + [records], () => {
    expect Desk { manager: admin(), agent: admin(), book: 1 }.held(1) == five_in_order
  })
}

// ## The server against a plain list

// Gives a new book's contract the same rights, one at a time and in a drawn order. Returns its
// grants.
fn Desk.twin_grants(self, title: Str, entries: [model.Entry], is_by_hand: Bool) -> Text {
  twin = Desk { ..copy self, book: add_book(@manager, title) }.contract("Twin")
  var left = copy entries
  while not left.is_empty() {
    entry = left.swap_remove(Sim.below(left.size))
    (from, until) = model.calendar[entry.right.day]
    (one, terms) = (Rights { ..codes_of_right(entry.right), from, until }, terms_of(entry.deal))
    if not is_by_hand {
      expect @grant(twin, shown([one]), terms).status() == 201
      continue
    }

    with db.Pool = db.new_pool(), db.Db = test_db.of_scene() {
      _ = db.execute("""
        insert into grant_record (contract_id, exclusive, royalty_percent, conditions,
          languages, territories, formats, first_day, last_day)
        values ({twin}, {terms.exclusive}, {terms.royalty_percent}, {terms.conditions},
          {one.languages}::text[], {one.territories}::text[], {one.formats}::text[],
          {from else "1900-01-01"}::text::date, {until else "9999-12-31"}::text::date)
        """)
    }
  }

  @manager.get("/contracts/{twin}/grants").json_at("grants")
}

test "contracts with the same rights and terms read the same, whatever their history" (
  steps: Steps,
) {
  set_time_limit(2m)
  with_desk(desk => {
    book = small_book(desk)
    var plain = book.begin_with(nested_start + dated_start)
    amendments = Deal.all.map(deal => {
      Step.amend(:a, deal, Area { formats: sim.one_of(Pick.all), when: sim.one_of(When.all) })
    })

    for step in steps + amendments {
      before = copy plain
      reply = book.send(step)
      if not plain.apply(step) { continue }
      expect json.parse(reply.body).at("changed").items().map(item => terms_listed(item))
        == model.changed_between(before, plain).map(contract => plain.terms_in_order(contract))
    }

    grants = desk.manager.get("/contracts/{book.ids[:a]}/grants")
    expect terms_listed(json.parse(grants.body).root()) == plain.terms_in_order(:a)
    held = plain.entries.filter(entry => entry.contract == :a)
    expect desk.twin_grants("Granted", held, is_by_hand: false) == grants.json_at("grants")
    expect desk.twin_grants("Edited", held, is_by_hand: true) == grants.json_at("grants")
  })
}

// Makes a change as a copy from before dates does, and returns whether it was saved. That copy
// reads each record as being for every day, so one day stands for them all.
fn SmallBook.send_without_days(self, plain: Model, step: Step) -> Bool {
  undated = plain.entries.map(it => model.Entry { ..it, right: Right { ..it.right, day: 0 } })
  seen = Model { entries: Set.of(undated).keys() }
  var left = copy seen
  if not left.apply(step) { return false }

  changed = model.changed_between(seen, left)
  var records = List<(Int, Terms, Rights)>()
  for (contract, deal), held in left.entries.group_by(it => (it.contract, it.deal)) {
    if not changed.has(contract) { continue }
    for record in scopes.tidy(held.map(it => codes_of_right(it.right).scope())) {
      records.push((@ids[contract], terms_of(deal), codes.spell(record)))
    }
  }

  save_without_days(changed.map(it => @ids[it]), records)
}

test "a change through a copy from before dates is right, or saves nothing" (steps: Steps) {
  set_time_limit(2m)
  with_desk(desk => {
    book = small_book(desk)
    var plain = book.begin_with(nested_start + dated_start)
    for step in steps {
      expect (book.send(step).status() == 201) == plain.apply(step)
    }

    for contract in Contract.all.reversed() {
      area = Area { languages: sim.one_of(Pick.all), territories: sim.one_of(Pick.all) }
      for step in [
        Step.take_back(contract, Area { ..area, formats: :first }),
        :resell(contract, sim.one_of(Contract.all), area),
        :grant(contract, :open, area),
        :take_back(contract, area),
      ] {
        if book.send_without_days(plain, step) { expect plain.apply(step) }
      }

      expect book.holdings() == plain.holdings()
    }
  })
}
