// Rows that an older version saved, and an older copy that's still running.
import sim
import sql
import server/test_db
import /src/codes { Rights }
import /src/database
import /src/helpers/desk { add_book, admin, admin_desk, post_book, with_desk }
import /src/helpers/hand_edits { by_hand, insert_without_days, saved_rows }
import /src/helpers/notation { rights, sole, sole_at }
import /src/helpers/replies { changed_by, expect_exists }
import /src/helpers/small_book { SmallBook, Steps, codes_of_right, small_book }
import /src/main { with_upgrade }
import /src/model { Area, Contract, Model, Pick, Step, dated_start, nested_start, terms_of }
import /src/register { Terms }
import /src/scopes { Right }

with main

fn save_duplicates() {
  by_hand().send("""
    insert into book (title, author)
    values ('Été', 'Zoë Roux'), ('Été', 'Zoë Roux'), (' ', 'Ida Marsh')
    """)
  by_hand().send("""
    insert into contract (book_id, reference, licensee, above)
    values (1, 'A', 'Adler', array[]::bigint[]), (2, 'B', 'Biene', array[]::bigint[])
    """)
  for contract in [1, 2] {
    by_hand().send(insert_without_days(contract, sole, rights("de / AT DE / audio")))
  }
}

test "books that were saved before duplicates were refused go on working, and count" {
  with_upgrade(database.before_match_keys, save_duplicates, () => {
    desk = admin_desk(2)
    listed = desk.agent.get("/books")
    expect listed.int_at("items.size") == 3
    expect [0, 1, 2].map(at => listed.text_at("items.{at}.title")) == ["Été", "Été", " "]

    held: List<Text> = ["sole 8.00: de / AT DE / audio"]
    expect desk.held(1) == held and desk.held(2) == held
    expect desk.take_back(2, "de / AT / audio").status() == 201
    expect desk.held(1) == held and desk.held(2) == ["sole 8.00: de / DE / audio"]
    expect_exists(post_book(desk.manager, "ÉTÉ", "Zoë Roux"), 1)
    expect test_db.rows("select id from book where match_key is null").is_empty()
  })
}

// Saves a grant to contract 1, and its entry in the history.
fn save_old_grant(scope: Str) {
  held = rights(scope)
  by_hand().add_first_contract()
  by_hand().send(insert_without_days(1, sole, held))
  by_hand().send("""
    insert into history (book_id, account_id, kind, contract, rights, changed)
    values (1, 1, 'grant', 1, jsonb_build_object('languages', {held.languages}::text[],
      'territories', {held.territories}::text[], 'formats', {held.formats}::text[]), array[1])
    """)
}

test "records that were saved before the database had rules are covered by them" {
  with_upgrade(
    database.before_rules,
    () => save_old_grant("de / AT DE / audio"),
    () => {
      desk = admin_desk(1)

      // The database would refuse this if it didn't see the old record.
      audio = desk.license("Audio", "de / AT / audio", under: 1)
      expect changed_by(desk.take_back(1, "de / AT / audio")) == [1, audio]
      expect desk.held(1) == ["sole 8.00: de / DE / audio"]
    },
  )
}

test "rights that were saved before there were dates have no start and no end" {
  with_upgrade(
    database.before_dates,
    () => save_old_grant("de / DE / audio"),
    () => {
      desk = admin_desk(1)
      undated = `{"languages":["de"],"territories":["DE"],"formats":["audio"]}`
      expect desk.grants(1).json_at("grants.0.records") == "[{undated}]"
      expect desk.history().json_at("items.0.rights") == undated

      expect desk.take_back(1, "de / DE / audio @ 2030-01-01..").status() == 201
      expect desk.held(1) == ["sole 8.00: de / DE / audio @ ..2029-12-31"]
      expect desk.take_back(1, "de / DE / audio").status() == 201
      expect desk.held(1) == [] and desk.expiries("") == []
    },
  )
}

test "rights that were saved before there were amendments can be amended, once for each key" {
  with_upgrade(
    database.before_clearing_admin_token,
    () => save_old_grant("de / DE / audio"),
    () => {
      desk = admin_desk(1).with_key("k")
      listed = desk.history()
      expect listed.int_at("items.size") == 1 and listed.text_at("items.0.kind") == "grant"

      first = desk.amend(1, "de / DE / audio", sole_at(9))
      second = desk.amend(1, "de / DE / audio", sole_at(9))
      expect first.status() == 201 and second.status() == 201
      expect changed_by(first) == [1] and second.body == first.body
      expect desk.held(1) == ["sole 9.00: de / DE / audio"]
      expect desk.history_size() == 2
      expect desk.history().json_at("items.0") == listed.json_at("items.0")
    },
  )
}

// ## A copy from before dates

// Replaces some contracts' records as a copy of the server from before dates does, which names no
// days. Returns whether that was saved.
fn save_without_days(contracts: [Int], records: [(Int, Terms, Rights)]) -> Bool {
  delete: sql.Statement = "delete from grant_record where contract_id = any({contracts})"
  inserts = records.map(((contract, terms, held)) => insert_without_days(contract, terms, held))
  by_hand().send_all([delete] + inserts) catch _ { return false }
  true
}

test "a return through a copy from before dates doesn't make the rest of a license perpetual" {
  with_upgrade(
    database.before_dates,
    () => {},
    () => {
      desk = admin_desk(add_book(admin()))
      adler = desk.license("Adler", "de / DE / ebook audio @ 2027-01-01..2030-12-31")
      before = saved_rows()
      expect not save_without_days([adler], [(adler, sole, rights("de / DE / ebook"))])
      expect saved_rows() == before
    },
  )
}

// Makes a change as a copy from before dates does, and returns whether it was saved. That copy
// reads each record as being for every day, so one day stands for them all.
fn SmallBook.send_without_days(self, plain: Model, step: Step) -> Bool {
  undated = plain.entries.map(it => model.Entry { ..it, right: Right { ..it.right, day: 0 } })
  seen = Model { entries: Set.of(undated).keys() }
  var left = copy seen
  if not left.apply(step) { return false }

  changed = model.changed_between(seen, left)
  var records = List<(Int, Terms, Rights)>()
  for (contract, deal), held in left.entries.group_by(it => (it.contract, it.deal)) {
    if not changed.has(contract) { continue }
    for record in scopes.tidy(held.map(it => codes_of_right(it.right).scope())) {
      records.push((@ids[contract], terms_of(deal), codes.abbreviate(record)))
    }
  }

  save_without_days(changed.map(it => @ids[it]), records)
}

test "a change through a copy from before dates is right, or saves nothing" (steps: Steps) {
  set_time_limit(2m)
  with_desk(desk => {
    book = small_book(desk)
    var plain = book.begin_with(nested_start + dated_start)
    for step in steps {
      expect (book.send(step).status() == 201) == plain.apply(step)
    }

    for contract in Contract.all.reversed() {
      area = Area { languages: sim.one_of(Pick.all), territories: sim.one_of(Pick.all) }
      for step in [
        Step.take_back(contract, Area { ..area, formats: :first }),
        :resell(contract, sim.one_of(Contract.all), area),
        :grant(contract, :open, area),
        :take_back(contract, area),
      ] {
        if book.send_without_days(plain, step) { expect plain.apply(step) }
      }

      expect book.holdings() == plain.holdings()
    }
  })
}
