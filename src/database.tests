// Sends the database writes that no route should, as a slip in saving or a hand edit might.
import error
import fake_net
import sql
import tasks
import server/db { Db, Schema }
import server/test_db
import ./codes { Codes, Rights }
import ./helpers/hand_edits { Editor, insert_record }
import ./helpers/notation { open, rights, sole }
import ./model { Area, Contract, Deal, Entry, Model, Pick, When, chain_of, parent_of, terms_of }

with fake_net.Network = test_db.network(),
  Net = fake_net.FakeNet {},
  test_db.TestDb = test_db.new(Migrations.steps)

// Returns the rule for which the database refuses a write, if it does.
fn broken_rule(write: fn() fails error.Error) -> Text? {
  write() catch error.Error { code: "23R01", reason, .. } {
    return "{reason}".trim_prefix("it broke the rule ")
  }

  none
}

fn with_database(run: fn(Editor)) {
  test_db.connect(db.all_read_committed(), opened => run(Editor { opened }))
}

// Opens a connection for each, so that their transactions overlap.
fn Editor.connect_two_writers(self) {
  _ = tasks.map_index(2, _ => @all<Int>("select count(*) from book"))
}

fn Editor.add_books(self) {
  @send("insert into book values (1, 'One', 'Ida'), (2, 'Two', 'Ida')")
}

fn Editor.add_contract(self, id: Int, above: [Int], book: Int = 1) {
  @send("""
    insert into contract (id, book_id, reference, licensee, above)
    values ({id}, {book}, {id}::bigint::text, 'Verlag', {above}::bigint[])
    """)
}

test "a chain of title is its parent's, followed by that parent, and never changes" {
  with_database(editor => {
    editor.add_books()
    editor.add_contract(1, [])
    editor.add_contract(2, [1])
    editor.add_contract(3, [])

    // These leave out an ancestor, have a stranger, repeat an ancestor, or have the contract
    // itself.
    wrong: List<List<Int>> = [[2], [3, 2], [3, 1], [3, 1, 2], [1, 1], [4]]
    for above in wrong {
      expect broken_rule(() => editor.add_contract(4, above)) == "chain_follows_parent"
    }

    expect editor.add_contract(4, [1], book: 2) fails error.Error { cause: :foreign_key(_), .. }
    editor.add_contract(4, [1, 2])

    expect broken_rule(() => editor.send("update contract set above = array[1] where id = 3"))
      == "contract_never_moves"
    expect broken_rule(() => editor.send("update contract set book_id = 2 where id = 3"))
      == "contract_never_moves"
  })
}

// ## The rules about rights

data Record { contract: Contract, deal: Deal, area: Area }

fn with_small_book(run: fn(Editor)) {
  with_database(editor => {
    editor.add_books()
    for contract in Contract.all {
      editor.add_contract(contract.id(), chain_of(parent_of(contract)))
    }

    run(editor)
  })
}

fn insert(record: Record) -> sql.Statement {
  insert_record(record.contract.id(), terms_of(record.deal), record.area.names())
}

fn Editor.add(self, records: [Record]) { @send_all(records.map(insert)) }

fn model_of(records: [Record]) -> Model {
  entries = records.flat_map(Record { contract, deal, area } => {
    area.rights().map(right => Entry { contract, deal, right })
  })

  Model { entries }
}

fn expiries_of(records: [Record]) -> List<Text> {
  plain = model_of(records)
  var found = List<Text>()
  for day in When.always.first..=When.always.last {
    for contract in Contract.all {
      if plain.expiring(contract, day).is_empty() { continue }
      found.push("{model.calendar[day].1 else "never"} {contract.id()}")
    }
  }

  found
}

fn Editor.saved_expiries(self) -> List<Text> {
  @all<Text>("select concat(last_day, ' ', contract_id) from expiry order by last_day, contract_id")
}

// `a` holds one language exclusively, in two records, and shares the other with `b`.
const nested: List<Record> = [
  Record { contract: :a, deal: :sole, area: Area { languages: :first, territories: :first } },
  Record { contract: :a, deal: :sole, area: Area { languages: :first, territories: :second } },
  Record { contract: :a1, deal: :sole, area: Area { languages: :first, formats: :first } },
  Record { contract: :a, deal: :open, area: Area { languages: :second } },
  Record { contract: :b, deal: :open, area: Area { languages: :second, territories: :first } },
]

test "each rule about rights refuses the insert, update or delete that would break it" {
  with_small_book(editor => {
    editor.add(nested)

    (first, second) = (Area { languages: :first }, Area { languages: :second })
    cases = [
      (Record { contract: :b, deal: :sole, area: first }, "exclusive_is_not_shared_on_any_day"),
      (Record { contract: :b, deal: :open, area: first }, "exclusive_is_not_shared_on_any_day"),
      (Record { contract: :a2, deal: :open, area: first }, "exclusive_is_not_shared_on_any_day"),
      (Record { contract: :b1, deal: :open, area: second }, "sublicense_stays_inside_each_day"),
      (Record { contract: :a2, deal: :sole, area: second }, "sublicense_stays_inside_each_day"),
      (Record { contract: :b, deal: :open, area: second }, "contract_holds_right_once_a_day"),
    ]

    for (record, rule) in cases { expect broken_rule(() => editor.add([record])) == rule }

    expect broken_rule(() => editor.send("update grant_record set exclusive = true where id = 5"))
      == "exclusive_is_not_shared_on_any_day"
    expect broken_rule(
      () => editor.send("update grant_record set languages = array['de'] where id = 5")
    ) == "exclusive_is_not_shared_on_any_day"
    expect broken_rule(() => editor.send("update grant_record set exclusive = false where id = 1"))
      == "sublicense_stays_inside_each_day"
    expect broken_rule(() => editor.send("delete from grant_record where id = 2"))
      == "sublicense_stays_inside_each_day"

    // Another book's rights are its own.
    editor.add_contract(99, [], book: 2)
    editor.send("update grant_record set contract_id = 99, languages = array['de'] where id = 5")
  })
}

fn Editor.add_dated(self, contract: Contract, from: Str, until: Str) {
  @send(insert_record(contract.id(), sole, rights("de / DE / audio @ {from}..{until}")))
}

test "each rule about rights refuses a write that breaks it by one day" {
  with_small_book(editor => {
    editor.add_dated(:a, "2027-01-01", "2028-02-28")
    editor.add_dated(:a, "2028-03-01", "2029-12-31")
    cases = [
      (Contract.a, "2028-02-28", "2028-02-29", "contract_holds_right_once_a_day"),
      (:b, "2029-12-31", "9999-12-31", "exclusive_is_not_shared_on_any_day"),
      (:b, "1900-01-01", "2027-01-01", "exclusive_is_not_shared_on_any_day"),
      (:a1, "2027-01-01", "2029-12-31", "sublicense_stays_inside_each_day"),
      (:a1, "2028-03-01", "2030-01-01", "sublicense_stays_inside_each_day"),
    ]

    for (contract, from, until, rule) in cases {
      expect broken_rule(() => editor.add_dated(contract, from, until)) == rule
    }

    editor.add_dated(:a, "2028-02-29", "2028-02-29")
    editor.add_dated(:a1, "2027-01-01", "2029-12-31")
    editor.add_dated(:b, "2030-01-01", "9999-12-31")
    expect broken_rule(
      () => editor.send("update grant_record set last_day = last_day - 1 where id = 1")
    ) == "sublicense_stays_inside_each_day"
  })
}

// `a` has two records that pool, with a gap between them, and the third may or may not join that
// pool.
test "a record is refused exactly on the days that it shares with a pool's records" {
  with_small_book(editor => {
    pooled = [Area { when: :on_0 }, Area { territories: :first, when: :from_2 }].map(
      area => Record { contract: :a, deal: :sole, area }
    )
    editor.add(pooled)
    for (contract, deal) in [(Contract.a, Deal.open), (:b, :sole), (:b, :open)] {
      for when in When.all {
        for (languages, territories) in [
          (Pick.both, Pick.both),
          (:both, :second),
          (:first, :both),
          (:first, :second),
        ] {
          record = Record { contract, deal, area: Area { languages, territories, when } }
          expect (broken_rule(() => editor.add([record])) is none)
            == model_of(pooled + [record]).is_sound()
          editor.send("delete from grant_record where id > 2")
        }
      }
    }
  })
}

test "the expiries follow a hand edit of a record's days, codes or contract" {
  with_small_book(editor => {
    editor.add_dated(:a, "2027-01-01", "2027-12-31")
    editor.add_dated(:a, "2028-01-01", "2028-12-31")
    expect editor.saved_expiries() == ["2028-12-31 1"]
    editor.send("update grant_record set contract_id = 2 where id = 2")
    expect editor.saved_expiries() == ["2027-12-31 1", "2028-12-31 2"]
    editor.send("update grant_record set contract_id = 1, last_day = '9999-12-31' where id = 2")
    expect editor.saved_expiries() == []
    editor.send("update grant_record set formats = array['ebook'] where id = 2")
    expect editor.saved_expiries() == ["2027-12-31 1"]
  })
}

test "a term and its renewal that are written at once, with no lock, leave no expiry between them" {
  with_small_book(editor => {
    editor.connect_two_writers()
    _ = simulate(only: [], () => tasks.map([When.until_1, :on_2], when => {
      editor.add([Record { contract: :a, deal: :sole, area: Area { when } }])
    }))

    expect editor.saved_expiries() == ["2028-03-01 1"]
  })
}

test "a record's days are in order, and in the calendar" {
  with_small_book(editor => {
    for (from, until) in [
      ("2027-01-02", "2027-01-01"),
      ("1899-12-31", "2027-01-01"),
      ("2027-01-01", "infinity"),
    ] {
      expect editor.add_dated(:a, from, until) fails error.Error {
        cause: :constraint("days_are_in_order"),
        ..,
      }
    }
  })
}

// A default would make up rights or terms for a writer who doesn't know of its column.
test "no column of a record but its id has a default" {
  with_database(editor => {
    with_defaults = editor.all<Text?>("""
      select column_name::text from information_schema.columns
      where table_name = 'grant_record' and column_default is not null order by ordinal_position
      """)
    expect with_defaults == ["id"]
  })
}

test "a wildcard or a null in a hand edit doesn't get a right past the rules" {
  with_small_book(editor => {
    editor.add([Record { contract: :a, deal: :sole, area: Area {} }])
    for territories in [`{*}`, `{AT,NULL}`] {
      expect editor.send("""
        insert into grant_record (contract_id, exclusive, royalty_percent, conditions,
          languages, territories, formats, first_day, last_day)
        values ({Contract.b.id()}, true, 8, '', array['de'], {territories}::text::text[], array['audio'],
          '1900-01-01', '9999-12-31')
        """) fails error.Error { cause: :constraint("codes_are_spelled_out"), .. }
    }

    expect editor.all<Int>("select count(*) from grant_record") == [1]
  })
}

// Rewrites all that a contract has, as a change does, or adds to it.
type Write = add(Record) | replace(Record) | clear(Contract)
type Writes = List<Write> where it.size <= 16

test "the database accepts exactly the writes that keep the rules, and finds their expiries" (
  is_nested: Bool,
  writes: Writes,
) {
  with_small_book(editor => {
    var saved: List<Record> = if is_nested { nested } else { [] }
    editor.add(saved)
    for write in writes {
      (cleared, added): (Contract?, Record?) = match write {
        :add(record) => (none, record)
        :replace(record) => (record.contract, record)
        :clear(contract) => (contract, none)
      }

      var statements = List<sql.Statement>()
      if cleared is some(contract) {
        statements.push("delete from grant_record where contract_id = {contract.id()}")
      }

      if added is some(record) { statements.push(insert(record)) }
      broken = broken_rule(() => editor.send_all(statements))

      var wanted = saved.filter(record => record.contract != cleared)
      if added is some(record) { wanted.push(record) }
      expect (broken is none) == model_of(wanted).is_sound()
      if broken is none { saved = wanted }
      expect editor.saved_expiries() == expiries_of(saved)
    }
  })
}

test "of two writers who take no lock and sell one right at once, only one commits" {
  with_small_book(editor => {
    editor.connect_two_writers()
    broken = simulate(only: [], () => tasks.map([Contract.a, :b], contract => {
      broken_rule(() => editor.add([Record { contract, deal: :sole, area: Area {} }]))
    }))

    expect broken.filter_map(rule => rule) == ["exclusive_is_not_shared_on_any_day"]
  })
}

test "each code of a list has a bit of its own" {
  with_database(editor => {
    for list in [codes.all().languages, codes.all().territories, codes.all().formats] {
      expect editor.all<Int>("select bit_count(code_bits({list}::text[]))") == [list.size]
    }
  })
}

// Every code, and every word of one or two printable characters.
fn spellings() -> List<Text> {
  var words = codes.all().languages + codes.all().territories + codes.all().formats
  for first in ' '..='~' {
    words.push("{Char(first)}")
    for second in ' '..='~' { words.push("{Char(first)}{Char(second)}") }
  }

  Set.of(words).keys()
}

test "the database's rules see the same rights in a saved record as the server does" {
  with_small_book(editor => {
    names = Area {}.names()
    for word in spellings() {
      for written in [
        Rights { ..copy names, languages: [word] },
        Rights { ..copy names, territories: [word] },
        Rights { ..copy names, formats: [word] },
      ] {
        // It does no harm if either of them refuses the record.
        meant = codes.spell(written.scope() catch _ { continue })
        editor.send_all([
          "delete from grant_record",
          insert_record(Contract.a.id(), open, written),
        ]) catch error.Error { cause: :constraint(_), .. } {
          Rights { languages, territories, formats, .. } = written
          expect Codes { languages, territories, formats } != meant
          continue
        }

        expect editor.all<Bool>("""
          select language_bits = code_bits({meant.languages}::text[])
            and territory_bits = code_bits({meant.territories}::text[])
            and format_bits = code_bits({meant.formats}::text[])
          from grant_record
          """)
          == [true]
      }
    }
  })
}
