// Sends the database writes that no route should, as a slip in saving or a hand edit might.
import error
import fake_net
import sql
import server/db { Db, Schema }
import server/test_db

with fake_net.Network = test_db.network(),
  Net = fake_net.FakeNet {},
  test_db.TestDb = test_db.new(Migrations.steps)

// Returns the rule for which the database refuses a write, if it does.
fn broken_rule(write: fn() fails error.Error) -> Text? {
  write() catch error.Error { code: "23R01", reason, .. } {
    return "{reason}".trim_prefix("it broke the rule ")
  }

  none
}

fn send(statement: sql.Statement) { _ = db.execute(statement) }

fn add_books() {
  send("insert into book values (1, 'One', 'Ida'), (2, 'Two', 'Ida')")
}

fn add_contract(id: Int, above: [Int], book: Int = 1) {
  send("""
    insert into contract (id, book_id, reference, licensee, above)
    values ({id}, {book}, {id}::bigint::text, 'Verlag', {above}::bigint[])
    """)
}

test "a chain of title is its parent's, followed by that parent, and never changes" {
  test_db.connect(db.all_read_committed(), opened => with db.Pool = db.new_pool(), Db = opened {
    add_books()
    add_contract(1, [])
    add_contract(2, [1])
    add_contract(3, [])

    // These leave out an ancestor, have a stranger, repeat an ancestor, or have the contract
    // itself.
    wrong: List<List<Int>> = [[2], [3, 2], [3, 1], [3, 1, 2], [1, 1], [4]]
    for above in wrong {
      expect broken_rule(() => add_contract(4, above)) == "chain_follows_parent"
    }

    expect add_contract(4, [1], book: 2) fails error.Error { cause: :foreign_key(_), .. }
    add_contract(4, [1, 2])

    expect broken_rule(() => send("update contract set above = array[1] where id = 3"))
      == "contract_never_moves"
    expect broken_rule(() => send("update contract set book_id = 2 where id = 3"))
      == "contract_never_moves"
  })
}
