// Reads and writes a scene's database directly, without going through the server.
import sql
import server/db
import server/test_db

pub fn saved_rows() -> List<List<Text?>> {
  test_db.rows("""
    select account::text from account union all select book::text from book
    union all select contract::text from contract union all select record::text from grant_record record
    union all select history::text from history order by 1
    """)
}

pub fn save_by_hand(title: Str, author: Str) {
  with db.Pool = db.new_pool(), db.Db = test_db.of_scene() {
    _ = db.execute("insert into book (title, author) values ({title}, {author})")
  }
}

pub const one_old_grant: List<Sql> = [
  "insert into book (title, author) values ('The Salt Road', 'Ida Marsh')",
  "insert into contract (book_id, reference, licensee, above) values (1, 'A', 'Adler', array[]::bigint[])",
  """
    insert into grant_record
      (contract_id, exclusive, royalty_percent, conditions, languages, territories, formats)
    values (1, true, 8, '', array['de'], array['DE'], array['audio'])
    """,
  """
    insert into history (book_id, account_id, kind, contract, rights, changed)
    values (1, 1, 'grant', 1, jsonb_build_object(
      'languages', array['de'], 'territories', array['DE'], 'formats', array['audio']), array[1])
    """,
]
