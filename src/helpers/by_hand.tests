// Reads and writes a scene's database directly, without going through the server.
import server/db
import server/test_db

pub fn saved_rows() -> List<List<Text?>> {
  test_db.rows("""
    select account::text from account union all select book::text from book
    union all select contract::text from contract union all select record::text from grant_record record
    union all select history::text from history order by 1
    """)
}

pub fn save_by_hand(title: Str, author: Str) {
  with db.Pool = db.new_pool(), db.Db = test_db.of_scene() {
    _ = db.execute("insert into book (title, author) values ({title}, {author})")
  }
}
