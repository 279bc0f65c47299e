// Reads and writes a test's database directly, without going through the server.
import sql
import server/db
import server/row
import server/scenarios { wait }
import server/test_db
import /src/codes { Rights }
import /src/register { Terms }

pub data Editor { opened: db.Database }

// Connects to the database of the scene that's running.
pub fn by_hand() -> Editor { Editor { opened: test_db.of_scene() } }

pub fn Editor.send(self, statement: sql.Statement) {
  with db.Db = @opened { _ = db.execute(statement) }
}

pub fn Editor.all<R: sql.Row>(self, query: sql.Statement<R>) -> List<R> {
  with db.Db = @opened { db.all<R>(query) }
}

// Sends them in one transaction.
pub fn Editor.send_all(self, statements: [sql.Statement]) {
  with db.Db = @opened {
    db.transaction(tx => for statement in statements { tx.execute(statement) })
  }
}

pub fn Editor.lock_books(self, duration: Duration) {
  with db.Db = @opened {
    db.transaction_no_retry(tx => {
      _ = tx.all<Int>("select id from book for update")
      wait(duration)
    })
  }
}

// Returns the book's id.
pub fn Editor.add_book(self, title: Str, author: Str) -> Int {
  with db.Db = @opened {
    row.required(db.execute_one<Int>("""
      insert into book (title, author) values ({title}, {author}) returning id
      """))
  }
}

// Adds book 1 and its contract 1 to an empty register.
pub fn Editor.add_first_contract(self) {
  _ = @add_book("The Salt Road", "Ida Marsh")
  @send("""
    insert into contract (book_id, reference, licensee, above)
    values (1, 'A', 'Adler', array[]::bigint[])
    """)
}

pub fn insert_record(contract: Int, terms: Terms, held: Rights) -> sql.Statement {
  """
    insert into grant_record (contract_id, exclusive, royalty_percent, conditions,
      languages, territories, formats, first_day, last_day)
    values ({contract}, {terms.exclusive}, {terms.royalty_percent}, {terms.conditions},
      {held.languages}::text[], {held.territories}::text[], {held.formats}::text[],
      {held.from else "1900-01-01"}::text::date, {held.until else "9999-12-31"}::text::date)
    """
}

// This is how a version from before dates saves a record.
pub fn insert_without_days(contract: Int, terms: Terms, held: Rights) -> sql.Statement {
  """
    insert into grant_record
      (contract_id, exclusive, royalty_percent, conditions, languages, territories, formats)
    values ({contract}, {terms.exclusive}, {terms.royalty_percent}, {terms.conditions},
      {held.languages}::text[], {held.territories}::text[], {held.formats}::text[])
    """
}

// All that a scene's register has, to show that a request saved nothing.
pub fn saved_rows() -> List<List<Text?>> {
  test_db.rows("""
    select account::text from account union all select book::text from book
    union all select contract::text from contract union all select record::text from grant_record record
    union all select history::text from history order by 1
    """)
}
