// The publisher's list of books.
import error
import json { Json }
import sql { Row }
import unicode
import server/db { Page, PageRequest, Tx }
import server/http { Created, Staff }
import server/owned
import server/row
import server/row_ids { Id }
import ./access { Agent, Books, Manager }
import ./routes

pub fn add_routes(edit router: routes.Router) {
  routes.query(edit router, "GET /books", list_books)
  routes.change(edit router, "POST /books", add_book)
  routes.read(edit router, "GET /books/:book_id", show_book)
}

type Name = Text where 1 <= it.char_count() <= 300, not it.is_blank(), "can't be blank"

data NewBook is Json { title: Name, author: Name }
pub data Book { id: Id<Books>, title: Text, author: Text }
pub Book is Json
pub Book is Row

// How a title, an author or a search is read. It's worked out here because Postgres's own idea of
// case depends on its locale. Keys are saved, so a change to this needs a migration that clears
// them.
fn key_of(text: Str) -> Text { unicode.name_key(unicode.words(text).join(" ")) }

// Two entries are the same book if they have the same key. Neither of its parts has a line break.
fn match_key(title: Str, author: Str) -> Text { "{key_of(title)}\n{key_of(author)}" }

fn add_book(manager: Manager, edit tx: Tx, new: NewBook) -> Created<Book> {
  key = match_key(new.title, new.author)

  // Managers who add the same book take turns. A unique index wouldn't do, since an older database
  // may have duplicates.
  _ = tx.one<Int>("select 1 from pg_advisory_xact_lock(hashtextextended({key}, 0))")
  if earliest_with_key(manager.caller, edit tx, key) is some(id) {
    fail error.conflict("Book {id} has that title and author.", code: "book_exists")
  }

  Created(row.required(tx.execute_one<Book>("""
    insert into {access.books_to_change(manager)} (title, author, match_key)
    values ({new.title}, {new.author}, {key}) returning *
    """)))
}

// A book that a hand edit or an older copy of the server wrote has no saved key until the next
// start, so it's compared here.
fn earliest_with_key(agent: Agent, edit tx: Tx, key: Str) -> Int? {
  candidates = tx.all<Book>(
    "select * from {access.books(agent)} where match_key = {key} or match_key is null order by id"
  )

  candidates.first_where(book => match_key(book.title, book.author) == key)?.id.value
}

// Saves a key for each book that has none, so that adding a book needn't read them all.
pub fn fill_match_keys() {
  books = access.books_at_startup()
  loop {
    filled = db.transaction(tx => {
      batch = tx.all<Book>("""
        select * from {books} where match_key is null
        order by id limit 1000 for no key update skip locked
        """)
      for book in batch {
        key = match_key(book.title, book.author)
        tx.execute("update {books} set match_key = {key} where id = {book.id}")
      }

      batch.size
    })

    if filled == 0 { return }
  }
}

// Unlike a whole title, this may be just a space.
type TitlePart = Text where 1 <= it.char_count() <= 300

data Search is http.Query { title: TitlePart? = none }

fn list_books(agent: Agent, edit tx: Tx, search: Search, paging: owned.Wanted<100>) -> Page<Book> {
  var books = access.books(agent)
  if search.title is some(part) {
    ids = ids_with_title(agent, edit tx, key_of(part), paging.page())
    books = books.where("id = any({ids})")
  }

  tx.page<Book>(books, "id", paging.page())
}

// Returns enough of the books whose titles have `part` to fill a page, and to tell if there's
// another. Those with no saved key are compared here, in batches since an import can leave many.
fn ids_with_title(agent: Agent, edit tx: Tx, part: Str, wanted: PageRequest) -> List<Int> {
  candidates = access.books(agent)
    .where("match_key is null or strpos(split_part(match_key, chr(10), 1), {part}) > 0")
  var ids = List<Int>(), after = wanted.after
  while ids.size <= wanted.limit {
    batch = tx.page<Book>(candidates, "id", PageRequest { after, limit: 1000 })
    for book in batch.items {
      if key_of(book.title).contains(part) { ids.push(book.id.value) }
    }

    after = batch.next else break
  }

  ids
}

fn show_book(agent: Agent, book_id: Int) -> Book {
  error.found(db.find<Book>(access.books(agent), book_id))
}

pub fn with_ids(agent: Agent, edit tx: Tx, ids: [Int]) -> List<Book> {
  tx.all<Book>("select * from {access.books(agent)} where id = any({ids})")
}

// Fails with 404 if there's no such book.
pub fn must_exist(agent: Agent, edit tx: Tx, book_id: Int) {
  _ = error.found(tx.find<Book>(access.books(agent), book_id))
}
