// The publisher's list of books.
import error
import json { Json }
import sql { Row }
import server/db { Page, Tx }
import server/http { Created, Staff }
import server/owned
import server/row
import server/row_ids { Id }
import server/verbs { Verbs }
import ./access { Agent, Books, Identity, Manager }

pub fn add_routes(edit router: http.Router<Identity>) {
  router.read("GET /books", list_books)
  router.change("POST /books", add_book)
  router.read("GET /books/:book_id", show_book)
}

type Name = Text where 1 <= it.char_count() <= 300

data NewBook is Json { title: Name, author: Name }
data Book is Json, Row { id: Id<Books>, title: Text, author: Text }

fn add_book(manager: Manager, edit tx: Tx, new: NewBook) -> Created<Book> {
  Created(row.required(tx.execute_one<Book>("""
    insert into {access.books_to_change(manager)} (title, author) values ({new.title}, {new.author})
    returning *
    """)))
}

data Search is http.Query { title: Name? = none }

fn list_books(agent: Agent, search: Search, paging: owned.Wanted<100>) -> Page<Book> {
  var books = access.books(agent)
  if search.title is some(part) {
    books = books.where("title ilike '%' || {db.escape_like(part)} || '%'")
  }

  db.page<Book>(books, "id", paging.page())
}

fn show_book(agent: Agent, book_id: Int) -> Book {
  error.found(db.find<Book>(access.books(agent), book_id))
}

// Fails with 404 if there's no such book.
pub fn must_exist(agent: Agent, edit tx: Tx, book_id: Int) {
  _ = error.found(tx.find<Book>(access.books(agent), book_id))
}
