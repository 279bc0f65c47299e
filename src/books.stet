// The publisher's list of books.
import json { Json }
import sql { Row }
import server/db { Tx }
import server/http { Created, Staff }
import server/row
import server/row_ids { Id }
import server/verbs { Verbs }
import ./access { Books }

pub fn add_routes(edit router: http.Router<Text>) { router.change("POST /books", add_book) }

type Name = Text where 1 <= it.char_count() <= 300

data NewBook is Json { title: Name, author: Name }
data Book is Json, Row { id: Id<Books>, title: Text, author: Text }

fn add_book(staff: Staff<Text>, edit tx: Tx, new: NewBook) -> Created<Book> {
  Created(row.required(tx.execute_one<Book>("""
    insert into {access.books_to_change(staff)} (title, author) values ({new.title}, {new.author})
    returning *
    """)))
}
