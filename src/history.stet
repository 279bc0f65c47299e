// One entry for each change that a manager has recorded, however many records it divided or joined.
import json { Json }
import sql { Row }
import server/db { Page, Tx }
import server/owned
import ./access { Manager }
import ./books
import ./codes { Rights }
import ./register { Terms }
import ./routes

pub fn add_routes(edit router: routes.Router) {
  routes.query(edit router, "GET /books/:book_id/history", list_entries)
}

pub type Kind = grant | take_back | resale | amendment
pub Kind is Json { take_back as "return" }
pub Kind is Row { take_back as "return" }

// What the manager asked for. Only a grant or an amendment has `terms`, and only a resale a
// `buyer`.
pub data Request {
  kind: Kind,
  contract: Int,
  rights: Rights,
  terms: Terms? = none,
  buyer: Int? = none,
}

// Call this while the book is locked, so that its entries' ids are in the order that they commit.
pub fn add(manager: Manager, edit tx: Tx, book_id: Int, request: Request, changed: [Int]) {
  Request { kind, contract, rights, terms, buyer } = request
  tx.execute("""
    insert into {access.history(manager)}
      (book_id, account_id, kind, contract, rights, terms, buyer, changed)
    values ({book_id}, {access.account_id(manager)}, {kind}, {contract}, {json.AsText(rights)},
      {terms.map(given => json.AsText(given))}, {buyer}, {changed}::bigint[])
    """)
}

data Entry is Json, Row {
  id: Int,
  recorded_at: Moment,
  account_id: Int,
  kind: Kind,
  contract: Int,
  rights: json.AsText<Rights>,
  terms: json.AsText<Terms>?,
  buyer: Int?,
  changed: List<Int>,
}

fn list_entries(
  manager: Manager,
  edit tx: Tx,
  book_id: Int,
  paging: owned.Wanted<100>,
) -> Page<Entry> {
  books.must_exist(manager.caller, edit tx, book_id)
  tx.page<Entry>(access.history(manager).where("book_id = {book_id}"), "id", paging.page())
}
