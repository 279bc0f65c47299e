// What's about to end, across all books. The replies never have a contract's terms.
import json { Json }
import time { Date }
import server/db { Page, Tx }
import server/http
import server/owned
import ./access { Agent }
import ./books { Book }
import ./codes { Rights }
import ./contracts { Contract }
import ./dates
import ./routes
import ./scopes
import ./storage

pub fn add_routes(edit router: routes.Router) {
  routes.query(edit router, "GET /expiries", list_expiries)
}

// These bound an expiry's last day.
data Window { from: Text? = none, until: Text? = none }
Window is http.Query { null_is_none = false }

data Expiry is Json { last_day: Date, book: Book, contract: Contract, records: List<Rights> }

fn list_expiries(
  agent: Agent,
  edit tx: Tx,
  window: Window,
  paging: owned.Wanted<100>,
) -> Page<Expiry> {
  days = dates.read(window.from, window.until)
  (from, until) = (dates.date_of(days.from), dates.date_of(days.until))
  rows = access.expiries(agent).where("last_day between {from} and {until}")
  ends = tx.page<storage.End>(rows, "last_day, contract_id", paging.page())
  nearby = storage.load_around(agent, edit tx, ends.items)
  holders = contracts.with_ids(agent, edit tx, ends.items.map(end => end.contract_id))
  titles = books.with_ids(agent, edit tx, holders.map(contract => contract.book_id))
  items = ends.items.map(end => {
    contract = holders.first_where(it => it.id.value == end.contract_id)
      else panic("a record has a contract")
    book =
      titles.first_where(it => it.id.value == contract.book_id) else panic("a contract has a book")
    records = scopes.ending_on(nearby[end], dates.day_of(end.last_day))
    Expiry { last_day: end.last_day, book, contract, records: records.map(codes.abbreviate) }
  })

  Page { items, next: ends.next }
}
