// Contracts, each for one book and one licensee. A contract's row never changes once it's added.
import error
import json { Json }
import sql { Row }
import server/db { Page, Tx }
import server/http { Created }
import server/owned
import server/row_ids { Id }
import ./access { Agent, Contracts, Manager }
import ./books
import ./register { Chain }
import ./routes

pub fn add_routes(edit router: routes.Router) {
  routes.query(edit router, "GET /books/:book_id/contracts", list_contracts)
  routes.change(edit router, "POST /books/:book_id/contracts", add_contract)
}

// How many contracts a chain of title may have. Real ones have two or three.
const max_chain = 20

// `under` is the contract that this one is a sublicense of.
pub data Contract { id: Id<Contracts>, book_id: Int, reference: Text, licensee: Text, under: Int? }
pub Contract is Json { writes_null = true }
pub Contract is Row

pub fn with_ids(agent: Agent, edit tx: Tx, ids: [Int]) -> List<Contract> {
  tx.all<Contract>("select * from {access.contracts(agent)} where id = any({ids}) order by id")
}

// Where a contract stands in its book's register.
pub data Place is Row { book_id: Int, chain: Chain }

pub fn place_of(agent: Agent, edit tx: Tx, id: Int) -> Place? {
  tx.one<Place>(
    "select book_id, above || id as chain from {access.contracts(agent)} where id = {id}"
  )
}

// Returns the chain of a contract that the request names in `field`, which has to be for this book.
pub fn chain_in_book(agent: Agent, edit tx: Tx, book_id: Int, id: Int, field: Str) -> Chain {
  if place_of(agent, edit tx, id) is some(place) and place.book_id == book_id { return place.chain }
  fail error.with_field(error.bad_request("isn't a contract for this book"), field)
}

// Returns the chain of whoever would grant a new contract: the one it's `under`, or the publisher.
// Fails if there can be no such contract, so that agents aren't offered rights under it.
pub fn grantor_chain(agent: Agent, edit tx: Tx, book_id: Int, under: Int?) -> Chain {
  books.must_exist(agent, edit tx, book_id)
  above = chain_in_book(agent, edit tx, book_id, under else return [], "under")
  if above.size >= max_chain {
    fail error.conflict("A chain of title has at most {max_chain} contracts.", code: "too_deep")
  }

  above
}

type Name = Text where 1 <= it.char_count() <= 200, not it.is_blank(), "can't be blank"
data NewContract is Json { reference: Name, licensee: Name, under: Int? = none }

fn add_contract(
  manager: Manager,
  edit tx: Tx,
  book_id: Int,
  new: NewContract,
) -> Created<Contract> {
  above = grantor_chain(manager.caller, edit tx, book_id, new.under)
  Created(
    tx.execute_one<Contract>("""
      insert into {access.contracts_to_add(manager)} (book_id, reference, licensee, above)
      values ({book_id}, {new.reference}, {new.licensee}, {above}::bigint[])
      on conflict (book_id, reference) do nothing returning *
      """)
      else fail error.conflict(
        "This book has a contract with that reference.",
        code: "reference_taken",
      )
  )
}

fn list_contracts(
  agent: Agent,
  edit tx: Tx,
  book_id: Int,
  paging: owned.Wanted<100>,
) -> Page<Contract> {
  books.must_exist(agent, edit tx, book_id)
  tx.page<Contract>(access.contracts(agent).where("book_id = {book_id}"), "id", paging.page())
}
