// The routes by which a rights manager reads and changes what contracts hold.
import error
import json { Json }
import server/db { Tx }
import server/http { Created }
import server/row_ids { Id }
import ./access { Contracts, Manager }
import ./codes { Rights }
import ./contracts
import ./history { Request }
import ./register { Grant, Refusal, Register, Terms }
import ./routes
import ./scopes
import ./spans { Day }
import ./storage

pub fn add_routes(edit router: routes.Router) {
  routes.query(edit router, "GET /contracts/:id/grants", show_grants)
  routes.change(edit router, "POST /contracts/:id/grants", grant)
  routes.change(edit router, "POST /contracts/:id/returns", take_back)
  routes.change(edit router, "POST /contracts/:id/resales", resell)
  routes.change(edit router, "POST /contracts/:id/amendments", amend)
}

// All that a contract holds, with an entry for each set of terms.
data Holdings is Json { contract: Id<Contracts>, grants: List<GrantView> }
Holdings is row_ids.Searchable { skip grants }

data GrantView is Json { terms: Terms, records: List<Rights> }

// This depends only on the contract's rights and terms, and not on how they were saved. A hand edit
// can leave records untidy.
fn holdings_of(book: Register, contract: Int) -> Holdings {
  var sets = List<(Day, GrantView)>()
  for held, saved in book.grants {
    if held.contract() != contract { continue }
    records = scopes.tidy(saved)
    earliest = records.map(record => record.days.from).min() else continue
    sets.push(
      (earliest, GrantView { terms: copy held.terms, records: records.map(codes.abbreviate) })
    )
  }

  sets.sort_by(((earliest, GrantView { terms, .. })) => {
    (earliest, not terms.exclusive, terms.royalty_percent, terms.conditions[..])
  })

  grants = sets.map(set => set.1)
  Holdings { contract: Id<Contracts>(contract), grants }
}

fn show_grants(manager: Manager, edit tx: Tx, id: Int) -> Holdings {
  place = error.found(contracts.place_of(manager.caller, edit tx, id))
  holdings_of(storage.load(manager, edit tx, place.book_id), id)
}

// The reply to a change: what each contract that it touched now holds.
data Changed is Json { changed: List<Holdings> }

fn reply(outcome: storage.Outcome) -> Created<Changed> {
  Created(Changed { changed: outcome.changed.map(id => holdings_of(outcome.register, id)) })
}

fn explain(refusal: Refusal) -> error.Error {
  match refusal {
    :already_held =>
      error.conflict("The contract already holds some of those rights.", code: "already_held")
    :not_held => error.conflict("The contract holds none of those rights.", code: "not_held")
    :not_side_by_side => error.conflict(
      "The buyer has to be another contract with the same grantor.",
      code: "not_side_by_side",
    )
    :beyond_grantor =>
      error.conflict("That's more than the contract above has to give.", code: "beyond_grantor")
    :blocked(contract) =>
      error.conflict("Contract {contract} holds some of those rights.", code: "blocked")
    :exclusive_sublicense(contract) => error.conflict(
      "Contract {contract} has an exclusive sublicense of some of those rights.",
      code: "blocked",
    )
  }
}

data NewGrant is Json { rights: Rights, terms: Terms }

fn grant(manager: Manager, edit tx: Tx, id: Int, new: NewGrant) -> Created<Changed> {
  scope = new.rights.scope()
  place = error.found(contracts.place_of(manager.caller, edit tx, id))
  request = Request {
    kind: :grant,
    contract: id,
    rights: codes.abbreviate(scope),
    terms: new.terms,
  }

  reply(storage.change(manager, edit tx, place.book_id, request, book => {
    book.grant(Grant { chain: place.chain, terms: new.terms }, scope) catch e { fail explain(e) }
  }))
}

data NewReturn is Json { rights: Rights }

fn take_back(manager: Manager, edit tx: Tx, id: Int, new: NewReturn) -> Created<Changed> {
  scope = new.rights.scope()
  place = error.found(contracts.place_of(manager.caller, edit tx, id))
  request = Request { kind: :take_back, contract: id, rights: codes.abbreviate(scope) }
  reply(storage.change(manager, edit tx, place.book_id, request, book => {
    book.take_back(place.chain, scope) catch e { fail explain(e) }
  }))
}

data NewResale is Json { rights: Rights, buyer: Int }

fn resell(manager: Manager, edit tx: Tx, id: Int, new: NewResale) -> Created<Changed> {
  scope = new.rights.scope()
  seller = error.found(contracts.place_of(manager.caller, edit tx, id))
  buyer = contracts.chain_in_book(manager.caller, edit tx, seller.book_id, new.buyer, "buyer")
  request = Request {
    kind: :resale,
    contract: id,
    rights: codes.abbreviate(scope),
    buyer: new.buyer,
  }

  reply(storage.change(manager, edit tx, seller.book_id, request, book => {
    book.resell(seller.chain, buyer, scope) catch e { fail explain(e) }
  }))
}

data NewAmendment is Json { rights: Rights, terms: Terms }

fn amend(manager: Manager, edit tx: Tx, id: Int, new: NewAmendment) -> Created<Changed> {
  scope = new.rights.scope()
  place = error.found(contracts.place_of(manager.caller, edit tx, id))
  request = Request {
    kind: :amendment,
    contract: id,
    rights: codes.abbreviate(scope),
    terms: new.terms,
  }

  reply(storage.change(manager, edit tx, place.book_id, request, book => {
    book.amend(Grant { chain: place.chain, terms: new.terms }, scope) catch e { fail explain(e) }
  }))
}
