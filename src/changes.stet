// The routes by which a rights manager reads and changes what contracts hold.
import error
import json { Json }
import server/db { Tx }
import server/http { Created }
import server/row_ids { Id }
import ./access { Contracts, Manager }
import ./codes { Rights }
import ./contracts
import ./history { Request }
import ./register { Chain, Grant, Percent, Refusal, Register, Terms }
import ./routes
import ./scopes { Scope }
import ./spans { Day }
import ./storage

pub fn add_routes(edit router: routes.Router) {
  routes.query(edit router, "GET /contracts/:id/grants", show_grants)
  routes.change(edit router, "POST /contracts/:id/grants", grant)
  routes.change(edit router, "POST /contracts/:id/returns", take_back)
  routes.change(edit router, "POST /contracts/:id/resales", resell)
  routes.change(edit router, "POST /contracts/:id/amendments", amend)
}

// ## What a contract holds

// All that a contract holds, with an entry for each set of terms.
data Holdings is Json { contract: Id<Contracts>, grants: List<GrantView> }
Holdings is row_ids.Searchable { skip grants }

data GrantView is Json { terms: Terms, records: List<Rights> }

// This depends only on the contract's rights and terms, and not on how they were saved.
fn holdings_of(book: Register, contract: Int) -> Holdings {
  var grants = tidy_grants(book, contract)
  grants.sort_by(order_of_terms)
  Holdings { contract: Id<Contracts>(contract), grants: grants.map(view_of) }
}

// What a contract holds on one set of terms, which is never nothing.
data TidyGrant { terms: Terms, records: List<Scope>, earliest_day: Day }

// A hand edit can leave the saved records untidy.
fn tidy_grants(book: Register, contract: Int) -> List<TidyGrant> {
  var grants = List<TidyGrant>()
  for held, saved in book.grants {
    if held.contract() != contract { continue }
    records = scopes.tidy(saved)
    earliest_day = records.map(record => record.days.from).min() else continue
    grants.push(TidyGrant { terms: copy held.terms, records, earliest_day })
  }

  grants
}

// The earliest come first. Ties go to the exclusive, then the lower royalty, and then the
// conditions by code point.
fn order_of_terms(held: TidyGrant) -> (Day, Bool, Percent, Str) {
  (held.earliest_day, not held.terms.exclusive, held.terms.royalty_percent, held.terms.conditions)
}

fn view_of(held: TidyGrant) -> GrantView {
  GrantView { terms: held.terms, records: held.records.map(codes.abbreviate) }
}

fn show_grants(manager: Manager, edit tx: Tx, id: Int) -> Holdings {
  place = error.found(contracts.place_of(manager.caller, edit tx, id))
  holdings_of(storage.load(manager, edit tx, place.book_id), id)
}

// ## The four changes

data RightsAndTerms is Json { rights: Rights, terms: Terms }
data NewReturn is Json { rights: Rights }
data NewResale is Json { rights: Rights, buyer: Int }

// The reply to a change: what each contract that it touched now holds.
data Changed is Json { changed: List<Holdings> }

fn grant(manager: Manager, edit tx: Tx, id: Int, new: RightsAndTerms) -> Created<Changed> {
  find_target(manager, edit tx, id, new.rights).carry_out(manager, edit tx, :grant(new.terms))
}

fn take_back(manager: Manager, edit tx: Tx, id: Int, new: NewReturn) -> Created<Changed> {
  find_target(manager, edit tx, id, new.rights).carry_out(manager, edit tx, :take_back)
}

fn resell(manager: Manager, edit tx: Tx, id: Int, new: NewResale) -> Created<Changed> {
  target = find_target(manager, edit tx, id, new.rights)
  buyer = contracts.chain_in_book(manager.caller, edit tx, target.book_id, new.buyer, "buyer")
  target.carry_out(manager, edit tx, :resale(buyer))
}

fn amend(manager: Manager, edit tx: Tx, id: Int, new: RightsAndTerms) -> Created<Changed> {
  find_target(manager, edit tx, id, new.rights).carry_out(manager, edit tx, :amendment(new.terms))
}

// ## The steps that they share

type Change = grant(Terms) | take_back | resale(buyer: Chain) | amendment(Terms)

// The contract that a change is sent to, and the rights that it names.
data Target { contract: Int, book_id: Int, chain: Chain, scope: Scope }

// Fails with 400 if the rights are wrong, and only then with 404 if there's no such contract.
fn find_target(manager: Manager, edit tx: Tx, contract: Int, rights: Rights) -> Target {
  scope = rights.scope()
  place = error.found(contracts.place_of(manager.caller, edit tx, contract))
  Target { contract, book_id: place.book_id, chain: place.chain, scope }
}

fn Target.carry_out(self, manager: Manager, edit tx: Tx, change: Change) -> Created<Changed> {
  outcome = storage.change(manager, edit tx, @book_id, @for_history(change), book => {
    @apply(change, edit book) catch refusal { fail explain(refusal) }
  })

  Created(Changed { changed: outcome.changed.map(id => holdings_of(outcome.register, id)) })
}

fn Target.apply(self, change: Change, edit book: Register) {
  match change {
    :grant(terms) => book.grant(Grant { chain: @chain, terms }, @scope)
    :take_back => book.take_back(@chain, @scope)
    :resale(buyer) => book.resell(@chain, buyer, @scope)
    :amendment(terms) => book.amend(Grant { chain: @chain, terms }, @scope)
  }
}

fn Target.for_history(self, change: Change) -> Request {
  (contract, rights) = (@contract, codes.abbreviate(@scope))
  match change {
    :grant(terms) => Request { kind: :grant, contract, rights, terms }
    :take_back => Request { kind: :take_back, contract, rights }
    :resale(buyer) => Request { kind: :resale, contract, rights, buyer: buyer.last() }
    :amendment(terms) => Request { kind: :amendment, contract, rights, terms }
  }
}

fn explain(refusal: Refusal) -> error.Error {
  match refusal {
    :already_held =>
      error.conflict("The contract already holds some of those rights.", code: "already_held")
    :not_held => error.conflict("The contract holds none of those rights.", code: "not_held")
    :not_side_by_side => error.conflict(
      "The buyer has to be another contract with the same grantor.",
      code: "not_side_by_side",
    )
    :beyond_grantor =>
      error.conflict("That's more than the contract above has to give.", code: "beyond_grantor")
    :blocked(contract) =>
      error.conflict("Contract {contract} holds some of those rights.", code: "blocked")
    :exclusive_sublicense(contract) => error.conflict(
      "Contract {contract} has an exclusive sublicense of some of those rights.",
      code: "blocked",
    )
  }
}
