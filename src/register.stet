// Who holds one book's rights, and the changes that can be made to that.
import json { Json }
import sql { Row }
import ./scopes { Right, Scope, covers }

// A contract's place in the chain of title: the ids of the contracts that lead down to it from the
// publisher, ending with its own. The publisher's chain is empty.
pub type Chain = List<Int>

pub type Percent = Decimal(2) where 0 <= it <= 100
pub type Conditions = Text where it.char_count() <= 500

pub data Terms { exclusive: Bool, royalty_percent: Percent, conditions: Conditions = "" }
pub Terms is Json
pub Terms is Row

// One contract and one set of terms. All the rights that share those are kept together, which is
// what rejoins them.
pub data Grant { chain: Chain, terms: Terms } where chain.size >= 1

pub type Grants = Map<Grant, List<Scope>>

// A proposal that `grantor` license these rights under a new contract.
pub data Offer { grantor: Chain, exclusive: Bool, scope: Scope }

pub type Refusal =
  | already_held
  | not_held
  | not_side_by_side
  | beyond_grantor
  | blocked(contract: Int)
  | exclusive_sublicense(contract: Int)

pub type Register { pub readonly grants: Grants }
  claim every method {
    if is_sound(old @grants) { is_sound(@grants) }
  }

// Every book starts with no grants, so the claim above holds after any series of changes.
pub proof fn starts_sound(grants: Grants) {
  require grants.is_empty()
  claim is_sound(grants)
}

// This trusts that `grants` is as an earlier Register left it.
pub fn Register.new(take grants: Grants) -> Register { Register { grants } }

pub fn Grant.contract(self) -> Int { @chain[@chain.size - 1] }

fn Grant.grantor(self) -> [Int] { @chain[..@chain.size - 1] }

// The same terms under another contract.
fn Grant.moved_to(self, chain: [Int]) -> Grant { Grant { chain, terms: @terms } }

// ## The rules

pub spec fn holds(grants: Grants, grant: Grant, right: Right) -> Bool {
  grants.get(grant) is some(records) and covers(records, right)
}

pub spec fn contract_holds(grants: Grants, chain: [Int], right: Right) -> Bool {
  any grant: Grant { grant.chain == chain and holds(grants, grant, right) }
}

// Whether `grantor` has the right to give. The publisher has them all.
pub spec fn can_give(grants: Grants, grantor: [Int], exclusive: Bool, right: Right) -> Bool {
  grantor.size == 0 or any grant: Grant {
    grant.chain == grantor
      and holds(grants, grant, right)
      and (grant.terms.exclusive or not exclusive)
  }
}

pub spec fn is_sound(grants: Grants) -> Bool {
  keeps_exclusives(grants) and keeps_sublicenses_inside(grants) and has_one_set_of_terms(grants)
}

// Whoever shares an exclusive right is above or beneath its holder.
pub spec fn keeps_exclusives(grants: Grants) -> Bool {
  every a: Grant, b: Grant, right: Right {
    if a.terms.exclusive and holds(grants, a, right) and holds(grants, b, right) {
      a.chain.is_prefix_of(b.chain) or b.chain.is_prefix_of(a.chain)
    }
  }
}

pub spec fn keeps_sublicenses_inside(grants: Grants) -> Bool {
  every grant: Grant, right: Right {
    if holds(grants, grant, right) {
      can_give(grants, grant.chain[..grant.chain.size - 1], grant.terms.exclusive, right)
    }
  }
}

// No contract holds a right under two sets of terms.
pub spec fn has_one_set_of_terms(grants: Grants) -> Bool {
  every a: Grant, b: Grant, right: Right {
    if a.chain == b.chain and holds(grants, a, right) and holds(grants, b, right) { a == b }
  }
}

pub spec fn blocks(grants: Grants, grant: Grant, offer: Offer, right: Right) -> Bool {
  offer.scope.covers(right)
    and holds(grants, grant, right)
    and (offer.exclusive or grant.terms.exclusive)
    and not grant.chain.is_prefix_of(offer.grantor)
}

pub spec fn contract_blocks(grants: Grants, contract: Int, offer: Offer, right: Right) -> Bool {
  any grant: Grant {
    grant.contract() == contract and blocks(grants, grant, offer, right)
  }
}

pub spec fn is_free(grants: Grants, offer: Offer, right: Right) -> Bool {
  offer.scope.covers(right)
    and can_give(grants, offer.grantor, offer.exclusive, right)
    and every grant: Grant { not blocks(grants, grant, offer, right) }
}

// Whether `other`, which holds a right, keeps a contract from having it as `new`. A sublicense does
// if it would be the more exclusive, and an unrelated contract does if either would be exclusive.
pub spec fn stands_against(other: Grant, new: Grant) -> Bool {
  not other.chain.is_prefix_of(new.chain)
    and if new.chain.is_prefix_of(other.chain) {
      other.terms.exclusive and not new.terms.exclusive
    } else {
      other.terms.exclusive or new.terms.exclusive
    }
}

// ## Questions

// Whether a new contract could be granted a whole offer, and if not, what's in the way. `blockers`
// has the rights in dispute for each contract's id.
pub data Verdict {
  can_be_granted: Bool,
  blockers: Map<Int, List<Scope>>,
  beyond_grantor: List<Scope>,
}

spec fn lists(blockers: Map<Int, List<Scope>>, contract: Int, right: Right) -> Bool {
  blockers.get(contract) is some(records) and covers(records, right)
}

pub fn Register.verdict(self, offer: Offer) -> Verdict {
  claim result.can_be_granted == every right: Right {
    if offer.scope.covers(right) { is_free(@grants, offer, right) }
  }

  claim every contract: Int, right: Right {
    lists(result.blockers, contract, right) == any grant: Grant {
      grant.contract() == contract and blocks(@grants, grant, offer, right)
    }
  }

  claim every right: Right {
    covers(result.beyond_grantor, right)
      == (offer.scope.covers(right)
        and not can_give(@grants, offer.grantor, offer.exclusive, right))
  }

  // No contract is blamed for nothing, and no offer is turned down without a reason.
  claim every _, records in result.blockers { not scopes.are_empty(records) }
  claim result.can_be_granted
    == (result.blockers.is_empty() and scopes.are_empty(result.beyond_grantor))

  blockers = by_contract(@blockers(offer))
  prove every grant: Grant, right: Right {
    if blocks(@grants, grant, offer, right) { lists(blockers, grant.contract(), right) }
  }

  beyond_grantor = @beyond_grantor(offer)
  can_be_granted = blockers.is_empty() and scopes.are_empty(beyond_grantor)
  Verdict { can_be_granted, blockers, beyond_grantor }
}

// Joins each contract's records across its terms, so that they don't show where those differ.
fn by_contract(grants: Grants) -> Map<Int, List<Scope>> {
  claim every contract: Int, right: Right {
    lists(result, contract, right)
      == any grant: Grant { grant.contract() == contract and holds(grants, grant, right) }
  }

  claim every contract, _ in result {
    any grant, _ in grants { grant.contract() == contract }
  }

  var joined = Map<Int, List<Scope>>()
  for grant, records in grants {
    invariant every contract: Int, right: Right {
      lists(joined, contract, right) == any done: Grant {
        not _rest.has(done) and done.contract() == contract and holds(grants, done, right)
      }
    }

    joined.get_or_insert(grant.contract(), []).extend(records)
  }

  for _, edit records in joined { records = scopes.tidy(records) }
  joined
}

// Returns each grant that stands in the offer's way, with the rights that they both name.
pub fn Register.blockers(self, offer: Offer) -> Grants {
  claim every grant: Grant, right: Right {
    holds(result, grant, right) == blocks(@grants, grant, offer, right)
  }

  claim every _, records in result { not scopes.are_empty(records) }

  var found = Grants()
  for grant, records in @grants {
    if not grant.competes_with(offer) { continue }
    shared = scopes.tidy(scopes.clip(records, offer.scope))
    if not scopes.are_empty(shared) { found[grant] = shared }
  }

  found
}

fn Grant.competes_with(self, offer: Offer) -> Bool {
  (@terms.exclusive or offer.exclusive) and not is_under(offer.grantor, @chain)
}

// Whether `chain` is that of `top` itself or of a sublicense beneath it, at any depth.
fn is_under(chain: [Int], top: [Int]) -> Bool {
  claim result == top.is_prefix_of(chain)

  top.size <= chain.size and chain[..top.size] == top
}

// Returns the offered rights that aren't the grantor's to give.
pub fn Register.beyond_grantor(self, offer: Offer) -> List<Scope> {
  claim every right: Right {
    covers(result, right)
      == (offer.scope.covers(right)
        and not can_give(@grants, offer.grantor, offer.exclusive, right))
  }

  not_to_give(@grants, offer.grantor, offer.exclusive, [offer.scope])
}

fn not_to_give(grants: Grants, grantor: [Int], exclusive: Bool, wanted: [Scope]) -> List<Scope> {
  claim every right: Right {
    covers(result, right)
      == (covers(wanted, right) and not can_give(grants, grantor, exclusive, right))
  }

  if grantor.is_empty() { return [] }
  supply = rights_where(grants, grant => {
    grant.chain == grantor and (grant.terms.exclusive or not exclusive)
  })

  scopes.subtract(wanted, supply)
}

// Returns the offered rights that could be granted.
pub fn Register.free(self, offer: Offer) -> List<Scope> {
  claim every right: Right { covers(result, right) == is_free(@grants, offer, right) }

  taken = rights_where(@grants, grant => grant.competes_with(offer))
  scopes.subtract([offer.scope], taken + @beyond_grantor(offer))
}

// Returns the rights in `scope` that one contract holds, on any terms.
fn held_within(grants: Grants, chain: [Int], scope: Scope) -> List<Scope> {
  claim every right: Right {
    covers(result, right) == (scope.covers(right) and contract_holds(grants, chain, right))
  }

  scopes.clip(rights_where(grants, grant => grant.chain == chain), scope)
}

fn rights_where(grants: Grants, is_wanted: pure fn(Grant) -> Bool) -> List<Scope> {
  claim every right: Right {
    covers(result, right) == any grant: Grant { holds(grants, grant, right) and is_wanted(grant) }
  }

  var found = List<Scope>()
  for grant, records in grants {
    invariant every right: Right {
      covers(found, right) == any done: Grant {
        not _rest.has(done) and holds(grants, done, right) and is_wanted(done)
      }
    }

    if is_wanted(grant) { found.extend(records) }
  }

  found
}

pub fn Register.record_count(self) -> Int { @grants.values().sum(records => records.size) }

// Returns the contracts whose records differ, which are all that need saving.
pub fn changed_contracts(before: Register, after: Register) -> Set<Int> {
  claim every grant: Grant, right: Right {
    result.has(grant.contract())
      or holds(before.grants, grant, right) == holds(after.grants, grant, right)
  }

  var changed = Set<Int>()
  grants = before.grants.keys() + after.grants.keys()
  for at, grant in grants {
    invariant every done in grants[..at] {
      changed.has(done.contract()) or every right: Right {
        holds(before.grants, done, right) == holds(after.grants, done, right)
      }
    }

    if not scopes.are_same(before.records_of(grant), after.records_of(grant)) {
      changed.add(grant.contract())
    }
  }

  changed
}

fn Register.records_of(self, grant: Grant) -> [Scope] {
  claim every right: Right { covers(result, right) == holds(@grants, grant, right) }

  @grants.get(grant) else []
}

// ## Changes

// Adds the rights in `scope` to a grant, if all of them are free.
pub fn Register.grant(edit self, new: Grant, scope: Scope) {
  claim succeeds == every right: Right {
    if scope.covers(right) {
      is_free(old @grants, new.offer_of(scope), right)
        and not contract_holds(old @grants, new.chain, right)
    }
  }

  claim every grant: Grant, right: Right {
    holds(@grants, grant, right)
      == (holds(old @grants, grant, right) or (succeeds and grant == new and scope.covers(right)))
  }

  // A refusal gives a reason that's true, and blames only a contract that's in the way.
  claim if fails :already_held {
    any right: Right {
      scope.covers(right) and contract_holds(old @grants, new.chain, right)
    }
  }

  claim if fails :beyond_grantor {
    any right: Right {
      scope.covers(right)
        and not can_give(old @grants, new.offer_of(scope).grantor, new.terms.exclusive, right)
    }
  }

  claim if fails :blocked(contract) {
    any right: Right {
      contract_blocks(old @grants, contract, new.offer_of(scope), right)
    }
  }

  claim not (fails :not_held or fails :not_side_by_side or fails :exclusive_sublicense(_))

  offer = new.offer_of(scope)
  if not scopes.are_empty(held_within(@grants, new.chain, scope)) { fail Refusal.already_held }
  if not scopes.are_empty(@beyond_grantor(offer)) { fail Refusal.beyond_grantor }
  if @blockers(offer).keys().first() is some(other) { fail Refusal.blocked(other.contract()) }
  add(edit @grants, new, [scope])
}

fn Grant.offer_of(self, scope: Scope) -> Offer {
  claim result.grantor + [@contract()] == @chain and result.exclusive == @terms.exclusive
  claim identical(result.scope, scope)

  Offer { grantor: @grantor(), exclusive: @terms.exclusive, scope }
}

// Takes the rights in `scope` away from a contract and from every sublicense beneath it. The scope
// may name more than the contract holds, but it has to hold some of it.
pub fn Register.take_back(edit self, chain: [Int], scope: Scope) {
  claim succeeds == any right: Right {
    scope.covers(right) and contract_holds(old @grants, chain, right)
  }

  claim every grant: Grant, right: Right {
    holds(@grants, grant, right)
      == (holds(old @grants, grant, right)
        and not (succeeds and scope.covers(right) and chain.is_prefix_of(grant.chain)))
  }

  if scopes.are_empty(held_within(@grants, chain, scope)) { fail Refusal.not_held }
  cut(edit @grants, chain, scope)
}

// Moves the seller's rights in `scope` to the buyer, each on the terms that it had. The seller's
// sublicenses lose them.
pub fn Register.resell(edit self, seller: [Int], buyer: [Int], scope: Scope) {
  claim succeeds
    == (are_side_by_side(seller, buyer)
      and (any right: Right {
        scope.covers(right) and contract_holds(old @grants, seller, right)
      })
      and every right: Right {
        not (scope.covers(right)
          and contract_holds(old @grants, seller, right)
          and contract_holds(old @grants, buyer, right))
      })

  claim every grant: Grant, right: Right {
    holds(@grants, grant, right)
      == if fails or not scope.covers(right) {
        holds(old @grants, grant, right)
      } else if grant.chain == buyer {
        holds(old @grants, grant, right)
          or holds(old @grants, Grant { chain: seller, terms: grant.terms }, right)
      } else {
        holds(old @grants, grant, right) and not seller.is_prefix_of(grant.chain)
      }
  }

  if not are_side_by_side(seller, buyer) { fail Refusal.not_side_by_side }
  sold = held_within(@grants, seller, scope)
  if scopes.are_empty(sold) { fail Refusal.not_held }
  if scopes.overlap(sold, held_within(@grants, buyer, scope)) { fail Refusal.already_held }

  copy_rights(edit @grants, seller, buyer, scope)
  cut(edit @grants, seller, scope)
}

// Whether these are two different contracts with the same grantor.
fn are_side_by_side(a: [Int], b: [Int]) -> Bool {
  a.size >= 1 and a.size == b.size and a[..a.size - 1] == b[..b.size - 1] and a != b
}

// Gives new terms to the rights in `scope` that a contract holds. No other contract changes, so
// it's refused if the new exclusivity doesn't fit with theirs.
pub fn Register.amend(edit self, new: Grant, scope: Scope) {
  claim succeeds
    == ((any right: Right { is_amended(old @grants, new, scope, right) }) and every right: Right {
      if is_amended(old @grants, new, scope, right) {
        can_give(old @grants, new.offer_of(scope).grantor, new.terms.exclusive, right)
          and every other: Grant {
            not (holds(old @grants, other, right) and stands_against(other, new))
          }
      }
    })

  claim every grant: Grant, right: Right {
    holds(@grants, grant, right)
      == if succeeds and grant.chain == new.chain and scope.covers(right) {
        grant == new and contract_holds(old @grants, new.chain, right)
      } else {
        holds(old @grants, grant, right)
      }
  }

  // Nobody gains or loses a right.
  claim every chain: Chain, right: Right {
    contract_holds(@grants, chain, right) == contract_holds(old @grants, chain, right)
  }

  // A royalty or conditions can always be corrected, whoever else holds the rights.
  claim if is_sound(old @grants) and keeps_exclusivity(old @grants, new, scope) {
    succeeds or fails :not_held
  }

  claim (fails :not_held) == every right: Right { not is_amended(old @grants, new, scope, right) }

  prove every top: Grant, sub: Grant, right: Right {
    if is_sound(@grants)
        and top.chain.is_prefix_of(sub.chain)
        and sub.terms.exclusive
        and holds(@grants, top, right)
        and holds(@grants, sub, right) {
      top.terms.exclusive
    }
  } by {
    is_exclusive_above(@grants, top, sub, right)
  }

  held = held_within(@grants, new.chain, scope)
  if scopes.are_empty(held) { fail Refusal.not_held }
  if not scopes.are_empty(not_to_give(@grants, new.grantor(), new.terms.exclusive, held)) {
    fail Refusal.beyond_grantor
  }

  for other, records in @grants {
    refusal = other.objection_to(new) else continue
    if scopes.overlap(records, held) { fail refusal }
  }

  move_to_terms(edit @grants, new, scope)
}

spec fn is_amended(grants: Grants, new: Grant, scope: Scope, right: Right) -> Bool {
  scope.covers(right) and contract_holds(grants, new.chain, right)
}

spec fn keeps_exclusivity(grants: Grants, new: Grant, scope: Scope) -> Bool {
  every grant: Grant, right: Right {
    if grant.chain == new.chain and scope.covers(right) and holds(grants, grant, right) {
      grant.terms.exclusive == new.terms.exclusive
    }
  }
}

// If a sublicense at any depth has a right exclusively, so does `top`.
proof fn is_exclusive_above(grants: Grants, top: Grant, sub: Grant, right: Right) {
  require is_sound(grants), top.chain.is_prefix_of(sub.chain), sub.terms.exclusive
  require holds(grants, top, right), holds(grants, sub, right)
  claim top.terms.exclusive
  decreases sub.chain.size

  if sub.chain.size > top.chain.size {
    prove every above: Grant {
      if above.chain == sub.chain[..sub.chain.size - 1]
          and holds(grants, above, right)
          and above.terms.exclusive {
        top.terms.exclusive
      }
    } by {
      is_exclusive_above(grants, top, above, right)
    }
  }
}

// Why a right that this grant has can't be amended to `new`, if it can't.
fn Grant.objection_to(self, new: Grant) -> Refusal? {
  claim (result is not none) == stands_against(self, new)
  claim result is not some(:not_held)

  if is_under(new.chain, @chain) { return none }
  if is_under(@chain, new.chain) {
    if @terms.exclusive and not new.terms.exclusive { return :exclusive_sublicense(@contract()) }
  } else if @terms.exclusive or new.terms.exclusive {
    return :blocked(@contract())
  }

  none
}

fn move_to_terms(edit grants: Grants, new: Grant, scope: Scope) {
  claim every grant: Grant, right: Right {
    holds(grants, grant, right)
      == if grant.chain == new.chain and scope.covers(right) {
        grant == new and contract_holds(old grants, new.chain, right)
      } else {
        holds(old grants, grant, right)
      }
  }

  moved =
    scopes.clip(rights_where(grants, grant => grant.chain == new.chain and grant != new), scope)
  if scopes.are_empty(moved) { return }

  taken = [scope]
  for grant, edit records in grants {
    if grant.chain == new.chain and grant != new { records = scopes.subtract(records, taken) }
  }

  prove every grant: Grant, right: Right {
    holds(grants, grant, right)
      == (holds(old grants, grant, right)
        and not (grant.chain == new.chain and grant != new and scope.covers(right)))
  }

  add(edit grants, new, moved)
}

fn copy_rights(edit grants: Grants, from: [Int], to: [Int], scope: Scope) {
  require from.size >= 1, to.size >= 1
  claim every grant: Grant, right: Right {
    holds(grants, grant, right)
      == (holds(old grants, grant, right)
        or (grant.chain == to
          and scope.covers(right)
          and holds(old grants, grant.moved_to(from), right)))
  }

  sources = grants.filter((grant, _) => grant.chain == from)
  for source, records in sources {
    invariant every grant: Grant, right: Right {
      holds(grants, grant, right)
        == (holds(old grants, grant, right)
          or (grant.chain == to
            and scope.covers(right)
            and not _rest.has(grant.moved_to(from))
            and holds(old grants, grant.moved_to(from), right)))
    }

    add(edit grants, source.moved_to(to), scopes.clip(records, scope))
  }
}

fn cut(edit grants: Grants, top: [Int], scope: Scope) {
  claim every grant: Grant, right: Right {
    holds(grants, grant, right)
      == (holds(old grants, grant, right)
        and not (scope.covers(right) and top.is_prefix_of(grant.chain)))
  }

  taken = [scope]
  for grant, edit records in grants {
    if is_under(grant.chain, top) { records = scopes.subtract(records, taken) }
  }
}

fn add(edit grants: Grants, to: Grant, pieces: [Scope]) {
  claim every grant: Grant, right: Right {
    holds(grants, grant, right)
      == (holds(old grants, grant, right) or (grant == to and covers(pieces, right)))
  }

  edit records = grants.get_or_insert(to, [])
  records = scopes.tidy(records + pieces)
}

// ## What an agent can rely on

// A contract that has nothing yet is granted an offer exactly when the verdict said it could be.
pub fn verdict_foretells_grant(edit book: Register, new: Grant, scope: Scope) -> Bool
    fails nothing {
  proved require every right: Right { not contract_holds(book.grants, new.chain, right) }
  claim result

  offer = Offer { grantor: new.chain[..new.chain.size - 1], exclusive: new.terms.exclusive, scope }
  promised = book.verdict(offer).can_be_granted
  book.grant(new, scope) catch _ { return not promised }
  promised
}

// Whether each right in `a` is in `b` too, under the same contract and just as exclusively.
pub spec fn is_within_but_for_royalties(a: Grants, b: Grants) -> Bool {
  every grant: Grant, right: Right {
    if holds(a, grant, right) {
      any twin: Grant {
        twin.chain == grant.chain
          and twin.terms.exclusive == grant.terms.exclusive
          and holds(b, twin, right)
      }
    }
  }
}

// The claims of `free` and `verdict` give their rights in these three terms, and none of them
// depends on royalties or conditions.
pub proof fn answers_ignore_royalties(a: Grants, b: Grants, offer: Offer, right: Right) {
  require is_within_but_for_royalties(a, b), is_within_but_for_royalties(b, a)
  claim is_free(a, offer, right) == is_free(b, offer, right)
  claim can_give(a, offer.grantor, offer.exclusive, right)
    == can_give(b, offer.grantor, offer.exclusive, right)

  claim every contract: Int {
    contract_blocks(a, contract, offer, right) == contract_blocks(b, contract, offer, right)
  }
}
