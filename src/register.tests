// Compares the register with a plain list that has an entry for each right of each contract.
import bitset { BitSet }

// ## A small world

// The publisher has two contracts, a and b. The others are sublicenses, as `parent_of` says.
type Contract = a | b | a1 | a2 | a1x | b1

table parent_of(contract: Contract) -> Contract? {
  :a or :b   => none
  :a1 or :a2 => :a
  :a1x       => :a1
  :b1        => :b
}

fn chain_of(contract: Contract?) -> Chain {
  known = contract else return []
  chain_of(parent_of(known)) + [Int(known)]
}

type Deal = sole | sole_and_dear | open

table terms_of(deal: Deal) -> Terms {
  :sole          => Terms { exclusive: true, royalty_percent: 8 }
  :sole_and_dear => Terms { exclusive: true, royalty_percent: 25 }
  :open          => Terms { exclusive: false, royalty_percent: 8 }
}

fn grant_of(contract: Contract, deal: Deal) -> Grant {
  Grant { chain: chain_of(contract), terms: terms_of(deal) }
}

type Pick = both | first | second

table codes_of(pick: Pick) -> List<Size> {
  :both   => [0, 1]
  :first  => [0]
  :second => [1]
}

data Area { languages: Pick = :both, territories: Pick = :both, formats: Pick = :both }

fn Area.scope(self) -> Scope {
  Scope {
    languages: BitSet.of(codes_of(@languages)),
    territories: BitSet.of(codes_of(@territories)),
    formats: BitSet.of(codes_of(@formats)),
  }
}

fn rights_in(records: [Scope]) -> List<Right> {
  var rights = List<Right>()
  for record in records {
    for language in record.languages.list() {
      for territory in record.territories.list() {
        for format in record.formats.list() { rights.push(Right { language, territory, format }) }
      }
    }
  }

  rights
}

fn Area.rights(self) -> List<Right> { rights_in([@scope()]) }

// ## The model

data Entry { contract: Contract, deal: Deal, right: Right }
type Model { entries: List<Entry> = [] }

fn descends_from(contract: Contract?, top: Contract) -> Bool {
  known = contract else return false
  known == top or descends_from(parent_of(known), top)
}

fn Model.has(self, contract: Contract, right: Right) -> Bool {
  @entries.any(entry => entry.contract == contract and entry.right == right)
}

fn Model.rivals(self, grantor: Contract?, deal: Deal, right: Right) -> List<Entry> {
  @entries.filter(entry => {
    can_share = entry.deal == :open and deal == :open
    entry.right == right and not can_share and not descends_from(grantor, entry.contract)
  })
}

fn Model.is_free(self, grantor: Contract?, deal: Deal, right: Right) -> Bool {
  if not @rivals(grantor, deal, right).is_empty() { return false }
  giver = grantor else return true
  own = @entries.first_where(entry => entry.contract == giver and entry.right == right)
  own is some(entry) and (entry.deal != :open or deal == :open)
}

// Each change returns whether it was made.
fn Model.grant(edit self, contract: Contract, deal: Deal, area: Area) -> Bool {
  for right in area.rights() {
    if @has(contract, right) or not @is_free(parent_of(contract), deal, right) { return false }
  }

  for right in area.rights() { @entries.push(Entry { contract, deal, right }) }
  true
}

fn Model.take_back(edit self, contract: Contract, area: Area) -> Bool {
  named = area.rights()
  if not named.any(right => @has(contract, right)) { return false }
  @entries.retain(entry => not (named.has(entry.right) and descends_from(entry.contract, contract)))
  true
}

fn Model.resell(edit self, seller: Contract, buyer: Contract, area: Area) -> Bool {
  if seller == buyer or parent_of(seller) != parent_of(buyer) { return false }
  sold = @entries.filter(entry => entry.contract == seller and area.rights().has(entry.right))
  if sold.any(entry => @has(buyer, entry.right)) { return false }
  for entry in sold { @entries.push(Entry { ..entry, contract: buyer }) }
  @take_back(seller, area)
}

// ## Comparing them

type Step =
  | grant(Contract, Deal, Area)
  | take_back(Contract, Area)
  | resell(Contract, Contract, Area)

fn Model.apply(edit self, step: Step) -> Bool {
  match step {
    :grant(contract, deal, area) => @grant(contract, deal, area)
    :take_back(contract, area) => @take_back(contract, area)
    :resell(seller, buyer, area) => @resell(seller, buyer, area)
  }
}

fn apply(edit register: Register, step: Step) -> Bool {
  {
    match step {
      :grant(contract, deal, area) => register.grant(grant_of(contract, deal), area.scope())
      :take_back(contract, area) => register.take_back(chain_of(contract), area.scope())
      :resell(from, to, area) => register.resell(chain_of(from), chain_of(to), area.scope())
    }
  } catch _ {
    return false
  }

  true
}

fn expect_entries(grants: Grants, entries: [Entry]) {
  var found = List<(Grant, Right)>()
  for grant, records in grants {
    for right in rights_in(records) { found.push((grant, right)) }

    // Tidying again would leave as many records.
    expect scopes.tidy(records).size == records.size
  }

  expect found.size == entries.size
  expect Set.of(found) == Set.of(entries.map(it => (grant_of(it.contract, it.deal), it.right)))
}

// Random grants are mostly refused, so some runs begin with sublicenses already in place.
const nested_start: List<Step> = [
  :grant(:a, :sole, Area { languages: :first }),
  :grant(:a1, :sole_and_dear, Area { languages: :first, formats: :first }),
  :grant(:a1x, :open, Area { languages: :first, formats: :first }),
  :grant(:a, :open, Area { languages: :second }),
  :grant(:b, :open, Area { languages: :second, territories: :first }),
  :grant(:b1, :open, Area { languages: :second, territories: :first }),
]

test "the register agrees with a plain list of rights" (
  is_nested: Bool,
  steps: List<Step>,
  grantor: Contract?,
  deal: Deal,
  area: Area,
) {
  var register = Register(Grants()), model = Model {}
  for step in if is_nested { nested_start + steps } else { steps } {
    (before, old_entries) = (copy register, Set.of(model.entries))
    expect apply(edit register, step) == model.apply(step)
    expect_entries(register.grants, model.entries)

    entries = Set.of(model.entries)
    moved = entries.difference(old_entries).union(old_entries.difference(entries))
    expect changed_contracts(before, register) == Set.of(moved.map(entry => Int(entry.contract)))
  }

  offer = Offer { grantor: chain_of(grantor), exclusive: deal != :open, scope: area.scope() }
  free = area.rights().filter(right => model.is_free(grantor, deal, right))
  expect Set.of(rights_in(register.free(offer))) == Set.of(free)

  rivals = area.rights().flat_map(right => model.rivals(grantor, deal, right))
  expect_entries(register.blockers(offer), rivals)
}

test "a refused grant says why" {
  var register = Register(Grants())
  for step in nested_start { expect apply(edit register, step) }

  first = Area { languages: :first }.scope()
  second = Area { languages: :second }.scope()
  expect register.grant(grant_of(:a, :open), first) fails :already_held
  expect register.grant(grant_of(:b, :open), first) fails :blocked(Int(Contract.a))
  expect register.grant(grant_of(:a2, :open), first) fails :blocked(Int(Contract.a1))
  expect register.grant(grant_of(:b1, :open), first) fails :beyond_grantor
  expect register.grant(grant_of(:a2, :sole), second) fails :beyond_grantor
}

test "a return reaches every level beneath the contract, and nothing above or beside it" {
  var register = Register(Grants())
  for step in nested_start { expect apply(edit register, step) }

  register.take_back(chain_of(:a1), Area { territories: :first }.scope())
  held = [(Contract.a, Deal.sole), (:a1, :sole_and_dear), (:a1x, :open), (:b1, :open)]
  counts = held.map(((contract, deal)) => rights_in(register.grants[grant_of(contract, deal)]).size)
  expect counts == [4, 1, 1, 2]
  expect register.take_back(chain_of(:a1), Area { territories: :first }.scope()) fails :not_held
}

test "resold rights keep their terms, and the seller's sublicenses lose them" {
  var register = Register(Grants())
  for step in nested_start { expect apply(edit register, step) }

  (a, b) = (chain_of(:a), chain_of(:b))
  expect register.resell(a, a, Area {}.scope()) fails :not_side_by_side
  expect register.resell(a, chain_of(:a1), Area {}.scope()) fails :not_side_by_side
  expect register.resell(a, b, Area {}.scope()) fails :already_held
  expect register.resell(b, a, Area { territories: :second }.scope()) fails :not_held

  register.resell(a, b, Area { territories: :second }.scope())
  held = [(Contract.a, Deal.sole), (:a, :open), (:b, :sole), (:b, :open), (:a1x, :open)]
  counts = held.map(((contract, deal)) => rights_in(register.grants[grant_of(contract, deal)]).size)
  expect counts == [2, 2, 2, 4, 1]
}
