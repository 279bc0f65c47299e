// Compares the register with a plain list that has an entry for each right of each contract.
import bitset { BitSet }
import ./spans { Span }
import ./model {
  Area, Contract, Deal, Entry, Model, Pick, Step, When, chain_of, codes_of, dated_start,
  nested_start, terms_of,
}

const day_count = 4

fn grant_of(contract: Contract, deal: Deal) -> Grant {
  Grant { chain: chain_of(contract), terms: terms_of(deal) }
}

fn scope_of(area: Area) -> Scope {
  Scope {
    languages: BitSet.of(codes_of(area.languages)),
    territories: BitSet.of(codes_of(area.territories)),
    formats: BitSet.of(codes_of(area.formats)),
    days: Span { from: area.when.first, until: area.when.last },
  }
}

fn rights_in(records: [Scope]) -> List<Right> {
  var rights = List<Right>()
  for record in records {
    for language in record.languages.list() {
      for territory in record.territories.list() {
        for format in record.formats.list() {
          for day in record.days.from..=record.days.until {
            rights.push(Right { language, territory, format, day })
          }
        }
      }
    }
  }

  rights
}

fn apply(edit register: Register, step: Step) -> Bool {
  {
    match step {
      :grant(contract, deal, area) => register.grant(grant_of(contract, deal), scope_of(area))
      :take_back(contract, area) => register.take_back(chain_of(contract), scope_of(area))
      :resell(from, to, area) => register.resell(chain_of(from), chain_of(to), scope_of(area))
      :amend(contract, deal, area) => register.amend(grant_of(contract, deal), scope_of(area))
    }
  } catch _ {
    return false
  }

  true
}

fn expect_entries(grants: Grants, entries: [Entry]) {
  var found = List<(Grant, Right)>()
  for grant, records in grants {
    for right in rights_in(records) { found.push((grant, right)) }

    // Tidying again would leave as many records.
    expect scopes.tidy(records).size == records.size
  }

  expect found.size == entries.size
  expect Set.of(found) == Set.of(entries.map(it => (grant_of(it.contract, it.deal), it.right)))
}

test "the register agrees with a plain list of rights" (
  is_nested: Bool,
  steps: List<Step>,
  grantor: Contract?,
  deal: Deal,
  area: Area,
) {
  var register = Register(Grants()), plain = Model {}
  for step in if is_nested { nested_start + steps } else { steps } {
    (before, old_entries) = (copy register, Set.of(plain.entries))
    expect apply(edit register, step) == plain.apply(step)
    expect_entries(register.grants, plain.entries)

    entries = Set.of(plain.entries)
    moved = entries.difference(old_entries).union(old_entries.difference(entries))
    expect changed_contracts(before, register) == Set.of(moved.map(entry => entry.contract.id()))
  }

  offer = Offer { grantor: chain_of(grantor), exclusive: deal != :open, scope: scope_of(area) }
  free = area.rights().filter(right => plain.is_free(grantor, deal, right))
  expect Set.of(rights_in(register.free(offer))) == Set.of(free)

  rivals = area.rights().flat_map(right => plain.rivals(grantor, deal, right))
  expect_entries(register.blockers(offer), rivals)
}

test "a refused grant says why" {
  var register = Register(Grants())
  for step in nested_start { expect apply(edit register, step) }

  first = scope_of(Area { languages: :first })
  second = scope_of(Area { languages: :second })
  (a, a1) = (Contract.a.id(), Contract.a1.id())
  expect register.grant(grant_of(:a, :open), first) fails :already_held
  expect register.grant(grant_of(:b, :open), first) fails :blocked(a)
  expect register.grant(grant_of(:a2, :open), first) fails :blocked(a1)
  expect register.grant(grant_of(:b1, :open), first) fails :beyond_grantor
  expect register.grant(grant_of(:a2, :sole), second) fails :beyond_grantor
}

test "a return reaches every level beneath the contract, and nothing above or beside it" {
  var register = Register(Grants())
  for step in nested_start { expect apply(edit register, step) }

  register.take_back(chain_of(:a1), scope_of(Area { territories: :first }))
  held = [(Contract.a, Deal.sole), (:a1, :sole_and_dear), (:a1x, :open), (:b1, :open)]
  counts = held.map(((contract, deal)) => rights_in(register.grants[grant_of(contract, deal)]).size)
  expect counts == [4, 1, 1, 2].map(count => count * day_count)
  expect register.take_back(chain_of(:a1), scope_of(Area { territories: :first })) fails :not_held
}

test "resold rights keep their terms, and the seller's sublicenses lose them" {
  var register = Register(Grants())
  for step in nested_start { expect apply(edit register, step) }

  (a, b) = (chain_of(:a), chain_of(:b))
  expect register.resell(a, a, scope_of(Area {})) fails :not_side_by_side
  expect register.resell(a, chain_of(:a1), scope_of(Area {})) fails :not_side_by_side
  expect register.resell(a, b, scope_of(Area {})) fails :already_held
  expect register.resell(b, a, scope_of(Area { territories: :second })) fails :not_held

  register.resell(a, b, scope_of(Area { territories: :second }))
  held = [(Contract.a, Deal.sole), (:a, :open), (:b, :sole), (:b, :open), (:a1x, :open)]
  counts = held.map(((contract, deal)) => rights_in(register.grants[grant_of(contract, deal)]).size)
  expect counts == [2, 2, 2, 4, 1].map(count => count * day_count)
}

test "an amendment changes the terms of what one contract holds, and no sublicense's" {
  var register = Register(Grants())
  for step in nested_start { expect apply(edit register, step) }

  before = copy register
  register.amend(grant_of(:a, :sole_unabridged), scope_of(Area { languages: :first, when: :on_1 }))
  held = [(Contract.a, Deal.sole), (:a, :sole_unabridged), (:a, :open)]
  counts = held.map(((contract, deal)) => rights_in(register.grants[grant_of(contract, deal)]).size)
  expect counts == [4 * (day_count - 1), 4, 4 * day_count]
  expect changed_contracts(before, register) == Set.of([Contract.a.id()])

  // The rest of this scope is other contracts', and they don't block it.
  register.amend(grant_of(:a1, :sole), scope_of(Area {}))
  expect rights_in(register.grants[grant_of(:a1, :sole)]).size == 2 * day_count
}

test "a refused amendment says why" {
  var register = Register(Grants())
  for step in nested_start { expect apply(edit register, step) }

  (before, all) = (copy register, scope_of(Area {}))
  (a1, b) = (Contract.a1.id(), Contract.b.id())
  expect register.amend(grant_of(:a2, :open), all) fails :not_held
  expect register.amend(grant_of(:b1, :sole), all) fails :beyond_grantor
  expect register.amend(grant_of(:a, :sole), all) fails :blocked(b)
  expect register.amend(grant_of(:a, :open), all) fails :exclusive_sublicense(a1)
  expect changed_contracts(before, register).is_empty()
}

test "an amendment to the same terms leaves even untidy records as they are" {
  halves = [Area { when: :from_2 }, Area { when: :until_1 }].map(scope_of)
  var register = Register(Map.of_pairs([(grant_of(:a, :sole), halves)]))
  before = copy register
  register.amend(grant_of(:a, :sole), scope_of(Area {}))
  expect changed_contracts(before, register).is_empty()
}

test "every amendment of a book with dates and sublicenses agrees with the plain list" {
  var register = Register(Grants()), plain = Model {}
  for step in nested_start + dated_start { expect apply(edit register, step) and plain.apply(step) }

  area = Area { languages: each(Pick.all), territories: each(Pick.all), when: each(When.all) }
  step = Step.amend(each(Contract.all), each(Deal.all), area)
  expect apply(edit register, step) == plain.apply(step)
  expect_entries(register.grants, plain.entries)
}
