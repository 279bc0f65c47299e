// What a register should do, as a plain list that has an entry for each right of each contract on
// each day. It calls none of the code that it's compared with.
import ./codes { Codes, Rights }
import ./register { Terms }
import ./scopes { Right }
import ./spans { Day }

// ## A small world

// The publisher has two contracts, a and b. The others are sublicenses, as `parent_of` says.
pub type Contract = a | b | a1 | a2 | a1x | b1

pub fn Contract.id(self) -> Int { Int(self) + 1 }

pub table parent_of(contract: Contract) -> Contract? {
  :a or :b   => none
  :a1 or :a2 => :a
  :a1x       => :a1
  :b1        => :b
}

pub fn chain_of(contract: Contract?) -> List<Int> {
  known = contract else return []
  chain_of(parent_of(known)) + [known.id()]
}

pub type Deal = sole | sole_and_dear | sole_unabridged | open

pub table terms_of(deal: Deal) -> Terms {
  :sole            => Terms { exclusive: true, royalty_percent: 8 }
  :sole_and_dear   => Terms { exclusive: true, royalty_percent: 25 }
  :sole_unabridged => Terms { exclusive: true, royalty_percent: 8, conditions: "Unabridged only" }
  :open            => Terms { exclusive: false, royalty_percent: 8 }
}

pub type Pick = both | first | second

pub table codes_of(pick: Pick) -> List<Size> {
  :both   => [0, 1]
  :first  => [0]
  :second => [1]
}

// There are four days, each of which is a stretch of the calendar outside the register.
pub table When | first: Day | last: Day {
  always       | 0          | 3
  until_2      | 0          | 2
  from_1       | 1          | 3
  until_1      | 0          | 1
  from_2       | 2          | 3
  on_1_and_2   | 1          | 2
  on_0         | 0          | 0
  on_1         | 1          | 1
  on_2         | 2          | 2
  on_3         | 3          | 3
}

pub data Area {
  languages: Pick = :both,
  territories: Pick = :both,
  formats: Pick = :both,
  when: When = :always,
}

pub fn Area.rights(self) -> List<Right> {
  var rights = List<Right>()
  for language in codes_of(@languages) {
    for territory in codes_of(@territories) {
      for format in codes_of(@formats) {
        for day in @when.first..=@when.last {
          rights.push(Right { language, territory, format, day })
        }
      }
    }
  }

  rights
}

// The codes that the numbers stand for, outside the register.
pub const small_world = Codes {
  languages: ["de", "zh-Hant"],
  territories: ["AT", "ZW"],
  formats: ["ebook", "audio"],
}

// The first and the last date that each day stands for. Those in the middle are one real day each.
pub const calendar: List<(Text?, Text?)> = [
  (none, "2028-02-28"),
  ("2028-02-29", "2028-02-29"),
  ("2028-03-01", "2028-03-01"),
  ("2028-03-02", none),
]

pub fn Area.names(self) -> Rights {
  Rights {
    languages: codes_of(@languages).map(at => copy small_world.languages[at]),
    territories: codes_of(@territories).map(at => copy small_world.territories[at]),
    formats: codes_of(@formats).map(at => copy small_world.formats[at]),
    from: calendar[@when.first].0,
    until: calendar[@when.last].1,
  }
}

// ## The model

pub data Entry { contract: Contract, deal: Deal, right: Right }
pub data Model { entries: List<Entry> = [] }

fn descends_from(contract: Contract?, top: Contract) -> Bool {
  known = contract else return false
  known == top or descends_from(parent_of(known), top)
}

fn Model.has(self, contract: Contract, right: Right) -> Bool {
  @entries.any(entry => entry.contract == contract and entry.right == right)
}

pub fn Model.held_by(self, contract: Contract) -> Set<(Terms, Right)> {
  own = @entries.filter(entry => entry.contract == contract)
  Set.of(own.map(entry => (terms_of(entry.deal), entry.right)))
}

// Those that begin on the same day have the exclusive first, then the lower royalty, and then the
// earlier conditions.
pub fn Model.terms_in_order(self, contract: Contract) -> List<Terms> {
  var listed = List<Terms>()
  for day in When.always.first..=When.always.last {
    for deal in [Deal.sole, :sole_unabridged, :sole_and_dear, :open] {
      if @entries.any(it => it.contract == contract and it.deal == deal and it.right.day == day) {
        listed.push_unique(terms_of(deal))
      }
    }
  }

  listed
}

pub fn Model.holdings(self) -> List<Set<(Terms, Right)>> {
  Contract.all.map(contract => @held_by(contract))
}

pub fn Model.rivals(self, grantor: Contract?, deal: Deal, right: Right) -> List<Entry> {
  @entries.filter(entry => {
    can_share = entry.deal == :open and deal == :open
    entry.right == right and not can_share and not descends_from(grantor, entry.contract)
  })
}

pub fn Model.is_free(self, grantor: Contract?, deal: Deal, right: Right) -> Bool {
  @rivals(grantor, deal, right).is_empty() and @can_give(grantor, deal, right)
}

pub fn Model.can_give(self, grantor: Contract?, deal: Deal, right: Right) -> Bool {
  giver = grantor else return true
  own = @entries.first_where(entry => entry.contract == giver and entry.right == right)
  own is some(entry) and (entry.deal != :open or deal == :open)
}

// The rights that a contract holds on this day, and doesn't hold on the next on any terms.
pub fn Model.expiring(self, contract: Contract, day: Day) -> List<Right> {
  if day == When.always.last { return [] }
  held = Area {}.rights().filter(right => right.day == day and @has(contract, right))
  held.filter(right => not @has(contract, Right { ..right, day: day + 1 }))
}

// Whether the entries keep the rules, however they got here.
pub fn Model.is_sound(self) -> Bool {
  for at, entry in @entries {
    is_exclusive = entry.deal != :open
    for other_at, other in @entries {
      if other_at == at or other.right != entry.right { continue }
      if other.contract == entry.contract { return false }
      are_related = descends_from(other.contract, entry.contract)
        or descends_from(entry.contract, other.contract)
      if is_exclusive and not are_related { return false }
    }

    giver = parent_of(entry.contract) else continue
    above =
      @entries.first_where(it => it.contract == giver and it.right == entry.right) else return false
    if is_exclusive and above.deal == :open { return false }
  }

  true
}

// Each change returns whether it was made.
fn Model.grant(edit self, contract: Contract, deal: Deal, area: Area) -> Bool {
  for right in area.rights() {
    if @has(contract, right) or not @is_free(parent_of(contract), deal, right) { return false }
  }

  for right in area.rights() { @entries.push(Entry { contract, deal, right }) }
  true
}

fn Model.take_back(edit self, contract: Contract, area: Area) -> Bool {
  named = area.rights()
  if not named.any(right => @has(contract, right)) { return false }
  @entries.retain(entry => not (named.has(entry.right) and descends_from(entry.contract, contract)))
  true
}

fn Model.resell(edit self, seller: Contract, buyer: Contract, area: Area) -> Bool {
  if seller == buyer or parent_of(seller) != parent_of(buyer) { return false }
  sold = @entries.filter(entry => entry.contract == seller and area.rights().has(entry.right))
  if sold.any(entry => @has(buyer, entry.right)) { return false }
  for entry in sold { @entries.push(Entry { ..entry, contract: buyer }) }
  @take_back(seller, area)
}

fn Model.amend(edit self, contract: Contract, deal: Deal, area: Area) -> Bool {
  named = area.rights()
  if not named.any(right => @has(contract, right)) { return false }
  var amended = copy self
  for edit entry in amended.entries {
    if entry.contract == contract and named.has(entry.right) { entry.deal = deal }
  }

  if not amended.is_sound() { return false }
  @entries = amended.entries
  true
}

pub type Step =
  | grant(Contract, Deal, Area)
  | take_back(Contract, Area)
  | resell(Contract, Contract, Area)
  | amend(Contract, Deal, Area)

pub fn Model.apply(edit self, step: Step) -> Bool {
  match step {
    :grant(contract, deal, area) => @grant(contract, deal, area)
    :take_back(contract, area) => @take_back(contract, area)
    :resell(seller, buyer, area) => @resell(seller, buyer, area)
    :amend(contract, deal, area) => @amend(contract, deal, area)
  }
}

// The contracts whose rights or terms differ between two models.
pub fn changed_between(before: Model, after: Model) -> List<Contract> {
  Contract.all.filter(contract => before.held_by(contract) != after.held_by(contract))
}

// Random grants are mostly refused, so some runs begin with sublicenses already in place.
pub const nested_start: List<Step> = [
  :grant(:a, :sole, Area { languages: :first }),
  :grant(:a1, :sole_and_dear, Area { languages: :first, formats: :first }),
  :grant(:a1x, :open, Area { languages: :first, formats: :first }),
  :grant(:a, :open, Area { languages: :second }),
  :grant(:b, :open, Area { languages: :second, territories: :first }),
  :grant(:b1, :open, Area { languages: :second, territories: :first }),
]

// These follow `nested_start`. Some of what's given up on day 2 is renewed on other terms.
pub const dated_start: List<Step> = [
  :take_back(:a, Area { languages: :first, when: :from_2 }),
  :grant(:a, :sole_and_dear, Area { languages: :first, territories: :first, when: :from_2 }),
  :take_back(:b, Area { when: :on_1 }),
  :grant(:b, :sole, Area { languages: :first, territories: :second, when: :on_2 }),
]
