// Sends the plain list's steps (src/model.tests) to the server, and reads replies in its terms.
import json
import server/scenarios { Reply }
import /src/codes { Rights }
import /src/model { Contract, Model, Step, parent_of, small_world, terms_of }
import /src/register { Terms }
import /src/scopes { Right }
import /src/spans { Day }
import ./desk { Desk }
import ./notation { shown }

// ## Replies

fn numbers_of(names: [Text], known: [Text]) -> List<Size> {
  names.map(name => known.find(name) else panic("no request named {name}"))
}

// The model's days that a record's dates stand for.
fn days_of(record: Rights) -> List<Day> {
  first = model.calendar.find_where(it => it.0 == record.from) else panic("no request began then")
  last = model.calendar.find_where(it => it.1 == record.until) else panic("no request ended then")
  expect first <= last
  var days = List<Day>()
  for day in first..=last { days.push(day) }
  days
}

fn rights_in(record: Rights) -> List<Right> {
  var found = List<Right>()
  for language in numbers_of(record.languages, small_world.languages) {
    for territory in numbers_of(record.territories, small_world.territories) {
      for format in numbers_of(record.formats, small_world.formats) {
        for day in days_of(record) { found.push(Right { language, territory, format, day }) }
      }
    }
  }

  found
}

// Returns the rights in some records of a reply, and expects the records to be tidy.
pub fn tidy_rights(node: json.Node) -> Set<Right> {
  records = node.decode<List<Rights>>()
  listed = records.flat_map(rights_in)
  found = Set.of(listed)
  expect found.size == listed.size
  for at, record in records {
    axes = [record.languages, record.territories, record.formats]
    expect axes.all(names => not names.is_empty())
    for other in records[..at] {
      if days_of(other) != days_of(record) { continue }
      other_axes = [other.languages, other.territories, other.formats]
      expect [0, 1, 2].count(axis => axes[axis] == other_axes[axis]) < 2
    }

    // No run goes on in another record.
    for right in rights_in(record) {
      for day in [right.day - 1, right.day + 1] {
        expect found.has(Right { ..right, day }) == days_of(record).has(day)
      }
    }
  }

  found
}

pub fn rights_and_terms(holdings: json.Node) -> Set<(Terms, Right)> {
  var found = Set<(Terms, Right)>()
  for grant in holdings.at("grants").items() {
    terms = grant.at("terms").decode<Terms>()
    expect not found.any(((earlier, _)) => earlier == terms)
    for right in tidy_rights(grant.at("records")) { found.add((terms, right)) }
  }

  found
}

pub fn codes_of_right(right: Right) -> Rights {
  Rights {
    languages: [small_world.languages[right.language]],
    territories: [small_world.territories[right.territory]],
    formats: [small_world.formats[right.format]],
  }
}

// ## Requests

// A book that has the model's contracts, and their ids.
pub data SmallBook { desk: Desk, ids: Map<Contract, Int> }

pub fn small_book(desk: Desk, title: Str = "A Small Book") -> SmallBook {
  var book = SmallBook { desk: desk.with_new_book(title), ids: Map() }

  for contract in Contract.all {
    id = book.desk.contract(contract.name, under: book.id_of(parent_of(contract)))
    book.ids[contract] = id
  }

  book
}

pub fn SmallBook.id_of(self, contract: Contract?) -> Int? { @ids[try contract] }

pub fn SmallBook.send(self, step: Step) -> Reply {
  match step {
    :grant(contract, deal, area) =>
      @desk.grant(@ids[contract], shown([area.names()]), terms_of(deal))
    :take_back(contract, area) => @desk.take_back(@ids[contract], shown([area.names()]))
    :resell(seller, buyer, area) => @desk.resell(@ids[seller], @ids[buyer], shown([area.names()]))
    :amend(contract, deal, area) =>
      @desk.amend(@ids[contract], shown([area.names()]), terms_of(deal))
  }
}

// Makes changes that are all valid, and returns the model that they lead to.
pub fn SmallBook.begin_with(self, steps: [Step]) -> Model {
  var plain = Model {}
  for step in steps { expect plain.apply(step) and @send(step).status() == 201 }
  plain
}

// What each contract holds, in the order of `Contract.all`.
pub fn SmallBook.holdings(self) -> List<Set<(Terms, Right)>> {
  Contract.all.map(contract => {
    reply = @desk.grants(@ids[contract])
    rights_and_terms(json.parse(reply.body).root())
  })
}

pub type Steps = List<Step> where it.size <= 16
