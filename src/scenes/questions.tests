// What agents ask: the codes, what's free, and which contracts block an offer.
import json
import /src/codes { Rights }
import /src/helpers/desk { add_user, with_desk }
import /src/helpers/notation { open, shown, sole }
import /src/helpers/replies { records_at }
import /src/helpers/small_book { SmallBook, Steps, small_book, tidy_rights }
import /src/main { with_server }
import /src/model { Area, Contract, Deal, Model, nested_start, terms_of }
import /src/register { Terms }
import /src/scopes { Right }

with main

test "agents can list the codes" {
  with_server(() => {
    expect add_user("abe", "agent").get("/codes").text_at("territories.0") == "AD"
  })
}

test "an agent sees what remains free, from the publisher or from a licensee" {
  with_desk(desk => {
    expect desk.free("") == "* / * / *"

    adler = desk.license("Adler", "de / * / *")
    _ = desk.license("Audio", "de / DE / audio", under: adler)
    _ = desk.license("Belin", "fr / FR / ebook", open)
    expect desk.free("languages=de") == ""

    _ = desk.take_back(adler, "* / AT CH / audio")
    expect desk.free("languages=de") == "de / AT CH / audio"
    expect desk.free("languages=fr&territories=BE,FR&formats=ebook") == "fr / BE / ebook"
    expect desk.free("languages=fr&exclusive=false") == "fr / * / *"
    expect desk.free("under={adler}&territories=AT&territories=DE,LU&formats=audio")
      == "de / LU / audio"
  })
}

test "an agent is told each contract that blocks an offer, and just where" {
  with_desk(desk => {
    adler = desk.license("Adler", "de / DE / *")
    _ = desk.grant(adler, "de / AT / *", Terms { ..sole, royalty_percent: 25 })
    audio = desk.license("Audio", "de / DE / audio", under: adler)
    _ = desk.license("Belin", "fr / CH / *", open)

    verdict = desk.blockers("territories=AT,CH,DE&formats=audio")
    expect verdict.json_at("can_be_granted") == "false" and verdict.int_at("blockers.size") == 3
    expect verdict.text_at("blockers.0.contract.reference") == "Adler"
    expect records_at(verdict, "blockers.0.records") == "de / AT DE / audio"
    expect verdict.int_at("blockers.1.contract.under") == adler
    expect records_at(verdict, "blockers.2.records") == "fr / CH / audio"
    expect not verdict.contains("royalty")

    expect desk.blockers("languages=fr&exclusive=false").json_at("can_be_granted") == "true"

    sublicense = desk.blockers("under={adler}&languages=de&territories=CH,DE&formats=audio")
    expect sublicense.int_at("blockers.size") == 1
    expect sublicense.int_at("blockers.0.contract.id") == audio
    expect records_at(sublicense, "beyond_grantor") == "de / CH / audio"
    expect desk.blockers("under={adler}&languages=it").json_at("can_be_granted") == "false"
  })
}

test "an agent is never offered a sublicense that would make the chain of title too long" {
  with_desk(desk => {
    var last = desk.license("Level 1", "de / DE / audio")
    for level in 2..=20 {
      query = "under={last}&languages=de&territories=DE&formats=audio"
      expect desk.blockers(query).json_at("can_be_granted") == "true"
      last = desk.license("Level {level}", "de / DE / audio", under: last)
    }

    for route in ["free", "blockers"] {
      query = "under={last}&languages=de&territories=DE&formats=audio"
      refused = desk.agent.get("/books/{desk.book}/{route}?{query}")
      expect refused.status() == 409 and refused.text_at("code") == "too_deep"
    }
  })
}

test "a question about an unknown book, code or contract is refused" {
  with_desk(desk => {
    for route in ["free", "blockers"] {
      expect desk.agent.get("/books/99/{route}").status() == 404
      for query in ["territories=UK", "languages=de,", "under=99", "exclusive=maybe"] {
        expect desk.agent.get("/books/{desk.book}/{route}?{query}").status() == 400
      }
    }
  })
}

// ## Against the plain list

// Asks both of an agent's questions, and returns `can_be_granted`.
fn SmallBook.expect_answers(
  self,
  plain: Model,
  grantor: Contract?,
  deal: Deal,
  area: Area,
) -> Bool {
  Rights { languages, territories, formats, from, until } = area.names()
  var query = "languages={languages.join(",")}&territories={territories.join(",")}"
  query += "&formats={formats.join(",")}&exclusive={deal != :open}"
  if from is some(date) { query += "&from={date}" }
  if until is some(date) { query += "&until={date}" }
  if @id_of(grantor) is some(id) { query += "&under={id}" }

  free = area.rights().filter(right => plain.is_free(grantor, deal, right))
  reply = json.parse(@desk.agent.get("/books/{@desk.book}/free?{query}").body)
  expect tidy_rights(reply.at("free")) == Set.of(free)

  var rivals = List<(Int, Set<Right>)>()
  for contract, id in @ids {
    disputed = area.rights().filter(right => {
      plain.rivals(grantor, deal, right).any(entry => entry.contract == contract)
    })

    if not disputed.is_empty() { rivals.push((id, Set.of(disputed))) }
  }

  verdict = json.parse(@desk.blockers(query).body)
  blockers = verdict.at("blockers").items()
  expect blockers.map(it => (it.at("contract").at("id").int(), tidy_rights(it.at("records"))))
    == rivals
  expect tidy_rights(verdict.at("beyond_grantor"))
    == Set.of(area.rights().filter(right => not plain.can_give(grantor, deal, right)))
  expect verdict.at("can_be_granted").bool() == (free == area.rights())
  verdict.at("can_be_granted").bool()
}

type Offers = List<(Contract?, Deal, Area)> where 1 <= it.size <= 8

test "agents' answers agree with a plain list, and foretell whether a grant is accepted" (
  steps: Steps,
  offers: Offers,
) {
  set_time_limit(2m)
  with_desk(desk => {
    book = small_book(desk)
    var plain = book.begin_with(nested_start)
    for step in steps {
      expect (book.send(step).status() == 201) == plain.apply(step)
    }

    for at, (grantor, deal, area) in offers {
      can_be_granted = book.expect_answers(plain, grantor, deal, area)
      new = book.desk.contract("Offer {at}", under: book.id_of(grantor))
      status = book.desk.grant(new, shown([area.names()]), terms_of(deal)).status()
      expect status == if can_be_granted { 201 } else { 409 }

      // The model doesn't have this contract.
      if can_be_granted { expect book.desk.take_back(new, "* / * / *").status() == 201 }
    }
  })
}
