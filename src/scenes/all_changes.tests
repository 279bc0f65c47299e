// What holds for grants, returns, resales and amendments together.
import json
import /src/helpers/desk { with_desk }
import /src/helpers/notation { audio_in_austria, sole }
import /src/helpers/replies { changed_by, expect_refused, expect_unknown, statuses_of }
import /src/helpers/small_book { Steps, rights_and_terms, small_book }
import /src/main
import /src/model { Area, Step, nested_start }

with main

test "the routes and the database agree with a plain list of rights" (
  is_nested: Bool,
  steps: Steps,
) {
  set_time_limit(2m)
  with_desk(desk => {
    (book, bystander) = (small_book(desk), small_book(desk, "A Bystander"))
    untouched = bystander.begin_with(nested_start)
    var plain = book.begin_with(if is_nested { nested_start } else { [] })
    var entries = book.desk.history_size()
    for step in steps {
      before = copy plain
      reply = book.send(step)
      if plain.apply(step) {
        expect reply.status() == 201
        entries += 1
        changed = model.changed_between(before, plain)
        expect changed_by(reply) == changed.map(contract => book.ids[contract])
        expect json.parse(reply.body).at("changed").items().map(item => rights_and_terms(item))
          == changed.map(contract => plain.held_by(contract))
      } else {
        expect reply.status() == 409
      }

      expect book.holdings() == plain.holdings()
    }

    expect book.desk.history_size() == entries
    expect bystander.holdings() == untouched.holdings()
  })
}

test "a change is refused for its query, then its rights, then its contract and then its buyer" {
  with_desk(desk => {
    terms = "\"terms\":{json.encode(sole)},"
    for (route, rest) in [
      ("grants", terms),
      ("returns", ""),
      ("resales", `"buyer":99,`),
      ("amendments", terms),
    ] {
      path = "/contracts/99/{route}"
      valid = "\{{rest}{audio_in_austria}}"
      misspelt = valid.replace("AT", "UK")
      expect desk.manager.post(path, valid).status() == 404
      expect_refused(desk.manager.post(path, misspelt), "territories[0]")
      for body in [misspelt, `{}`] { expect_unknown(desk.manager.post("{path}?x=1", body), "x") }
    }

    adler = desk.contract("Adler")
    expect_refused(desk.resell(adler, 99, "de / UK / audio"), "territories[0]")
    expect_refused(desk.resell(adler, 99, "de / AT / audio"), "buyer")
  })
}

// ## Races between two changes

const first_language = Area { languages: :first }
const first_corner = Area { languages: :first, territories: :first }

// Each of these touches rights that `a` is reselling to `b`.
const rivals_of_resale: List<Step> = [
  :take_back(:a, first_corner),
  :take_back(:a1, first_corner),
  :take_back(:b, first_corner),
  :grant(:a2, :sole, Area { languages: :first, formats: :second }),
  :grant(:b1, :sole, first_corner),
  :resell(:a, :b, first_corner),
  :resell(:b, :a, first_corner),
  :resell(:a1, :a2, first_corner),
  :take_back(:a, Area { ..first_corner, when: :from_2 }),
  :resell(:b, :a, Area { ..first_corner, when: :on_1 }),
  :amend(:a, :sole_and_dear, first_corner),
]

// Makes the changes in `start_with`, and then sends two more at once.
fn expect_one_comes_first(start_with: [Step], steps: [Step]) {
  with_desk(desk => {
    book = small_book(desk)
    begun = book.begin_with(start_with)
    statuses = statuses_of(desk.race(2, at => book.send(steps[at])))

    outcomes = [[0, 1], [1, 0]].map(order => {
      var plain = copy begun, expected: List<Int> = [0, 0]
      for at in order {
        expected[at] = if plain.apply(steps[at]) { 201 } else { 409 }
      }

      (expected, plain.holdings())
    })

    expect outcomes.has((statuses, book.holdings()))
    expect book.desk.history_size() == start_with.size + statuses.count(status => status == 201)
  })
}

test "a resale that races with another change ends as if one of them came first" {
  set_time_limit(5m)
  expect_one_comes_first(nested_start[..3], [
    Step.resell(:a, :b, first_language),
    each(rivals_of_resale),
  ])
}

const unshared = Area { languages: :second }
const not_sublicensed = Area { languages: :first, formats: :second }

// Either of a pair would be accepted alone.
const amendment_races: List<(Step, Step)> = [
  (:amend(:a, :sole, unshared), :grant(:b, :open, unshared)),
  (:amend(:a, :open, not_sublicensed), :grant(:a2, :sole, not_sublicensed)),
  (:amend(:a1, :open, Area {}), :amend(:a1x, :sole, Area {})),
  (:amend(:a, :sole_and_dear, first_language), :amend(:a, :sole_unabridged, first_corner)),
  (:amend(:a1, :sole, Area {}), :take_back(:a, first_corner)),
]

test "an amendment that races with another change ends as if one of them came first" {
  set_time_limit(5m)
  (amendment, rival) = each(amendment_races)
  expect_one_comes_first(nested_start[..4], [amendment, rival])
}
