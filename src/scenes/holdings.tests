// How a contract's grants read: their records, and the order of their sets of terms.
import json
import random
import sim
import /src/codes { Rights }
import /src/database
import /src/helpers/desk { Desk, admin_desk, with_desk }
import /src/helpers/hand_edits { by_hand, insert_record }
import /src/helpers/notation { open, rights, shown, sole, sole_at }
import /src/helpers/replies { terms_listed }
import /src/helpers/small_book { Steps, codes_of_right, small_book }
import /src/main { with_upgrade }
import /src/model { Area, Deal, Pick, Step, When, dated_start, nested_start, terms_of }
import /src/register { Terms }

with main

test "records are divided by language, whichever grant came first" {
  grants = ["de fr / CH / ebook", "fr nl / BE / ebook"]
  first = each(0, 1)
  with_desk(desk => {
    adler = desk.license("Adler", grants[first])
    expect desk.grant(adler, grants[1 - first]).status() == 201
    expect desk.held(adler) == ["sole 8.00: de / CH / ebook + fr / BE CH / ebook + nl / BE / ebook"]
  })
}

test "undoing a correction leaves a contract's grants reading as they did" {
  with_desk(desk => {
    (early, late) = ("de / DE / ebook @ ..2029-12-31", "de / DE / ebook @ 2030-01-01..")
    adler = desk.license("Adler", late, sole_at(12))
    expect desk.grant(adler, early).status() == 201
    expect desk.held(adler) == ["sole 8.00: {early}", "sole 12.00: {late}"]
    before = desk.grants(adler).body

    amended = desk.amend(adler, early, sole_at(15))
    expect amended.json_at("changed.0") == desk.grants(adler).body
    expect desk.held(adler) == ["sole 15.00: {early}", "sole 12.00: {late}"]
    expect desk.amend(adler, early, sole).json_at("changed.0") == before
    expect desk.grants(adler).body == before
  })
}

const five_grants: List<(Text, Terms)> = [
  ("de / DE / large_print @ 2030-01-01..", sole_at(2)),
  ("de / DE / hardcover", Terms { ..open, royalty_percent: 5 }),
  ("de / DE / ebook", sole_at(10)),
  ("de / DE / audio", Terms { ..sole, conditions: "Unabridged" }),
  ("de / DE / paperback", sole),
]

const five_in_order: List<Text> = [
  "sole 8.00: de / DE / paperback",
  "sole 8.00: de / DE / audio",
  "sole 10.00: de / DE / ebook",
  "open 5.00: de / DE / hardcover",
  "sole 2.00: de / DE / large_print @ 2030-01-01..",
]

test "sets of terms are listed by first day, exclusivity, royalty and conditions" (seed: u64) {
  with_desk(desk => {
    var grants = copy five_grants, rng = random.new(seed)
    rng.shuffle(edit grants)
    adler = desk.contract("Adler")
    for (scope, terms) in grants { expect desk.grant(adler, scope, terms).status() == 201 }
    expect desk.held(adler) == five_in_order
  })
}

test "sets of terms that differ only in their conditions are listed by code point" {
  with_desk(desk => {
    in_order: List<Text> = ["", "10", "9", "Z", "a", "a ", "é", "\u{ff5e}", "\u{1f4d6}"]
    adler = desk.contract("Adler")
    for at, conditions in in_order.reversed() {
      scope = "de / {codes.all().territories[at]} / audio"
      expect desk.grant(adler, scope, Terms { ..sole, conditions }).status() == 201
    }

    listed = terms_listed(json.parse(desk.grants(adler).body).root())
    expect listed.map(terms => Text(terms.conditions)) == in_order
  })
}

fn save_five_grants() {
  by_hand().add_first_contract()
  by_hand().send_all(five_grants.map(((scope, terms)) => insert_record(1, terms, rights(scope))))
}

test "sets of terms that were saved before they had an order are listed in it" {
  with_upgrade(database.before_clearing_admin_token, save_five_grants, () => {
    expect admin_desk(1).held(1) == five_in_order
  })
}

// ## Against the plain list

// Gives a new book's contract the same rights, one at a time and in a drawn order. Returns its
// grants.
fn Desk.twin_grants(self, title: Str, entries: [model.Entry], is_by_hand: Bool) -> Text {
  twin = @with_new_book(title).contract("Twin")
  var left = copy entries
  while not left.is_empty() {
    entry = left.swap_remove(Sim.below(left.size))
    (from, until) = model.calendar[entry.right.day]
    (one, terms) = (Rights { ..codes_of_right(entry.right), from, until }, terms_of(entry.deal))
    if is_by_hand {
      by_hand().send(insert_record(twin, terms, one))
    } else {
      expect @grant(twin, shown([one]), terms).status() == 201
    }
  }

  @grants(twin).json_at("grants")
}

test "contracts with the same rights and terms read the same, whatever their history" (
  steps: Steps,
) {
  set_time_limit(2m)
  with_desk(desk => {
    book = small_book(desk)
    var plain = book.begin_with(nested_start + dated_start)
    amendments = Deal.all.map(deal => {
      Step.amend(:a, deal, Area { formats: sim.one_of(Pick.all), when: sim.one_of(When.all) })
    })

    for step in steps + amendments {
      before = copy plain
      reply = book.send(step)
      if not plain.apply(step) { continue }
      expect json.parse(reply.body).at("changed").items().map(item => terms_listed(item))
        == model.changed_between(before, plain).map(contract => plain.terms_in_order(contract))
    }

    grants = desk.grants(book.ids[:a])
    expect terms_listed(json.parse(grants.body).root()) == plain.terms_in_order(:a)
    held = plain.entries.filter(entry => entry.contract == :a)
    expect desk.twin_grants("Granted", held, is_by_hand: false) == grants.json_at("grants")
    expect desk.twin_grants("Edited", held, is_by_hand: true) == grants.json_at("grants")
  })
}
