// What each role may see and do.
import server/access_test { Customer }
import server/scenarios { Reply, anonymous }
import server/test_db
import server/two_worlds
import /src/helpers/desk { Desk, add_book, add_user, admin, new_desk }
import /src/helpers/notation { open, sole, sole_at }
import /src/main { with_server }
import /src/register { Percent, Terms }

with main

fn set_up_desk(name: Str) -> Customer {
  manager = add_user("{name} manager", "manager")
  desk = Desk { manager, agent: add_user("{name} agent", "agent"), book: add_book(manager, name) }
  terms = Terms { ..sole, conditions: "Private conditions of {name}" }
  (adler, biene) = (desk.license("{name} A", "de / * / *", terms), desk.contract("{name} B"))
  _ = desk.grant(biene, "fr it / CH LU / ebook audio", open)
  _ = desk.take_back(adler, "de fr / AT LI / ebook audio")
  _ = desk.resell(adler, biene, "de fr / CH LU / ebook audio")
  _ = desk.amend(adler, "de fr / BE DE / ebook audio", Terms { ..copy terms, royalty_percent: 12 })
  query = "languages=de&languages=fr&territories=AT&territories=CH&formats=ebook&formats=audio"
  for route in ["free", "blockers"] { _ = desk.agent.get("/books/{desk.book}/{route}?{query}") }
  Customer {
    people: [admin(), manager, desk.agent],
    never_sees: [([desk.agent], "select conditions from grant_record")],
    refused: [
      (desk.agent, "POST PUT PATCH DELETE /*"),
      (desk.agent, "/accounts/*"),
      (desk.agent, "/contracts/*"),
      (desk.agent, "GET /books/:book_id/history"),
      (manager, "/accounts/*"),
    ],
  }
}

// This finds each route by itself, including any that are added later.
test "agents change nothing and see no terms, and only admins manage accounts" {
  set_time_limit(5m)
  access_test.run(with_server, set_up_desk, [:shared("/*")], read_rows: test_db.rows)
}

// Grants and moves the same rights whatever the royalties are. Where those are equal, records
// rejoin.
fn Desk.trade(self, contracts: [Int], royalties: [Percent]) -> Reply {
  [adler, audio, belin, corvo] = contracts else panic("there are four contracts")
  grants = [
    (adler, "de / DE / ebook audio", true),
    (adler, "de / AT CH / ebook audio", true),
    (audio, "de / AT DE / audio", true),
    (belin, "fr / FR / ebook", false),
    (belin, "fr / CH / ebook", false),
    (belin, "it / IT / ebook @ 2027-01-01..2029-12-31", false),
    (belin, "it / IT / ebook @ 2030-01-01..2031-12-31", false),
    (belin, "it / CH / ebook @ 2030-01-01..2031-12-31", false),
  ]

  for at, (contract, scope, exclusive) in grants {
    terms = Terms { exclusive, royalty_percent: royalties[at] }
    expect @grant(contract, scope, terms).status() == 201
  }

  // This changes nothing where the two royalties are equal, and otherwise divides a record.
  expect @amend(adler, "de / DE / audio @ 2029-01-01..", sole_at(royalties[1])).status() == 201
  expect @take_back(adler, "de / CH / audio").status() == 201
  @resell(adler, corvo, "de / AT DE / ebook")
}

// This finds each route by itself, and compares whole replies, including refusals. So it also sees
// a royalty that shows only in an order, a count or the way that records are divided.
test "nothing that an agent is sent depends on a royalty" {
  set_time_limit(10m)
  two_worlds.run(with_server, worlds => {
    desk = new_desk()
    adler = desk.contract("Adler")
    others = [desk.contract("Audio", under: adler), desk.contract("Belin"), desk.contract("Corvo")]
    _ = worlds.secretly_either(
      owner: desk.manager,
      outsiders: [desk.agent, anonymous()],
      () => desk.trade([adler] + others, [8, 8, 12, 5, 5, 7, 7, 7]),
      () => desk.trade([adler] + others, [100, 17.25, 0, 61, 33.33, 2, 90, 45]),
    )

    worlds.also_get(["/expiries", "/expiries?limit=1", "/expiries?until=2029-12-31"])
    for route in ["free", "blockers"] {
      for grantor in ["", "&under={adler}", "&under={others[1]}"] {
        for query in ["exclusive=true", "exclusive=false", "languages=de,fr&territories=AT,CH,DE"] {
          worlds.also_get(["/books/{desk.book}/{route}?{query}{grantor}"])
        }
      }
    }
  })
}
