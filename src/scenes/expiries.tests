// The list of rights that are about to end.
import server/scenarios { anonymous }
import /src/helpers/deals { french_deals, german_deals, rising_royalty }
import /src/helpers/desk { PageSize, all_items, with_desk }
import /src/helpers/notation { open }
import /src/helpers/replies { expect_refused, expect_unknown }
import /src/helpers/small_book { Steps, small_book, tidy_rights }
import /src/main
import /src/model { Area, When, dated_start, nested_start }
import /src/scopes { Right }

with main

test "expiries are listed by day and then by contract, in pages of any size" {
  with_desk(desk => {
    _ = german_deals(desk)
    listed: List<Text> = [
      "2030-06-30 Adler: de / AT / audio",
      "2030-06-30 Lauscher: de / AT / audio",
      "2032-12-31 Lauscher: de / DE / audio",
      "2033-12-31 Adler: de / AT DE / ebook + de / DE / audio",
    ]

    window = "from=2030-06-30&until=2033-12-31"
    expect desk.expiries(window) == listed and desk.expiries(window, limit: 1) == listed
    expect desk.expiries("") == listed + ["2040-12-31 Berg: de / DE / audio"]
    expect desk.expiries("from=2030-07-01&until=2033-12-30") == listed[2..3]

    first = desk.agent.get("/expiries?limit=1")
    expect first.int_at("items.size") == 1
    expect first.json_at("items.0.book") == desk.agent.get("/books").json_at("items.0")
    expect first.json_at("items.0.contract")
      == desk.agent.get("/books/{desk.book}/contracts").json_at("items.0")
  })
}

test "a renewal or a change of terms isn't an expiry, but what it leaves out is" {
  with_desk(desk => {
    roux = rising_royalty(desk)
    expect desk.expiries("") == ["2031-12-31 Roux: fr / FR / ebook"]

    _ = desk.grant(roux, "fr / BE CH / ebook @ ..2031-12-31", open)
    _ = desk.grant(roux, "fr / BE LU MC / ebook @ 2032-01-01..9999-12-30")
    expect desk.expiries("")
      == ["2031-12-31 Roux: fr / CH FR / ebook", "9999-12-30 Roux: fr / BE LU MC / ebook"]
  })
}

test "the seller in a dated resale has expiries, as do its sublicense and the buyer" {
  with_desk(desk => {
    _ = french_deals(desk)
    ends = [
      "2029-06-30 Roux", "2029-06-30 Petit", "2030-06-30 Blanc", "2031-12-31 Roux",
      "2031-12-31 Petit",
    ]
    expect desk.expiries("") == ends.map(end => "{end}: fr / FR / ebook")
  })
}

test "a request for expiries needs a token, and a query that's right" {
  with_desk(desk => {
    expect anonymous().get("/expiries").status() == 401
    expect_unknown(desk.agent.get("/expiries?form=2030-01-01"), "form")
    expect_refused(desk.agent.get("/expiries?from=2030-01-02&until=2030-01-01"), "until")
    expect desk.agent.get("/expiries?after=2030-01-01").status() == 400
    for field in ["from", "until"] {
      for bad in ["", "2027-02-29", "1899-12-31", "2027-01-01&{field}=2028-01-01"] {
        expect_refused(desk.agent.get("/expiries?{field}={bad}"), field)
      }
    }
  })
}

test "the expiries of several books agree with a plain list" (
  steps: Steps,
  window: When,
  limit: PageSize,
) {
  set_time_limit(2m)
  with_desk(desk => {
    books = [small_book(desk), small_book(desk, "A Bystander")]
    var plains = books.map(book => book.begin_with(nested_start + dated_start))
    for step in steps {
      expect (books[0].send(step).status() == 201) == plains[0].apply(step)
    }

    var expected = List<(Text?, Int, Int, Set<Right>)>()
    for day in window.first..=window.last {
      for at, book in books {
        for contract, id in book.ids {
          ending = plains[at].expiring(contract, day)
          if ending.is_empty() { continue }

          // A record with no dates reads as every day.
          undated = Area {}.rights().filter(right => ending.has(Right { ..right, day }))
          expected.push((model.calendar[day].1, book.desk.book, id, Set.of(undated)))
        }
      }
    }

    var query = ""
    if model.calendar[window.first].0 is some(date) { query += "&from={date}" }
    if model.calendar[window.last].1 is some(date) { query += "&until={date}" }
    expect expected == all_items(desk.agent, "/expiries?{query}", limit).map(item => {
      (book, contract) = (item.at("book").at("id").int(), item.at("contract").at("id").int())
      (some(item.at("last_day").text()), book, contract, tidy_rights(item.at("records")))
    })
  })
}
