// No route ignores any part of a query.
import json
import sim
import server/scenarios { anonymous, served_routes }
import /src/helpers/desk { admin, with_desk }
import /src/helpers/hand_edits { saved_rows }
import /src/helpers/notation { audio_in_austria, french, open, rights, sole_at }
import /src/helpers/replies { expect_refused, expect_unknown }
import /src/helpers/writes { writes }
import /src/main

with main

// Each name that some route takes, with a value that suits it.
const query_values: List<(Text, Text)> = [
  ("languages", "de"),
  ("territories", "DE"),
  ("formats", "audio"),
  ("from", "2027-01-01"),
  ("until", "2033-12-31"),
  ("exclusive", "false"),
  ("under", "1"),
  ("title", "salt"),
  ("limit", "1"),
  ("after", ""),
]

// ## Reads

test "a misspelt or empty `under` in a query isn't taken to mean the publisher" {
  with_desk(desk => {
    adler = desk.license("Adler", "de / DE / audio")
    french = "languages=fr&territories=FR&formats=audio"
    expect desk.blockers("{french}&under={adler}").json_at("can_be_granted") == "false"
    expect desk.blockers(french).json_at("can_be_granted") == "true"
    expect_unknown(desk.blockers("{french}&undr={adler}"), "undr")
    for route in ["free", "blockers"] {
      for empty in ["under=", "under"] {
        expect_refused(desk.agent.get("/books/{desk.book}/{route}?{french}&{empty}"), "under")
      }
    }
  })
}

test "a misspelt name in a query is refused, but only once the caller is let in" {
  with_desk(desk => {
    expect_unknown(desk.agent.get("/books/1/free?language=de"), "language")
    expect_unknown(desk.agent.get("/books?titel=salt"), "titel")
    expect_unknown(desk.manager.get("/books/1/history?page=2"), "page")

    expect desk.agent.get("/books?title=salt&limit=1&after=").int_at("items.size") == 1
    expect desk.agent.get("/books?title=").int_at("items.size") == 1
    expect desk.free("languages=de&languages=fr") == "de fr / * / *"
    expect desk.free("&l%61nguages=de&&") == "de / * / *"

    expect anonymous().get("/books/1/free?language=de").status() == 401
    expect anonymous().get("/books/1/free?under=").status() == 401
    expect desk.agent.get("/books/1/history?page=2").status() == 403
    expect desk.manager.get("/accounts?page=2").status() == 403
  })
}

test "a read refuses an unknown name after a value that it can't read, and before a missing row" {
  with_desk(desk => {
    for route in ["free", "blockers"] {
      expect admin().get("/books/99/{route}?territories=UK").status() == 404
      expect_unknown(admin().get("/books/99/{route}?x=1"), "x")
      expect_refused(admin().get("/books/{desk.book}/{route}?territories=UK&under=99"), "under")
      expect_refused(admin().get("/books/{desk.book}/{route}?exclusive=maybe&x=1"), "exclusive")
    }

    for path in ["/books/99", "/books/99/contracts", "/books/99/history", "/contracts/99/grants"] {
      expect admin().get(path).status() == 404
      expect_unknown(admin().get("{path}?x=1"), "x")
    }

    expect anonymous().get("/healthz?x=1").status() == 200
  })
}

fn names_taken(route: Str) -> List<Text> {
  match route {
    "/books/:book_id/free" | "/books/:book_id/blockers" => [
      "languages", "territories", "formats", "from", "until", "exclusive", "under",
    ]
    "/expiries" => ["from", "until", "limit", "after"]
    "/books" => ["title", "limit", "after"]
    "/accounts" | "/books/:book_id/contracts" | "/books/:book_id/history" => ["limit", "after"]
    else => []
  }
}

// This finds each route by itself, including any that are added later.
test "a read is answered exactly if it takes every name in its query" (drawn: Text) {
  set_time_limit(2m)
  with_desk(desk => {
    _ = desk.license("Adler", "de / DE / audio")
    for (method, route) in served_routes() {
      if method != "GET" or route == "/healthz" { continue }
      path = route.replace(":book_id", "1").replace(":id", "1")
      taken = names_taken(route)
      (near, _) = sim.one_of(query_values)
      slip = sim.one_of([near[1..], near.upper_ascii(), "{near}[]", "{near} ", "?{near}"])
      for (name, value) in query_values + [(slip, "de"), ("x{drawn.first_bytes(40)}", "")] {
        var parts = query_values
          .filter(part => taken.has(part.0) and part.0 != name and Sim.below(2) == 0)
          .map(part => "{part.0}={part.1}")
        parts.insert(Sim.below(parts.size + 1), "{name.percent_encode()}={value}")
        reply = admin().get("{path}?{parts.join("&")}")
        if taken.has(name) { expect reply.status() == 200 } else { expect_unknown(reply, name) }
      }
    }
  })
}

test "no part of a question's query counts as left out because it's empty or repeated" {
  with_desk(desk => {
    _ = desk.license("Adler", "de / DE / audio")
    for route in ["free", "blockers"] {
      for (name, value) in query_values {
        if not names_taken("/books/:book_id/{route}").has(name) { continue }
        for query in ["{name}=", "{name}=&{name}={value}", "{name}={value}&{name}="] {
          reply = desk.agent.get("/books/1/{route}?{query}")
          expect reply.status() == 400 and reply.text_at("field").starts_with(name)
        }
      }
    }
  })
}

// ## Writes

test "a return or an amendment whose date is in its query is refused, and takes no days" {
  with_desk(desk => {
    adler = desk.license("Adler", "de / DE / audio @ 2027-01-01..2033-12-31")
    lauscher = desk.license("Lauscher", "de / DE / audio @ 2028-01-01..2032-12-31", under: adler)
    named = json.encode(rights("de / DE / audio"))
    (path, body) = ("/contracts/{adler}/returns?from=2030-01-01", "\{\"rights\":{named}}")
    amendment = "\{\"rights\":{named},\"terms\":{json.encode(sole_at(12))}}"
    before = saved_rows()
    expect_unknown(desk.manager.post(path, body), "from")
    expect_unknown(
      desk.manager.post("/contracts/{adler}/amendments?from=2031-01-01", amendment),
      "from",
    )
    expect desk.agent.post(path, body).status() == 403
    expect anonymous().post(path, body).status() == 401
    expect saved_rows() == before

    expect desk.take_back(adler, "de / DE / audio @ 2030-01-01..").status() == 201
    expect desk.held(adler) == ["sole 8.00: de / DE / audio @ 2027-01-01..2029-12-31"]
    expect desk.held(lauscher) == ["sole 8.00: de / DE / audio @ 2028-01-01..2029-12-31"]
  })
}

test "a field that's sent in a query is refused, and nothing is saved" {
  with_desk(desk => {
    _ = (desk.license("Adler", "de / AT / audio", open), desk.contract("Biene"))
    grant = "\{{audio_in_austria},\"terms\":{json.encode(open)}}"
    resale = "\{{audio_in_austria},\"buyer\":2}"
    before = saved_rows()
    expect_unknown(admin().post("/contracts/2/grants?until=2033-12-31", grant), "until")
    expect_unknown(admin().post("/contracts/1/resales?buyer=2", resale), "buyer")
    expect_unknown(
      admin().post("/books/1/contracts?under=1", `{"reference":"C","licensee":"C"}`),
      "under",
    )
    expect_unknown(admin().post("/books?title=x", `{"title":"Tide","author":"Ida"}`), "title")
    expect_unknown(admin().post("/accounts?role=agent", `{"name":"Eve","role":"admin"}`), "role")
    expect_unknown(admin().get("/books/1?title=x"), "title")
    expect_unknown(admin().post("/accounts/2/token?x=1", ""), "x")
    expect_unknown(admin().delete("/accounts/2/token?x=1"), "x")
    expect saved_rows() == before and desk.history().status() == 200
  })
}

// This finds each route by itself, so one that's added later needs a request in `writes`.
test "a write is carried out only if its query has no names" (drawn: Text) {
  set_time_limit(2m)
  (role, method, path, body) = each(writes)
  with_desk(desk => {
    _ = (desk.license("Adler", "de / AT DE / audio", open), desk.contract("Biene"))
    expect served_routes().count(route => route.0 != "GET") == writes.size

    keyed = admin().with_header("idempotency-key", "k")
    before = saved_rows()
    for (name, value) in query_values + [("x{drawn.first_bytes(40)}", "")] {
      target = "{path}?{name.percent_encode()}{sim.one_of(["={value}", "=", ""])}"
      expect_unknown(keyed.call(method, target, body), name)
    }

    too_low = if role == "admin" { desk.manager } else { desk.agent }
    expect too_low.call(method, "{path}?x=1", body).status() == 403
    expect anonymous().call(method, "{path}?x=1", body).status() == 401
    expect saved_rows() == before

    // The refusals haven't used the key up, and a used key doesn't excuse a query.
    expect keyed.call(method, path + sim.one_of(["", "?", "?&"]), body).status() is 201 | 204
    expect_unknown(keyed.call(method, "{path}?x=1", body), "x")
  })
}
