// The server's users, and the requests that they send about a book.
import json
import tasks
import server/scenarios { Reply, TestClient, as_user }
import /src/codes { Rights }
import /src/main { admin_token, with_server }
import /src/register { Terms }
import ./notation { rights, shown, sole }
import ./replies { records_at }

// ## Users

pub fn with_token(name: Str, token: Str) -> TestClient {
  as_user(name).with_header("authorization", "Bearer {token}")
}

pub fn admin() -> TestClient { with_token("admin", admin_token) }

pub fn add_user(name: Str, role: Str) -> TestClient {
  body = json.object().text("name", name).text("role", role).finish()
  id = admin().post("/accounts", body).int_at("id")
  with_token(name, admin().post("/accounts/{id}/token", "").text_at("token"))
}

// ## Books and contracts

pub fn post_book(manager: TestClient, title: Str, author: Str = "Ida Marsh") -> Reply {
  manager.post("/books", json.object().text("title", title).text("author", author).finish())
}

pub fn add_book(manager: TestClient, title: Str = "The Salt Road") -> Int {
  post_book(manager, title).int_at("id")
}

// A new book, and a manager and an agent to work on it.
pub data Desk { manager: TestClient, agent: TestClient, book: Int }

pub fn new_desk() -> Desk {
  manager = add_user("mia", "manager")
  Desk { manager, agent: add_user("abe", "agent"), book: add_book(manager) }
}

pub fn with_desk(scene: fn(Desk)) { with_server(() => scene(new_desk())) }

// The admin takes both parts, for a book that's already there.
pub fn admin_desk(book: Int) -> Desk { Desk { manager: admin(), agent: admin(), book } }

// The same people, with another new book.
pub fn Desk.with_new_book(self, title: Str) -> Desk {
  Desk { ..copy self, book: add_book(@manager, title) }
}

// The same desk, with a manager who sends this idempotency key each time.
pub fn Desk.with_key(self, key: Str) -> Desk {
  Desk { ..copy self, manager: @manager.with_header("idempotency-key", key) }
}

pub fn Desk.post_contract(self, reference: Str, under: Int? = none) -> Reply {
  body = json.object().put("reference", reference).put("licensee", "{reference} Verlag")
  @manager.post("/books/{@book}/contracts", body.put("under", under).finish())
}

pub fn Desk.contract(self, reference: Str, under: Int? = none) -> Int {
  @post_contract(reference, under).int_at("id")
}

// ## Changes

pub fn Desk.grant(self, contract: Int, scope: Str, terms: Terms = sole) -> Reply {
  body = json.object().put("rights", rights(scope)).put("terms", terms).finish()
  @manager.post("/contracts/{contract}/grants", body)
}

pub fn Desk.take_back(self, contract: Int, scope: Str) -> Reply {
  @manager.post(
    "/contracts/{contract}/returns",
    json.object().put("rights", rights(scope)).finish(),
  )
}

pub fn Desk.resell(self, seller: Int, buyer: Int, scope: Str) -> Reply {
  body = json.object().put("rights", rights(scope)).put("buyer", buyer).finish()
  @manager.post("/contracts/{seller}/resales", body)
}

pub fn Desk.amend(self, contract: Int, scope: Str, terms: Terms) -> Reply {
  body = json.object().put("rights", rights(scope)).put("terms", terms).finish()
  @manager.post("/contracts/{contract}/amendments", body)
}

// Adds a contract that has one grant.
pub fn Desk.license(
  self,
  reference: Str,
  scope: Str,
  terms: Terms = sole,
  under: Int? = none,
) -> Int {
  contract = @contract(reference, under)
  expect @grant(contract, scope, terms).status() == 201
  contract
}

// ## Reads

// A line for each of the contract's sets of terms.
pub fn Desk.held(self, contract: Int) -> List<Text> {
  var lines = List<Text>()
  for grant in json.parse(@grants(contract).body).at("grants").items() {
    terms = grant.at("terms").decode<Terms>()
    kind = if terms.exclusive { "sole" } else { "open" }
    lines.push(
      "{kind} {terms.royalty_percent}: {shown(grant.at("records").decode<List<Rights>>())}"
    )
  }

  lines
}

pub fn Desk.history(self) -> Reply { @manager.get("/books/{@book}/history") }

pub fn Desk.history_size(self) -> Int { @history().int_at("items.size") }

pub fn Desk.grants(self, contract: Int) -> Reply { @manager.get("/contracts/{contract}/grants") }

pub fn Desk.free(self, query: Str) -> Text {
  records_at(@agent.get("/books/{@book}/free?{query}"), "free")
}

pub fn Desk.blockers(self, query: Str) -> Reply { @agent.get("/books/{@book}/blockers?{query}") }

// Follows `next` to the end of a list whose path has a query, and returns its items. Only the last
// page may be short, and only an empty list has an empty one.
pub fn all_items(client: TestClient, path: Str, limit: Int? = none) -> List<json.Tree> {
  target = if limit is some(size) { "{path}&limit={size}" } else { Text(path) }
  var found = List<json.Tree>(), after = ""
  loop {
    page = json.parse(client.get("{target}&after={after}").body)
    items = page.at("items").items().map(item => item.tree())
    expect after.is_empty() or not items.is_empty()
    found.extend(items)
    after = page.at("next").opt_text() else return found
    expect items.size == (limit else 100)
  }
}

// Small enough that a drawn list has several pages.
pub type PageSize = Int where 1 <= it <= 5

// A line for each expiry.
pub fn Desk.expiries(self, query: Str, limit: Int? = none) -> List<Text> {
  all_items(@agent, "/expiries?{query}", limit).map(item => {
    (last_day, name) = (item.at("last_day").text(), item.at("contract").at("reference").text())
    "{last_day} {name}: {shown(item.at("records").decode<List<Rights>>())}"
  })
}

// ## Races

// Has the server open enough connections to its database for a race between `count` requests, or
// one would usually end while the next was still connecting.
pub fn Desk.open_connections(self, count: Size) { _ = tasks.map_index(2 * count, _ => @history()) }

// Sends some requests at once, in many orders.
pub fn Desk.race(self, count: Size, send: concurrent fn(Int) -> Reply) -> List<Reply> {
  @open_connections(count)
  simulate(only: [], () => tasks.map_index(count, send))
}
