// Reads the server's replies, and expects each kind of refusal.
import json
import server/scenarios { Reply }
import /src/codes { Rights }
import /src/register { Terms }
import ./notation { shown }

pub fn statuses_of(replies: [Reply]) -> List<Int> { replies.map(reply => reply.status()) }

pub fn changed_by(reply: Reply) -> List<Int> {
  json.parse(reply.body).at("changed").items().map(item => item.at("contract").int())
}

pub fn records_at(reply: Reply, path: Str) -> Text {
  shown(json.decode<List<Rights>>(reply.json_at(path)))
}

pub fn terms_listed(holdings: json.Node) -> List<Terms> {
  holdings.at("grants").items().map(grant => grant.at("terms").decode<Terms>())
}

// ## Refusals

pub fn expect_refused(reply: Reply, field: Str) {
  expect reply.status() == 400 and reply.text_at("field") == field
}

pub fn expect_unknown(reply: Reply, name: Str) {
  expect reply.status() == 400 and reply.text_at("code") == "unknown_name"
  expect reply.text_at("field") == name
}

pub fn expect_conflict(reply: Reply, code: Str) {
  expect reply.status() == 409 and reply.text_at("code") == code
}

pub fn expect_exists(reply: Reply, book: Int) {
  expect reply.status() == 409 and reply.text_at("code") == "book_exists"
  expect reply.text_at("error") == "Book {book} has that title and author."
}
