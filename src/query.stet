// The library skips a query's unknown names, so a misspelt question would get the answer to another
// one. Each question and list refuses them here instead.
import error
import format
import url
import server/http

// The names that a handler's input reads from the query.
pub const names<T: http.Query>: List<Str> = format.names_of<T, http.InQuery>()

// Fails with 400 if the query has any other name, as a body with an unknown field does.
pub fn allow_only(request: http.Request, known: [Str]) {
  (_, query) = request.target().cut('?')
  for param in url.parse_query(query else return) {
    if known.has(param.name) { continue }
    unknown = error.bad_request("isn't a known query name", code: "unknown_name")
    fail error.with_field(unknown, param.name)
  }
}
