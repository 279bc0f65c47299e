// The library skips a query's unknown names, so a request would be carried out as if it were
// another one. Each route refuses them here instead.
import error
import format
import url
import server/http

// The names that a handler's input reads from the query.
pub const names<T: http.Query>: List<Str> = format.names_of<T, http.InQuery>()

// Fails with 400 if the query has any other name, as a body with an unknown field does.
pub fn allow_only(request: http.Request, known: [Str]) {
  (_, query) = request.target().cut('?')
  for param in url.parse_query(query else return) {
    if known.has(param.name) { continue }
    unknown = error.bad_request("isn't a known query name", code: "unknown_name")
    fail error.with_field(unknown, param.name)
  }
}

// A write takes all that it needs from its path and its body.
pub fn refuse_on_write(request: http.Request) {
  if request.may_write() { allow_only(request, []) }
}
