// Every route is added by `read`, `query` or `change` below. They're the library's verbs with one
// more rule: a route takes just the query names that its handler's `http.Query` parameters read,
// and any other gets 400 `unknown_name`. A handler does nothing to get that. The library would skip
// the name, and so carry out a request as if it were another one.
import error
import format
import serving
import url
import server/db { Tx }
import server/http { Input, Reply }
import server/marks
import server/repeats
import server/row_ids
import server/verbs { Route, Verbs }
import ./access { Caller, Identity }

pub type Router = http.Router<Identity>

// ## The kinds of route
// W is the handler's caller, `..A` its parameters that are read from the request, and R its reply.
// A route that only reads refuses an unknown name once those parameters have been read.

// The handler saves nothing, and sends at most one statement.
pub inline fn read<W: Caller<Identity>, A: record of Input + NamesInQuery, R: Reply>(
  edit router: Router,
  route: Route<http.Reads, Identity, Asker<W, A>, A, R>,
  handler: exposed fn(W, ..A) -> R fails error.Error allowing serving.Traceless and marks.InRead,
) {
  from handler

  router.read(route, (asker, ..inputs) => {
    asker.refuse_unknown_name()
    handler(asker.caller, ..inputs)
  })
}

// The handler saves nothing, and sees the database as it was at one moment.
pub inline fn query<W: Caller<Identity>, A: record of Input + NamesInQuery, R: Reply>(
  edit router: Router,
  route: Route<http.Reads, Identity, Asker<W, A>, A, R>,
  handler: readonly fn(W, edit Tx, ..A) -> R fails error.Error allowing serving.Reads,
) {
  from handler

  router.query<Asker<W, A>, Tx, A, R>(route, (asker, tx, ..inputs) => {
    asker.refuse_unknown_name()
    handler(asker.caller, edit tx, ..inputs)
  })
}

// The handler is one transaction. An unknown name is refused earlier here, by `Asker.admit`.
pub inline fn change<W: Caller<Identity>, A: record of Input + NamesInQuery, R: row_ids.Searchable + verbs.Outcome of db.Recorded>(
  edit router: Router,
  route: Route<http.Writes, Identity, Asker<W, A>, A, R>,
  handler: pure fn(W, edit Tx, ..A) -> R fails error.Error allowing marks.InTx,
  key: repeats.Use = :optional,
) {
  from handler

  router.change<Asker<W, A>, Tx, A, R>(
    route,
    (asker, tx, ..inputs) => handler(asker.caller, edit tx, ..inputs),
    key,
  )
}

// ## Refusing an unknown name

// A caller who has been let in, and the first name in their query that the route doesn't take.
pub check Asker<W, A> { caller: W, unknown_name: Text? }

data Asked { request: http.Request }

pub Asker<W: Caller<Identity>, A: record of Input + NamesInQuery> is verbs.Caller<Identity> {
  checks = W.checks
  role = W.role

  fn admit(take by: W.By, given: Asked, edit tx: W.Tx) -> Asker<W, A> {
    caller = W.admit(by, edit tx)
    asker = Asker<W, A> { caller, unknown_name: first_unknown(given.request, names_read_by<A>) }

    // A write can't leave this until later, when a used idempotency key would be answered first.
    if given.request.may_write() { asker.refuse_unknown_name() }
    asker
  }
}

fn Asker.refuse_unknown_name(self) {
  name = @unknown_name else return
  fail error.with_field(error.bad_request("isn't a known query name", code: "unknown_name"), name)
}

fn first_unknown(request: http.Request, known: [Str]) -> Text? {
  (_, sent) = request.target().cut('?')
  url.parse_query(try sent).first_where(param => not known.has(param.name))?.name
}

// ## The names that a handler reads

// Any type has this, and only an `http.Query` has any names.
pub trait NamesInQuery { const names: List<Str> }

every http.Query is NamesInQuery {
  names = format.names_of<Self, http.InQuery>()
}

every other type is NamesInQuery {
  names = []
}

const names_read_by<A: record of Input + NamesInQuery>: List<Str> = {
  var names = List<Str>()
  for part<F> in A { names.extend(F.names) }
  names
}
