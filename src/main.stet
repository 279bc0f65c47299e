// A register of foreign book rights, on Postgres. Any number of copies can share the database.
// NOTES.md lists the rules that must always hold, and README.md says what enforces each.

import cores
import keys
import settings
import system
import server/config
import server/db { Db, Tx }
import server/http
import ./access { Agent, Role }
import ./accounts
import ./books
import ./changes
import ./codes
import ./contracts
import ./database
import ./expiries
import ./history
import ./questions
import ./routes

fn add_routes(edit router: routes.Router) {
  accounts.add_routes(edit router)
  books.add_routes(edit router)
  contracts.add_routes(edit router)
  history.add_routes(edit router)

  // These work through a whole book, which can take over a second if it has all the records that it
  // may.
  router.with(http.Options { cpu: 10s }, group => {
    changes.add_routes(edit group)
    questions.add_routes(edit group)
    expiries.add_routes(edit group)
  })

  routes.read(edit router, "GET /codes", list_codes)
  router.health("/healthz", () => true)
}

fn list_codes(_: Agent) -> codes.Codes { codes.all() }

// HOSTS lists the names that the server answers to, and DATABASE_URL names the database.
fn main() {
  system.private_file_modes()  // so that this machine's other users can't read what it saves
  host = settings.host("HOST") else "127.0.0.1"
  port = settings.port("PORT") else 8080
  admin_token = Keys.get("ADMIN_TOKEN") else fail config.invalid("ADMIN_TOKEN", "it isn't set")
  if not keys.has_min_size(admin_token, 16) {
    fail config.invalid("ADMIN_TOKEN", "it's under 16 bytes, so it could be guessed")
  }

  http_config = http.Config { max_body: 65_536, staff_role: Int(Role.admin) }

  // Check the settings first, since a migration can't be undone.
  http_config.validate(host)

  // Changes to one book take turns by locking it (storage.change). At this level, one that has
  // waited sees what the last one saved, where a serializable one would have to start again.
  var opened = db.open_from_settings(db.all_read_committed())

  // A transaction is idle while any request on its core works through a book, so it may be for as
  // long as a request may take.
  opened.idle_transaction_timeout = http_config.time_limit
  opened.migrate<database.Migrations>()
  with Db = opened { books.fill_match_keys() }

  // Up to four cores serve requests. They share what's created above, and the database's
  // connections. Each has its own copy of anything that's created inside this call.
  cores.each(config.core_count(port), _ => {
    with Db = opened {
      http.serve(
        host,
        port,
        http_config,
        request => access.sign_in(request, admin_token),
        http.json_errors,
        add_routes,
      )
    }
  })
}
