// Who is calling, and which rows they may reach. A statement can only take a table from one of
// these functions, and each asks for a caller who may use it.

import error
import json { Json }
import keys
import serving
import sql { Row }
import server/auth
import server/db { Tx }
import server/http { SignedIn, Staff }
import server/row_ids { Id }
import server/tables
import server/verbs
import ./codes { SavedScope }
import ./register { Terms }

// ## Callers

// In order of rank, since the library knows a role by its number.
pub type Role = agent | manager | admin
pub Role is Json
pub Role is Row

// An account, and the stored token that it signed in with. That's none for ADMIN_TOKEN.
pub type Identity { account_id: Int, token_hash: [u8; 32]? }

// The library keeps idempotency keys under this, so they outlast a token.
fn id_text(identity: Identity) -> Text { "{identity.account_id}" }

// Each kind of caller includes those of higher rank. Only a Manager or an Admin can write, and
// their token can't end until their transaction has.
pub type Agent = SignedIn<Identity>
pub check Manager { pub caller: Agent }
pub check Admin { staff: Staff<Identity> }

// A handler's first parameter, as src/routes.stet admits it. The members mean what they do in
// `verbs.Caller`.
pub access trait Caller<C> {
  type By: http.Verified<C>
  type Tx: db.ForAdmit
  const checks: List<Str>
  const role: Int = 0

  readonly admit(take by: Self.By, edit tx: Self.Tx) -> Self
    fails error.Error allowing serving.Reads
    from by
}

pub SignedIn<C: Copy + Owned> is Caller<C> {
  checks = []

  fn admit(take by: SignedIn<C>, edit _tx: verbs.NoDatabase) -> SignedIn<C> { by }
}

pub Manager is Caller<Identity> {
  checks = ["current token"]
  role = Int(Role.manager)

  fn admit(take by: Agent, edit tx: Tx) -> Manager {
    hold_token(by, edit tx)
    Manager { caller: by }
  }
}

pub Admin is Caller<Identity> {
  checks = ["current token"]

  fn admit(take by: Staff<Identity>, edit tx: Tx) -> Admin {
    hold_token(http.caller_of_staff(by), edit tx)
    Admin { staff: by }
  }
}

// The first migration adds this account, which is an admin. It signs in only by ADMIN_TOKEN.
const admin_id = 1

data TokenOwner is Row { id: Int, role: Role }

// The admin's token is a setting. Every other is stored, as its hash.
pub fn sign_in(request: http.SignInRequest, admin_token: keys.Key) -> auth.SignIn<Identity> {
  proof = auth.verify_key("ADMIN_TOKEN", request.bearer(), admin_token) catch e {
    return auth.key_unavailable(e)
  }

  if proof is not none {
    admin = Identity { account_id: admin_id, token_hash: none }
    return auth.by_proof_lookup_with_id(proof, _ => :found(admin, Int(Role.admin)), id_text)
  }

  auth.by_hash_with_id(request.bearer(), hash => find_owner(hash), id_text)
}

fn find_owner(hash: [u8; 32]) -> auth.LookupResult<Identity> {
  owner = Accounts.whole().find_by_token<TokenOwner>("token_hash", hash) else return :unknown

  // An older copy of the server can still store one for this account.
  if owner.id == admin_id { return :unknown }
  :found(Identity { account_id: owner.id, token_hash: hash }, Int(owner.role))
}

pub fn account_id(manager: Manager) -> Int { manager.caller.id.account_id }

// ## Ending a token
// `sign_in` runs before a request's body arrives and its transaction begins. So that transaction
// checks the token again, and shares a lock with the account's others, which `set_token` waits for.
// It's an advisory lock, since a row's lets new sharers go ahead of a writer who's waiting.

fn hold_token(caller: Agent, edit tx: Tx) {
  hash = caller.id.token_hash else return
  id = caller.id.account_id
  _ = tx.one<Int>("select 1 from pg_advisory_xact_lock_shared(hashtextextended('token', {id}))")
  own = Accounts.readable(caller.owner())
  if tx.one<Int>("select id from {own} where token_hash = {hash}") is none {
    fail error.new(401, code: "token_ended")
  }
}

// Ends an account's token, and gives it another unless `hash` is none. Fails with 404 if there's no
// such account, and with 409 if its token is the setting.
pub fn set_token(admin: Admin, edit tx: Tx, id: Int, hash: [u8; 32]?) {
  if id == admin_id {
    fail error.conflict(
      "Account 1 signs in only by ADMIN_TOKEN. Change that setting and restart the server.",
      code: "admin_token",
    )
  }

  _ = tx.one<Int>("select 1 from pg_advisory_xact_lock(hashtextextended('token', {id}))")
  tx.must_change("update {accounts(admin)} set token_hash = {hash} where id = {id}")
}

// ## Tables
// The register is one publisher's, so a caller's role decides what they reach, and no row has an
// owner but an account's own.

pub type Accounts {}

Accounts is tables.OfMember {
  name = "account"
  member_column = "id"
}

pub type Books {}
Books is tables.Shared { name = "book" }

// This allows an `Id<Books>`, which a change needs in order to reply with a row's text.
pub Books is row_ids.Table {
  Key = Int
  fn column() -> row_ids.Column { Books.whole().ids_in("id") }
}

pub type Contracts {}
Contracts is tables.Shared { name = "contract" }

pub Contracts is row_ids.Table {
  Key = Int
  fn column() -> row_ids.Column { Contracts.whole().ids_in("id") }
}

pub type Records {}
Records is tables.Shared { name = "grant_record" }

pub type Expiries {}
Expiries is tables.Shared { name = "expiry" }

pub type History {}
History is tables.Shared { name = "history" }

pub fn accounts(admin: Admin) -> sql.Writable<Accounts, sql.Everyone> {
  Accounts.whole().for_staff(admin.staff)
}

pub fn books(_: Agent) -> sql.Rows<Books> { Books.rows().read_only() }

pub fn books_to_change(_: Manager) -> sql.Writable<Books, sql.Everyone> { Books.rows() }

// Nobody is calling yet, so package.stet says who may use this.
pub fn books_at_startup() -> sql.Writable<Books, sql.Everyone> { Books.rows() }

pub fn contracts(_: Agent) -> sql.Rows<Contracts> { Contracts.rows().read_only() }

pub fn contracts_to_add(_: Manager) -> sql.Writable<Contracts, sql.Everyone> { Contracts.rows() }

pub data Record { id: Int, contract_id: Int, terms: Terms, saved: SavedScope }

pub Record is Row

pub fn records(_: Manager) -> sql.Rows<Record> { "select * from {Records.rows()}" }

// An agent's routes get blanks for royalties and conditions, so they have none to give away.
pub fn masked_records(_: Agent) -> sql.Rows<Record> {
  """
    select id, contract_id, exclusive, 0::numeric as royalty_percent, ''::text as conditions,
      languages, territories, formats, first_day, last_day
    from {Records.rows()}
    """
}

pub fn records_to_change(_: Manager) -> sql.Writable<Records, sql.Everyone> { Records.rows() }

pub fn expiries(_: Agent) -> sql.Rows<Expiries> { Expiries.rows().read_only() }

pub fn history(_: Manager) -> sql.Writable<History, sql.Everyone> { History.rows() }
