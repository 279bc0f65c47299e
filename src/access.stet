// Who is calling, and which rows they may reach. A statement can only take a table from one of
// these functions, and each asks for a caller who may use it.

import json { Json }
import keys
import sql { Row }
import server/auth
import server/http { SignedIn, Staff }
import server/row_ids { Id }
import server/tables
import server/verbs
import ./codes { Rights }
import ./register { Terms }

// ## Callers

// In order of rank, since the library knows a role by its number.
pub type Role = agent | manager | admin
pub Role is Json
pub Role is Row

// Each kind of caller includes those of higher rank.
pub type Agent = SignedIn<Text>
pub type Manager = verbs.HasRole<Text, manager_rank>
pub type Admin = Staff<Text>

const manager_rank = 1
expect manager_rank == Int(Role.manager)

// The first migration adds this account, which is an admin.
const admin_id: Str = "1"

data TokenOwner is Row { id: Int, role: Role }

// The admin's token is a setting. Every other is stored, as its hash.
pub fn sign_in(request: http.SignInRequest, admin_token: keys.Key) -> auth.SignIn<Text> {
  proof = auth.verify_key("ADMIN_TOKEN", request.bearer(), admin_token) catch e {
    return auth.key_unavailable(e)
  }

  if proof is not none {
    return auth.by_proof_lookup(proof, _ => :found(copy admin_id, Int(Role.admin)))
  }

  auth.by_hash(request.bearer(), hash => {
    owner = Accounts.whole().find_by_token<TokenOwner>("token_hash", hash) else return :unknown
    :found("{owner.id}", Int(owner.role))
  })
}

pub fn account_id(manager: Manager) -> Int {
  manager.caller.id.to_int() else panic("sign_in gives each caller their account's id")
}

// ## Tables
// The register is one publisher's, so a caller's role decides what they reach, and no row has an
// owner but an account's own.

pub type Accounts {}

Accounts is tables.OfMember {
  name = "account"
  member_column = "id"
}

pub type Books {}
Books is tables.Shared { name = "book" }

// This allows an `Id<Books>`, which a change needs in order to reply with a row's text.
pub Books is row_ids.Table {
  Key = Int
  fn column() -> row_ids.Column { Books.whole().ids_in("id") }
}

pub type Contracts {}
Contracts is tables.Shared { name = "contract" }

pub Contracts is row_ids.Table {
  Key = Int
  fn column() -> row_ids.Column { Contracts.whole().ids_in("id") }
}

pub type Records {}
Records is tables.Shared { name = "grant_record" }

pub type History {}
History is tables.Shared { name = "history" }

pub fn accounts(admin: Admin) -> sql.Writable<Accounts, sql.Everyone> {
  Accounts.whole().for_staff(admin)
}

pub fn books(_: Agent) -> sql.Rows<Books> { Books.rows().read_only() }

pub fn books_to_change(_: Manager) -> sql.Writable<Books, sql.Everyone> { Books.rows() }

pub fn contracts(_: Agent) -> sql.Rows<Contracts> { Contracts.rows().read_only() }

pub fn contracts_to_add(_: Manager) -> sql.Writable<Contracts, sql.Everyone> { Contracts.rows() }

pub data Record { id: Int, contract_id: Int, terms: Terms, rights: Rights }

pub Record is Row

pub fn records(_: Manager) -> sql.Rows<Record> { "select * from {Records.rows()}" }

// An agent's routes get blanks for royalties and conditions, so they have none to give away.
pub fn masked_records(_: Agent) -> sql.Rows<Record> {
  """
    select id, contract_id, exclusive, 0::numeric as royalty_percent, ''::text as conditions,
      languages, territories, formats
    from {Records.rows()}
    """
}

pub fn records_to_change(_: Manager) -> sql.Writable<Records, sql.Everyone> { Records.rows() }

pub fn history(_: Manager) -> sql.Writable<History, sql.Everyone> { History.rows() }
