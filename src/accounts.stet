// Admins add accounts, and hand out and revoke their tokens.
import json { Json }
import sql { Row }
import server/auth
import server/db { Page, Tx }
import server/http { Created, Staff }
import server/owned
import server/row
import ./access { Admin, Role }
import ./routes

pub fn add_routes(edit router: routes.Router) {
  routes.read(edit router, "GET /accounts", list_accounts)
  routes.change(edit router, "POST /accounts", add_account)

  // A token is never stored, so a retry can't be sent the same one. It gets a new one.
  routes.change(edit router, "POST /accounts/:id/token", replace_token, key: :ignored)

  // Repeating the first reply would tell an admin that a token issued since then had ended.
  routes.change(edit router, "DELETE /accounts/:id/token", revoke_token, key: :ignored)
}

type Name = Text where 1 <= it.char_count() <= 100, not it.is_blank(), "can't be blank"

data NewAccount is Json { name: Name, role: Role }
data Added is Json, Row { id: Int }

data Account is Json, Row { id: Int, name: Text, role: Role }

fn list_accounts(admin: Admin, paging: owned.Wanted<100>) -> Page<Account> {
  db.page<Account>(access.accounts(admin), "id", paging.page())
}

fn add_account(admin: Admin, edit tx: Tx, new: NewAccount) -> Created<Added> {
  Created(row.required(tx.execute_one<Added>("""
    insert into {access.accounts(admin)} (name, role) values ({new.name}, {new.role})
    returning *
    """)))
}

// The account's last token stops working.
fn replace_token(admin: Admin, edit tx: Tx, id: Int) -> http.Response {
  token = auth.new_token()
  access.set_token(admin, edit tx, id, token.hash)
  http.json_with_token(201, "token", token)
}

fn revoke_token(admin: Admin, edit tx: Tx, id: Int) { access.set_token(admin, edit tx, id, none) }
