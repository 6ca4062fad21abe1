// Managers add accounts, and hand out their tokens.
import error
import json { Json }
import sql { Row }
import server/auth
import server/db { Page, Tx }
import server/http { Created }
import server/row
import server/verbs { Verbs }
import ./access { Manager, Role }
import ./inputs { NoFields, Query, fields_of }
import ./places
import ./terms { Code, Name, Paging }

pub fn add_routes(edit router: http.Router<Text>) {
  router.change("POST /accounts", add_account)
  router.read("GET /accounts", list_accounts)

  // A token is never stored, so a retry can't be sent the same one. It gets a new one.
  router.change("POST /accounts/:id/token", replace_token, key: :ignored)
}

// Any other query name is refused. `inputs.Query` says why the path is repeated.
pub const queries: List<Query> = [Query { path: "/accounts", names: fields_of<Paging> }]

data NewAccount is Json { name: Name, role: Role, depot: Code? = none }
data Added is Json, Row { id: Int }

fn add_account(manager: Manager, edit tx: Tx, new: NewAccount) -> Created<Added> {
  has_depot = new.depot is not none
  error.check(has_depot == (new.role is :clerk), "a clerk needs a depot, and a manager has none")
  if new.depot is some(depot) { places.check_depot(edit tx, depot) }

  Created(row.required(tx.execute_one<Added>("""
    insert into {access.accounts_for(manager)} (name, role, depot)
    values ({new.name}, {new.role}, {new.depot}) returning *
    """)))
}

data Account is Json, Row { id: Int, name: Text, role: Role, depot: Text? }

fn list_accounts(manager: Manager, paging: Paging) -> Page<Account> {
  db.page<Account>(access.accounts_for(manager), "id", paging.page())
}

// The account's last token stops working. `must_change` fails with 404 if no row matches.
fn replace_token(manager: Manager, edit tx: Tx, id: Int, _: NoFields) -> http.Response {
  if id == access.admin_id {
    fail error.conflict("that account's token is the ADMIN_TOKEN setting", code: "admin_token")
  }

  token = auth.new_token()
  tx.must_change(
    "update {access.accounts_for(manager)} set token_hash = {token.hash} where id = {id}"
  )
  http.json_with_token(201, "token", token)
}
