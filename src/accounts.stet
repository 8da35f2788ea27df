// Coordinators add accounts, and hand out their tokens.
import json { Json }
import sql { Row }
import server/auth
import server/db { Page, Tx }
import server/http { Created }
import server/owned
import server/row
import server/verbs { Verbs }
import ./access { Coordinator, Role }

pub fn add_routes(edit router: access.Router) {
  router.change("POST /accounts", add_account)
  router.read("GET /accounts", list_accounts)

  // A token is never stored, so a retry can't be sent the same one. It gets a new one.
  router.change("POST /accounts/:id/token", replace_token, key: :ignored)
}

type Name = Text where 1 <= it.char_count() <= 100, not it.has('\0'), "can't have a NUL"

data NewAccount is Json { name: Name, role: Role }
data Added is Json, Row { id: Int }

fn add_account(coordinator: Coordinator, edit tx: Tx, new: NewAccount) -> Created<Added> {
  Created(row.required(tx.execute_one<Added>("""
    insert into {access.all_accounts(coordinator)} (name, role)
    values ({new.name}, {new.role}) returning *
    """)))
}

// The account's last token stops working. `must_change` fails with 404 if no row matches, and
// the database refuses a token for the admin, with 409.
fn replace_token(coordinator: Coordinator, edit tx: Tx, id: Int) -> http.Response {
  token = auth.new_token()
  tx.must_change(
    "update {access.all_accounts(coordinator)} set token_hash = {token.hash} where id = {id}"
  )
  http.json_with_token(201, "token", token)
}

data Account is Json, Row { id: Int, name: Text, role: Role }

fn list_accounts(coordinator: Coordinator, paging: owned.Wanted<100>) -> Page<Account> {
  db.page<Account>(access.all_accounts(coordinator), "id", paging.page())
}

pub fn names(coordinator: Coordinator, edit tx: Tx, ids: [Int]) -> Map<Int, Text> {
  found = tx.all<Account>(
    "select id, name, role from {access.all_accounts(coordinator)} where id = any({ids})"
  )
  Map.of(found, account => (account.id, account.name))
}
