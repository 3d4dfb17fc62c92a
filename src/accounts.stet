// Admins add accounts, and hand out their tokens.
import error
import json { Json }
import sql { Row }
import server/auth
import server/db { Tx }
import server/http { Created, Staff }
import server/row
import server/verbs { Verbs }
import ./access { Role }
import ./inputs { NoBody, NoQuery }

pub fn add_routes(edit router: http.Router<Text>) {
  router.change("POST /accounts", add_account)

  // A token is never stored, so a retry can't be sent the same one. It gets a new one.
  router.change("POST /accounts/:id/token", replace_token, key: :ignored)
}

pub type Name = Text where 1 <= it.char_count() <= 100

data NewAccount is Json { name: Name, role: Role, customer_id: Int? = none }
data Added is Json, Row { id: Int }

fn add_account(admin: Staff<Text>, edit tx: Tx, new: NewAccount, _: NoQuery) -> Created<Added> {
  if (new.role == :customer) != (new.customer_id is not none) {
    fail error.bad_request("only a customer's account has a customer_id, and it needs one")
  }

  if new.customer_id is some(id) {
    _ = error.check_field(
      "customer_id",
      tx.one<Int>("select id from {access.customers_for_admin(admin)} where id = {id}"),
      "isn't a customer",
    )
  }

  Created(row.required(tx.execute_one<Added>("""
    insert into {access.accounts_for_admin(admin)} (name, role, customer_id)
    values ({new.name}, {new.role}, {new.customer_id})
    returning *
    """)))
}

// The account's last token stops working. `must_change` fails with 404 if no row matches.
fn replace_token(admin: Staff<Text>, edit tx: Tx, id: Int, _: NoQuery, _: NoBody) -> http.Response {
  if id == access.admin_id {
    fail error.conflict(
      "this account's token is the setting ADMIN_TOKEN",
      code: "token_is_a_setting",
    )
  }

  token = auth.new_token()
  tx.must_change(
    "update {access.accounts_for_admin(admin)} set token_hash = {token.hash} where id = {id}"
  )
  http.json_with_token(201, "token", token)
}
