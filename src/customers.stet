// The businesses that have contracts.
import json { Json }
import sql { Row }
import server/db { Page, Tx }
import server/http { Created }
import server/row
import server/row_ids { Id }
import server/verbs { Verbs }
import ./access { AccountManager, Customers, Viewer }
import ./accounts { Name }
import ./inputs { NoQuery, Only, Paging }

pub fn add_routes(edit router: http.Router<Text>) {
  router.change("POST /customers", add_customer)
  router.query("GET /customers", list_customers)
}

data NewCustomer is Json { name: Name }
data Customer is Json, Row { id: Id<Customers>, name: Text }

fn add_customer(
  manager: AccountManager,
  edit tx: Tx,
  new: NewCustomer,
  _: NoQuery,
) -> Created<Customer> {
  Created(
    row.required(
      tx.execute_one<Customer>(
        "insert into {manager.customers()} (name) values ({new.name}) returning *"
      )
    )
  )
}

fn list_customers(viewer: Viewer, edit tx: Tx, paging: Paging, _: Only<Paging>) -> Page<Customer> {
  tx.page<Customer>(viewer.customers(), "id", paging.page())
}
