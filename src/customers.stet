// The companies that have contracts.
import json { Json }
import sql { Row }
import server/db { Page, Tx }
import server/http { Created }
import server/row
import server/row_ids { Id }
import server/verbs { Verbs }
import ./access { Credential, Customers, Manager, User }
import ./inputs { Name, Paging }

pub fn add_routes(edit router: http.Router<Credential>) {
  router.change("POST /customers", add_customer)
  router.query("GET /customers", list_customers)
}

data NewCustomer is Json { name: Name }
data Customer is Json, Row { id: Id<Customers>, name: Text }

fn add_customer(manager: Manager, edit tx: Tx, new: NewCustomer) -> Created<Customer> {
  Created(
    row.required(
      tx.execute_one<Customer>(
        "insert into {access.customers_to_manage(manager)} (name) values ({new.name}) returning *"
      )
    )
  )
}

fn list_customers(user: User, edit tx: Tx, paging: Paging) -> Page<Customer> {
  tx.page<Customer>(access.customers(user), "id", paging.page())
}

pub fn exists(edit tx: Tx, user: User, id: Int) -> Bool {
  tx.find<Customer>(access.customers(user), id) is not none
}
