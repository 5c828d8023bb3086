// The people who sign in. Managers add them, and hand out their tokens.
import error
import json { Json }
import sql { Row }
import server/auth
import server/db { Page, Tx }
import server/http { Created }
import server/row
import server/row_ids { Id }
import server/verbs { Verbs }
import ./access { Accounts, Credential, Manager, Role, Staff, User }
import ./agents
import ./customers
import ./inputs { Name, Paging }
import ./turns

pub fn add_routes(edit router: http.Router<Credential>) {
  router.query("GET /me", show_me)
  router.query("GET /accounts", list_accounts)
  router.change("POST /accounts", add_account)

  // A token is never stored, so a retry can't be sent the same one. It gets a new one.
  router.change("POST /accounts/:id/token", replace_token, key: :ignored)
  router.change("DELETE /accounts/:id/token", revoke_token)
}

pub data Account is Row {
  id: Id<Accounts>,
  name: Text,
  role: Role,
  customer_id: Int?,
  away: Bool,
  max_open: Int?,
}

pub Account is Json { writes_null = true }

fn show_me(user: User, edit tx: Tx) -> Account {
  row.required(tx.find<Account>(access.accounts(user), user.id))
}

fn list_accounts(staff: Staff, edit tx: Tx, paging: Paging) -> Page<Account> {
  tx.page<Account>(access.accounts(staff.user), "id", paging.page())
}

data NewAccount is Json { name: Name, role: Role, customer_id: Int? }

fn add_account(manager: Manager, edit tx: Tx, new: NewAccount) -> Created<Account> {
  error.check(
    (new.role == :customer) == (new.customer_id is not none),
    "A customer's account needs a customer_id, and no other may have one.",
  )
  if new.customer_id is some(id) {
    error.check(customers.exists(edit tx, manager.user, id), "There's no such customer.")
  }

  Created(row.required(tx.execute_one<Account>("""
    insert into {access.accounts_to_manage(manager)} (name, role, customer_id)
    values ({new.name}, {new.role}, {new.customer_id}) returning *
    """)))
}

fn replace_token(manager: Manager, edit tx: Tx, id: Int) -> http.Response {
  token = auth.new_token()
  set_token(edit tx, manager, id, token.hash)
  http.json_with_token(201, "token", token)
}

// The token is saved last. That write holds up any event that names the account, whose request may
// have locked a ticket that going away needs.
fn revoke_token(manager: Manager, edit tx: Tx, id: Int) {
  turns.wait_until_alone(edit tx, :account, id)
  staff = manager.as_staff()
  if is_agent(edit tx, staff, id) { _ = agents.set_away(edit tx, staff, id, true) }
  set_token(edit tx, manager, id, none)
}

// The account's last token stops working, once the requests that it has let in have ended.
fn set_token(edit tx: Tx, manager: Manager, id: Int, hash: [u8; 32]?) {
  turns.wait_until_alone(edit tx, :account, id)
  tx.must_change(
    "update {access.accounts_to_manage(manager)} set token_hash = {hash} where id = {id}"
  )
}

pub fn is_agent(edit tx: Tx, staff: Staff, id: Int) -> Bool {
  tx.find<Account>(access.accounts(staff.user), id)?.role == :agent
}
