// Whether an agent can be given more tickets.
import error
import json { Json }
import server/db { Tx }
import server/http
import server/row
import server/verbs { Verbs }
import ./access { Credential, Manager, User }
import ./accounts { Account }
import ./turns

pub fn add_routes(edit router: http.Router<Credential>) {
  router.change("PUT /accounts/:id/max-open", set_max_open)
}

// Returns the agent's account. Until the transaction ends, no other can change it or give them an
// open ticket.
pub fn lock(edit tx: Tx, user: User, id: Int) -> Account {
  turns.wait_until_alone(edit tx, :agent, id)
  error.found(tx.find<Account>(access.accounts(user).where("role = 'agent'"), id))
}

pub fn count_open_tickets(edit tx: Tx, agent: User) -> Int {
  row.required(
    tx.one<Int>(
      "select count(*) from {access.tickets(agent)} where status = 'open' and agent_id = {agent.id}"
    )
  )
}

type MaxOpen = Int where 1 <= it <= 1000
data NewLimit is Json { max_open: MaxOpen?? }

fn set_max_open(manager: Manager, edit tx: Tx, id: Int, new: NewLimit) -> Account {
  max_open = error.check_field("max_open", new.max_open, "is needed, though it may be null")
  _ = lock(edit tx, manager.user, id)
  row.required(
    tx.execute_one<Account>(
      "update {access.accounts_to_manage(manager)} set max_open = {max_open} where id = {id} returning *"
    )
  )
}
