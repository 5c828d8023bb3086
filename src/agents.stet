// Whether an agent can be given more tickets.
import error
import json { Json }
import server/db { Tx }
import server/http
import server/row
import server/verbs { Verbs }
import ./access { Credential, Manager, Staff, User }
import ./accounts { Account }
import ./actions
import ./events { State }
import ./tickets
import ./turns
import ./workflow { Action, Status }

pub fn add_routes(edit router: http.Router<Credential>) {
  router.change("PUT /accounts/:id/max-open", set_max_open)
  router.change("PUT /accounts/:id/away", put_away)
}

// Returns the agent's account. Until the transaction ends, no other can change it or give them an
// open ticket.
pub fn lock(edit tx: Tx, user: User, id: Int) -> Account {
  turns.wait_until_alone(edit tx, :agent, id)
  error.found(tx.find<Account>(access.accounts(user).where("role = 'agent'"), id))
}

// ## Limits

pub fn count_open_tickets(edit tx: Tx, agent: User) -> Int {
  row.required(
    tx.one<Int>(
      "select count(*) from {access.tickets(agent)} where status = 'open' and agent_id = {agent.id}"
    )
  )
}

type MaxOpen = Int where 1 <= it <= 1000
data NewLimit is Json { max_open: MaxOpen?? }

fn set_max_open(manager: Manager, edit tx: Tx, id: Int, new: NewLimit) -> Account {
  max_open = error.check_field("max_open", new.max_open, "is needed, though it may be null")
  _ = lock(edit tx, manager.user, id)
  row.required(
    tx.execute_one<Account>(
      "update {access.accounts_to_manage(manager)} set max_open = {max_open} where id = {id} returning *"
    )
  )
}

// ## Being away

pub fn agent_away() -> error.Error { error.conflict("The agent is away.", code: "agent_away") }

data NewAway is Json { away: Bool }

fn put_away(staff: Staff, edit tx: Tx, id: Int, new: http.Later<NewAway>) -> Account {
  if staff.user.role != :manager and staff.user.id != id {
    fail error.forbidden("Only that agent or a manager can do that.")
  }

  set_away(edit tx, staff, id, new.read().away)
}

pub fn set_away(edit tx: Tx, staff: Staff, id: Int, away: Bool) -> Account {
  claim before save_away(_, _, saved_id, saved) {
    saved_id == id and saved == away and lock(id: id) returned _
  }

  claim if succeeds and away { unassign_open_tickets(agent_id: id) returned _ }

  _ = lock(edit tx, staff.user, id)
  account = save_away(edit tx, staff, id, away)
  if away { unassign_open_tickets(edit tx, staff.user, id) }
  account
}

fn save_away(edit tx: Tx, staff: Staff, id: Int, away: Bool) -> Account {
  row.required(
    tx.execute_one<Account>(
      "update {access.accounts_to_mark_away(staff)} set away = {away} where id = {id} returning *"
    )
  )
}

// The agent is locked, so they get no more open tickets. But one may be answered or passed on until
// its own lock is taken, and then the second statement leaves it out.
fn unassign_open_tickets(edit tx: Tx, user: User, agent_id: Int) {
  claim before actions.perform(_, actor, _, action) { actor == user and action == :assign(none) }

  open = access.tickets(user).where("status = 'open' and agent_id = {agent_id}")
  for calendar_id in tx.all<Int>("""
    select distinct calendar_id from {access.contracts(user)}
    where id in (select ticket.contract_id from {open}) order by calendar_id
    """) {
    access.share_calendar(edit tx, user, calendar_id)
  }

  for id in tx.all<Int>("select id from {open} order by id for update") {
    _ = actions.perform(edit tx, user, id, :assign(none))
  }
}

// ## No open ticket goes to an agent who's away

// Locks whoever may get an open ticket by the action, since agents are locked ahead of tickets. If
// the ticket is reassigned before its own lock, `access.is_away` locks the new agent out of order.
// At worst that's a deadlock, which is run again.
pub fn lock_receiver(edit tx: Tx, user: User, ticket_id: Int, action: Action) {
  receiver = match action {
    :assign(agent_id) => agent_id
    _ if workflow.can_open(user.side(), action) =>
      tickets.find(edit tx, user, ticket_id).state.agent_id
    else => none
  }

  if receiver is some(id) { turns.share(edit tx, :agent, id) }
}

// Returns who has a ticket after an action that leaves it with `status`. An agent who's away can't
// be assigned it, and loses it if it opens.
pub fn assignee_unless_away(edit tx: Tx, before: State, action: Action, status: Status) -> Int? {
  if action is :assign(agent_id) {
    if agent_id is some(id) and access.is_away(edit tx, id) { fail agent_away() }
    return agent_id
  }

  opens = before.status != :open and status == :open
  if opens and before.agent_id is some(id) and access.is_away(edit tx, id) { return none }
  before.agent_id
}
