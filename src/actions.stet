// Every change to a ticket goes through `perform`, which keeps its row, its events and its deadline
// in step.
import error
import json { Json }
import server/db { Tx }
import server/http
import server/verbs { Verbs }
import ./access { Credential, Staff, User }
import ./accounts
import ./action_claims as claims
import ./agents
import ./calendar { Calendar }
import ./calendars
import ./contracts { Contract, Priority }
import ./due { Due }
import ./events { History, State }
import ./quotas
import ./server_time
import ./spans { Second }
import ./ticket_clock { Event }
import ./tickets { Ticket, TicketView }
import ./workflow { Action, Refusal, Side, Status }

pub fn add_routes(edit router: http.Router<Credential>) {
  // Staff can stop a running clock only by a question or an answer, and those come with a reply.
  claim before perform(_, _, _, action) { action is not :question | :answer }

  router.change("POST /tickets/:id/close", close)
  router.change("POST /tickets/:id/reopen", reopen)
  router.change("PUT /tickets/:id/priority", change_priority)
  router.change("PUT /tickets/:id/agent", assign)
}

fn close(user: User, edit tx: Tx, id: Int) -> TicketView {
  perform(edit tx, user, id, :close).0.view_after_change()
}

fn reopen(user: User, edit tx: Tx, id: Int) -> TicketView {
  perform(edit tx, user, id, :reopen).0.view_after_change()
}

data NewPriority is Json { priority: Priority }

fn change_priority(staff: Staff, edit tx: Tx, id: Int, new: NewPriority) -> TicketView {
  perform(edit tx, staff.user, id, :change_priority(new.priority)).0.view_after_change()
}

data NewAgent is Json { agent_id: Int?? }

fn assign(staff: Staff, edit tx: Tx, id: Int, new: NewAgent) -> TicketView {
  agent_id = error.check_field("agent_id", new.agent_id, "is needed, though it may be null")
  if agent_id is some(account_id) {
    error.check(accounts.is_agent(edit tx, staff, account_id), "There's no such agent.")
  }

  perform(edit tx, staff.user, id, :assign(agent_id)).0.view_after_change()
}

// Returns the ticket as it now is, and when the action was taken. The ticket stays locked.
pub fn perform(edit tx: Tx, user: User, id: Int, action: Action) -> (Ticket, Second) {
  // A calendar is always locked before its tickets, and a ticket before its events are read.
  claim before tickets.lock(_, _, _) { calendars.hold returned _ }
  claim before events.history(_, _, _) { tickets.lock(id: id) returned _ }

  // An action that changes the ticket is recorded by an event.
  claim if succeeds and events.add never called { claims.needs_no_event(user, action) }
  claim before events.add(_, actor, ticket_id, _, _, state) {
    actor == user and ticket_id == id and claims.follows_the_workflow(user, action, state)
  }

  claim before events.add(_, _, _, _, _, state) {
    claims.has_the_right_priority(action, state) and claims.has_the_right_agent(action, state)
  }

  claim before events.add(_, _, _, _, _, state) { claims.spares_an_away_agent(state) }
  claim before events.add(_, _, _, at, _, _) { claims.is_dated_now(at) }
  claim before events.add(_, _, _, at, _, state) {
    claims.leaves_a_missed_priority_to_managers(user, id, at, state)
  }

  // After an event, the row is saved.
  claim after events.add(_, _, _, _, _, _) returned _ { tickets.save called }
  claim before tickets.save(_, _, ticket, state, due) {
    claims.has_the_true_deadline(id, ticket, state, due)
  }

  claim before tickets.save(_, _, ticket, state, due) {
    if action is :assign(_) { claims.keeps_the_clock(id, ticket, state, due) }
  }

  claim before tickets.save(_, _, ticket, state, due) {
    if user.role != :manager { claims.keeps_a_miss(id, ticket, state, due) }
  }

  locked = take_locks(edit tx, user, id, action)
  ticket = locked.ticket
  status = status_after(ticket.state.status, user.side(), action)
  quotas.check_room_for(edit tx, user, ticket, action)
  state = State {
    status,
    priority: if action is :change_priority(new) { new } else { ticket.state.priority },
    agent_id: agents.assignee_unless_away(edit tx, ticket.state, action, status),
  }

  history = events.history(edit tx, user, id)
  now = server_time.now_after(history, server_time.now())
  if state == ticket.state { return (ticket, now) }
  if state.priority != ticket.state.priority { locked.check_manager_if_missed(user, history, now) }

  due = locked.due_after(history, now, state)
  events.add(edit tx, user, id, now, events.kind_of(action), state)
  (tickets.save(edit tx, user, ticket, state, due), now)
}

// A ticket and its terms, which nobody else can change until the transaction ends.
data Locked { ticket: Ticket, contract: Contract, calendar: Calendar }

// The locks are taken in the order that turns.stet gives.
fn take_locks(edit tx: Tx, user: User, id: Int, action: Action) -> Locked {
  contract = contracts.of_ticket(edit tx, user, id)
  agents.lock_receiver(edit tx, user, id, action)
  calendar = calendars.hold(edit tx, user, contract.calendar_id)
  Locked { ticket: tickets.lock(edit tx, user, id), contract, calendar }
}

// A new priority would change how the report counts a miss, or undo it.
fn Locked.check_manager_if_missed(self, user: User, history: [Event], now: Second) {
  allowed = @contract.response_minutes.seconds_for(@ticket.state.priority)
  if user.role != :manager and ticket_clock.seconds_used(history, @calendar, now) > allowed {
    fail error.forbidden(
      "Only a manager can change a missed ticket's priority.",
      code: "manager_only",
    )
  }
}

// Returns the ticket's deadline once an event has given it that state.
fn Locked.due_after(self, take history: History, at: Second, state: State) -> Due {
  event = Event { at, status: state.status, agent_id: state.agent_id }
  @ticket.due.after(
    history,
    event,
    @calendar,
    @contract.response_minutes.seconds_for(state.priority),
  )
}

fn status_after(status: Status, side: Side, action: Action) -> Status {
  match workflow.outcome(status, side, action) {
    :becomes(next) => next
    :refused(refusal) => fail error_for(refusal)
  }
}

fn error_for(refusal: Refusal) -> error.Error {
  match refusal {
    :staff_only => error.forbidden("Only staff can do that.")
    :is_closed => error.conflict("The ticket is closed. Reopen it first.", code: "is_closed")
    :is_not_closed => error.conflict("The ticket isn't closed.", code: "is_not_closed")
    :answer_owed => error.conflict(
      "The customer is owed an answer, which closes the ticket.",
      code: "answer_owed",
    )
  }
}
