// Every change to a ticket goes through `perform`, which keeps its row, its events and its deadline
// in step.
import error
import server/db { Tx }
import ./access { User }
import ./calendars
import ./clock_events { State }
import ./contracts
import ./spans { Second }
import ./ticket_clock
import ./tickets { Due, Ticket }
import ./workflow { Action, Refusal }

// Returns the ticket as it now is, and when the action was taken. The ticket stays locked.
pub fn perform(edit tx: Tx, user: User, id: Int, action: Action) -> (Ticket, Second) {
  // A calendar is always locked before its tickets.
  contract = contracts.of_ticket(edit tx, user, id)
  calendar = calendars.hold(edit tx, user, contract.calendar_id)
  ticket = error.found(tx.find_for_update<Ticket>(access.tickets(user), id))

  status = match workflow.outcome(ticket.state.status, user.side(), action) {
    :becomes(next) => next
    :refused(refusal) => fail error_for(refusal)
  }

  // Events stay in order even if this machine's clock is behind the one that wrote the last.
  var history = clock_events.history(edit tx, user, id)
  now: Second = max(clock_events.now(), history[history.size - 1].at)
  state = State { ..ticket.state, status }
  if state == ticket.state { return (ticket, now) }

  history.push(ticket_clock.Event { at: now, status })
  due = Due.of(history, calendar, contract.response_minutes.seconds_for(state.priority))
  changed = Ticket { ..copy ticket, state, due }
  clock_events.add(edit tx, user, id, now, clock_events.kind_of(action), state)
  tx.save(access.tickets(user), ticket, changed)
  (changed, now)
}

fn error_for(refusal: Refusal) -> error.Error {
  match refusal {
    :staff_only => error.forbidden("Only staff can do that.")
    :is_closed => error.conflict("The ticket is closed. Reopen it first.", code: "is_closed")
    :is_not_closed => error.conflict("The ticket isn't closed.", code: "is_not_closed")
    :answer_owed => error.conflict(
      "The customer is owed an answer, which closes the ticket.",
      code: "answer_owed",
    )
  }
}
