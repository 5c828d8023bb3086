// What `actions.perform` is proved to do. Each of these is about the calls that it has made so far,
// and is kept apart from the code that it checks.
import ./access { User }
import ./calendars
import ./contracts
import ./due { Due }
import ./events { State }
import ./server_time
import ./spans { Second }
import ./ticket_clock { Event }
import ./tickets { Ticket }
import ./workflow { Action }

// ## The event that's added

// It has the status that the table of actions gives the caller.
pub spec fn follows_the_workflow(user: User, action: Action, state: State) -> Bool {
  any tickets.lock(_, _, _) returned ticket {
    workflow.outcome(ticket.state.status, user.side(), action) == :becomes(state.status)
  }
}

// An action only goes without one if it shouldn't change the status.
pub spec fn needs_no_event(user: User, action: Action) -> Bool {
  last tickets.lock returned ticket
    and workflow.outcome(ticket.state.status, user.side(), action) == :becomes(ticket.state.status)
}

// It keeps the ticket's priority, unless the action gives another.
pub spec fn has_the_right_priority(action: Action, state: State) -> Bool {
  last tickets.lock returned ticket
    and state.priority == if action is :change_priority(new) { new } else { ticket.state.priority }
}

// It keeps the ticket's agent, unless the action gives another, or it opens the ticket while that
// agent is away.
pub spec fn has_the_right_agent(action: Action, state: State) -> Bool {
  last tickets.lock returned ticket
    and if action is :assign(new) {
      state.agent_id == new
    } else {
      state.agent_id == ticket.state.agent_id
        or (ticket.state.status != :open
          and state.status == :open
          and state.agent_id is none
          and ticket.state.agent_id is some(left)
          and last access.is_away(agent_id: left) returned true)
    }
}

// It doesn't give an open ticket to an agent who's away.
pub spec fn spares_an_away_agent(state: State) -> Bool {
  last tickets.lock returned ticket
    and if state.status == :open and state.agent_id is some(holder) {
      (ticket.state.status == :open and ticket.state.agent_id == holder)
        or last access.is_away(agent_id: holder) returned false
    }
}

// It's never dated before the present, so `ticket_clock.used_time_is_kept` covers all of the past.
// It's only dated later if the last one was.
pub spec fn is_dated_now(at: Second) -> Bool {
  last server_time.now returned now
    and last events.history returned history
    and server_time.is_now_after(at, history, now)
}

// Only a manager gives a ticket a new priority once it's over its allowance at the event's time.
pub spec fn leaves_a_missed_priority_to_managers(
  user: User,
  id: Int,
  at: Second,
  state: State,
) -> Bool {
  last tickets.lock(id: id) returned ticket
    and last contracts.of_ticket(ticket_id: id) returned contract
    and last calendars.hold(id: contract.calendar_id) returned calendar
    and last events.history(ticket_id: id) returned history
    and if user.role != :manager and state.priority != ticket.state.priority {
      ticket_clock.used(history, calendar, at)
        <= contract.response_minutes.seconds_for(ticket.state.priority)
    }
}

// ## The row that's saved, where `ticket` is the row as it was

// It has the event's state, and the true deadline for the history that now ends with that event.
pub spec fn has_the_true_deadline(id: Int, ticket: Ticket, state: State, due: Due) -> Bool {
  last tickets.lock(id: id) returned locked
    and locked == ticket
    and last contracts.of_ticket(ticket_id: id) returned contract
    and last calendars.hold(id: contract.calendar_id) returned calendar
    and last events.history(ticket_id: id) returned history
    and last events.add(_, _, _, at, _, recorded) returned _
    and recorded == state
    and due.is_true_of(
      history + [Event { at, status: state.status, agent_id: state.agent_id }],
      calendar,
      contract.response_minutes.seconds_for(state.priority),
    )
}

// Neither the clock nor a true deadline changes, nor how the report counts a miss.
pub spec fn keeps_the_clock(id: Int, ticket: Ticket, state: State, due: Due) -> Bool {
  last contracts.of_ticket(ticket_id: id) returned contract
    and last calendars.hold(id: contract.calendar_id) returned calendar
    and last events.history(ticket_id: id) returned history
    and last events.add(_, _, _, at, _, _) returned _
    and if history.last()?.status == ticket.state.status
        and ticket.due.is_true_of(
          history,
          calendar,
          contract.response_minutes.seconds_for(ticket.state.priority),
        ) {
          state.status == ticket.state.status
            and state.priority == ticket.state.priority
            and (every time: Second { due.has_passed(time) == ticket.due.has_passed(time) })
            and if ticket.due.has_passed(at) { due.counts_as(ticket.due) }
        }
}

// The report counts a true miss as it did.
pub spec fn keeps_a_miss(id: Int, ticket: Ticket, state: State, due: Due) -> Bool {
  last contracts.of_ticket(ticket_id: id) returned contract
    and last calendars.hold(id: contract.calendar_id) returned calendar
    and last events.history(ticket_id: id) returned history
    and last events.add(_, _, _, at, _, _) returned _
    and if ticket.due.has_passed(at)
        and ticket.due.is_true_of(
          history,
          calendar,
          contract.response_minutes.seconds_for(ticket.state.priority),
        ) {
          state.priority == ticket.state.priority and due.counts_as(ticket.due)
        }
}
