// The routes that show a ticket's clock, and the events that it follows from.
import json { Json }
import sql { Row }
import time { Timestamp }
import server/db { Page, Tx }
import server/http
import server/verbs { Verbs }
import ./access { Credential, User }
import ./calendars
import ./clock_events { Kind }
import ./contracts { Priority }
import ./inputs { Paging }
import ./spans { Second }
import ./ticket_clock
import ./tickets
import ./workflow { Status }

pub fn add_routes(edit router: http.Router<Credential>) {
  router.query("GET /tickets/:id/clock", show_clock)
  router.query("GET /tickets/:id/events", list_events)
}

data Reading {
  as_of: Timestamp,
  allowed_seconds: Int,
  used_seconds: Int,
  deadline: Timestamp?,
  is_missed: Bool,
}

Reading is Json { writes_null = true }

// This is worked out afresh, and doesn't use the deadline in the ticket's row.
fn show_clock(user: User, edit tx: Tx, id: Int) -> Reading {
  claim if succeeds {
    result.is_missed == (result.used_seconds > result.allowed_seconds)
  }

  // The reading is for the present.
  claim if succeeds {
    last clock_events.now returned now
      and last clock_events.history(ticket_id: id) returned history
      and clock_events.is_now_after(result.as_of.to_parts().0, history, now)
  }

  // The deadline is the last time at which the total is within the allowance.
  claim if succeeds {
    last calendars.load returned calendar
      and last clock_events.history(ticket_id: id) returned history
      and every time: Second {
        (result.deadline is some(last) and last.to_parts().0 < time)
          == (ticket_clock.used(history, calendar, time) > result.allowed_seconds)
      }
  }

  claim if succeeds {
    last contracts.of_ticket(ticket_id: id) returned contract
      and last calendars.load(id: contract.calendar_id) returned calendar
      and last clock_events.history(ticket_id: id) returned history
      and last tickets.find(id: id) returned ticket
      and result.used_seconds == ticket_clock.used(history, calendar, result.as_of.to_parts().0)
      and result.allowed_seconds == contract.response_minutes.seconds_for(ticket.state.priority)
  }

  present = clock_events.now()
  contract = contracts.of_ticket(edit tx, user, id)
  calendar = calendars.load(edit tx, user, contract.calendar_id)
  history = clock_events.history(edit tx, user, id)
  allowed = contract.response_minutes.seconds_for(tickets.find(edit tx, user, id).state.priority)
  deadline = ticket_clock.deadline(history, calendar, allowed)
  now = clock_events.now_after(history, present)
  Reading {
    as_of: clock_events.timestamp(now),
    allowed_seconds: allowed,
    used_seconds: ticket_clock.seconds_used(history, calendar, now),
    deadline: deadline.map(clock_events.timestamp),
    is_missed: ticket_clock.is_missed(deadline, now),
  }
}

data EventView is Row {
  id: Int,
  at: Timestamp,
  kind: Kind,
  actor_id: Int,
  status: Status,
  priority: Priority,
  agent_id: Int?,
}

EventView is Json { writes_null = true }

fn list_events(user: User, edit tx: Tx, id: Int, paging: Paging) -> Page<EventView> {
  _ = tickets.find(edit tx, user, id)
  tx.page<EventView>(access.clock_events(user).where("ticket_id = {id}"), "id", paging.page())
}
