// The route that reads a ticket's clock.
import json { Json }
import time { Timestamp }
import server/db { Tx }
import server/http
import server/verbs { Verbs }
import ./access { Credential, User }
import ./calendars
import ./contracts
import ./events
import ./server_time
import ./spans { Second }
import ./ticket_clock
import ./tickets

pub fn add_routes(edit router: http.Router<Credential>) {
  router.query("GET /tickets/:id/clock", show_clock)
}

data Reading {
  as_of: Timestamp,
  allowed_seconds: Int,
  used_seconds: Int,
  deadline: Timestamp?,
  is_missed: Bool,
}

Reading is Json { writes_null = true }

// This is worked out afresh, and doesn't use the deadline in the ticket's row.
fn show_clock(user: User, edit tx: Tx, id: Int) -> Reading {
  claim if succeeds {
    result.is_missed == (result.used_seconds > result.allowed_seconds)
  }

  // The reading is for the present.
  claim before server_time.before_reading() { server_time.no_rows_are_read_yet() }
  claim if succeeds {
    last server_time.now returned now
      and last events.history(ticket_id: id) returned history
      and server_time.is_now_after(result.as_of.to_parts().0, history, now)
  }

  // The deadline is the last time at which the total is within the allowance.
  claim if succeeds {
    last calendars.load returned calendar
      and last events.history(ticket_id: id) returned history
      and every time: Second {
        (result.deadline is some(last) and last.to_parts().0 < time)
          == (ticket_clock.used(history, calendar, time) > result.allowed_seconds)
      }
  }

  claim if succeeds {
    last contracts.of_ticket(ticket_id: id) returned contract
      and last calendars.load(id: contract.calendar_id) returned calendar
      and last events.history(ticket_id: id) returned history
      and last tickets.find(id: id) returned ticket
      and result.used_seconds == ticket_clock.used(history, calendar, result.as_of.to_parts().0)
      and result.allowed_seconds == contract.response_minutes.seconds_for(ticket.state.priority)
  }

  present = server_time.before_reading()
  contract = contracts.of_ticket(edit tx, user, id)
  calendar = calendars.load(edit tx, user, contract.calendar_id)
  history = events.history(edit tx, user, id)
  allowed = contract.response_minutes.seconds_for(tickets.find(edit tx, user, id).state.priority)
  deadline = ticket_clock.deadline(history, calendar, allowed)
  now = server_time.now_after(history, present)
  Reading {
    as_of: server_time.timestamp(now),
    allowed_seconds: allowed,
    used_seconds: ticket_clock.seconds_used(history, calendar, now),
    deadline: deadline.map(server_time.timestamp),
    is_missed: ticket_clock.is_missed(deadline, now),
  }
}
