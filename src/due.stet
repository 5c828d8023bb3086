// The copy of a ticket's deadline that its row keeps, for lists and reports. Whatever changes the
// ticket's events or its calendar's holidays has to save it again.
import sql { Row }
import time { Date, Timestamp }
import ./calendar { Calendar }
import ./clock_events { timestamp }
import ./spans { Second }
import ./ticket_clock { Event, used }

// `deadline_day` is the customer's own date. Other modules can only get one from `Due.of` or a row.
pub type Due { pub readonly deadline: Timestamp?, pub readonly deadline_day: Date? }
pub Due is Row

// Until something else happens, the copy shows a miss exactly when the true total is over the
// allowance. Its day is the customer's date at the deadline.
pub spec fn Due.is_true_of(self, history: [Event], calendar: Calendar, allowed: Int) -> Bool {
  @has_day_in(calendar)
    and every now: Second { @has_passed(now) == (used(history, calendar, now) > allowed) }
}

spec fn Due.has_passed(self, now: Second) -> Bool {
  @deadline is some(last) and last.to_parts().0 < now
}

spec fn Due.has_day_in(self, calendar: Calendar) -> Bool {
  last = @deadline else return @deadline_day is none
  @deadline_day is some(day) and calendar.is_date_at(day, last.to_parts().0)
}

pub fn Due.of(history: [Event], calendar: Calendar, allowed: Size) -> Due {
  claim result.is_true_of(history, calendar, allowed)

  deadline = ticket_clock.deadline(history, calendar, allowed)
  Due { deadline: deadline.map(timestamp), deadline_day: deadline.map(at => calendar.date_at(at)) }
}

pub fn Due.is_missed(self, now: Second) -> Bool {
  claim result == @has_passed(now)

  ticket_clock.is_missed(@deadline.map(last => Second(last.to_parts().0)), now)
}
