// The copy of a ticket's deadline that its row keeps, for lists and reports. Whatever changes the
// ticket's events or its calendar's holidays has to save it again.
import sql { Row }
import time { Date, Timestamp }
import ./calendar { Calendar }
import ./server_time { timestamp }
import ./spans { Second }
import ./ticket_clock { Event, used }

// Other modules can only get one from `Due.of` or a row.
pub type Due {
  pub readonly deadline: Timestamp?,
  pub readonly deadline_day: Date?,      // the customer's own date
  pub readonly deadline_agent_id: Int?,  // who has the ticket then, and so whose miss it would be
}

pub Due is Row

// Until something else happens, the copy shows a miss exactly when the true total is over the
// allowance. Its day is the customer's date at the deadline, and its agent has the ticket then.
pub spec fn Due.is_true_of(self, history: [Event], calendar: Calendar, allowed: Int) -> Bool {
  @has_day_in(calendar)
    and @has_agent_in(history)
    and every now: Second { @has_passed(now) == (used(history, calendar, now) > allowed) }
}

pub spec fn Due.has_passed(self, now: Second) -> Bool {
  @deadline is some(last) and last.to_parts().0 < now
}

spec fn Due.has_day_in(self, calendar: Calendar) -> Bool {
  last = @deadline else return @deadline_day is none
  @deadline_day is some(day) and calendar.is_date_at(day, last.to_parts().0)
}

spec fn Due.has_agent_in(self, history: [Event]) -> Bool {
  last = @deadline else return @deadline_agent_id is none
  @deadline_agent_id == ticket_clock.holder(history, last.to_parts().0)
}

pub fn Due.of(history: [Event], calendar: Calendar, allowed: Size) -> Due {
  claim result.is_true_of(history, calendar, allowed)

  deadline = ticket_clock.deadline(history, calendar, allowed)
  Due {
    deadline: deadline.map(timestamp),
    deadline_day: deadline.map(at => calendar.date_at(at)),
    deadline_agent_id: if deadline is some(at) { ticket_clock.agent_at(history, at) } else { none },
  }
}

// Returns the ticket's next deadline, once `event` has been added to its history.
pub fn Due.after(
  self,
  take history: List<Event>,
  event: Event,
  calendar: Calendar,
  allowed: Size,
) -> Due {
  claim result.is_true_of(history + [event], calendar, allowed)

  // If this one was true of the same allowance, a miss stays as it is.
  claim if @is_true_of(history, calendar, allowed) and @has_passed(event.at) {
    result.counts_as(self)
  } by {
    a_miss_outlasts_later_events(self, result, history, event, calendar, allowed)
  }

  // And an event that keeps the ticket's status doesn't move it.
  claim if @is_true_of(history, calendar, allowed)
      and history.last() is some(last)
      and last.status == event.status
      and last.at <= event.at {
    every time: Second { result.has_passed(time) == @has_passed(time) }
  } by {
    // The prover doesn't need this, but it's the reason.
    ticket_clock.an_assignment_uses_no_time(history, event, calendar)
  }

  Due.of(history + [event], calendar, allowed)
}

pub fn Due.is_missed(self, now: Second) -> Bool {
  claim result == @has_passed(now)

  ticket_clock.is_missed(@deadline.map(last => Second(last.to_parts().0)), now)
}

// They have the same deadline, and the report gives them the same month and the same agent.
pub spec fn Due.counts_as(self, other: Due) -> Bool {
  @deadline is some(own)
    and other.deadline is some(others)
    and own.to_parts().0 == others.to_parts().0
    and @deadline_day == other.deadline_day
    and @deadline_agent_id == other.deadline_agent_id
}

// Once a deadline has passed, no event changes the miss, so long as the allowance stays the same.
pub proof fn a_miss_outlasts_later_events(
  due: Due,
  next: Due,
  history: [Event],
  event: Event,
  calendar: Calendar,
  allowed: Size,
) {
  require due.is_true_of(history, calendar, allowed), due.has_passed(event.at)
  require next.is_true_of(history + [event], calendar, allowed)
  claim next.counts_as(due)

  // The totals up to the event are as they were, and those decide the deadline.
  prove every now: Second {
    if now <= event.at { next.has_passed(now) == due.has_passed(now) }
  } by {
    // The prover doesn't need this, but it's the reason.
    ticket_clock.used_time_is_kept(history, event, calendar, now)
  }
}

// Making today a holiday at `time` neither undoes a miss nor adds one, if the ticket has used none
// of the day. Nor need it be applied to a ticket that's missed by then, or whose clock has stopped.
pub proof fn a_holiday_for_today_keeps_it_true(
  due: Due,
  history: [Event],
  calendar: Calendar,
  changed: Calendar,
  allowed: Size,
  holiday: Date,
  start: Second,
  time: Second,
) {
  require due.is_true_of(history, calendar, allowed)
  require calendar.gains_holiday(changed, holiday), calendar.is_ahead(holiday, start)
  require ticket_clock.is_idle(history, calendar, start, time)
  claim due.has_passed(time) == (used(history, changed, time) > allowed)
  claim if due.has_passed(time)
      or (history.last() is some(last) and last.status != :open and last.at <= time) {
    due.is_true_of(history, changed, allowed)
  }

  ticket_clock.an_unused_day_gives_nothing_back(history, calendar, changed, holiday, start, time)
  if due.has_passed(time)
      or (history.last() is some(last) and last.status != :open and last.at <= time) {
    prove every now: Second {
      due.has_passed(now) == (used(history, changed, now) > allowed)
    } by {
      // The totals agree until `time`. From there, one that's over stays over, or else it's
      // stopped.
      if now <= time {
        ticket_clock.an_unused_day_gives_nothing_back(
          history, calendar, changed, holiday, start, now,
        )
      } else if due.has_passed(time) {
        ticket_clock.used_time_only_grows(history, changed, time, now)
      } else {
        ticket_clock.a_stopped_clock_stands_still(history, calendar, time)
      }
    }
  }
}

// A holiday needn't be applied to a ticket whose deadline is before that day starts, or whose clock
// had stopped by then. So a miss that has happened stays as it is.
pub proof fn a_later_holiday_keeps_it_true(
  due: Due,
  history: [Event],
  calendar: Calendar,
  changed: Calendar,
  allowed: Size,
  holiday: Date,
  start: Second,
) {
  require due.is_true_of(history, calendar, allowed)
  require calendar.differs_only_on(changed, holiday), calendar.is_ahead(holiday, start)
  require due.has_passed(start)
    or (history.last() is some(last) and last.status != :open and last.at <= start)

  claim due.is_true_of(history, changed, allowed)

  ticket_clock.a_holiday_leaves_the_past_alone(history, calendar, changed, holiday, start)
  prove every now: Second {
    due.has_passed(now) == (used(history, changed, now) > allowed)
  } by {
    if now <= start {
      // Until the day starts, the two totals are the same.
      ticket_clock.a_holiday_leaves_the_past_alone(history, calendar, changed, holiday, now)
    } else if due.has_passed(start) {
      // A total that was over by then stays over.
      ticket_clock.used_time_only_grows(history, changed, start, now)
    } else {
      // A stopped clock adds nothing under either calendar.
      ticket_clock.a_stopped_clock_stands_still(history, calendar, start)
    }
  }
}
