// A ticket's clock. No total is kept. The time used and the deadline are worked out from the whole
// history each time, so a pause, a reopening or a new priority can't lose any of it.
import time { Date }
import ./calendar { Calendar }
import ./spans { Second, Spans }
import ./workflow { Status }

// The ticket has this status and agent from `at` until the next event. A history lists them in
// order.
pub data Event { at: Second, status: Status, agent_id: Int? }

// ## What the clock means

spec fn was_running(history: [Event], second: Int) -> Bool {
  last = history.last() else return false
  if last.at <= second {
    last.status == :open
  } else {
    was_running(history[..history.size - 1], second)
  }
}

// Who had the ticket in that second, once all of that second's events had happened.
pub spec fn holder(history: [Event], second: Int) -> Int? {
  last = history.last() else return none
  if last.at <= second { last.agent_id } else { holder(history[..history.size - 1], second) }
}

pub spec fn counts(history: [Event], calendar: Calendar, second: Second) -> Bool {
  was_running(history, second) and calendar.is_open(second)
}

// The true total at `time`, counted one second at a time.
pub spec fn used(history: [Event], calendar: Calendar, time: Second) -> Int {
  decreases time - spans.first_second

  if time == spans.first_second { return 0 }
  used(history, calendar, time - 1) + if counts(history, calendar, time - 1) { 1 } else { 0 }
}

// No event changes the time that was used before it.
pub proof fn used_time_is_kept(history: [Event], event: Event, calendar: Calendar, time: Second) {
  require time <= event.at
  decreases time - spans.first_second
  claim used(history + [event], calendar, time) == used(history, calendar, time)

  if time > spans.first_second { used_time_is_kept(history, event, calendar, time - 1) }
}

// An event that keeps the ticket's status changes the total at no time, before it or after.
pub proof fn an_assignment_uses_no_time(history: [Event], event: Event, calendar: Calendar) {
  require history.last() is some(last) and last.status == event.status and last.at <= event.at
  claim every time: Second {
    used(history + [event], calendar, time) == used(history, calendar, time)
  }
}

// Adding or removing a holiday doesn't change the time that was used before that day began.
pub proof fn a_holiday_leaves_the_past_alone(
  history: [Event],
  calendar: Calendar,
  changed: Calendar,
  holiday: Date,
  time: Second,
) {
  require calendar.differs_only_on(changed, holiday), calendar.is_ahead(holiday, time)
  decreases time - spans.first_second
  claim used(history, changed, time) == used(history, calendar, time)

  if time > spans.first_second {
    a_holiday_leaves_the_past_alone(history, calendar, changed, holiday, time - 1)
  }
}

// No second from `from` up to `to` counts against the ticket.
pub spec fn is_idle(history: [Event], calendar: Calendar, from: Second, to: Int) -> Bool {
  every second: Second {
    if from <= second < to { not counts(history, calendar, second) }
  }
}

// A day that has begun can become a holiday without changing the time used, if none of it has been.
pub proof fn an_unused_day_gives_nothing_back(
  history: [Event],
  calendar: Calendar,
  changed: Calendar,
  holiday: Date,
  start: Second,
  time: Second,
) {
  require calendar.gains_holiday(changed, holiday), calendar.is_ahead(holiday, start)
  require is_idle(history, calendar, start, time)
  decreases time - spans.first_second
  claim used(history, changed, time) == used(history, calendar, time)

  if time > spans.first_second {
    an_unused_day_gives_nothing_back(history, calendar, changed, holiday, start, time - 1)
  }
}

// The total never falls, and never gains on real time.
pub proof fn used_time_only_grows(
  history: [Event],
  calendar: Calendar,
  earlier: Second,
  later: Second,
) {
  require earlier <= later
  decreases later - earlier
  claim 0 <= used(history, calendar, later) - used(history, calendar, earlier) <= later - earlier

  if earlier < later { used_time_only_grows(history, calendar, earlier, later - 1) }
}

// Nothing is used while the ticket is waiting or closed.
pub proof fn a_stopped_clock_stands_still(history: [Event], calendar: Calendar, time: Second) {
  require history.size > 0
  require history[history.size - 1].status != :open and history[history.size - 1].at <= time
  decreases time - spans.first_second
  claim used(history, calendar, time) == used(history, calendar, history[history.size - 1].at)

  if history[history.size - 1].at < time {
    a_stopped_clock_stands_still(history, calendar, time - 1)
  }
}

// ## Working it out

pub fn seconds_used(history: [Event], calendar: Calendar, now: Second) -> Int {
  claim result == used(history, calendar, now)

  counted_time(history, calendar, now).seconds_before(now)
}

// Returns the last time at which the total is within `allowed` seconds, if nothing else happens.
// That's in the past if it's been exceeded, and none if the clock has stopped without exceeding it.
pub fn deadline(history: [Event], calendar: Calendar, allowed: Size) -> Second? {
  require history.size > 0
  claim every now: Second {
    is_missed(result, now) == (used(history, calendar, now) > allowed)
  }

  last = history[history.size - 1]

  // A running clock always gets there, since every week has some hours and holidays run out.
  var days_ahead = if last.status == :open { 7 } else { 0 }
  loop {
    invariant days_ahead >= 0  // So `until` is never before the last event.

    until: Second = last.at + days_ahead * 86_400
    counted = counted_time(history, calendar, until)
    found = counted.last_time_within(allowed)
    if found is not none or last.status != :open {
      prove every now: Second {
        is_missed(found, now) == (used(history, calendar, now) > allowed)
      } by {
        if now > until {
          used_time_only_grows(history, calendar, until, now)
          spans.stops_growing(counted, until, now)  // Nothing past `until` was counted.
          prove counted.total(until) == used(history, calendar, until)
          if last.status != :open { a_stopped_clock_stands_still(history, calendar, until) }
        }
      }

      return found
    }

    days_ahead *= 2
  }
}

// Returns the first second from `from` up to `to` that counts against the ticket, or `to` if none
// does. It only looks at the calendar between them, so it's quick however far off they are.
pub fn first_counted(history: [Event], calendar: Calendar, from: Second, to: Second) -> Second {
  require from <= to
  claim from <= result <= to and is_idle(history, calendar, from, result)
  claim result == to or counts(history, calendar, result)

  calendar.business_time(running_time(history, from, to)).items.first()?.from else to
}

pub fn is_missed(due: Second?, now: Second) -> Bool { due is some(last) and now > last }

pub fn agent_at(history: [Event], second: Second) -> Int? {
  claim result == holder(history, second)

  var agent_id: Int? = none
  for event in history {
    if event.at <= second { agent_id = event.agent_id }
  }

  agent_id
}

// Returns the seconds before `until` that count against the ticket.
fn counted_time(history: [Event], calendar: Calendar, until: Second) -> Spans {
  claim every second: Second {
    if result.has(second) { second < until }
  }

  claim every time: Second {
    if time <= until { result.total(time) == used(history, calendar, time) }
  }

  counted = calendar.business_time(running_time(history, spans.first_second, until))
  prove every time: Second {
    if time <= until { counted.total(time) == used(history, calendar, time) }
  } by {
    totals_agree(counted, history, calendar, time)
  }

  counted
}

proof fn totals_agree(counted: Spans, history: [Event], calendar: Calendar, time: Second) {
  require every second: Second {
    if second < time { counted.has(second) == counts(history, calendar, second) }
  }

  decreases time - spans.first_second
  claim counted.total(time) == used(history, calendar, time)

  // They agreed a second ago, and both count that second alike.
  if time > spans.first_second {
    totals_agree(counted, history, calendar, time - 1)
    spans.counts_each_second_once(counted, time - 1)
  }
}

fn running_time(history: [Event], from: Second, until: Second) -> Spans {
  require every i in 1..history.size { history[i - 1].at <= history[i].at }
  claim every second: Second {
    result.has(second) == (from <= second < until and was_running(history, second))
  }

  var running = Spans.new()
  for i, event in history {
    invariant every second: Second {
      running.has(second)
        == (from <= second < until
          and (i == history.size or second < history[i].at)
          and was_running(history[..i], second))
    }

    end = history.get(i + 1)?.at else until
    if event.status == :open { running.add(max(event.at, from), min(end, until)) }
  }

  running
}
