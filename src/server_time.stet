// The time by this server's clock. ticket_clock.stet has the time that a ticket has used.
import time { Timestamp }
import server/db { Db }
import ./spans { Second }
import ./ticket_clock { Event }

// The service keeps time in whole seconds. This is for a change, whose lock on the calendar keeps
// the holidays as they are.
pub fn now() -> Second { Clock.now().seconds() }

// This is for a route that only reads, which has to call it before it reads any rows. With a later
// time than theirs, it could show a miss that a holiday had just prevented. main.stet lists who may
// call each of the two.
pub fn before_reading() -> Second { now() }

pub spec fn no_rows_are_read_yet() -> Bool { Db.snapshot_query never called }

// A ticket's time never goes back, even if this machine's clock is behind the one that last wrote.
pub fn now_after(events: [Event], present: Second) -> Second {
  claim is_now_after(result, events, present)

  max(present, events[events.size - 1].at)
}

// `time` is the present, unless the last event is later, and then it's that event's.
pub spec fn is_now_after(time: Int, events: [Event], present: Second) -> Bool {
  events.last() is some(last) and time == if last.at > present { last.at } else { present }
}

pub fn timestamp(second: Second) -> Timestamp {
  claim result.to_parts() == (second, 0)

  Timestamp.of(Moment.from_seconds(second))
}
