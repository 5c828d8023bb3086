// When it's too late to change a holiday. Time that's been used stays as it is, so each change has
// a cutoff, which is the first second in which it would be too late.
import error
import sql { Row }
import time { Date }
import server/db { Tx }
import server/row
import ./access { Tickets, User }
import ./calendar { Calendar }
import ./contracts
import ./events { History }
import ./holidays { batch_size }
import ./server_time { timestamp }
import ./spans { Second }
import ./ticket_clock
import ./workflow { Status }

pub type Cutoff { pub readonly at: Second, refusal: error.Error }

// ## Removing a holiday

pub fn too_late_to_remove() -> error.Error {
  error.conflict("That day has already begun in the calendar's zone.", code: "day_has_begun")
}

// It's too late once the day has begun.
pub fn to_remove(calendar: Calendar, day: Date) -> Cutoff {
  claim calendar.is_ahead(day, result.at)

  Cutoff { at: calendar.start_of(day), refusal: too_late_to_remove() }
}

// ## Adding a holiday

pub fn too_late_to_add() -> error.Error {
  error.conflict(
    "That day is over in the calendar's zone, or a ticket has already used some of its hours.",
    code: "day_has_begun",
  )
}

// It's too late once one of the calendar's tickets has used a second of the day, or else once the
// day is over. The calendar's lock keeps their events as they are.
pub fn to_add(edit tx: Tx, user: User, calendar_id: Int, calendar: Calendar, day: Date) -> Cutoff {
  // Before the cutoff, the day isn't over, and no ticket that was read has used any of it.
  claim if succeeds { calendar.has_not_passed(day, result.at) }
  claim if succeeds {
    every events.histories(_, _, _) returned histories {
      are_idle(histories, calendar, calendar.start_of(day), result.at - 1)
    }
  }

  // It's no sooner than it has to be.
  claim if succeeds and result.at != calendar.end_of(day) {
    any events.histories(_, _, _) returned histories {
      calendar.start_of(day) < result.at and any_counts(histories, calendar, result.at - 1)
    }
  }

  start = calendar.start_of(day)
  var cutoff = Cutoff { at: calendar.end_of(day), refusal: too_late_to_add() }

  // These two checks only save work. A day long past would have all the events since then searched,
  // and a refusal needn't keep the calendar locked while the other batches are read.
  cutoff.check_clock()
  for batch in running_since(edit tx, user, calendar_id, start).chunks(batch_size) {
    cutoff.at = first_use(events.histories(edit tx, user, batch), calendar, start, cutoff.at)
    cutoff.check_clock()
  }

  cutoff
}

// Returns when one of them will have used a second since `start`, or `end` if that's sooner.
fn first_use(
  histories: Map<Int, History>,
  calendar: Calendar,
  start: Second,
  end: Second,
) -> Second {
  claim result <= end and are_idle(histories, calendar, start, result - 1)
  claim result == end or (start < result and any_counts(histories, calendar, result - 1))

  var cutoff = end
  for _, history in histories {
    first = ticket_clock.first_counted(history, calendar, start, cutoff)
    if first < cutoff { cutoff = first + 1 }
  }

  cutoff
}

spec fn are_idle(histories: Map<Int, History>, calendar: Calendar, from: Second, to: Int) -> Bool {
  every _, history in histories { ticket_clock.is_idle(history, calendar, from, to) }
}

spec fn any_counts(histories: Map<Int, History>, calendar: Calendar, second: Second) -> Bool {
  any _, history in histories { ticket_clock.counts(history, calendar, second) }
}

// So many events take a few milliseconds to read.
const few_events = 10_000

// Returns tickets whose clocks, between them, have run whenever any on that calendar has since
// `time`. Those that are open and have no event since have all run throughout, so one is enough.
//
// This doesn't join tickets to events. If a burst of events is news to Postgres, it would compare
// each of them, on any calendar, with each of this one's tickets.
fn running_since(edit tx: Tx, user: User, calendar_id: Int, time: Second) -> List<Int> {
  // Given the ids, Postgres can tell a calendar with few tickets, and doesn't scan the others'.
  contract_ids = contracts.ids_on(edit tx, user, calendar_id)
  on_calendar = access.tickets(user).read_only().where("contract_id = any({contract_ids})")
  since = timestamp(time)

  // If the whole service has been quiet, the calendar's old tickets needn't be looked at.
  recent = tx.all<Int>("""
    select ticket_id from {access.clock_events(user)} where at >= {since} order by at limit {few_events}
    """)
  var suspects = copy on_calendar
  if recent.size < few_events { suspects = suspects.where("id = any({recent})") }

  tx.all<Int>("""
    (select id from {with_last_event(user, on_calendar)}
      where status = 'open' and last_event_at < {since} limit 1)
    union all
    select id from {with_last_event(user, suspects)} where last_event_at >= {since}
    """)
}

data WithLastEvent is Row { id: Int, status: Status, last_event_at: Moment }

fn with_last_event(user: User, tickets: sql.Rows<Tickets>) -> sql.Rows<WithLastEvent> {
  """
    select id, status,
      (select at from {access.clock_events(user)}
        where clock_event.ticket_id = ticket.id order by clock_event.id desc limit 1) as last_event_at
    from {tickets}
    """
}

// ## Keeping to a cutoff

pub fn Cutoff.check_clock(self) {
  if server_time.now() >= @at { fail @refusal }
}

// This comes before anything is saved. The events count too, since this server's clock may be
// behind that of one which has saved an event on the calendar.
pub fn Cutoff.check(self, edit tx: Tx, user: User, calendar_id: Int) {
  @check_clock()
  if has_event_since(edit tx, user, calendar_id, @at) { fail @refusal }
}

fn has_event_since(edit tx: Tx, user: User, calendar_id: Int, time: Second) -> Bool {
  row.required(tx.one<Int>("""
    select count(*) from {access.clock_events(user)}
      join {access.tickets(user)} on ticket.id = clock_event.ticket_id
      join {access.contracts(user)} on contract.id = ticket.contract_id
    where clock_event.at >= {timestamp(time)} and contract.calendar_id = {calendar_id}
    """))
    > 0
}

// The commit comes after all of the handler's checks, so the database checks its own clock then
// (see `check_holiday_cutoff`).
pub fn give_to_database(edit tx: Tx, cutoff: Second) {
  _ = tx.one<Text>("select set_config('holidays.cutoff', {cutoff}::text, true)")
}

pub fn is_late_commit(e: error.Error) -> Bool { e.cause == :duplicate("holiday_cutoff") }
