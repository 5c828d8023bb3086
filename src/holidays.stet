// Changing a calendar's holidays, which moves the deadlines of the tickets whose clocks are
// running.
import error
import time { Date }
import server/db { Tx }
import server/http
import server/row
import server/verbs { Verbs }
import ./access { Credential, Manager, User }
import ./calendar { Calendar }
import ./calendars { max_holidays }
import ./clock_events { History }
import ./contracts
import ./due { Due }
import ./spans { Second }
import ./ticket_clock
import ./tickets { Ticket }
import ./turns

pub fn add_routes(edit router: http.Router<Credential>) {
  // One batch of the furthest deadlines that a calendar allows takes about 200 ms.
  router.with(http.Options { cpu: 3s }, limited => limited.with_errors(explain_refusal, group => {
    group.change("PUT /calendars/:id/holidays/:day", add_holiday)
    group.change("DELETE /calendars/:id/holidays/:day", remove_holiday)
  }))
}

fn add_holiday(manager: Manager, edit tx: Tx, id: Int, day: Date) {
  change(edit tx, manager, id, day, is_holiday: true)
}

fn remove_holiday(manager: Manager, edit tx: Tx, id: Int, day: Date) {
  change(edit tx, manager, id, day, is_holiday: false)
}

// Time that's been used stays as it is. So a holiday can't be removed once its day has begun, or
// added once a ticket has used some of the day.
fn change(edit tx: Tx, manager: Manager, id: Int, day: Date, is_holiday: Bool) {
  claim before calendars.load(_, _, _) { lock(id: id) returned _ }
  claim after save(_, _, _, _, _) returned _ { move_deadlines(calendar_id: id) called }

  // What's saved is what was asked for, and the checks below are about that day.
  claim before save(_, _, calendar_id, saved_day, saved_as) {
    calendar_id == id and saved_day == day and saved_as == is_holiday
  }

  // Only deadlines from before the day are left as they are.
  claim before move_deadlines(_, _, _, start) {
    last calendars.load(id: id) returned calendar and calendar.is_ahead(day, start)
  }

  // A holiday that's being added is checked against its own calendar, as it was under the lock.
  claim before cutoff_to_add(_, _, calendar_id, checked, checked_day) {
    calendar_id == id
      and checked_day == day
      and last calendars.load(id: id) returned calendar
      and identical(checked, calendar)
  }

  // No event is from the cutoff on. For a removal, that's when the day begins.
  claim before move_deadlines(_, _, _, start) {
    last clock_events.any_since(_, _, calendar_id, cutoff) returned false
      and calendar_id == id
      and if is_holiday {
        last cutoff_to_add returned found and found == cutoff
      } else {
        cutoff == start
      }
  }

  // The database is given that same cutoff, to check at the commit.
  claim before save(_, _, _, _, _) {
    last clock_events.any_since(_, _, _, cutoff) returned false
      and last give_cutoff(_, given) returned _
      and given == cutoff
  }

  // The clock is read once all the work is done, and the cutoff is still ahead then.
  claim after move_deadlines(_, _, _, _) returned _ { clock_events.now called }
  claim if succeeds {
    last clock_events.any_since(_, _, _, cutoff) returned false
      and last clock_events.now returned now
      and now < cutoff
  }

  // The work is only skipped for a holiday that's already listed.
  claim if succeeds and not (move_deadlines returned _) {
    is_holiday and last calendars.load(id: id) returned calendar and calendar.is_holiday(day)
  }

  lock(edit tx, manager, id)
  calendar = calendars.load(edit tx, manager.user, id)
  start = calendar.start_of(day)

  // Otherwise a day long past would have all the events since then searched.
  if clock_events.now() >= calendar.end_of(day) { fail too_late(is_holiday) }

  // From this second on, it's too late.
  cutoff = if is_holiday { cutoff_to_add(edit tx, manager.user, id, calendar, day) } else { start }

  // This machine's clock may be behind one that has saved an event.
  if clock_events.now() >= cutoff or clock_events.any_since(edit tx, manager.user, id, cutoff) {
    fail too_late(is_holiday)
  }

  if is_holiday and calendar.is_holiday(day) { return }
  give_cutoff(edit tx, cutoff)
  save(edit tx, manager, id, day, is_holiday)
  move_deadlines(edit tx, manager, id, start)

  // That may have taken many seconds.
  if clock_events.now() >= cutoff { fail too_late(is_holiday) }
}

// Returns when one of the calendar's tickets will have used a second of the day, or else when the
// day ends. The calendar's lock keeps their events as they are.
fn cutoff_to_add(
  edit tx: Tx,
  user: User,
  calendar_id: Int,
  calendar: Calendar,
  day: Date,
) -> Second {
  // Before the cutoff, the day isn't over, and no ticket that was read has used any of it.
  claim if succeeds { calendar.has_not_passed(day, result) }
  claim if succeeds {
    every clock_events.histories(_, _, _) returned histories {
      are_idle(histories, calendar, calendar.start_of(day), result - 1)
    }
  }

  // It's no sooner than it has to be.
  claim if succeeds and result != calendar.end_of(day) {
    any clock_events.histories(_, _, _) returned histories {
      calendar.start_of(day) < result and any_counts(histories, calendar, result - 1)
    }
  }

  (start, end) = (calendar.start_of(day), calendar.end_of(day))
  var cutoff = end
  for batch in clock_events.running_since(edit tx, user, calendar_id, start).chunks(batch_size) {
    cutoff = first_use(clock_events.histories(edit tx, user, batch), calendar, start, cutoff)

    // A refusal needn't keep the calendar locked while the rest are read.
    if clock_events.now() >= cutoff { fail too_late(is_holiday: true) }
  }

  cutoff
}

// Returns when one of them will have used a second since `start`, or `end` if that's sooner.
fn first_use(
  histories: Map<Int, History>,
  calendar: Calendar,
  start: Second,
  end: Second,
) -> Second {
  claim result <= end and are_idle(histories, calendar, start, result - 1)
  claim result == end or (start < result and any_counts(histories, calendar, result - 1))

  var cutoff = end
  for _, history in histories {
    first = ticket_clock.first_counted(history, calendar, start, cutoff)
    if first < cutoff { cutoff = first + 1 }
  }

  cutoff
}

spec fn are_idle(histories: Map<Int, History>, calendar: Calendar, from: Second, to: Int) -> Bool {
  every _, history in histories { ticket_clock.is_idle(history, calendar, from, to) }
}

spec fn any_counts(histories: Map<Int, History>, calendar: Calendar, second: Second) -> Bool {
  any _, history in histories { ticket_clock.counts(history, calendar, second) }
}

fn too_late(is_holiday: Bool) -> error.Error {
  error.conflict(
    if is_holiday {
      "That day is over in the calendar's zone, or a ticket has already used some of its hours."
    } else {
      "That day has already begun in the calendar's zone."
    },
    code: "day_has_begun",
  )
}

// This keeps out every change to the calendar's tickets (see `calendars.hold`).
fn lock(edit tx: Tx, manager: Manager, id: Int) {
  turns.wait_until_alone(edit tx, :calendar, id)
  _ = error.found(
    tx.one<Int>(
      "select id from {access.calendars_to_manage(manager)} where id = {id} for no key update"
    )
  )
}

// The database refuses the commit if its own clock has reached the cutoff by then.
fn give_cutoff(edit tx: Tx, cutoff: Second) {
  _ = tx.one<Text>("select set_config('holidays.cutoff', {cutoff}::text, true)")
}

// The commit comes after the handler, so the database's refusal is reworded here.
fn explain_refusal(request: http.Request, e: error.Error) -> http.Response {
  if e.cause != :duplicate("holiday_cutoff") { fail e }
  http.json_errors(request, too_late(is_holiday: request.method == "PUT"))
}

fn save(edit tx: Tx, manager: Manager, id: Int, day: Date, is_holiday: Bool) {
  holidays = access.holidays_to_manage(manager, id)
  if not is_holiday {
    return tx.must_change("delete from {holidays} where day = {day}")
  }

  tx.execute(
    "insert into {holidays} (day) values ({day}) on conflict (calendar_id, day) do nothing"
  )
  if row.required(tx.one<Int>("select count(*) from {holidays}")) > max_holidays {
    fail error.conflict("A calendar can have at most {max_holidays} holidays.", code: "quota")
  }
}

// The database ends a transaction that sends nothing for 3 s, so a batch has to be quick.
const batch_size = 20

fn move_deadlines(edit tx: Tx, manager: Manager, calendar_id: Int, start: Second) {
  // Each ticket keeps its state, and gets the true deadline for its own events and contract.
  claim before tickets.save(_, _, ticket, state, due) {
    state == ticket.state
      and last calendars.load(id: calendar_id) returned calendar
      and last contracts.promises_on(calendar_id: calendar_id) returned promises
      and last clock_events.histories returned histories
      and promises.get(ticket.contract_id) is some(promise)
      and histories.get(ticket.id.value) is some(history)
      and due.is_true_of(history, calendar, promise.seconds_for(state.priority))
  }

  user = manager.user
  calendar = calendars.load(edit tx, user, calendar_id)
  promises = contracts.promises_on(edit tx, user, calendar_id)

  // `due.a_later_holiday_keeps_it_true` and `due.a_holiday_for_today_keeps_it_true` prove that no
  // other deadline moves.
  moving = tx.all<Int>("""
    select id from {access.tickets(user)}
    where status = 'open' and deadline >= {clock_events.timestamp(start)}
      and contract_id = any({promises.keys()})
    order by id
    """)

  // The calendar's lock keeps them as they are, so its many contracts needn't be sent again.
  for ids in moving.chunks(batch_size) {
    batch = tx.all<Ticket>("select * from {access.tickets(user)} where id = any({ids})")
    histories = clock_events.histories(edit tx, user, ids)
    for ticket in batch {
      promise = promises.get(ticket.contract_id) else panic("it was found by its contract")
      history = histories.get(ticket.id.value) else panic("a ticket is added with its first event")
      due = Due.of(history, calendar, promise.seconds_for(ticket.state.priority))
      _ = tickets.save(edit tx, user, ticket, ticket.state, due)
    }
  }
}
