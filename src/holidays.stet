// Changing a calendar's holidays, which moves the deadlines of the tickets whose clocks are
// running. cutoffs.stet says when it's too late for that.
import error
import time { Date }
import server/db { Tx }
import server/http
import server/row
import server/verbs { Verbs }
import ./access { Credential, Manager, User }
import ./calendars { max_holidays }
import ./contracts
import ./cutoffs { Cutoff }
import ./due { Due }
import ./events
import ./server_time
import ./spans { Second }
import ./tickets { Ticket }
import ./turns

pub fn add_routes(edit router: http.Router<Credential>) {
  // One batch of the furthest deadlines that a calendar allows takes about 200 ms.
  router.with(http.Options { cpu: 3s }, limited => {
    limited.with_errors(explain_late_addition, group => {
      group.change("PUT /calendars/:id/holidays/:day", add_holiday)
    })

    limited.with_errors(explain_late_removal, group => {
      group.change("DELETE /calendars/:id/holidays/:day", remove_holiday)
    })
  })
}

// ## Adding one

fn add_holiday(manager: Manager, edit tx: Tx, id: Int, day: Date) {
  claim before calendars.load(_, _, _) { lock(id: id) returned _ }

  // The cutoff is for that day, on the calendar as it was under the lock.
  claim before cutoffs.to_add(_, _, calendar_id, checked, checked_day) {
    calendar_id == id
      and checked_day == day
      and last calendars.load(id: id) returned calendar
      and identical(checked, calendar)
  }

  claim before insert(_, _, calendar_id, saved_day) {
    calendar_id == id
      and saved_day == day
      and last cutoffs.to_add returned cutoff
      and is_kept_to(id, cutoff.at)
  }

  claim after insert(_, _, _, _) returned _ { finish called }
  claim before finish(_, _, calendar_id, start, kept) {
    calendar_id == id
      and is_before_the_day(id, day, start)
      and last cutoffs.to_add returned cutoff
      and kept.at == cutoff.at
      and is_kept_to(id, kept.at)
  }

  // The work is only skipped for a holiday that's already listed, and only before the cutoff.
  claim if succeeds and not (finish returned _) {
    last calendars.load(id: id) returned calendar
      and calendar.is_holiday(day)
      and last cutoffs.has_event_since(_, _, _, cutoff) returned false
      and last server_time.now returned now
      and now < cutoff
  }

  lock(edit tx, manager, id)
  calendar = calendars.load(edit tx, manager.user, id)
  cutoff = cutoffs.to_add(edit tx, manager.user, id, calendar, day)
  cutoff.check(edit tx, manager.user, id)
  if calendar.is_holiday(day) { return }

  cutoffs.give_to_database(edit tx, cutoff.at)
  insert(edit tx, manager, id, day)
  finish(edit tx, manager, id, calendar.start_of(day), cutoff)
}

fn insert(edit tx: Tx, manager: Manager, id: Int, day: Date) {
  holidays = access.holidays_to_manage(manager, id)
  tx.execute(
    "insert into {holidays} (day) values ({day}) on conflict (calendar_id, day) do nothing"
  )
  if row.required(tx.one<Int>("select count(*) from {holidays}")) > max_holidays {
    fail error.conflict("A calendar can have at most {max_holidays} holidays.", code: "quota")
  }
}

fn explain_late_addition(request: http.Request, e: error.Error) -> http.Response {
  if not cutoffs.is_late_commit(e) { fail e }
  http.json_errors(request, cutoffs.too_late_to_add())
}

// ## Removing one

fn remove_holiday(manager: Manager, edit tx: Tx, id: Int, day: Date) {
  claim before calendars.load(_, _, _) { lock(id: id) returned _ }
  claim before delete(_, _, calendar_id, saved_day) {
    calendar_id == id
      and saved_day == day
      and last cutoffs.to_remove returned cutoff
      and is_kept_to(id, cutoff.at)
  }

  // The work is never skipped, and the cutoff is when the day begins.
  claim after delete(_, _, _, _) returned _ { finish called }
  claim if succeeds { finish returned _ }
  claim before finish(_, _, calendar_id, start, kept) {
    calendar_id == id
      and is_before_the_day(id, day, start)
      and kept.at == start
      and is_kept_to(id, kept.at)
  }

  lock(edit tx, manager, id)
  calendar = calendars.load(edit tx, manager.user, id)
  cutoff = cutoffs.to_remove(calendar, day)
  cutoff.check(edit tx, manager.user, id)

  cutoffs.give_to_database(edit tx, cutoff.at)
  delete(edit tx, manager, id, day)
  finish(edit tx, manager, id, calendar.start_of(day), cutoff)
}

fn delete(edit tx: Tx, manager: Manager, id: Int, day: Date) {
  tx.must_change("delete from {access.holidays_to_manage(manager, id)} where day = {day}")
}

fn explain_late_removal(request: http.Request, e: error.Error) -> http.Response {
  if not cutoffs.is_late_commit(e) { fail e }
  http.json_errors(request, cutoffs.too_late_to_remove())
}

// ## What both do

// No event on the calendar is from the cutoff on, and the database has been given that same cutoff.
spec fn is_kept_to(calendar_id: Int, cutoff: Second) -> Bool {
  last cutoffs.has_event_since(_, _, checked_id, since) returned false
    and checked_id == calendar_id
    and since == cutoff
    and last cutoffs.give_to_database(_, given) returned _
    and given == cutoff
}

// Deadlines before `start` are left as they are, so it mustn't be after the day has begun.
spec fn is_before_the_day(calendar_id: Int, day: Date, start: Second) -> Bool {
  last calendars.load(id: calendar_id) returned calendar and calendar.is_ahead(day, start)
}

// This keeps out every change to the calendar's tickets (see `calendars.hold`).
fn lock(edit tx: Tx, manager: Manager, id: Int) {
  turns.wait_until_alone(edit tx, :calendar, id)
  _ = error.found(
    tx.one<Int>(
      "select id from {access.calendars_to_manage(manager)} where id = {id} for no key update"
    )
  )
}

// Moving the deadlines may take many seconds, so the clock is checked again once it's done.
fn finish(edit tx: Tx, manager: Manager, id: Int, start: Second, cutoff: Cutoff) {
  claim move_deadlines(calendar_id: id) called
  claim before move_deadlines(_, _, _, from) { from == start }
  claim after move_deadlines(_, _, _, _) returned _ { server_time.now called }
  claim if succeeds {
    move_deadlines returned _ and last server_time.now returned now and now < cutoff.at
  }

  move_deadlines(edit tx, manager, id, start)
  cutoff.check_clock()
}

// The database ends a transaction that sends nothing for 3 s, so a batch has to be quick.
pub const batch_size = 20

fn move_deadlines(edit tx: Tx, manager: Manager, calendar_id: Int, start: Second) {
  // Each ticket keeps its state, and gets the true deadline for its own events and contract.
  claim before tickets.save(_, _, ticket, state, due) {
    state == ticket.state
      and last calendars.load(id: calendar_id) returned calendar
      and last contracts.promises_on(calendar_id: calendar_id) returned promises
      and last events.histories returned histories
      and promises.get(ticket.contract_id) is some(promise)
      and histories.get(ticket.id.value) is some(history)
      and due.is_true_of(history, calendar, promise.seconds_for(state.priority))
  }

  user = manager.user
  calendar = calendars.load(edit tx, user, calendar_id)
  promises = contracts.promises_on(edit tx, user, calendar_id)

  // `due.a_later_holiday_keeps_it_true` and `due.a_holiday_for_today_keeps_it_true` prove that no
  // other deadline moves.
  moving = tx.all<Int>("""
    select id from {access.tickets(user)}
    where status = 'open' and deadline >= {server_time.timestamp(start)}
      and contract_id = any({promises.keys()})
    order by id
    """)

  // The calendar's lock keeps them as they are, so its many contracts needn't be sent again.
  for ids in moving.chunks(batch_size) {
    batch = tx.all<Ticket>("select * from {access.tickets(user)} where id = any({ids})")
    histories = events.histories(edit tx, user, ids)
    for ticket in batch {
      promise = promises.get(ticket.contract_id) else panic("it was found by its contract")
      history = histories.get(ticket.id.value) else panic("a ticket is added with its first event")
      due = Due.of(history, calendar, promise.seconds_for(ticket.state.priority))
      _ = tickets.save(edit tx, user, ticket, ticket.state, due)
    }
  }
}
