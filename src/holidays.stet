// Changing a calendar's holidays, which moves the deadlines of the tickets whose clocks are
// running.
import error
import time { Date }
import server/db { Tx }
import server/http
import server/row
import server/verbs { Verbs }
import ./access { Manager }
import ./calendars { max_holidays }
import ./clock_events
import ./contracts { Contract }
import ./due { Due }
import ./tickets { Ticket }

pub fn add_routes(edit router: http.Router<Text>) {
  // One batch of the furthest deadlines that a calendar allows takes about 200 ms.
  router.with(http.Options { cpu: 3s }, group => {
    group.change("PUT /calendars/:id/holidays/:day", add_holiday)
    group.change("DELETE /calendars/:id/holidays/:day", remove_holiday)
  })
}

fn add_holiday(manager: Manager, edit tx: Tx, id: Int, day: Date) {
  lock_for_change(edit tx, manager, id, day)
  holidays = access.holidays_to_manage(manager, id)
  tx.execute(
    "insert into {holidays} (day) values ({day}) on conflict (calendar_id, day) do nothing"
  )
  if row.required(tx.one<Int>("select count(*) from {holidays}")) > max_holidays {
    fail error.conflict("A calendar can have at most {max_holidays} holidays.", code: "quota")
  }

  move_deadlines(edit tx, manager, id, day)
}

fn remove_holiday(manager: Manager, edit tx: Tx, id: Int, day: Date) {
  lock_for_change(edit tx, manager, id, day)
  tx.must_change("delete from {access.holidays_to_manage(manager, id)} where day = {day}")
  move_deadlines(edit tx, manager, id, day)
}

// The lock keeps out every change to this calendar's tickets (see `calendars.hold`). A day that has
// begun can't be changed, since that would change time that's been used.
fn lock_for_change(edit tx: Tx, manager: Manager, id: Int, day: Date) {
  _ = error.found(
    tx.one<Int>(
      "select id from {access.calendars_to_manage(manager)} where id = {id} for no key update"
    )
  )
  if day <= calendars.load(edit tx, manager.user, id).date_at(clock_events.now()) {
    fail error.conflict("That day has already begun in the calendar's zone.", code: "day_has_begun")
  }
}

// The database ends a transaction that sends nothing for 3 s, so a batch has to be quick.
const batch_size = 20

fn move_deadlines(edit tx: Tx, manager: Manager, calendar_id: Int, day: Date) {
  user = manager.user
  calendar = calendars.load(edit tx, user, calendar_id)
  of_calendar = access.contracts(user).where("calendar_id = {calendar_id}")
  promises = Map.of(
    tx.all<Contract>("select * from {of_calendar}"),
    each => (each.id, each.response_minutes),
  )

  // A deadline before the day doesn't move.
  var after = 0
  loop {
    batch = tx.all<Ticket>("""
      select * from {access.tickets(user)}
      where status = 'open' and deadline_day >= {day} and id > {after}
        and contract_id = any({promises.keys()})
      order by id limit {batch_size}
      """)
    after = batch.last()?.id.value else return

    histories = clock_events.histories(edit tx, user, batch.map(ticket => ticket.id.value))
    for ticket in batch {
      promise = promises.get(ticket.contract_id) else panic("it was found by its contract")
      history = histories.get(ticket.id.value) else panic("a ticket is added with its first event")
      due = Due.of(history, calendar, promise.seconds_for(ticket.state.priority))
      tx.save(access.tickets(user), ticket, Ticket { ..copy ticket, due })
    }
  }
}
