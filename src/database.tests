// The database's own rules. No route should be able to break one, so these send it plain SQL.
import keys
import sql
import server/scenarios { move_clock }
import ./main { with_server }
import ./scenes { customer_with_contract, manager, run_sql, set_time }

with scenarios
with keys.Keys, keys.KeyChecks = scenes.fake_keys()

// `reason` is a rule's name, or its message if it has one.
fn is_refused(reason: Str, statement: sql.Statement) -> Bool {
  run_sql(statement) catch e { return "{e}".contains(reason) }
  false
}

// ## Calendars

test "the database keeps a calendar's zone and hours as they are" {
  with_server(() => {
    _ = customer_with_contract("ann")
    expect is_refused("calendar_keeps_its_zone", "update calendar set time_zone = 'Asia/Tokyo'")
    expect is_refused("hours_are_final", "update business_hours set closes = '10:00'")
    expect is_refused("hours_are_kept", "delete from business_hours where day = 'monday'")
    expect is_refused(
      "hours_come_before_contracts",
      "insert into business_hours values (1, 'sunday', '09:00', '17:00')",
    )
    run_sql("update calendar set name = 'Allowed'")
  })
}

test "the database keeps a day as it is once it has begun in the calendar's zone" {
  (zone, last_minute) = each(
    ("Pacific/Kiritimati", "2027-03-02 09:59"),
    ("Asia/Tokyo", "2027-03-02 14:59"),
    ("America/New_York", "2027-03-03 04:59"),
  )
  with_server(() => {
    _ = [customer_with_contract("ann", zone), customer_with_contract("bo", zone)]
    set_time(last_minute)
    run_sql("insert into holiday values (1, '2027-03-03'), (2, '2027-03-03')")
    run_sql("delete from holiday where calendar_id = 2")

    move_clock(1m)
    expect is_refused("already begun", "insert into holiday values (2, '2027-03-03')")
    expect is_refused("already begun", "delete from holiday")
    expect is_refused("holiday_is_final", "update holiday set day = '2027-04-01'")
  })
}

test "a zone that the database doesn't know is guarded once the day has begun everywhere" {
  with_server(() => {
    _ = customer_with_contract("ann")
    run_sql("insert into calendar (name, time_zone) values ('Mars', 'Mars/Olympus')")
    run_sql("insert into contract values (2, 1, 2, 1, 1, 1, 1)")
    set_time("2027-03-03 11:59")
    run_sql("insert into holiday values (2, '2027-03-03')")
    move_clock(1m)
    expect is_refused("already begun", "delete from holiday")
  })
}
