// The database's own rules. No route should be able to break one, so these send it plain SQL.
import error
import keys
import sql
import tasks
import time { Date }
import tzdata
import server/db { Db, Tx }
import server/scenarios { move_clock, set_peer, wait }
import server/test_db
import ./main { with_server }
import ./samples
import ./scenes {
  ann_gus_and_hal, assign, customer_with_contract, gus_id, manager, mark_away, open_ticket, reply,
  run_sql, set_time,
}

with scenarios
with keys.Keys, keys.KeyChecks = scenes.fake_keys()

// `reason` is a rule's name, or a trigger's `errcode`.
fn is_refused(reason: Str, statement: sql.Statement) -> Bool {
  run_sql(statement) catch e { return "{e}".contains(reason) or "{e.code}" == reason }
  false
}

// If a new step changes this list, bring database_rules.stet and README.md up to date too.
test "the migrations leave these rules and triggers in force, and no others" {
  with_server(() => {
    in_force = test_db.rows("""
      select distinct regexp_replace(tgname, '^st_rule_|_[0-9]+$', '', 'g') from pg_trigger
      where not tgisinternal
      """)
    expect in_force.filter_map(row => row[0]).sorted() == [
      "calendar_keeps_its_zone",
      "check_away_agent",
      "check_clock_event",
      "check_holiday_cutoff",
      "check_reply",
      "check_tickets_agent",
      "clock_event_is_final",
      "clock_event_is_kept",
      "contract_is_final",
      "fill_deadline_agent",
      "holiday_is_final",
      "hours_are_final",
      "hours_are_kept",
      "hours_come_before_contracts",
      "reply_is_final",
      "reply_is_kept",
      "ticket_is_as_its_last_event",
      "ticket_keeps_its_contract",
    ]
  })
}

// ## Calendars

const too_late: error.Cause = :duplicate("holiday_cutoff")

fn is_too_late(statement: sql.Statement) -> Bool {
  run_sql(statement) catch e { return e.cause == too_late }
  false
}

test "the database keeps a calendar's zone and hours as they are" {
  with_server(() => {
    _ = customer_with_contract("ann")
    expect is_refused("calendar_keeps_its_zone", "update calendar set time_zone = 'Asia/Tokyo'")
    expect is_refused("hours_are_final", "update business_hours set closes = '10:00'")
    expect is_refused("hours_are_kept", "delete from business_hours where day = 'monday'")
    expect is_refused(
      "hours_come_before_contracts",
      "insert into business_hours values (1, 'sunday', '09:00', '17:00')",
    )
    run_sql("update calendar set name = 'Allowed'")
  })
}

test "with no cutoff given, the database only lets a later day change, in the calendar's zone" {
  (zone, last_minute) = each(
    ("Pacific/Kiritimati", "2027-03-02 09:59"),
    ("Asia/Tokyo", "2027-03-02 14:59"),
    ("America/New_York", "2027-03-03 04:59"),
  )
  with_server(() => {
    _ = [customer_with_contract("ann", zone), customer_with_contract("bo", zone)]
    set_time(last_minute)
    run_sql("insert into holiday values (1, '2027-03-03'), (2, '2027-03-03')")
    run_sql("delete from holiday where calendar_id = 2")

    move_clock(1m)
    expect is_too_late("insert into holiday values (2, '2027-03-02')")
    expect is_too_late("insert into holiday values (2, '2027-03-03')")
    run_sql("insert into holiday values (2, '2027-03-04')")
    expect is_too_late("delete from holiday")
    expect is_refused("holiday_is_final", "update holiday set day = '2027-04-01'")
  })
}

test "with no cutoff given, the database follows summer time in the zone CET" {
  with_server(() => {
    _ = customer_with_contract("ann", "CET")
    set_time("2027-07-01 22:00")
    expect is_too_late("insert into holiday values (1, '2027-07-02')")
  })
}

test "the database saves a holiday change only if it commits before the cutoff that it gave" {
  (is_added, is_slow) = (each(true, false), each(true, false))
  with_server(() => {
    _ = customer_with_contract("ann")
    if not is_added { run_sql("insert into holiday values (1, '2027-03-02')") }
    set_time("2027-03-02 09:00")
    cutoff = samples.utc("2027-03-02 09:00") + 1
    set_peer("sql", :slow(20ms))
    var outcome = "saved"
    with db.Pool = db.new_pool(), Db = test_db.of_scene() {
      db.transaction(tx => {
        _ = tx.one<Text>("select set_config('holidays.cutoff', {cutoff}::text, true)")
        _ = tx.execute_and_count(
          if is_added {
            "insert into holiday values (1, '2027-03-02')"
          } else {
            "delete from holiday"
          }
        )
        if is_slow {
          for _ in 0..50 { _ = tx.one<Int>("select 1") }
        }
      }) catch e {
        outcome = if e.cause == too_late { "too late" } else { "{e}" }
      }

      // The next transaction on that connection has no cutoff.
      set_time("2027-03-02 09:00")
      expect db.transaction(
        tx => tx.execute("insert into holiday values (1, '2027-03-01')")
      ) fails _
    }

    expect outcome == if is_slow { "too late" } else { "saved" }
  })
}

// Postgres tries a name as an abbreviation first, and those have no summer time.
test "the database agrees with the program on when a day begins, if a zone's name is ambiguous" {
  day = Date.parse(each("2027-07-02", "2028-01-04")) else panic("not a date")
  with_server(() => {
    ambiguous = test_db.rows(
      "select name from known_zone where upper(name) in (select abbrev from pg_timezone_abbrevs)"
    )
    zones = tzdata.names().filter(name => ambiguous.any(row => row[0] == name))
    expect zones.has("CET")

    for at, zone in zones {
      (_, calendar) = (customer_with_contract(zone, zone), at + 1)
      start = Moment.from_seconds(samples.office(zone).start_of(day))
      move_clock(start - 1m - Clock.now())
      run_sql("insert into holiday values ({calendar}, {day})")
      run_sql("delete from holiday where calendar_id = {calendar}")
      run_sql("insert into holiday values ({calendar}, {day})")

      move_clock(1m)
      expect is_too_late("delete from holiday where calendar_id = {calendar}")
    }
  })
}

test "a zone that the database doesn't know is guarded once the day has begun everywhere" {
  with_server(() => {
    _ = customer_with_contract("ann")
    run_sql("insert into calendar (name, time_zone) values ('Mars', 'Mars/Olympus')")
    run_sql("insert into contract values (2, 1, 2, 1, 1, 1, 1)")
    set_time("2027-03-03 11:59")
    run_sql("insert into holiday values (2, '2027-03-03')")
    move_clock(1m)
    expect is_too_late("delete from holiday")
    expect is_too_late("insert into holiday values (2, '2027-03-02')")
  })
}

// ## Tickets

// These are accounts. Ann has ticket 1, which is open, and Bo works for another customer.
const boss = 1
const ann = 2
const bo = 3

fn with_ticket(scene: fn()) {
  with_server(() => {
    people = [customer_with_contract("ann"), customer_with_contract("bo")]
    _ = open_ticket(people[0])
    set_time("2027-03-01 10:00")
    scene()
  })
}

// An event also gives the ticket its status.
data Event { by: Int, kind: Text, status: Text, ago: Duration = 0s }
data Reply { by: Int, kind: Text, ago: Duration = 0s }

// Adds them to ticket 1 in one transaction. Returns the `errcode` of a refusal, or "saved".
fn try_to_add(events: [Event], replies: [Reply] = []) -> Text {
  with db.Pool = db.new_pool(), Db = test_db.of_scene() {
    db.transaction(tx => {
      for event in events {
        tx.execute("""
          insert into clock_event (ticket_id, at, kind, actor_id, status, priority)
          values (1, now() - {event.ago}, {event.kind}, {event.by}, {event.status}, 'normal')
          """)
        tx.execute("update ticket set status = {event.status} where id = 1")
      }

      for reply in replies {
        tx.execute("""
          insert into reply (ticket_id, author_id, kind, body, created_at)
          values (1, {reply.by}, {reply.kind}, 'Hello', now() - {reply.ago})
          """)
      }
    }) catch e {
      return "{e.code}"
    }
  }

  "saved"
}

test "the database refuses to rewrite a clock's events or a contract, or to skip an event" {
  with_server(() => {
    ticket = open_ticket(customer_with_contract("ann"))
    with db.Pool = db.new_pool(), Db = test_db.of_scene() {
      expect db.transaction(
        tx => tx.execute("update clock_event set at = at + interval '1 hour'")
      ) fails _
      expect db.transaction(tx => tx.execute("delete from clock_event")) fails _
      expect db.transaction(tx => tx.execute("update contract set normal_minutes = 1")) fails _
      expect db.transaction(tx => tx.execute("update ticket set status = 'closed'")) fails _
      db.transaction(tx => tx.execute("update ticket set subject = 'Allowed'"))
    }

    expect manager().get(ticket).text_at("subject") == "Allowed"
  })
}

test "the database keeps a ticket's row as its last event left it, under its own contract" {
  with_ticket(() => {
    expect is_refused("ticket_is_as_its_last_event", "update ticket set status = 'waiting'")
    expect is_refused("ticket_is_as_its_last_event", "update ticket set priority = 'low'")
    expect is_refused("ticket_is_as_its_last_event", "update ticket set agent_id = 1")
    expect is_refused(
      "ticket_is_as_its_last_event",
      """
        insert into clock_event (ticket_id, at, kind, actor_id, status, priority, agent_id)
        values (1, now(), 'assigned', 1, 'open', 'normal', 1)
        """,
    )
    expect is_refused(
      "ticket_is_as_its_last_event",
      """
        insert into ticket (customer_id, contract_id, subject, opened_at, status, priority)
        values (1, 1, 'No events', now(), 'closed', 'low')
        """,
    )
    expect is_refused("keeps_its_contract", "update ticket set customer_id = 2, contract_id = 2")
    expect is_refused("reply_is_final", "update reply set kind = 'question'")
    expect is_refused("reply_is_kept", "delete from reply")
  })
}

test "the database saves a pause or an answer only with its reply" {
  (kind, status, written) =
    each(("paused", "waiting", "question"), ("answered", "closed", "answer"))
  (stop, message) = (Event { by: boss, kind, status }, Reply { by: boss, kind: written })
  with_ticket(() => {
    expect try_to_add([stop]) == "P0MSG"
    for other in [
      Reply { by: boss, kind: "comment" },
      Reply { by: boss, kind: written, ago: 1m },
      Reply { by: ann, kind: written },
    ] {
      expect try_to_add([stop], [other]) == "P0MSG"
    }

    resume = Event { by: ann, kind: "resumed", status: "open" }
    expect try_to_add([stop, resume, stop], [message]) == "P0MSG"
    expect try_to_add([], [message]) == "P0ACT"
    expect try_to_add([stop], [message]) == "saved"

    comment = Reply { by: ann, kind: "comment" }
    expect try_to_add([], [comment]) == "P0ACT"
    expect try_to_add([resume], [comment]) == "saved"
  })
}

test "the database lets no other event of the staff's stop a clock" {
  with_ticket(() => {
    for kind in ["closed", "priority_changed", "assigned", "resumed"] {
      for status in ["waiting", "closed"] {
        expect try_to_add([Event { by: boss, kind, status }]) == "P0WHY"
      }
    }

    expect try_to_add([Event { by: ann, kind: "closed", status: "closed" }]) == "saved"
  })
}

test "the database refuses another customer's event or reply, and an event that's out of order" {
  with_ticket(() => {
    close = Event { by: ann, kind: "closed", status: "closed" }
    expect try_to_add([Event { ..copy close, by: bo }]) == "P0WHO"
    expect try_to_add([], [Reply { by: bo, kind: "comment" }]) == "P0WHO"
    expect try_to_add([Event { ..close, ago: 2h }]) == "P0SEQ"
  })
}

// ## Older builds

// This is what an older build writes. Any account will do as the agent.
fn save_as_an_older_build(status: Str, priority: Str, agent_id: Int, changes: sql.Fragment<Event>) {
  with db.Pool = db.new_pool(), Db = test_db.of_scene() {
    db.transaction(tx => {
      tx.execute("""
        insert into clock_event (ticket_id, at, kind, actor_id, status, priority, agent_id)
        values (1, date_trunc('second', now()), 'any', {ann}, {status}, {priority}, {agent_id})
        """)
      tx.execute("update ticket set {changes}")
    })
  }
}

fn deadline_agent() -> Text? { test_db.rows("select deadline_agent_id from ticket")[0][0] }

test "the database keeps a deadline's agent right for an older build that's still serving" {
  with_ticket(() => {
    save_as_an_older_build("open", "normal", ann, "agent_id = {ann}")
    set_time("2027-03-02 09:01")
    save_as_an_older_build("open", "normal", bo, "agent_id = {bo}")
    expect deadline_agent() == "{ann}"

    save_as_an_older_build("open", "low", bo, "priority = 'low', deadline = '2027-03-03 09:00'")
    expect deadline_agent() == "{bo}"
    save_as_an_older_build(
      "closed",
      "low",
      bo,
      "status = 'closed', deadline = null, deadline_day = null",
    )
    expect deadline_agent() is none
  })
}

// An older build neither looks whether the agent is away nor takes their lock. Returns the
// `errcode` of a refusal, or "saved".
fn give_gus_as_an_older_build(calls_before_commit: Int = 0) -> Text {
  with db.Pool = db.new_pool(), Db = test_db.of_scene() {
    db.transaction(tx => {
      tx.execute("""
        insert into clock_event (ticket_id, at, kind, actor_id, status, priority, agent_id)
        values (1, date_trunc('second', now()), 'any', {ann}, 'open', 'normal', {gus_id})
        """)
      _ = tx.execute_and_count("""
        update ticket set status = 'open', agent_id = {gus_id},
          deadline = '2027-03-02 09:00', deadline_day = '2027-03-02'
        """)
      for _ in 0..calls_before_commit { _ = tx.one<Int>("select 1") }
    }) catch e {
      return "{e.code}"
    }
  }

  "saved"
}

test "the database keeps an open ticket from an away agent, whichever is saved first" {
  with_server(() => {
    (customer, gus, _) = ann_gus_and_hal()
    ticket = open_ticket(customer)
    _ = assign(gus, ticket, gus_id)
    expect is_refused("P0OFF", "update account set away = true where id = {gus_id}")

    if each(true, false) { _ = reply(gus, ticket, "question") }
    expect mark_away(gus, gus_id).status() == 200
    expect give_gus_as_an_older_build() == "P0OFF"
  })
}

test "going away waits for an older build's assignment, and then undoes it" {
  with_server(() => {
    (customer, gus, _) = ann_gus_and_hal()
    ticket = open_ticket(customer)
    set_peer("sql", :slow(20ms))
    expect tasks.all(
      () => give_gus_as_an_older_build(60),
      () => {
        wait(500ms)
        mark_away(gus, gus_id).status()
      },
    ) == ("saved", 200)
    expect customer.get(ticket).json_at("agent_id") == "null"
  })
}
