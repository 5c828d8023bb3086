import keys
import tasks
import server/scenarios { move_clock, set_peer, wait }
import server/test_db
import ./database
import ./main { with_server }
import ./samples
import ./scenes {
  add_calendar, add_office_calendar, at, customer_with_contract, deadline_of, is_conflict,
  listed_holidays, manager, minutes_used, on_tuesday, open_ticket, reply, run_sql, set_contract,
  set_time, shut_on_tuesday, tuesday,
}
import ./week { Period, WallTime }

with scenarios
with keys.Keys, keys.KeyChecks = scenes.fake_keys()

// ## A day that has begun, or is over

test "a day that's over for the customer can't become a holiday, nor one that has begun stop being one" {
  with_server(() => {
    path = "/calendars/{add_office_calendar("Tokyo", "Asia/Tokyo")}/holidays"
    set_time("2027-03-01 14:59")
    expect manager().put("{path}/2027-02-28", "").status() == 409
    expect manager().put("{path}/2027-03-02", "").status() == 204
    set_time("2027-03-01 15:00")
    expect manager().put("{path}/2027-03-01", "").status() == 409
    expect manager().delete("{path}/2027-03-02").status() == 409
    expect manager().put("/calendars/99/holidays/2027-04-01", "").status() == 404
  })
}

test "today is the date in the calendar's zone" {
  with_server(() => {
    ann = customer_with_contract("ann", "Pacific/Auckland")
    at("17:00")
    ticket = open_ticket(ann, "urgent")
    expect deadline_of(ticket) == "2027-03-01T21:00:00Z"
    at("18:00")
    expect is_conflict(manager().put("/calendars/1/holidays/2027-03-01", ""), "day_has_begun")
    expect shut_on_tuesday().status() == 204 and deadline_of(ticket) == "2027-03-02T21:00:00Z"
  })
}

test "in hours that pass midnight, tomorrow can become a holiday when today no longer can" {
  with_server(() => {
    ann = customer_with_contract("ann")
    night = [samples.hours(:monday, 22, 24), samples.hours(:tuesday, 0, 6)]
    holidays = "/calendars/2/holidays"
    _ = set_contract(1, add_calendar("Hours", "UTC", night))
    at("23:30")
    ticket = open_ticket(ann, "urgent")
    expect deadline_of(ticket) == "2027-03-02T00:30:00Z"

    at("23:45")
    expect manager().put("{holidays}/2027-03-02", "").status() == 204
    expect deadline_of(ticket) == "2027-03-08T22:30:00Z"
    expect is_conflict(manager().put("{holidays}/2027-03-01", ""), "day_has_begun")
  })
}

// ## A day that a ticket has used

// Bo's ticket runs from `opened` until `stopped`. Ann's doesn't run in Tuesday's hours.
test "today can't become a holiday once any ticket has used some of it, and nothing changes" {
  (opened, stopped) = each(
    ("2027-03-01 09:00", "never"),  // It was missed on Monday.
    ("2027-03-01 16:30", "never"),  // It was missed on Tuesday.
    ("2027-03-01 16:30", "answer"),
    ("2027-03-02 10:30", "question"),
    ("2027-03-02 10:30", "answer"),
  )
  with_server(() => {
    (ann, bo) = (customer_with_contract("ann"), customer_with_contract("bo"))
    _ = set_contract(2, 1)
    set_time(opened)
    bos = open_ticket(bo, "urgent")
    _ = set_contract(2, 2)  // His ticket stays on the calendar that it was opened under.
    on_tuesday("11:00")
    if stopped != "never" { _ = reply(manager(), bos, stopped) }
    on_tuesday("18:00")
    _ = open_ticket(ann, "urgent")

    before = all_that_shows(bos)
    expect is_conflict(shut_on_tuesday(), "day_has_begun")
    expect all_that_shows(bos) == before
    expect manager().put("/calendars/2/holidays/2027-03-02", "").status() == 204
  })
}

fn all_that_shows(ticket: Str) -> List<Text> {
  on_tuesday("19:00")
  [
    "/calendars/1",
    "/tickets",
    "{ticket}/clock",
    "/queue",
    "/reports/missed-deadlines?month=2027-03",
  ].map(path => manager().get(path).body)
}

test "one used second is found among several batches of tickets that used none" {
  used = each(0, batch_size, 2 * batch_size)
  with_server(() => {
    ann = customer_with_contract("ann")
    on_tuesday("08:00")
    tickets = List.filled_by(2 * batch_size + 1, _ => open_ticket(ann))
    for ticket in tickets { _ = ann.post("{ticket}/close", "") }
    on_tuesday("16:59")
    move_clock(59s)
    _ = ann.post("{tickets[used]}/reopen", "")
    on_tuesday("17:00")
    expect is_conflict(shut_on_tuesday(), "day_has_begun")
  })
}

// Bo's calendar has the day's first events. With Ann's two, the service has just few, or too many.
test "a closed ticket's use of today is found, however busy another calendar has been" {
  bos_events = few_events - each(3, 0)
  with_server(() => {
    (ann, bo) = (customer_with_contract("ann"), customer_with_contract("bo"))
    _ = open_ticket(bo)
    on_tuesday("01:00")
    run_sql("""
      insert into clock_event (ticket_id, at, kind, actor_id, status, priority)
      select 1, now(), 'assigned', 1, 'open', 'normal' from generate_series(1, {bos_events})
      """)
    on_tuesday("10:00")
    ticket = open_ticket(ann)
    is_used = each(true, false)
    if is_used { move_clock(1s) }
    _ = ann.post("{ticket}/close", "")
    on_tuesday("11:00")
    expect shut_on_tuesday().status() == if is_used { 409 } else { 204 }
  })
}

// New York skips from 02:00 to 03:00 at 07:00 UTC on March 14. On November 7 it goes back from
// 02:00 to 01:00, at 06:00 UTC. The hours are Sunday's, in minutes since midnight.
test "only hours that the wall clock really showed keep today from becoming a holiday" {
  (day, from, to, opened, status) = each(
    ("2027-03-14", 120, 180, "06:00", 204),
    ("2027-03-14", 60, 150, "07:00", 204),
    ("2027-03-14", 150, 195, "06:00", 409),
    ("2027-11-07", 0, 90, "05:30", 409),
    ("2027-11-07", 0, 90, "06:30", 204),
  )
  with_server(() => {
    ann = customer_with_contract("ann")
    hours = [
      Period { day: :sunday, from: WallTime(from), to: WallTime(to) },
      samples.hours(:monday, 9, 17),
    ]
    _ = set_contract(1, add_calendar("Hours", "America/New_York", hours))
    set_time("{day} {opened}")
    ticket = open_ticket(ann)

    set_time("{day} 12:00")
    used = minutes_used(ticket)
    shut = manager().put("/calendars/2/holidays/{day}", "")
    expect shut.status() == status and shut.contains("day_has_begun") == (status == 409)
    expect minutes_used(ticket) == used and (used == 0) == (status == 204)
  })
}

// Each request takes some seconds, and the reply begins at one of the holiday's calls, or before.
test "a reply that races today's holiday gets its deadline, or else its time is kept" {
  lead = each(-24..24)
  with_server(() => {
    ann = customer_with_contract("ann")
    ticket = open_ticket(ann, "high")
    at("10:00")
    _ = reply(manager(), ticket, "question")

    on_tuesday("11:00")
    set_peer("sql", :slow(200ms))
    (shut, replied, readings) = tasks.all(
      () => {
        wait(200ms * max(-lead, 0))
        shut_on_tuesday()
      },
      () => {
        wait(200ms * max(lead, 0))
        reply(ann, ticket)
      },
      () => List.filled_by(8, _ => ann.get("{ticket}/clock").int_at("used_seconds")),
    )
    set_peer("sql", :ok)

    expect replied.status() == 201 and readings.is_sorted()
    on_tuesday("12:00")
    if shut.status() == 204 {
      expect lead > -24 and readings.all(used => used == 3600) and minutes_used(ticket) == 60
      expect deadline_of(ticket) == "2027-03-03T12:00:00Z"
    } else {
      expect lead < 23 and is_conflict(shut, "day_has_begun") and listed_holidays() == "[]"
      expect minutes_used(ticket) == 119 and deadline_of(ticket).starts_with("2027-03-02T14:00")
    }
  })
}

// ## A server whose clock is behind

test "a server whose clock is behind can't make a holiday of a day that a ticket has already used" {
  with_server(() => {
    (ann, _) = (customer_with_contract("ann"), customer_with_contract("bo"))
    set_time("2027-03-02 09:00")
    ticket = open_ticket(ann, "urgent")
    set_time("2027-03-02 11:00")
    expect reply(manager(), ticket, "answer").status() == 201

    set_time("2027-03-01 23:00")
    expect manager().put("/calendars/1/holidays/2027-03-02", "").status() == 409
    expect minutes_used(ticket) == 120
    expect manager().put("/calendars/1/holidays/2027-03-03", "").status() == 204
    expect manager().put("/calendars/2/holidays/2027-03-02", "").status() == 204
  })
}

test "a server whose clock is behind goes by the latest event on the calendar" {
  (latest, is_running, status) = each(
    ("2027-03-02 09:00", true, 204),
    ("2027-03-02 09:01", true, 409),
    ("2027-03-02 23:59", false, 204),
    ("2027-03-03 00:00", false, 409),
  )
  with_server(() => {
    ann = customer_with_contract("ann")
    if is_running { _ = open_ticket(ann) }
    set_time(latest)
    _ = open_ticket(ann)

    set_time(each("2027-03-01 23:00", "2027-03-02 08:00"))
    shut = shut_on_tuesday()
    expect shut.status() == status and shut.contains("day_has_begun") == (status == 409)
  })
}

// ## The last moment

// With the database this slow, a change takes about ten seconds.
test "a change that's still under way when it becomes too late is refused" {
  (method, cutoff_time, is_running) = each(
    ("DELETE", "2027-03-02 00:00", true),
    ("PUT", "2027-03-02 09:00", true),
    ("PUT", "2027-03-03 00:00", false),
  )
  seconds_left = each(1, 4, 7, 9, 20)
  with_server(() => {
    ann = customer_with_contract("ann")
    holiday = "/calendars/1/holidays/2027-03-02"
    if method == "DELETE" { expect manager().put(holiday, "").status() == 204 }
    set_time(if is_running { "2027-03-01 23:00" } else { "2027-03-02 23:00" })
    ticket = open_ticket(ann, "urgent")

    // A second isn't used until it's over.
    set_time(cutoff_time)
    if method == "PUT" and is_running { move_clock(1s) }
    cutoff = Clock.now()
    move_clock(-1s * seconds_left)
    set_peer("sql", :slow(500ms))
    changed = manager().call(method, holiday, "")
    set_peer("sql", :ok)

    // One that's saved may have had its commit on the way at the cutoff.
    is_saved = changed.status() == 204
    if is_saved {
      expect Clock.now() < cutoff + 1s
    } else {
      expect changed.status() == 409 and changed.contains("day_has_begun")
      expect Clock.now() >= cutoff
    }

    is_holiday = (method == "PUT") == is_saved
    expect ann.get("/calendars/1").int_at("holidays.size") == if is_holiday { 1 } else { 0 }
    expect ann.get(ticket).text_at("deadline")
      == if is_holiday or not is_running { "2027-03-03T10:00:00Z" } else { "2027-03-02T10:00:00Z" }
  })
}

// A change takes about two seconds with calls this slow.
const slow_call = 100ms

// Each of these shows ticket 1's miss, if it has one.
const views: List<(Text, Text)> = [
  ("/tickets/1", `"is_missed":true`),
  ("/tickets/1/clock", `"is_missed":true`),
  ("/tickets?customer_id=1", `"is_missed":true`),
  ("/queue?customer_id=1", `"is_missed":true`),
  ("/reports/missed-deadlines?month=2027-03", `"name":"ann"`),
]

// Keeps two requests for each of `views` under way, until one has begun after `end`. Returns the
// paths that showed the miss.
fn misses_shown_until(end: Moment) -> List<Text> {
  shown = tasks.map_index(2 * views.size, i => {
    (path, miss) = views[i / 2]
    wait(slow_call * (i % 2) / 2)
    var has_shown = false, is_last = false
    while not is_last {
      is_last = Clock.now() >= end
      if manager().get(path).body.contains(miss) { has_shown = true }
    }

    if has_shown { some(path) } else { none }
  })

  shown.filter_map(path => path)
}

// The tickets are due at Tuesday's opening, unless they've been closed. Ann's change is timed to
// end around its cutoff, by halves of a call. The server's first few changes each prepare their
// statements on another connection, so Bo's only shows how long one takes after those.
test "a change at the last moment is saved in time or refused, and takes back nothing that was shown" {
  (method, cutoff_time, is_running) = each(
    ("PUT", "2027-03-02 09:00", true),
    ("PUT", "2027-03-03 00:00", false),
    ("DELETE", "2027-03-02 00:00", true),
  )
  late_by = slow_call * each(-12..=4) / 2
  test_db.run(main.main, database.Migrations.steps, settings: ["STET_CORES=1"], () => {
    for i, name in ["ann", "bo", "cy", "di", "ed"] {
      person = customer_with_contract(name)
      at("16:00")
      ticket = open_ticket(person, "urgent")
      if not is_running { _ = person.post("{ticket}/close", "") }
      if method == "DELETE" {
        _ = manager().put("/calendars/{i + 1}/holidays/2027-03-02", "")
      }
    }

    // A second isn't used until it's over.
    set_time(cutoff_time)
    if method == "PUT" and is_running { move_clock(1s) }
    cutoff = Clock.now()

    move_clock(-1m)
    set_peer("sql", :slow(slow_call))
    for id in 3..=5 {
      expect manager().call(method, "/calendars/{id}/holidays/2027-03-02", "").status() == 204
    }

    began = Clock.now()
    expect manager().call(method, "/calendars/2/holidays/2027-03-02", "").status() == 204
    move_clock(cutoff + late_by - (Clock.now() - began) - Clock.now())

    ((changed, ended), shown, listed_at_cutoff) = tasks.all(
      () => (manager().call(method, tuesday, ""), Clock.now()),
      () => {
        wait(cutoff - 2s - Clock.now())
        misses_shown_until(cutoff)
      },
      () => {
        wait(cutoff - Clock.now())
        listed_holidays()
      },
    )

    is_saved = changed.status() == 204
    expect is_saved or (is_conflict(changed, "day_has_begun") and ended >= cutoff)

    // The words are the same whether the route or the commit found that it was too late.
    expect is_saved
      or changed.text_at("error")
        == if method == "PUT" {
          "That day is over in the calendar's zone, or a ticket has already used some of its hours."
        } else {
          "That day has already begun in the calendar's zone."
        }

    // Both ends are tried.
    expect if is_saved { late_by < slow_call * 2 } else { late_by > slow_call * -6 }
    is_holiday = (method == "PUT") == is_saved
    expect listed_at_cutoff == if is_holiday { `["2027-03-02"]` } else { "[]" }
    expect listed_holidays() == listed_at_cutoff
    if method == "PUT" and is_running {
      expect shown.size == if is_saved { 0 } else { 2 * views.size }
      expect deadline_of("/tickets/1") == "2027-03-0{if is_saved { 3 } else { 2 }}T09:00:00Z"
    }
  })
}

// ## The database's own zone rules

// The rules 2025b have Casablanca an hour ahead of the service's, and Edmonton an hour behind.
const april_holidays: Str = "/calendars/1/holidays/2027-04"

test "in Casablanca, today becomes a holiday half an hour before opening" {
  with_server(() => {
    ann = customer_with_contract("ann", "Africa/Casablanca")
    set_time("2027-04-05 16:30")
    ticket = open_ticket(ann, "urgent")
    expect deadline_of(ticket) == "2027-04-06T09:30:00Z"
    set_time("2027-04-06 08:30")
    expect ann.get("{ticket}/clock").int_at("used_seconds") == 1800
    expect manager().put("{april_holidays}-06", "").status() == 204
    expect deadline_of(ticket) == "2027-04-07T09:30:00Z"
  })
}

test "in Casablanca, today isn't over half an hour before midnight, and tomorrow hasn't begun" {
  with_server(() => {
    ann = customer_with_contract("ann", "Africa/Casablanca")
    set_time("2027-04-05 12:00")
    expect manager().put("{april_holidays}-06", "").status() == 204
    set_time("2027-04-05 23:30")
    ticket = open_ticket(ann, "urgent")
    expect deadline_of(ticket) == "2027-04-07T10:00:00Z"
    expect manager().delete("{april_holidays}-06").status() == 204
    expect deadline_of(ticket) == "2027-04-06T10:00:00Z"
    expect manager().put("{april_holidays}-05", "").status() == 204
    expect deadline_of(ticket) == "2027-04-06T10:00:00Z"
  })
}

test "in Edmonton, a ticket uses none of the day after closing, and some of it after opening" {
  with_server(() => {
    ann = customer_with_contract("ann", "America/Edmonton")
    at("23:10")
    ticket = open_ticket(ann, "urgent")
    expect deadline_of(ticket) == "2027-03-02T16:00:00Z"
    at("23:20")
    expect manager().put("/calendars/1/holidays/2027-03-01", "").status() == 204
    on_tuesday("15:30")
    expect ann.get("{ticket}/clock").int_at("used_seconds") == 1800
    expect is_conflict(shut_on_tuesday(), "day_has_begun")
  })
}

// The calendars are in UTC, which the database is told to take for another zone, or for one that it
// no longer has. Each time of day gets a calendar, and a ticket that was opened ten minutes before.
test "every limit on a holiday goes by the service's local time, whatever the database's is" {
  taken_for = each("Etc/GMT-1", "Etc/GMT+1", "Etc/GMT-14", "Etc/GMT+12", "Mars/Olympus")
  with_server(() => {
    run_sql("update known_zone set full_name = {taken_for} where name = 'UTC'")
    for i, time in ["00:00", "00:30", "08:30", "09:00", "09:30", "17:00", "17:30", "23:59"] {
      on_tuesday(time)
      move_clock(-10m)
      _ = open_ticket(customer_with_contract("Customer {i}"))

      is_used = "09:00" < time <= "17:00"
      for (method, day, is_allowed) in [
        ("PUT", 1, false),
        ("PUT", 2, not is_used),
        ("DELETE", 2, false),
        ("PUT", 3, true),
        ("DELETE", 3, true),
      ] {
        on_tuesday(time)
        changed = manager().call(method, "/calendars/{i + 1}/holidays/2027-03-0{day}", "")
        expect changed.status() == (if is_allowed { 204 } else { 409 })
        expect is_allowed or changed.contains("day_has_begun")
      }
    }
  })
}
