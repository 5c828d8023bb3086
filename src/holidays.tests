import keys
import tasks
import time { Date }
import server/scenarios { set_peer, wait }
import ./main { with_server }
import ./scenes {
  add_account, add_always_open_calendar, add_calendar, add_customer, add_office_calendar,
  ann_gus_and_hal, assign, at, customer_with_contract, deadline_of, gus_id, is_conflict,
  listed_holidays, manager, on_tuesday, open_ticket, queue_field, queued, reply, report_for,
  set_contract, set_time, shut_on_tuesday, try_to_open, tuesday,
}
import ./samples

with scenarios
with keys.Keys, keys.KeyChecks = scenes.fake_keys()

test "a holiday moves the running deadlines on its calendar, and no others" {
  with_server(() => {
    (ann, bo) = (customer_with_contract("ann"), customer_with_contract("bo"))
    (low, high, paused) =
      (open_ticket(ann, "low"), open_ticket(ann, "high"), open_ticket(ann, "low"))
    elsewhere = open_ticket(bo, "low")
    _ = reply(manager(), paused, "question")

    holiday = "/calendars/1/holidays/2027-03-03"
    expect add_account("al", "agent").put(holiday, "").status() == 403
    expect manager().put(holiday, "").status() == 204 and manager().put(holiday, "").status() == 204
    expect ann.get(low).text_at("deadline") == "2027-03-04T09:00:00Z"
    expect ann.get(high).text_at("deadline") == "2027-03-01T13:00:00Z"
    expect ann.get(paused).json_at("deadline") == "null"
    expect bo.get(elsewhere).text_at("deadline") == "2027-03-03T09:00:00Z"

    expect manager().delete("/calendars/2/holidays/2027-03-03").status() == 404
    expect manager().delete(holiday).status() == 204 and manager().delete(holiday).status() == 404
    expect ann.get(low).text_at("deadline") == "2027-03-03T09:00:00Z"
  })
}

test "a ticket that's opened or resumed while a holiday is added gets the later deadline" {
  with_server(() => {
    ann = customer_with_contract("ann")
    set_time("2027-03-01 20:00")
    paused = open_ticket(ann, "urgent")
    _ = reply(manager(), paused, "question")
    statuses = simulate(only: [], () => tasks.map_index(3, i => match i {
      0 => try_to_open(ann, "urgent").status()
      1 => manager().put("/calendars/1/holidays/2027-03-02", "").status()
      else => reply(ann, paused).status()
    }))

    expect statuses == [201, 204, 201]
    for ticket in [paused, "/tickets/2"] {
      expect ann.get(ticket).text_at("deadline") == "2027-03-03T10:00:00Z"
    }
  })
}

test "a holiday moves every deadline, over several batches, even one at its very first second" {
  with_server(() => {
    ann = customer_with_contract("ann")
    _ = set_contract(1, add_always_open_calendar())
    for _ in 0..2 * batch_size + 1 {
      set_time("2027-03-01 23:00")
      expect try_to_open(ann, "urgent").text_at("deadline") == "2027-03-02T00:00:00Z"
    }

    expect manager().put("/calendars/2/holidays/2027-03-02", "").status() == 204
    tickets = ann.get("/tickets")
    for at in 0..2 * batch_size + 1 {
      expect tickets.text_at("items.{at}.deadline") == "2027-03-03T00:00:00Z"
    }
  })
}

test "a holiday moves the deadlines of all the customers who share its calendar, and back" {
  with_server(() => {
    calendar = add_office_calendar("Shared")
    for n in 0..batch_size + 1 {
      customer = add_customer("Customer {n}")
      _ = set_contract(customer, calendar)
      person = add_account("Person {n}", "customer", customer)
      at("10:00")
      _ = [open_ticket(person, "low"), open_ticket(person, "low")]
    }

    at("11:00")
    for (method, due) in [("PUT", "2027-03-04T10:00:00Z"), ("DELETE", "2027-03-03T10:00:00Z")] {
      expect manager().call(method, tuesday, "").status() == 204
      expect queued_deadlines() == List<Text>.filled(2 * batch_size + 2, due)
    }
  })
}

test "a customer who keeps sending requests can't hold up a holiday on a shared calendar" {
  with_server(() => {
    (ann, bo) = (customer_with_contract("ann"), customer_with_contract("bo"))
    expect set_contract(2, 1).status() == 201
    (anns, bos) = (open_ticket(ann, "low"), open_ticket(bo))

    // Each of Bo's requests is refused, so no quota ends them.
    set_peer("sql", :slow(100ms))
    until = Clock.monotonic() + 35s
    (_, changed) = tasks.all(
      () => tasks.map_index(4, i => {
        wait(250ms * i)
        while Clock.monotonic() < until { expect bo.post("{bos}/reopen", "").status() == 409 }
      }),
      () => {
        wait(2s)
        manager().put("/calendars/1/holidays/2027-03-02", "")
      },
    )

    expect changed.status() == 204
    expect ann.get(anns).text_at("deadline") == "2027-03-04T09:00:00Z"
  })
}

// ## A holiday for today

test "today becomes a holiday like any other, once and for good" {
  with_server(() => {
    (ann, gus, _) = ann_gus_and_hal()
    at("15:00")
    ticket = open_ticket(ann)
    expect deadline_of(ticket) == "2027-03-02T15:00:00Z"
    on_tuesday("07:30")
    expect shut_on_tuesday().status() == 204 and listed_holidays() == `["2027-03-02"]`
    expect deadline_of(ticket) == "2027-03-03T15:00:00Z"

    on_tuesday("16:00")
    expect ann.get(ticket).json_at("is_missed") == "false"
    expect ann.get("{ticket}/clock").int_at("used_seconds") == 7200
    expect queue_field("seconds_left") == [21_600]

    expect shut_on_tuesday().status() == 204
    expect is_conflict(manager().delete(tuesday), "day_has_begun")
    expect is_conflict(manager().put("/calendars/1/holidays/2027-03-01", ""), "day_has_begun")
    expect gus.put(tuesday, "").status() == 403 and ann.put(tuesday, "").status() == 403
    expect listed_holidays() == `["2027-03-02"]` and deadline_of(ticket) == "2027-03-03T15:00:00Z"

    set_time("2027-03-03 00:00")
    expect is_conflict(shut_on_tuesday(), "day_has_begun")
  })
}

test "today's holiday applies to a ticket that's opened later, and leaves an earlier miss alone" {
  with_server(() => {
    (ann, gus, _) = ann_gus_and_hal()
    missed = open_ticket(ann, "urgent")
    at("09:10")
    _ = assign(gus, missed, gus_id)
    at("11:00")
    _ = reply(gus, missed, "answer")
    at("16:00")
    running = open_ticket(ann, "urgent")
    expect deadline_of(running) == "2027-03-02T09:00:00Z"

    on_tuesday("08:00")
    expect shut_on_tuesday().status() == 204 and deadline_of(running) == "2027-03-03T09:00:00Z"
    on_tuesday("10:00")
    expect deadline_of(open_ticket(ann, "urgent")) == "2027-03-03T10:00:00Z"
    on_tuesday("12:00")
    expect report_for("2027-03").json_at("customers.0.breakdown")
      == `[{"priority":"urgent","agent_id":3,"agent_name":"Gus","missed":1}]`
    expect deadline_of(missed) == "2027-03-01T10:00:00Z"
  })
}

test "today can become a holiday within its hours if no clock has run, and later ones go by it" {
  (kind, restart) = each(("question", "resume"), ("answer", "reopen"))
  with_server(() => {
    (ann, gus, _) = ann_gus_and_hal()
    ticket = open_ticket(ann, "high")
    at("10:00")
    _ = reply(gus, ticket, kind)
    on_tuesday("11:00")
    expect shut_on_tuesday().status() == 204

    on_tuesday("12:00")
    _ = if restart == "resume" { reply(ann, ticket) } else { ann.post("{ticket}/reopen", "") }
    expect deadline_of(ticket) == "2027-03-03T12:00:00Z"
    expect ann.get("{ticket}/clock").int_at("used_seconds") == 3600
  })
}

test "today's holiday reorders the queue for each customer on its calendar, and for no other" {
  with_server(() => {
    ann = customer_with_contract("ann")
    others = ["bo", "cy"].map(name => add_account(name, "customer", add_customer(name)))
    _ = [set_contract(2, 1), set_contract(3, add_always_open_calendar())]
    for (time, person, priority) in [
      ("16:30", ann, "urgent"),
      ("16:45", others[0], "high"),
      ("22:00", others[1], "low"),
    ] {
      at(time)
      _ = open_ticket(person, priority)
    }

    on_tuesday("06:00")
    expect queued() == [1, 2, 3]
    expect queued_deadlines()
      == ["2027-03-02T09:30:00Z", "2027-03-02T12:45:00Z", "2027-03-02T14:00:00Z"]
    expect shut_on_tuesday().status() == 204 and queued() == [3, 1, 2]
    expect queued_deadlines()
      == ["2027-03-02T14:00:00Z", "2027-03-03T09:30:00Z", "2027-03-03T12:45:00Z"]
    expect queued().map(id => deadline_of("/tickets/{id}")) == queued_deadlines()
  })
}

fn queued_deadlines() -> List<Text> {
  page = manager().get("/queue")
  List.filled_by(page.int_at("items.size"), i => page.text_at("items.{i}.deadline"))
}

test "a holiday on a month's last day moves a miss to the next month's report" {
  with_server(() => {
    ann = customer_with_contract("ann")
    set_time("2027-03-30 16:30")
    ticket = open_ticket(ann, "urgent")
    expect deadline_of(ticket) == "2027-03-31T09:30:00Z"
    set_time("2027-03-31 08:00")
    expect manager().put("/calendars/1/holidays/2027-03-31", "").status() == 204
    expect deadline_of(ticket) == "2027-04-01T09:30:00Z"

    set_time("2027-04-01 10:00")
    expect ["2027-03", "2027-04"].map(month => report_for(month).int_at("missed")) == [0, 1]
  })
}

test "today counts toward the limit on holidays, and the first and last dates are answered" {
  with_server(() => {
    last = Date.of(9999, 12, 31) else panic("not a date")
    holidays = List.filled_by(max_holidays, i => Date.from_day_number(last.day_number() - i))
    ann = customer_with_contract("ann")
    _ = set_contract(1, add_calendar("Hours", "UTC", [samples.hours(:tuesday, 9, 17)], holidays))
    ticket = open_ticket(ann, "urgent")

    on_tuesday("08:00")
    path = "/calendars/2/holidays"
    expect is_conflict(manager().put("{path}/2027-03-02", ""), "quota")
    expect deadline_of(ticket) == "2027-03-02T10:00:00Z"
    expect is_conflict(manager().put("{path}/0000-01-01", ""), "day_has_begun")
    expect manager().put("{path}/{last}", "").status() == 204
    expect manager().delete("{path}/{last}").status() == 204
    expect manager().put("{path}/2027-03-02", "").status() == 204
    expect deadline_of(ticket) == "2027-03-09T10:00:00Z"
  })
}
