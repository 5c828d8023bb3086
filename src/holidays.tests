import json
import keys
import tasks
import server/scenarios { move_clock, set_peer, wait }
import ./main { with_server }
import ./scenes {
  customer_with_contract, manager, minutes_used, open_ticket, reply, set_contract, set_time,
  try_to_open,
}
import ./samples
import ./week { Weekday }

with scenarios
with keys.Keys, keys.KeyChecks = scenes.fake_keys()

// With the database this slow, a change takes about ten seconds.
test "a change that's still under way when its day begins is refused" {
  (method, seconds_left) = (each("PUT", "DELETE"), each(1, 4, 7, 9, 20))
  with_server(() => {
    ann = customer_with_contract("ann")
    holiday = "/calendars/1/holidays/2027-03-02"
    if method == "DELETE" { expect manager().put(holiday, "").status() == 204 }
    set_time("2027-03-01 23:00")
    ticket = open_ticket(ann, "urgent")

    set_time("2027-03-02 00:00")
    midnight = Clock.now()
    move_clock(-1s * seconds_left)
    set_peer("sql", :slow(500ms))
    changed = manager().call(method, holiday, "")
    set_peer("sql", :ok)

    // One that's saved may have had its commit on the way at midnight.
    is_saved = changed.status() == 204
    if is_saved {
      expect Clock.now() < midnight + 1s
    } else {
      expect changed.status() == 409 and changed.contains("day_has_begun")
      expect Clock.now() >= midnight
    }

    is_holiday = (method == "PUT") == is_saved
    expect ann.get("/calendars/1").int_at("holidays.size") == if is_holiday { 1 } else { 0 }
    expect ann.get(ticket).text_at("deadline")
      == if is_holiday { "2027-03-03T10:00:00Z" } else { "2027-03-02T10:00:00Z" }
  })
}

test "a server whose clock is behind can't change a day that a ticket has already reached" {
  with_server(() => {
    (ann, _) = (customer_with_contract("ann"), customer_with_contract("bo"))
    set_time("2027-03-02 09:00")
    ticket = open_ticket(ann, "urgent")
    set_time("2027-03-02 11:00")
    expect reply(manager(), ticket, "answer").status() == 201

    set_time("2027-03-01 23:00")
    expect manager().put("/calendars/1/holidays/2027-03-02", "").status() == 409
    expect minutes_used(ticket) == 120
    expect manager().put("/calendars/1/holidays/2027-03-03", "").status() == 204
    expect manager().put("/calendars/2/holidays/2027-03-02", "").status() == 204
  })
}

test "a holiday moves every deadline, over several batches, even one at its very first second" {
  with_server(() => {
    hours = Weekday.all.map(day => samples.hours(day, 0, 24))
    always = json.object().put("name", "Always").put("time_zone", "UTC").put("hours", hours)
    ann = customer_with_contract("ann")
    _ = set_contract(1, manager().post("/calendars", always.finish()).int_at("id"))
    for _ in 0..2 * batch_size + 1 {
      set_time("2027-03-01 23:00")
      expect try_to_open(ann, "urgent").text_at("deadline") == "2027-03-02T00:00:00Z"
    }

    expect manager().put("/calendars/2/holidays/2027-03-02", "").status() == 204
    tickets = ann.get("/tickets")
    for at in 0..2 * batch_size + 1 {
      expect tickets.text_at("items.{at}.deadline") == "2027-03-03T00:00:00Z"
    }
  })
}

test "a customer who keeps sending requests can't hold up a holiday on a shared calendar" {
  with_server(() => {
    (ann, bo) = (customer_with_contract("ann"), customer_with_contract("bo"))
    expect set_contract(2, 1).status() == 201
    (anns, bos) = (open_ticket(ann, "low"), open_ticket(bo))

    // Each of Bo's requests is refused, so no quota ends them.
    set_peer("sql", :slow(100ms))
    until = Clock.monotonic() + 35s
    (_, changed) = tasks.all(
      () => tasks.map_index(4, i => {
        wait(250ms * i)
        while Clock.monotonic() < until { expect bo.post("{bos}/reopen", "").status() == 409 }
      }),
      () => {
        wait(2s)
        manager().put("/calendars/1/holidays/2027-03-02", "")
      },
    )

    expect changed.status() == 204
    expect ann.get(anns).text_at("deadline") == "2027-03-04T09:00:00Z"
  })
}
