// These tests run the real server beside an empty database, on a simulated network and clock.
import keys { FakeKeys }
import random
import tasks
import server/access_test { Customer }
import server/db { Schema }
import server/request_search
import server/scenarios { TestClient, move_clock }
import server/test_db
import ./scenes {
  add_account, add_office_calendar, ann_gus_and_hal, assign, at, customer_with_contract, gus_id,
  id_of, is_conflict, manager, mark_away, open_ticket, reply, report_for, run_sql, set_contract,
  set_priority, set_time, try_to_open,
}

with scenarios
with Keys, KeyChecks = scenes.fake_keys()

pub fn with_server(scene: fn()) { test_db.run(main, database.Migrations.steps, scene) }

// ## Holidays

test "a holiday moves the running deadlines on its calendar, and no others" {
  with_server(() => {
    (ann, bo) = (customer_with_contract("ann"), customer_with_contract("bo"))
    (low, high, paused) =
      (open_ticket(ann, "low"), open_ticket(ann, "high"), open_ticket(ann, "low"))
    elsewhere = open_ticket(bo, "low")
    _ = reply(manager(), paused, "question")

    holiday = "/calendars/1/holidays/2027-03-03"
    expect add_account("al", "agent").put(holiday, "").status() == 403
    expect manager().put(holiday, "").status() == 204 and manager().put(holiday, "").status() == 204
    expect ann.get(low).text_at("deadline") == "2027-03-04T09:00:00Z"
    expect ann.get(high).text_at("deadline") == "2027-03-01T13:00:00Z"
    expect ann.get(paused).json_at("deadline") == "null"
    expect bo.get(elsewhere).text_at("deadline") == "2027-03-03T09:00:00Z"

    expect manager().delete("/calendars/2/holidays/2027-03-03").status() == 404
    expect manager().delete(holiday).status() == 204 and manager().delete(holiday).status() == 404
    expect ann.get(low).text_at("deadline") == "2027-03-03T09:00:00Z"
  })
}

test "a day that's over for the customer can't become a holiday, nor one that has begun stop being one" {
  with_server(() => {
    path = "/calendars/{add_office_calendar("Tokyo", "Asia/Tokyo")}/holidays"
    set_time("2027-03-01 14:59")
    expect manager().put("{path}/2027-02-28", "").status() == 409
    expect manager().put("{path}/2027-03-02", "").status() == 204
    set_time("2027-03-01 15:00")
    expect manager().put("{path}/2027-03-01", "").status() == 409
    expect manager().delete("{path}/2027-03-02").status() == 409
    expect manager().put("/calendars/99/holidays/2027-04-01", "").status() == 404
  })
}

test "a ticket that's opened or resumed while a holiday is added gets the later deadline" {
  with_server(() => {
    ann = customer_with_contract("ann")
    set_time("2027-03-01 20:00")
    paused = open_ticket(ann, "urgent")
    _ = reply(manager(), paused, "question")
    statuses = simulate(only: [], () => tasks.map_index(3, i => match i {
      0 => try_to_open(ann, "urgent").status()
      1 => manager().put("/calendars/1/holidays/2027-03-02", "").status()
      else => reply(ann, paused).status()
    }))

    expect statuses == [201, 204, 201]
    for ticket in [paused, "/tickets/2"] {
      expect ann.get(ticket).text_at("deadline") == "2027-03-03T10:00:00Z"
    }
  })
}

// ## Quotas

test "a customer opens at most 1000 tickets in a day" {
  with_server(() => {
    (ann, bo) = (customer_with_contract("ann"), customer_with_contract("bo"))
    run_sql("""
      with added as (
        insert into ticket (customer_id, contract_id, subject, opened_at, status, priority)
        select 1, 1, 'Old', now(), 'closed', 'low' from generate_series(1, 999) returning *)
      insert into clock_event (ticket_id, at, kind, actor_id, status, priority)
      select id, opened_at, 'closed', 2, status, priority from added
      """)
    expect try_to_open(ann).status() == 201 and try_to_open(ann).status() == 429
    expect try_to_open(bo).status() == 201
    move_clock(25h)
    expect try_to_open(ann).status() == 201
  })
}

test "a full ticket takes no more from its customer, but can still be answered or closed" {
  with_server(() => {
    ann = customer_with_contract("ann")
    ticket = open_ticket(ann)
    run_sql("""
      insert into reply (ticket_id, author_id, kind, body, created_at)
      select 1, 2, 'comment', 'Hello?', now() from generate_series(1, 997)
      """)
    expect reply(ann, ticket).status() == 201 and reply(ann, ticket).status() == 409
    expect ann.post("{ticket}/close", "").status() == 200
    expect ann.post("{ticket}/reopen", "").status() == 409
    expect manager().post("{ticket}/reopen", "").status() == 200
    expect reply(manager(), ticket, "answer").status() == 201
  })
}

test "a customer can reply to a question even on a full ticket, so staff can't pause it for good" {
  with_server(() => {
    ann = customer_with_contract("ann")
    ticket = open_ticket(ann)
    run_sql("""
      insert into reply (ticket_id, author_id, kind, body, created_at)
      select 1, 1, 'comment', 'Padding', now() from generate_series(1, 1000)
      """)
    expect reply(manager(), ticket, "question").status() == 201
    expect reply(ann, ticket).status() == 201 and ann.get(ticket).text_at("status") == "open"
    expect reply(ann, ticket).status() == 409
  })
}

// Ann comments until her ticket is full. Most of those comments are added by SQL.
fn open_full_ticket(ann: TestClient) -> Text {
  ticket = open_ticket(ann, "urgent")
  run_sql("""
    insert into reply (ticket_id, author_id, kind, body, created_at)
    select 1, 2, 'comment', 'Hello?', now() from generate_series(1, 997)
    """)
  expect reply(ann, ticket).status() == 201 and is_conflict(reply(ann, ticket), "quota")
  ticket
}

test "a customer reopens a full ticket that staff closed last, and its time is kept" {
  with_server(() => {
    (ann, gus, _) = ann_gus_and_hal()
    ticket = open_full_ticket(ann)
    at("09:20")
    expect reply(gus, ticket, "question").status() == 201
    expect gus.post("{ticket}/close", "").status() == 200

    at("11:00")
    expect ann.post("{ticket}/reopen", "").status() == 200
    expect ann.get("{ticket}/clock").int_at("used_seconds") == 1200
    expect ann.get(ticket).text_at("deadline") == "2027-03-01T11:40:00Z"
    expect is_conflict(reply(ann, ticket), "quota")

    at("11:10")
    expect reply(gus, ticket, "answer").status() == 201
    at("12:00")
    expect ann.post("{ticket}/reopen", "").status() == 200
    expect ann.get("{ticket}/clock").int_at("used_seconds") == 1800
    expect ann.get(ticket).text_at("deadline") == "2027-03-01T12:30:00Z"

    expect ann.post("{ticket}/close", "").status() == 200
    expect is_conflict(ann.post("{ticket}/reopen", ""), "quota")
    expect gus.post("{ticket}/reopen", "").status() == 200
  })
}

// Ann has a colleague. Whoever last changed the status is who stopped the clock.
test "whenever staff have stopped a full ticket's clock, its customer can start it, and only then" {
  var rng = random.new(each(0..4))
  with_server(() => {
    (ann, gus, _) = ann_gus_and_hal()
    (ticket, colleague) = (open_full_ticket(ann), add_account("Al", "customer", 1))
    var status = "open", is_staffs_doing = false
    for _ in 0..150 {
      is_staff = rng.below(3) > 0
      person = (if is_staff { [gus, manager()] } else { [ann, colleague] })[rng.below(2)]
      if not is_staff and rng.below(3) > 0 {
        started = if status == "closed" {
          person.post("{ticket}/reopen", "")
        } else {
          reply(person, ticket)
        }

        may_start = status != "open" and is_staffs_doing
        expect if may_start { started.status() < 300 } else { is_conflict(started, "quota") }
        expect (ann.get(ticket).text_at("status") == "open") == (may_start or status == "open")
      } else {
        _ = match if is_staff { rng.below(8) } else { 0 } {
          0 => person.post("{ticket}/close", "")
          1 => person.post("{ticket}/reopen", "")
          2 => set_priority(person, ticket, ["low", "high"][rng.below(2)])
          3 => assign(person, ticket, gus_id)
          4 => mark_away(person, gus_id, rng.below(2) == 0)
          else => reply(person, ticket, ["comment", "question", "answer"][rng.below(3)])
        }
      }

      before = replace(edit status, ann.get(ticket).text_at("status"))
      if status != before { is_staffs_doing = is_staff }
    }
  })
}

// ## Every route, as every kind of caller

fn set_up_customer(name: Str) -> Customer {
  (person, agent) = (customer_with_contract(name), add_account("agent", "agent"))
  (customer_id, agent_id) = (person.get("/me").int_at("customer_id"), id_of(agent))
  _ = set_contract(customer_id, add_office_calendar(name))
  (ticket, closed) = (open_ticket(person), open_ticket(person))
  _ = [reply(agent, ticket, "question"), reply(person, ticket), assign(agent, ticket, agent_id)]
  _ = ["close", "reopen"].map(action => person.post("{closed}/{action}", ""))
  _ = reply(agent, closed, "answer")

  // The agent takes this customer's urgent ticket. The others let that work more than once.
  for priority in ["urgent", "low", "low", "low"] { _ = open_ticket(person, priority) }
  _ = [
    agent.post("/queue/next", ""),
    agent.get("/queue?after={agent.get("/queue?limit=1").text_at("next")}"),
  ]

  _ = [add_account("boss", "manager").get("/me"), person.get("/tickets?missed_in=2027-03")]
  _ = manager().put("/accounts/{agent_id}/max-open", `{"max_open":100}`)
  _ = mark_away(agent, agent_id, false)
  _ = report_for("2027-03")
  lists = [
    "/calendars",
    "/customers/{customer_id}/contracts",
    "/tickets",
    "{ticket}/replies",
    "{ticket}/events",
  ]
  for list in lists {
    _ = person.get("{list}?after={person.get("{list}?limit=1").text_at("next")}")
  }

  Customer {
    people: [person],
    staff: [manager(), agent],
    staff_only: [
      "/accounts/*",
      "POST /customers",
      "POST /customers/:customer_id/contracts",
      "POST /calendars",
      "/calendars/:id/holidays/:day",
      "/tickets/:id/priority",
      "/tickets/:id/agent",
      "/queue/*",
      "/reports/*",
    ],
    never_changes: [
      ([person], "select account::text from account"),
      ([agent], "select (id, name, role, token_hash, customer_id, max_open)::text from account"),
      ([agent], "select away::text from account where id <> {agent_id}"),
      ([person, agent], "select customer::text from customer"),
      ([person, agent], "select contract::text from contract"),
      ([person, agent], "select calendar::text from calendar"),
      ([person, agent], "select business_hours::text from business_hours"),
      ([person, agent], "select holiday::text from holiday"),
    ],
    refused: [
      (agent, "POST PUT DELETE /accounts/* except /accounts/:id/away"),
      (agent, "POST PUT DELETE /customers/*"),
      (agent, "POST PUT DELETE /calendars/*"),
      (agent, "/reports/*"),
    ],
  }
}

// This finds each route by itself, including any that's added later, and fails if one customer can
// see or change another's data.
test "each route keeps customers apart, and keeps each role to its own work" {
  set_time_limit(10m)

  // Trying these would sign the test's own people out. src/accounts.tests covers them.
  access_test.run(
    with_server,
    set_up_customer,
    [:untested("/accounts/:id/token")],
    read_rows: test_db.rows,
  )
}

// All 128 seeds take ten minutes. To try them, make the seed the test's parameter.
test "no sequence of requests breaks one of the database's rules, or gets a 500" {
  set_time_limit(10m)
  request_search.run(with_server, request_search.Seed(each(0..4)), set_up_customer)
}
