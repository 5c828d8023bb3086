// The tests of the server as a whole. A rule's own tests are beside the module that has the rule.
import keys { FakeKeys }
import server/access_test { Customer }
import server/db { Schema }
import server/request_search
import server/scenarios { anonymous }
import server/test_db
import ./scenes {
  add_account, add_office_calendar, assign, customer_with_contract, id_of, manager, mark_away,
  open_ticket, reply, report_for, set_contract,
}

with scenarios
with Keys, KeyChecks = scenes.fake_keys()

// Runs the real server beside an empty database, on a simulated network and clock.
pub fn with_server(scene: fn()) { test_db.run(main, database.Migrations.steps, scene) }

test "anyone may ask whether the server is up" {
  with_server(() => { expect anonymous().get("/healthz").status() == 200 })
}

// ## Every route, as every kind of caller

fn set_up_customer(name: Str) -> Customer {
  (person, agent) = (customer_with_contract(name), add_account("agent", "agent"))
  (customer_id, agent_id) = (person.get("/me").int_at("customer_id"), id_of(agent))
  _ = set_contract(customer_id, add_office_calendar(name))
  (ticket, closed) = (open_ticket(person), open_ticket(person))
  _ = [reply(agent, ticket, "question"), reply(person, ticket), assign(agent, ticket, agent_id)]
  _ = ["close", "reopen"].map(action => person.post("{closed}/{action}", ""))
  _ = reply(agent, closed, "answer")

  // The agent takes this customer's urgent ticket. The others let that work more than once.
  for priority in ["urgent", "low", "low", "low"] { _ = open_ticket(person, priority) }
  _ = [
    agent.post("/queue/next", ""),
    agent.get("/queue?after={agent.get("/queue?limit=1").text_at("next")}"),
  ]

  _ = [add_account("boss", "manager").get("/me"), person.get("/tickets?missed_in=2027-03")]
  _ = manager().put("/accounts/{agent_id}/max-open", `{"max_open":100}`)
  _ = mark_away(agent, agent_id, false)
  _ = report_for("2027-03")
  lists = [
    "/calendars",
    "/customers/{customer_id}/contracts",
    "/tickets",
    "{ticket}/replies",
    "{ticket}/events",
  ]
  for list in lists {
    _ = person.get("{list}?after={person.get("{list}?limit=1").text_at("next")}")
  }

  Customer {
    people: [person],
    staff: [manager(), agent],
    staff_only: [
      "/accounts/*",
      "POST /customers",
      "POST /customers/:customer_id/contracts",
      "POST /calendars",
      "/calendars/:id/holidays/:day",
      "/tickets/:id/priority",
      "/tickets/:id/agent",
      "/queue/*",
      "/reports/*",
    ],
    never_changes: [
      ([person], "select account::text from account"),
      ([agent], "select (id, name, role, token_hash, customer_id, max_open)::text from account"),
      ([agent], "select away::text from account where id <> {agent_id}"),
      ([person, agent], "select customer::text from customer"),
      ([person, agent], "select contract::text from contract"),
      ([person, agent], "select calendar::text from calendar"),
      ([person, agent], "select business_hours::text from business_hours"),
      ([person, agent], "select holiday::text from holiday"),
    ],
    refused: [
      (agent, "POST PUT DELETE /accounts/* except /accounts/:id/away"),
      (agent, "POST PUT DELETE /customers/*"),
      (agent, "POST PUT DELETE /calendars/*"),
      (agent, "/reports/*"),
    ],
  }
}

// This finds each route by itself, including any that's added later, and fails if one customer can
// see or change another's data.
test "each route keeps customers apart, and keeps each role to its own work" {
  set_time_limit(10m)

  // Trying these would sign the test's own people out. src/accounts.tests covers them.
  access_test.run(
    with_server,
    set_up_customer,
    [:untested("/accounts/:id/token")],
    read_rows: test_db.rows,
  )
}

// All 128 seeds take ten minutes. To try them, make the seed the test's parameter.
test "no sequence of requests breaks one of the database's rules, or gets a 500" {
  set_time_limit(10m)
  request_search.run(with_server, request_search.Seed(each(0..4)), set_up_customer)
}
