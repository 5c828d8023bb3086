// The steps that scenes take, which several test files share.
import json
import keys { FakeKeys }
import sql
import time { Date }
import server/db { Db }
import server/scenarios { Reply, TestClient, as_user, move_clock }
import server/test_db
import ./samples
import ./week { Period, Weekday }

const admin_token: Str = "the admin's token for tests"

// The test database accepts any client, so its password is empty.
pub fn fake_keys() -> FakeKeys {
  FakeKeys.with_keys([("DATABASE_URL", "".bytes), ("ADMIN_TOKEN", admin_token.bytes)])
}

pub fn with_token(name: Str, token: Str) -> TestClient {
  as_user(name).with_header("authorization", "Bearer {token}")
}

pub fn manager() -> TestClient { with_token("manager", admin_token) }

pub fn add_customer(name: Str) -> Int {
  manager().post("/customers", json.object().put("name", name).finish()).int_at("id")
}

pub fn add_account(name: Str, role: Str, customer_id: Int? = none) -> TestClient {
  body = json.object().put("name", name).put("role", role).put("customer_id", customer_id).finish()
  id = manager().post("/accounts", body).int_at("id")
  with_token(name, manager().post("/accounts/{id}/token", "").text_at("token"))
}

pub fn id_of(person: TestClient) -> Int { person.get("/me").int_at("id") }

pub fn add_calendar(name: Str, time_zone: Str, hours: [Period], holidays: [Date] = []) -> Int {
  body = json.object().put("name", name).put("time_zone", time_zone).put("hours", hours)
  manager().post("/calendars", body.put("holidays", holidays).finish()).int_at("id")
}

// Monday to Friday, from 9 to 5.
pub fn add_office_calendar(name: Str, time_zone: Str = "UTC") -> Int {
  add_calendar(name, time_zone, Weekday.all[..5].map(day => samples.hours(day, 9, 17)))
}

pub fn add_always_open_calendar() -> Int {
  add_calendar("Always", "UTC", Weekday.all.map(day => samples.hours(day, 0, 24)))
}

// It promises 16, 8, 4 and 1 business hours, unless you pass another time for `normal`.
pub fn contract_body(calendar_id: Int, normal: Int = 480) -> Text {
  minutes = json.object().put("low", 960).put("normal", normal).put("high", 240).put("urgent", 60)
  json.object().put("calendar_id", calendar_id).object("response_minutes", minutes).finish()
}

pub fn set_contract(customer_id: Int, calendar_id: Int, normal: Int = 480) -> Reply {
  manager().post("/customers/{customer_id}/contracts", contract_body(calendar_id, normal))
}

// Adds a customer with a calendar and a contract of their own, and signs in one of their people.
pub fn customer_with_contract(name: Str, time_zone: Str = "UTC") -> TestClient {
  id = add_customer(name)
  expect set_contract(id, add_office_calendar(name, time_zone)).status() == 201
  add_account(name, "customer", id)
}

pub fn try_to_open(customer: TestClient, priority: Str = "normal") -> Reply {
  text = json.object().put("subject", "{customer.name}'s printer").put("body", "It's on fire.")
  customer.post("/tickets", text.put("priority", priority).finish())
}

pub fn reply(person: TestClient, ticket: Str, kind: Str = "comment") -> Reply {
  body = json.object().put("kind", kind).put("body", "A {kind} from {person.name}").finish()
  person.post("{ticket}/replies", body)
}

// Returns the ticket's path.
pub fn open_ticket(customer: TestClient, priority: Str = "normal") -> Text {
  "/tickets/{try_to_open(customer, priority).int_at("id")}"
}

// Takes a time in UTC. A scene begins on Monday, March 1, 2027, just after 09:00.
pub fn set_time(text: Str) {
  move_clock(Moment.from_seconds(samples.utc(text)) - Clock.now())
}

pub const gus_id = 3
pub const hal_id = 4

pub fn ann_gus_and_hal() -> (TestClient, TestClient, TestClient) {
  people = (customer_with_contract("ann"), add_account("Gus", "agent"), add_account("Hal", "agent"))
  at("09:00")
  people
}

pub fn at(time: Str) { set_time("2027-03-01 {time}") }

pub fn set_priority(person: TestClient, ticket: Str, priority: Str) -> Reply {
  person.put("{ticket}/priority", json.object().put("priority", priority).finish())
}

pub fn assign(person: TestClient, ticket: Str, agent_id: Int) -> Reply {
  person.put("{ticket}/agent", json.object().put("agent_id", agent_id).finish())
}

pub fn minutes_used(ticket: Str) -> Int {
  manager().get("{ticket}/clock").int_at("used_seconds") / 60
}

pub fn event_kinds(ticket: Str) -> List<Text> {
  events = manager().get("{ticket}/events")
  List.filled_by(events.int_at("items.size"), i => events.text_at("items.{i}.kind"))
}

pub fn report_for(month: Str) -> Reply { manager().get("/reports/missed-deadlines?month={month}") }

pub fn listed(person: TestClient, query: Str) -> List<Int> {
  page = person.get("/tickets?{query}")
  List.filled_by(page.int_at("items.size"), i => page.int_at("items.{i}.id"))
}

pub fn queue_field(field: Str, query: Str = "") -> List<Int> {
  page = manager().get("/queue?{query}")
  List.filled_by(page.int_at("items.size"), i => page.int_at("items.{i}.{field}"))
}

pub fn queued(query: Str = "") -> List<Int> { queue_field("id", query) }

// March 2, as a holiday on the first calendar.
pub const tuesday: Str = "/calendars/1/holidays/2027-03-02"

pub fn on_tuesday(time: Str) { set_time("2027-03-02 {time}") }

pub fn shut_on_tuesday() -> Reply { manager().put(tuesday, "") }

pub fn listed_holidays() -> Text { manager().get("/calendars/1").json_at("holidays") }

// The ticket and its clock have to agree on it.
pub fn deadline_of(ticket: Str) -> Text {
  deadline = manager().get(ticket).text_at("deadline")
  expect manager().get("{ticket}/clock").text_at("deadline") == deadline
  deadline
}

pub fn ask_for_next(agent: TestClient) -> Reply { agent.post("/queue/next", "") }

pub fn mark_away(person: TestClient, id: Int, away: Bool = true) -> Reply {
  person.put("/accounts/{id}/away", json.object().put("away", away).finish())
}

pub fn is_conflict(response: Reply, code: Str) -> Bool {
  response.status() == 409 and response.contains(`"` + code + `"`)
}

// How long a call to the database takes in a race. A request that waits a multiple of this begins
// at one of another's calls.
pub const call_time = 20ms

pub fn run_sql(statement: sql.Statement) {
  with db.Pool = db.new_pool(), Db = test_db.of_scene() {
    db.transaction(tx => tx.execute(statement))
  }
}
