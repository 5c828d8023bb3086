// Random histories, on the server and in a plain model. The model follows the spec's words, a
// quarter of an hour at a time, and uses none of the service's code.
import json
import keys
import random
import time { Date }
import server/scenarios { TestClient, move_clock }
import ./main { with_server }
import ./samples { utc }
import ./scenes {
  add_account, add_customer, add_office_calendar, ask_for_next, is_conflict, listed, manager,
  mark_away, reply, report_for, set_contract, set_priority, try_to_open,
}

with scenarios
with keys.Keys, keys.KeyChecks = scenes.fake_keys()

// ## The model

// Customers, calendars and tickets are numbered from 1, as they are on the server.
const customer_names: List<Text> = ["ann", "bo", "kiri"]
const priorities: List<Text> = ["urgent", "high", "normal", "low"]
const agents: List<(Int?, Text?)> = [(5, "al"), (6, "amy"), (none, none)]

// Both calendars are from 9 to 5 on weekdays. The first is in New York, where summer time begins on
// March 14, and the second is in Auckland, where it ends on April 4.
fn wall_clock(calendar: Int, moment: Moment) -> Moment {
  if calendar == 1 {
    return moment - if moment.seconds() < utc("2027-03-14 07:00") { 5h } else { 4h }
  }

  moment + if moment.seconds() < utc("2027-04-03 14:00") { 13h } else { 12h }
}

data Contract { calendar: Int, normal_minutes: Int }

// A quarter of an hour that counted against a ticket, and who had the ticket as it began.
data Quarter { start: Moment, agent: Int? }

data Ticket {
  id: Int,
  customer: Int,
  contract: Contract,
  priority: Text,
  status: Text = "open",
  agent: Int? = none,
  counted_quarters: List<Quarter> = [],
}

data Model {
  now: Moment,
  contracts: List<Contract>,
  holidays: Set<(Int, Text)> = Set(),
  tickets: List<Ticket> = [],
  away: Set<Int> = Set(),
  limits: Map<Int, Int?> = Map(),
}

fn Ticket.allowed_quarters(self) -> Int {
  minutes = match @priority[..] {
    "urgent" => 60
    "high" => 240
    "normal" => @contract.normal_minutes
    else => 960
  }

  minutes / 15
}

fn Ticket.is_missed(self) -> Bool { @counted_quarters.size > @allowed_quarters() }

// The deadline is the start of the first quarter that's over the allowance.
fn Ticket.missed_agent(self) -> Int? {
  first_over = try @counted_quarters.get(@allowed_quarters())
  first_over.agent
}

fn Ticket.has_used(self, calendar: Int, date: Str) -> Bool {
  @contract.calendar == calendar
    and @counted_quarters.any(quarter => "{time.date(wall_clock(calendar, quarter.start))}" == date)
}

fn Ticket.pass_quarter(edit self, quarter: Moment, holidays: Set<(Int, Text)>) {
  local = wall_clock(@contract.calendar, quarter)
  date = time.date(local)
  is_workday = date.weekday() <= 5 and not holidays.has((@contract.calendar, "{date}"))
  if @status == "open" and is_workday and 9 <= time.time_of_day(local).hour < 17 {
    @counted_quarters.push(Quarter { start: quarter, agent: @agent })
  }
}

// The start of the first quarter that's over the allowance, as JSON.
fn Model.deadline(self, ticket: Ticket) -> Text {
  var later = copy ticket, quarter = @now
  while later.status == "open" and not later.is_missed() {
    later.pass_quarter(quarter, @holidays)
    quarter += 15m
  }

  first_over = later.counted_quarters.get(ticket.allowed_quarters()) else return "null"
  json.encode(time.Timestamp.of(first_over.start))
}

// Deadlines sort as their text does, and `priorities` has the highest first.
fn Model.queue(self) -> List<Ticket> {
  @tickets
    .filter(ticket => ticket.status == "open")
    .sorted_by(
      ticket => (
        @deadline(ticket),
        priorities.find(ticket.priority) else panic("not a priority"),
        ticket.id,
      )
    )
}

fn Ticket.seconds_left(self) -> Int { (@allowed_quarters() - @counted_quarters.size) * 900 }

fn Ticket.leave_if_away(edit self, away: Set<Int>) {
  if @status == "open" and @agent is some(id) and away.has(id) { @agent = none }
}

fn Model.missed_in(self, month: Str) -> List<Ticket> {
  @tickets.filter(ticket => {
    first_over = ticket.counted_quarters.get(ticket.allowed_quarters()) else return false
    "{time.date(wall_clock(ticket.contract.calendar, first_over.start))}".starts_with(month)
  })
}

data Group { priority: Text, agent_id: Int?, agent_name: Text?, missed: Int }
Group is json.Json { writes_null = true }
data CustomerMisses is json.Json { id: Int, name: Text, missed: Int, breakdown: List<Group> }
data Report is json.Json { month: Text, missed: Int, customers: List<CustomerMisses> }

fn Model.report(self, month: Str) -> Report {
  misses = @missed_in(month)
  var customers = List<CustomerMisses>()
  for at, name in customer_names {
    own = misses.filter(ticket => ticket.customer == at + 1)
    var breakdown = List<Group>()
    for priority in priorities {
      for (agent_id, agent_name) in agents {
        missed =
          own.count(ticket => ticket.priority == priority and ticket.missed_agent() == agent_id)
        if missed > 0 {
          breakdown.push(Group { priority, agent_id, agent_name, missed })
        }
      }
    }

    if own.size > 0 {
      customers.push(CustomerMisses { id: at + 1, name, missed: own.size, breakdown })
    }
  }

  Report { month, missed: misses.size, customers }
}

// ## Steps, each taken on the server and in the model

fn open_ticket(edit model: Model, edit rng: random.Rng, people: [TestClient]) {
  (at, priority) = (rng.below(3), priorities[rng.below(4)])
  id = try_to_open(people[at], priority).int_at("id")
  model.tickets.push(Ticket { id, customer: at + 1, contract: model.contracts[at], priority })
}

fn change_contract(edit model: Model, edit rng: random.Rng) {
  at = rng.below(3)
  contract = Contract { calendar: 1 + rng.below(2), normal_minutes: 120 * (1 + rng.below(6)) }
  expect set_contract(at + 1, contract.calendar, contract.normal_minutes).status() == 201
  model.contracts[at] = contract
}

// Makes a day a holiday, or a workday if it was one. That's refused for the customer's yesterday.
// Their today can only become a holiday, and only if that gives no ticket any used time back.
fn change_holiday(edit model: Model, edit rng: random.Rng) {
  (calendar, days_ahead) = (1 + rng.below(2), [-1, 0, 0, 0, 1, 1, 1, 2][rng.below(8)])
  day = (calendar, "{time.date(wall_clock(calendar, model.now) + 24h * days_ahead)}")
  method = if model.holidays.has(day) { "DELETE" } else { "PUT" }
  is_used = model.tickets.any(ticket => ticket.has_used(calendar, day.1))
  is_refused = days_ahead < 0 or (days_ahead == 0 and (method == "DELETE" or is_used))
  changed = manager().call(method, "/calendars/{calendar}/holidays/{day.1}", "")
  expect if is_refused { is_conflict(changed, "day_has_begun") } else { changed.status() == 204 }
  if is_refused { return }
  if method == "PUT" { model.holidays.add(day) } else { model.holidays.swap_remove(day) }
}

fn take_next(edit model: Model, id: Int, agent: TestClient) {
  (taken, queue) = (ask_for_next(agent), model.queue())
  if model.away.has(id) {
    expect is_conflict(taken, "agent_away")
  } else if model.limits.get(id) is some(some(limit))
      and queue.count(ticket => ticket.agent == id) >= limit {
    expect is_conflict(taken, "at_capacity")
  } else if queue.first_where(ticket => ticket.agent is none) is some(first) {
    expect taken.int_at("id") == first.id and taken.int_at("seconds_left") == first.seconds_left()
    model.tickets[first.id - 1].agent = id
  } else {
    expect is_conflict(taken, "queue_empty")
  }
}

// One of the agents takes the next ticket, goes away, comes back or gets a new limit.
fn use_queue(edit model: Model, edit rng: random.Rng, al_and_amy: [TestClient]) {
  id = 5 + rng.below(2)
  agent = al_and_amy[id - 5]
  match rng.below(8) {
    0 => {
      expect mark_away(agent, id).status() == 200
      model.away.add(id)
      for edit ticket in model.tickets { ticket.leave_if_away(model.away) }
    }
    1..=3 => {
      expect mark_away(agent, id, false).status() == 200
      model.away.swap_remove(id)
    }
    4 => {
      limit = [some(1), some(2), none][rng.below(3)]
      body = `{"max_open":` + json.encode(limit) + "}"
      expect manager().put("/accounts/{id}/max-open", body).status() == 200
      model.limits[id] = limit
    }
    else => take_next(edit model, id, agent)
  }
}

fn work_on(
  edit ticket: Ticket,
  edit rng: random.Rng,
  people: [TestClient],
  al: TestClient,
  away: Set<Int>,
) {
  is_manager = rng.below(3) == 0
  (path, owner, staff) =
    ("/tickets/{ticket.id}", people[ticket.customer - 1], if is_manager { manager() } else { al })
  is_closed = ticket.status == "closed"
  match rng.below(12) {
    0..=5 if is_closed => {
      expect (if rng.below(2) == 0 { owner } else { staff }).post("{path}/reopen", "").status()
        == 200
      ticket.status = "open"
      ticket.leave_if_away(away)
    }
    0..=6 => {
      (person, kind, status) = [
        (owner, "comment", "open"),
        (owner, "comment", "open"),
        (staff, "comment", ticket.status[..]),
        (staff, "question", "waiting"),
        (staff, "answer", "closed"),
      ][rng.below(5)]
      expect reply(person, path, kind).status() == if is_closed { 409 } else { 201 }
      if not is_closed { ticket.status = status }
      ticket.leave_if_away(away)
    }
    7 | 8 => {
      priority = priorities[rng.below(4)]
      needs_manager = ticket.is_missed() and priority != ticket.priority
      status = if is_closed { 409 } else if needs_manager and not is_manager { 403 } else { 200 }
      expect set_priority(staff, path, priority).status() == status
      if status == 200 { ticket.priority = priority }
    }
    9 | 10 => {
      agent = agents[rng.below(3)].0
      body = `{"agent_id":` + json.encode(agent) + "}"
      assigned = staff.put("{path}/agent", body)
      is_refused = is_closed or (agent is some(id) and away.has(id))
      expect assigned.status() == if is_refused { 409 } else { 200 }
      if is_refused { return }
      ticket.agent = agent
      expect assigned.json_at("missed_agent_id") == json.encode(ticket.missed_agent())
    }
    else => {
      is_owner = rng.below(2) == 0
      may_close = ticket.status == "waiting" or (is_owner and not is_closed)
      expect (if is_owner { owner } else { staff }).post("{path}/close", "").status()
        == if may_close { 200 } else { 409 }
      if may_close { ticket.status = "closed" }
    }
  }
}

// ## Comparing them

// A request takes some milliseconds, which mustn't add up to a second.
fn Model.set_clock(self) { move_clock(@now - Clock.now()) }

fn Model.compare_tickets(self, one: Ticket, owner: TestClient) {
  @set_clock()
  all = manager().get("/tickets")
  expect all.int_at("items.size") == @tickets.size
  for at, ticket in @tickets {
    expect all.text_at("items.{at}.status") == ticket.status
    expect all.text_at("items.{at}.priority") == ticket.priority
    expect all.json_at("items.{at}.agent_id") == json.encode(ticket.agent)
    expect all.json_at("items.{at}.deadline") == @deadline(ticket)
    expect all.json_at("items.{at}.is_missed") == "{ticket.is_missed()}"
    expect all.json_at("items.{at}.missed_agent_id") == json.encode(ticket.missed_agent())
  }

  clock = owner.get("/tickets/{one.id}/clock")
  expect clock.int_at("used_seconds") == one.counted_quarters.size * 900
  for shown in [clock, owner.get("/tickets/{one.id}")] {
    expect shown.json_at("deadline") == @deadline(one)
    expect shown.json_at("is_missed") == "{one.is_missed()}"
  }
}

fn Model.compare_queue(self) {
  @set_clock()
  (page, queue) = (manager().get("/queue"), @queue())
  expect page.int_at("items.size") == queue.size
  for at, ticket in queue {
    expect page.int_at("items.{at}.id") == ticket.id
    expect page.int_at("items.{at}.seconds_left") == ticket.seconds_left()
  }
}

fn Model.compare_misses(self, customer: Int, person: TestClient) {
  for month in ["2027-03", "2027-04"] {
    @set_clock()
    expect report_for(month).body == json.encode(@report(month))
    expect listed(person, "missed_in={month}")
      == @missed_in(month).filter(ticket => ticket.customer == customer).map(ticket => ticket.id)
  }

  for agent in [5, 6] {
    @set_clock()
    own = @tickets.filter(ticket => ticket.customer == customer and ticket.missed_agent() == agent)
    expect listed(person, "missed_agent_id={agent}") == own.map(ticket => ticket.id)
  }
}

// A run lasts about ten days, so it passes a change of the clocks, and maybe the end of a month.
test "the tickets, their clocks, the queue and the reports agree with a plain model" {
  set_time_limit(5m)
  start = Moment.from_seconds(utc(each("2027-03-11 15:00", "2027-03-29 15:00")))
  var rng = random.new(each(0..8) + start.seconds())
  with_server(() => {
    _ = [
      add_office_calendar("NY", "America/New_York"),
      add_office_calendar("NZ", "Pacific/Auckland"),
    ]
    people = customer_names.map(name => add_account(name, "customer", add_customer(name)))
    (al, amy) = (add_account("al", "agent"), add_account("amy", "agent"))
    contracts = [(1, 480), (1, 720), (2, 480)].map(((calendar, normal_minutes)) => Contract {
      calendar,
      normal_minutes,
    })

    for at, contract in contracts {
      _ = set_contract(at + 1, contract.calendar, contract.normal_minutes)
    }

    var model = Model { now: start, contracts }
    for step in 0..100 {
      for _ in 0..rng.below(20) {
        for edit ticket in model.tickets { ticket.pass_quarter(model.now, model.holidays) }
        model.now += 15m
      }

      // The newest three tickets get the work, so each has a long history.
      model.set_clock()
      if step % 10 == 0 { open_ticket(edit model, edit rng, people) }
      at = model.tickets.size - 1 - rng.below(min(model.tickets.size, 3))
      match rng.below(12) {
        0 => change_contract(edit model, edit rng)
        1..=3 => change_holiday(edit model, edit rng)
        else => work_on(edit model.tickets[at], edit rng, people, al, model.away)
      }

      model.set_clock()
      if rng.below(2) == 0 { use_queue(edit model, edit rng, [al, amy]) }
      model.compare_queue()

      ticket = model.tickets[at]
      model.compare_tickets(ticket, people[ticket.customer - 1])
      model.compare_misses(ticket.customer, people[ticket.customer - 1])
    }
  })
}
