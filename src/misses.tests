// Whose miss it is. Every ticket opens at 09:00:00 on Monday, March 1, and times are on that day.
import keys
import server/scenarios { TestClient, move_clock }
import ./main { with_server }
import ./scenes {
  add_account, assign, customer_with_contract, listed, manager, open_ticket, reply, report_for,
  set_priority, set_time,
}

with scenarios
with keys.Keys, keys.KeyChecks = scenes.fake_keys()

const gus_id = 3
const hal_id = 4

fn ann_gus_and_hal() -> (TestClient, TestClient, TestClient) {
  people = (customer_with_contract("ann"), add_account("Gus", "agent"), add_account("Hal", "agent"))
  at("09:00")
  people
}

fn at(time: Str) { set_time("2027-03-01 {time}") }

// The lines of March's report, such as "1 urgent 3 Gus". Only Ann has tickets.
fn report_lines() -> List<Text> {
  report = report_for("2027-03")
  if report.int_at("customers.size") == 0 { return [] }
  List.filled_by(report.int_at("customers.0.breakdown.size"), i => {
    fields = ["missed", "priority", "agent_id", "agent_name"]
    fields
      .map(field => report.json_at("customers.0.breakdown.{i}.{field}"))
      .join(" ")
      .replace(`"`, "")
  })
}

test "a miss stays with the agent who had the ticket, whoever has it later" {
  with_server(() => {
    (ann, gus, hal) = ann_gus_and_hal()
    ticket = open_ticket(ann, "urgent")
    at("09:10")
    expect assign(gus, ticket, gus_id).json_at("missed_agent_id") == "null"
    at("10:30")
    for shown in [assign(hal, ticket, hal_id), ann.get(ticket)] {
      expect shown.int_at("agent_id") == hal_id and shown.int_at("missed_agent_id") == gus_id
    }

    expect report_lines() == ["1 urgent 3 Gus"]
    expect listed(manager(), "missed_agent_id={gus_id}") == [1]
    expect listed(manager(), "agent_id={hal_id}") == [1]
    expect listed(manager(), "missed_agent_id={hal_id}") == []
    expect listed(customer_with_contract("bo"), "missed_agent_id={gus_id}") == []

    at("10:40")
    expect hal.put("{ticket}/agent", `{"agent_id":null}`).json_at("agent_id") == "null"
    expect report_lines() == ["1 urgent 3 Gus"]
  })
}

test "an assignment in the deadline's own second counts, and a later one doesn't" {
  with_server(() => {
    (ann, gus, hal) = ann_gus_and_hal()
    tickets = List.filled_by(3, _ => open_ticket(ann, "urgent"))
    at("09:10")
    for ticket in tickets[..2] { _ = assign(gus, ticket, gus_id) }
    at("10:00")
    _ = assign(hal, tickets[0], hal_id)
    move_clock(1s)
    _ = assign(hal, tickets[1], hal_id)
    at("10:30")
    _ = assign(hal, tickets[2], hal_id)
    expect report_lines() == ["1 urgent 3 Gus", "1 urgent 4 Hal", "1 urgent null null"]
    expect tickets.map(ticket => ann.get(ticket).json_at("missed_agent_id"))
      == ["{hal_id}", "{gus_id}", "null"]
  })
}

test "a priority that moves the deadline into the past gives the miss to whoever had it then" {
  with_server(() => {
    (ann, gus, hal) = ann_gus_and_hal()
    ticket = open_ticket(ann)
    at("09:10")
    _ = assign(gus, ticket, gus_id)
    at("11:00")
    _ = assign(hal, ticket, hal_id)
    at("12:00")
    raised = set_priority(hal, ticket, "urgent")
    expect raised.status() == 200 and raised.text_at("deadline") == "2027-03-01T10:00:00Z"
    expect raised.int_at("missed_agent_id") == gus_id
    expect report_lines() == ["1 urgent 3 Gus"]
  })
}

test "an agent who takes a ticket during a pause has it at the later deadline" {
  with_server(() => {
    (ann, gus, hal) = ann_gus_and_hal()
    ticket = open_ticket(ann, "urgent")
    at("09:10")
    _ = assign(gus, ticket, gus_id)
    at("09:30")
    _ = reply(gus, ticket, "question")
    at("11:00")
    _ = assign(hal, ticket, hal_id)
    at("14:00")
    _ = reply(ann, ticket)
    at("14:45")
    taken_back = assign(gus, ticket, gus_id)
    expect taken_back.text_at("deadline") == "2027-03-01T14:30:00Z"
    expect taken_back.int_at("missed_agent_id") == hal_id
    expect report_lines() == ["1 urgent 4 Hal"]
  })
}

test "an agent's misses are listed once they've happened, with any of the other filters" {
  with_server(() => {
    (ann, gus, hal) = ann_gus_and_hal()
    tickets = ["urgent", "urgent", "high", "low"].map(priority => open_ticket(ann, priority))
    for ticket in tickets { _ = assign(gus, ticket, gus_id) }
    by_gus = "missed_agent_id={gus_id}"
    at("10:00")
    expect listed(manager(), by_gus) == []
    move_clock(1s)
    expect listed(manager(), by_gus) == [1, 2]

    at("14:00")
    _ = [assign(hal, tickets[0], hal_id), reply(gus, tickets[1], "answer")]
    expect listed(manager(), by_gus) == [1, 2, 3] and listed(ann, by_gus) == [1, 2, 3]
    expect listed(manager(), "{by_gus}&missed_in=2027-03&customer_id=1&priority=urgent") == [1, 2]
    expect listed(manager(), "{by_gus}&missed_in=2027-04") == []
    expect listed(manager(), "{by_gus}&agent_id={hal_id}") == [1]
    expect listed(manager(), "{by_gus}&status=closed") == [2]

    next = manager().get("/tickets?{by_gus}&limit=2").text_at("next")
    expect listed(manager(), "{by_gus}&after={next}") == [3]
    expect manager().get("/tickets?missed_agent_id=Gus").status() == 400
  })
}
