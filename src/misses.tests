// Whose miss it is, and who may change it. Every ticket opens at 09:00:00 on Monday, March 1, and
// times are on that day.
import keys
import tasks
import server/scenarios { Reply, move_clock, set_peer, wait }
import ./main { with_server }
import ./scenes {
  add_account, ann_gus_and_hal, assign, at, call_time, customer_with_contract, event_kinds, gus_id,
  hal_id, listed, manager, open_ticket, reply, report_for, set_priority,
}

with scenarios
with keys.Keys, keys.KeyChecks = scenes.fake_keys()

// The lines of March's report, such as "1 urgent 3 Gus". Only Ann has tickets.
fn report_lines() -> List<Text> {
  report = report_for("2027-03")
  if report.int_at("customers.size") == 0 { return [] }
  List.filled_by(report.int_at("customers.0.breakdown.size"), i => {
    fields = ["missed", "priority", "agent_id", "agent_name"]
    fields
      .map(field => report.json_at("customers.0.breakdown.{i}.{field}"))
      .join(" ")
      .replace(`"`, "")
  })
}

// ## Whose miss it is

test "a miss stays with the agent who had the ticket, whoever has it later" {
  with_server(() => {
    (ann, gus, hal) = ann_gus_and_hal()
    ticket = open_ticket(ann, "urgent")
    at("09:10")
    expect assign(gus, ticket, gus_id).json_at("missed_agent_id") == "null"
    at("10:30")
    for shown in [assign(hal, ticket, hal_id), ann.get(ticket)] {
      expect shown.int_at("agent_id") == hal_id and shown.int_at("missed_agent_id") == gus_id
    }

    expect report_lines() == ["1 urgent 3 Gus"]
    expect listed(manager(), "missed_agent_id={gus_id}") == [1]
    expect listed(manager(), "agent_id={hal_id}") == [1]
    expect listed(manager(), "missed_agent_id={hal_id}") == []
    expect listed(customer_with_contract("bo"), "missed_agent_id={gus_id}") == []

    at("10:40")
    expect hal.put("{ticket}/agent", `{"agent_id":null}`).json_at("agent_id") == "null"
    expect report_lines() == ["1 urgent 3 Gus"]
  })
}

test "an assignment in the deadline's own second counts, and a later one doesn't" {
  with_server(() => {
    (ann, gus, hal) = ann_gus_and_hal()
    tickets = List.filled_by(3, _ => open_ticket(ann, "urgent"))
    at("09:10")
    for ticket in tickets[..2] { _ = assign(gus, ticket, gus_id) }
    at("10:00")
    _ = assign(hal, tickets[0], hal_id)
    move_clock(1s)
    _ = assign(hal, tickets[1], hal_id)
    at("10:30")
    _ = assign(hal, tickets[2], hal_id)
    expect report_lines() == ["1 urgent 3 Gus", "1 urgent 4 Hal", "1 urgent null null"]
    expect tickets.map(ticket => ann.get(ticket).json_at("missed_agent_id"))
      == ["{hal_id}", "{gus_id}", "null"]
  })
}

test "a priority that moves the deadline into the past gives the miss to whoever had it then" {
  with_server(() => {
    (ann, gus, hal) = ann_gus_and_hal()
    ticket = open_ticket(ann)
    at("09:10")
    _ = assign(gus, ticket, gus_id)
    at("11:00")
    _ = assign(hal, ticket, hal_id)
    at("12:00")
    raised = set_priority(hal, ticket, "urgent")
    expect raised.status() == 200 and raised.text_at("deadline") == "2027-03-01T10:00:00Z"
    expect raised.int_at("missed_agent_id") == gus_id
    expect report_lines() == ["1 urgent 3 Gus"]
    expect is_manager_only(set_priority(hal, ticket, "normal"))
  })
}

test "an agent who takes a ticket during a pause has it at the later deadline" {
  with_server(() => {
    (ann, gus, hal) = ann_gus_and_hal()
    ticket = open_ticket(ann, "urgent")
    at("09:10")
    _ = assign(gus, ticket, gus_id)
    at("09:30")
    _ = reply(gus, ticket, "question")
    at("11:00")
    _ = assign(hal, ticket, hal_id)
    at("14:00")
    _ = reply(ann, ticket)
    at("14:45")
    taken_back = assign(gus, ticket, gus_id)
    expect taken_back.text_at("deadline") == "2027-03-01T14:30:00Z"
    expect taken_back.int_at("missed_agent_id") == hal_id
    expect report_lines() == ["1 urgent 4 Hal"]
  })
}

test "an agent's misses are listed once they've happened, with any of the other filters" {
  with_server(() => {
    (ann, gus, hal) = ann_gus_and_hal()
    tickets = ["urgent", "urgent", "high", "low"].map(priority => open_ticket(ann, priority))
    for ticket in tickets { _ = assign(gus, ticket, gus_id) }
    by_gus = "missed_agent_id={gus_id}"
    at("10:00")
    expect listed(manager(), by_gus) == []
    move_clock(1s)
    expect listed(manager(), by_gus) == [1, 2]

    at("14:00")
    _ = [assign(hal, tickets[0], hal_id), reply(gus, tickets[1], "answer")]
    expect listed(manager(), by_gus) == [1, 2, 3] and listed(ann, by_gus) == [1, 2, 3]
    expect listed(manager(), "{by_gus}&missed_in=2027-03&customer_id=1&priority=urgent") == [1, 2]
    expect listed(manager(), "{by_gus}&missed_in=2027-04") == []
    expect listed(manager(), "{by_gus}&agent_id={hal_id}") == [1]
    expect listed(manager(), "{by_gus}&status=closed") == [2]

    next = manager().get("/tickets?{by_gus}&limit=2").text_at("next")
    expect listed(manager(), "{by_gus}&after={next}") == [3]
    expect manager().get("/tickets?missed_agent_id=Gus").status() == 400
  })
}

// ## Who may change a missed ticket's priority

fn is_manager_only(response: Reply) -> Bool {
  response.status() == 403 and response.contains(`"manager_only"`)
}

test "an agent can't undo a miss by reopening the ticket and lowering it, but a manager can" {
  with_server(() => {
    (ann, gus, hal) = ann_gus_and_hal()
    boss = if each(true, false) { manager() } else { add_account("boss", "manager") }
    ticket = open_ticket(ann, "urgent")
    at("09:10")
    _ = assign(gus, ticket, gus_id)
    at("10:30")
    _ = reply(gus, ticket, "answer")

    at("11:00")
    for person in [gus, boss] {
      for priority in ["low", "urgent"] {
        refused = set_priority(person, ticket, priority)
        expect refused.status() == 409 and refused.contains(`"is_closed"`)
      }
    }

    expect gus.post("{ticket}/reopen", "").status() == 200
    expect is_manager_only(set_priority(gus, ticket, "low"))
    expect set_priority(gus, ticket, "urgent").status() == 200
    expect event_kinds(ticket) == ["opened", "assigned", "answered", "reopened"]
    expect report_lines() == ["1 urgent 3 Gus"]

    at("11:30")
    lowered = set_priority(boss, ticket, "high")
    expect ann.get("{ticket}/clock").int_at("used_seconds") == 7200
    expect lowered.text_at("deadline") == "2027-03-01T13:30:00Z"
    expect lowered.json_at("is_missed") == "false" and lowered.json_at("missed_agent_id") == "null"
    expect report_lines() == []

    at("12:00")
    _ = assign(hal, ticket, hal_id)
    at("14:00")
    expect report_lines() == ["1 high 4 Hal"]
  })
}

test "an agent may change a priority in the deadline's own second, and not in the next" {
  with_server(() => {
    (ann, gus, _) = ann_gus_and_hal()
    (first, second) = (open_ticket(ann, "urgent"), open_ticket(ann, "urgent"))
    at("10:00")
    lowered = set_priority(gus, first, "normal")
    expect lowered.status() == 200 and lowered.text_at("deadline") == "2027-03-02T09:00:00Z"
    move_clock(1s)
    expect is_manager_only(set_priority(gus, second, "normal"))
  })
}

test "an agent can't raise a missed ticket's priority either, even while it's waiting" {
  with_server(() => {
    (ann, gus, _) = ann_gus_and_hal()
    ticket = open_ticket(ann, "high")
    at("14:00")
    _ = reply(gus, ticket, each("comment", "question"))
    expect is_manager_only(set_priority(gus, ticket, "urgent"))
    expect report_lines() == ["1 high null null"]
  })
}

test "a server whose clock is behind the ticket's last event doesn't let an agent change a miss" {
  with_server(() => {
    (ann, gus, hal) = ann_gus_and_hal()
    ticket = open_ticket(ann, "urgent")
    _ = assign(gus, ticket, gus_id)
    at("10:30")
    _ = reply(gus, ticket, "question")

    at("09:45")
    expect is_manager_only(set_priority(gus, ticket, "low"))
    expect assign(hal, ticket, hal_id).status() == 200
    at("10:30")
    expect report_lines() == ["1 urgent 3 Gus"]
  })
}

// ## Requests that race

test "of two agents who change a priority at once, the second is judged by what the first did" {
  with_server(() => {
    (ann, gus, hal) = ann_gus_and_hal()
    tickets = List.filled_by(20, _ => open_ticket(ann))
    at("12:00")
    set_peer("sql", :slow(call_time))

    var lowerings = Set<Int>()
    for round, ticket in tickets {
      (raised, lowered) = tasks.all(
        () => {
          wait(call_time * 5)
          set_priority(gus, ticket, "urgent")
        },
        () => {
          wait(call_time * round)
          set_priority(hal, ticket, "low")
        },
      )

      // Either Hal's came first, or the ticket was missed by his turn.
      expect raised.status() == 200 and ann.get(ticket).text_at("priority") == "urgent"
      lowerings.add(lowered.status())
    }

    expect lowerings == Set.of([200, 403])
  })
}

// The deadline's second ends at each of the requests' database calls in turn.
test "a request that's under way as the deadline passes goes by the date of its event" {
  with_server(() => {
    (ann, gus, hal) = ann_gus_and_hal()
    var endings = Set<(Bool, Int)>()
    for round in 0..25 {
      at("09:00")
      (passed_on, lowered) = (open_ticket(ann, "urgent"), open_ticket(ann, "urgent"))
      _ = assign(gus, passed_on, gus_id)
      at("10:00")
      move_clock(1s - call_time * round)
      set_peer("sql", :slow(call_time))
      (_, lowering) =
        tasks.all(() => assign(hal, passed_on, hal_id), () => set_priority(gus, lowered, "low"))
      set_peer("sql", :ok)

      at("10:30")
      is_in_time = ann.get("{passed_on}/events").text_at("items.2.at") == "2027-03-01T10:00:00Z"
      expect ann.get(passed_on).int_at("missed_agent_id")
        == if is_in_time { hal_id } else { gus_id }
      if lowering.status() == 200 {
        expect ann.get("{lowered}/events").text_at("items.1.at") == "2027-03-01T10:00:00Z"
      } else {
        expect is_manager_only(lowering) and event_kinds(lowered) == ["opened"]
      }

      endings.add((is_in_time, lowering.status()))
    }

    expect endings.has((true, 200)) and endings.has((false, 403))
  })
}
