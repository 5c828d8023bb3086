import keys
import tasks
import server/scenarios
import ./main { with_server }
import ./scenes {
  add_account, add_office_calendar, ann_gus_and_hal, at, customer_with_contract, event_kinds,
  gus_id, id_of, manager, minutes_used, open_ticket, reply, set_contract, set_priority, set_time,
  try_to_open,
}

with scenarios
with keys.Keys, keys.KeyChecks = scenes.fake_keys()

test "a new priority keeps the time used, and the deadline follows from the total" {
  with_server(() => {
    (ann, al) = (customer_with_contract("ann"), add_account("al", "agent"))
    ticket = open_ticket(ann)
    set_time("2027-03-01 09:30")
    _ = reply(al, ticket, "question")
    set_time("2027-03-02 09:00")
    _ = reply(ann, ticket)

    set_time("2027-03-02 11:00")
    expect set_priority(ann, ticket, "urgent").status() == 403
    expect set_priority(al, ticket, "high").text_at("deadline") == "2027-03-02T12:30:00Z"
    raised = set_priority(al, ticket, "urgent")
    expect raised.text_at("deadline") == "2027-03-02T09:30:00Z"
    expect raised.json_at("is_missed") == "true"
    lowered = set_priority(manager(), ticket, "low")
    expect lowered.text_at("deadline") == "2027-03-03T16:30:00Z"
    expect lowered.json_at("is_missed") == "false"
    expect minutes_used(ticket) == 150
  })
}

test "a reopened ticket keeps the time used, and the contract that it was opened under" {
  with_server(() => {
    (ann, al) = (customer_with_contract("ann"), add_account("al", "agent"))
    ticket = open_ticket(ann)
    expect ann.post("{ticket}/reopen", "").status() == 409
    set_time("2027-03-01 16:00")
    _ = reply(al, ticket, "answer")
    expect set_priority(al, ticket, "low").status() == 409
    expect set_contract(1, add_office_calendar("Tokyo", "Asia/Tokyo"), normal: 30).status() == 201

    set_time("2027-03-10 10:00")
    expect ann.post("{ticket}/reopen", "").text_at("deadline") == "2027-03-10T11:00:00Z"
    expect try_to_open(ann).text_at("deadline") == "2027-03-11T00:30:00Z"
    set_time("2027-03-10 11:01")
    expect ann.post("{ticket}/close", "").json_at("is_missed") == "true"
    expect ann.post("{ticket}/reopen", "").text_at("deadline") == "2027-03-10T11:00:00Z"
    expect minutes_used(ticket) == 481
    expect event_kinds(ticket) == ["opened", "answered", "reopened", "closed", "reopened"]
  })
}

test "staff can't close a ticket without writing to its customer" {
  with_server(() => {
    (ticket, al) = (open_ticket(customer_with_contract("ann")), add_account("al", "agent"))
    expect al.post("{ticket}/close", "").status() == 409
    _ = reply(al, ticket, "question")
    expect al.post("{ticket}/close", "").text_at("status") == "closed"
  })
}

test "staff assign a ticket to an agent, or to nobody" {
  with_server(() => {
    (ann, al) = (customer_with_contract("ann"), add_account("al", "agent"))
    ticket = open_ticket(ann)
    expect scenes.assign(ann, ticket, id_of(al)).status() == 403
    expect scenes.assign(al, ticket, id_of(ann)).status() == 400
      and scenes.assign(al, ticket, 99).status() == 400
    expect scenes.assign(al, ticket, id_of(manager())).status() == 400
    expect scenes.assign(al, ticket, id_of(al)).int_at("agent_id") == id_of(al)
    expect set_priority(al, ticket, "low").int_at("agent_id") == id_of(al)
    expect al.put("{ticket}/agent", `{}`).status() == 400
    expect al.put("{ticket}/agent", `{"agent_id":null}`).json_at("agent_id") == "null"
  })
}

test "changes to one ticket at the same time all take effect" {
  with_server(() => {
    (ann, al) = (customer_with_contract("ann"), add_account("al", "agent"))
    (ticket, al_id) = (open_ticket(ann), id_of(al))
    set_time("2027-03-01 11:00")
    _ = reply(al, ticket, "question")
    set_time("2027-03-02 09:00")
    statuses = simulate(only: [], () => tasks.map_index(4, i => match i {
      0 => set_priority(al, ticket, "high").status()
      1 => scenes.assign(al, ticket, al_id).status()
      else => reply(ann, ticket).status()
    }))

    expect statuses == [200, 200, 201, 201]
    expect event_kinds(ticket).sorted()
      == ["assigned", "opened", "paused", "priority_changed", "resumed"]
    expect ann.get(ticket).int_at("agent_id") == al_id
    expect ann.get(ticket).text_at("deadline") == "2027-03-02T11:00:00Z"
  })
}

test "an assignment or a question that changes nothing adds no event, and uses no time" {
  with_server(() => {
    (ann, gus, _) = ann_gus_and_hal()
    ticket = open_ticket(ann, "urgent")
    at("09:10")
    for _ in 0..2 { expect scenes.assign(gus, ticket, gus_id).status() == 200 }
    for (time, kind) in [("09:20", "question"), ("09:40", "question"), ("10:30", "answer")] {
      at(time)
      expect reply(gus, ticket, kind).status() == 201
    }

    expect ann.get("{ticket}/replies").int_at("items.size") == 4
    expect event_kinds(ticket) == ["opened", "assigned", "paused", "answered"]
    expect ann.get("{ticket}/clock").int_at("used_seconds") == 1200
    for shown in [ann.get(ticket), ann.get("{ticket}/clock")] {
      expect shown.json_at("deadline") == "null" and shown.json_at("is_missed") == "false"
    }
  })
}
