// Tickets open at 09:00:00 on Monday, March 1, and times are on that day.
import keys
import tasks
import server/scenarios { Reply, TestClient, set_peer }
import ./main { with_server }
import ./scenes {
  ann_gus_and_hal, ask_for_next, assign, at, event_kinds, mark_away, report_for, with_token,
  run_sql, set_priority, gus_id, hal_id, is_conflict, manager, open_ticket, queued, reply,
}

with scenarios
with keys.Keys, keys.KeyChecks = scenes.fake_keys()

// ## Limits

fn set_limit(person: TestClient, id: Int, limit: Str) -> Reply {
  person.put("/accounts/{id}/max-open", `{"max_open":` + limit + "}")
}

test "an agent can't take the next past their limit, though other things may go over it" {
  with_server(() => {
    (ann, gus, hal) = ann_gus_and_hal()
    tickets = List.filled_by(3, _ => open_ticket(ann, "urgent"))
    expect set_limit(manager(), gus_id, "1").int_at("max_open") == 1

    set_peer("sql", :slow(20ms))
    both = tasks.map_index(2, _ => ask_for_next(gus)).sorted_by(response => response.status())
    set_peer("sql", :ok)
    expect both[0].int_at("id") == 1 and is_conflict(both[1], "at_capacity")

    _ = reply(gus, tickets[0], "question")
    expect ask_for_next(gus).int_at("id") == 2
    expect reply(ann, tickets[0]).status() == 201
      and assign(hal, tickets[2], gus_id).status() == 200
    expect queued("agent_id={gus_id}").sorted() == [1, 2, 3]

    expect set_limit(gus, gus_id, "5").status() == 403
    expect set_limit(manager(), gus_id, "0").status() == 400
    expect set_limit(manager(), 2, "1").status() == 404
  })
}

test "lowering a limit takes nothing away, and null lifts it" {
  with_server(() => {
    (ann, gus, hal) = ann_gus_and_hal()
    for _ in 0..2 { _ = assign(hal, open_ticket(ann), gus_id) }
    for _ in 0..2 {
      lowered = set_limit(manager(), gus_id, "1")
      expect lowered.status() == 200 and lowered.body == gus.get("/me").body
    }

    expect queued("agent_id={gus_id}") == [1, 2]
    expect is_conflict(ask_for_next(gus), "at_capacity")
    expect is_conflict(ask_for_next(hal), "queue_empty")

    _ = open_ticket(ann)
    expect set_limit(manager(), gus_id, "null").json_at("max_open") == "null"
    expect ask_for_next(gus).int_at("id") == 3
  })
}

test "a limit is from 1 to 1,000, and only an agent has one" {
  with_server(() => {
    (ann, _, _) = ann_gus_and_hal()
    for limit in ["-1", "1001", "1.5", `"1"`, "true"] {
      expect set_limit(manager(), hal_id, limit).status() == 400
    }

    expect manager().put("/accounts/{hal_id}/max-open", `{}`).status() == 400
    expect set_limit(manager(), hal_id, "1000").int_at("max_open") == 1000
    expect [1, 99].all(id => set_limit(manager(), id, "1").status() == 404)
    expect set_limit(ann, hal_id, "1").status() == 403
    expect ann.get("/me").json_at("max_open") == "null"
  })
}

// ## Being away

// Such as "assigned by 3 to null".
fn last_event(ticket: Str) -> Text {
  events = manager().get("{ticket}/events")
  last = "items.{events.int_at("items.size") - 1}"
  (kind, actor) = (events.text_at("{last}.kind"), events.int_at("{last}.actor_id"))
  "{kind} by {actor} to {events.json_at("{last}.agent_id")}"
}

test "going away unassigns an agent's open tickets, and the others as they open" {
  with_server(() => {
    (ann, gus, hal) = ann_gus_and_hal()
    tickets = ["urgent", "high", "normal", "normal"].map(priority => open_ticket(ann, priority))
    at("09:10")
    for ticket in tickets { _ = assign(gus, ticket, gus_id) }
    at("09:30")
    _ = [reply(gus, tickets[2], "question"), reply(gus, tickets[3], "answer")]

    at("10:30")
    for _ in 0..2 {
      gone = mark_away(gus, gus_id)
      expect gone.status() == 200 and gone.json_at("away") == "true"
      for ticket in tickets[..2] {
        expect event_kinds(ticket) == ["opened", "assigned", "assigned"]
        expect last_event(ticket) == "assigned by {gus_id} to null"
      }
    }

    expect tickets.map(ticket => ann.get(ticket).json_at("agent_id")) == ["null", "null", "3", "3"]
    expect ann.get(tickets[0]).text_at("deadline") == "2027-03-01T10:00:00Z"
    expect ann.get(tickets[1]).text_at("deadline") == "2027-03-01T13:00:00Z"
    expect is_conflict(ask_for_next(gus), "agent_away")
    expect is_conflict(assign(hal, tickets[1], gus_id), "agent_away")
    expect mark_away(hal, gus_id, false).status() == 403

    at("10:30")  // Those requests took a second.
    taken = ask_for_next(hal)
    expect taken.int_at("id") == 1 and taken.int_at("seconds_left") == -1800
    expect report_for("2027-03").json_at("customers.0.breakdown")
      == `[{"priority":"urgent","agent_id":3,"agent_name":"Gus","missed":1}]`

    at("11:00")
    expect reply(ann, tickets[2]).status() == 201
    expect ann.post("{tickets[3]}/reopen", "").json_at("agent_id") == "null"
    expect event_kinds(tickets[2]) == ["opened", "assigned", "paused", "resumed"]
    expect event_kinds(tickets[3]) == ["opened", "assigned", "answered", "reopened"]
    expect tickets[2..].map(ticket => last_event(ticket))
      == ["resumed by 2 to null", "reopened by 2 to null"]
    expect tickets[2..].all(ticket => ann.get(ticket).text_at("deadline") == "2027-03-02T10:30:00Z")

    at("11:30")
    expect mark_away(gus, gus_id, false).json_at("away") == "false"
    expect queued("agent_id={gus_id}") == []
    next = ask_for_next(gus)
    expect next.int_at("id") == 2 and next.int_at("seconds_left") == 5400
  })
}

test "an away agent may still read and reply, and keeps a ticket while it isn't open" {
  with_server(() => {
    (ann, gus, hal) = ann_gus_and_hal()
    (ticket, other) = (open_ticket(ann), open_ticket(ann))
    _ = [assign(gus, ticket, gus_id), reply(gus, ticket, "question"), mark_away(manager(), gus_id)]
    expect gus.get("/queue").status() == 200 and reply(gus, other, "answer").status() == 201
    expect is_conflict(assign(hal, ticket, gus_id), "agent_away")
    expect queued() == [] and is_conflict(ask_for_next(gus), "agent_away")
    expect reply(gus, ticket).status() == 201
    expect set_priority(gus, ticket, "high").int_at("agent_id") == gus_id
    expect ann.post("{ticket}/close", "").int_at("agent_id") == gus_id
    expect is_conflict(assign(hal, ticket, gus_id), "is_closed")

    is_back = each(false, true)
    _ = mark_away(gus, gus_id, not is_back)
    expect gus.post("{ticket}/reopen", "").json_at("agent_id") == if is_back { "3" } else { "null" }
  })
}

test "only an agent can be away, by their own word or a manager's" {
  with_server(() => {
    (ann, gus, _) = ann_gus_and_hal()
    expect [1, 2, hal_id, 99].all(id => mark_away(gus, id).status() == 403)
    expect [2, gus_id].all(id => mark_away(ann, id).status() == 403)
    expect [1, 2, 99].all(id => mark_away(manager(), id).status() == 404)
    for body in [`{}`, `{"away":null}`, `{"away":"true"}`] {
      expect gus.put("/accounts/{gus_id}/away", body).status() == 400
      expect gus.put("/accounts/{hal_id}/away", body).status() == 403
    }

    expect mark_away(manager(), gus_id).body == gus.get("/me").body
    accounts = manager().get("/accounts")
    expect List.filled_by(4, i => accounts.json_at("items.{i}.away"))
      == ["false", "false", "true", "false"]
  })
}

test "going away that fails partway changes nothing" {
  with_server(() => {
    (ann, gus, _) = ann_gus_and_hal()
    for _ in 0..3 { _ = assign(gus, open_ticket(ann), gus_id) }
    run_sql("alter table ticket add check (id < 3 or agent_id is not null)")
    expect mark_away(gus, gus_id).status() >= 400
    expect manager().delete("/accounts/{gus_id}/token").status() >= 400
    expect gus.get("/me").json_at("away") == "false" and queued("agent_id={gus_id}") == [1, 2, 3]
    expect event_kinds("/tickets/1") == ["opened", "assigned"]
  })
}

// ## Tokens

fn new_token(id: Int) -> TestClient {
  with_token("account {id}", manager().post("/accounts/{id}/token", "").text_at("token"))
}

test "revoking an agent's token makes them away, and no new token changes whether they are" {
  with_server(() => {
    (ann, gus, _) = ann_gus_and_hal()
    ticket = open_ticket(ann)
    _ = assign(gus, ticket, gus_id)
    expect new_token(gus_id).get("/me").json_at("away") == "false"
    expect ann.get(ticket).int_at("agent_id") == gus_id

    expect manager().delete("/accounts/{gus_id}/token").status() == 204
    expect manager().get("/accounts").json_at("items.2.away") == "true"
    expect last_event(ticket) == "assigned by 1 to null" and queued("unassigned=true") == [1]

    returned = new_token(gus_id)
    expect returned.get("/me").json_at("away") == "true"
    _ = mark_away(returned, gus_id, false)
    expect returned.get("/me").json_at("away") == "false"

    expect manager().delete("/accounts/2/token").status() == 204
    expect new_token(2).get("/me").json_at("away") == "false"
    expect manager().delete("/accounts/99/token").status() == 404
  })
}
