// Tickets open at 09:00:00 on Monday, March 1, and times are on that day.
import keys
import tasks
import server/scenarios { Reply, TestClient, set_peer }
import ./main { with_server }
import ./scenes {
  ann_gus_and_hal, ask_for_next, assign, gus_id, hal_id, is_conflict, manager, open_ticket, queued,
  reply,
}

with scenarios
with keys.Keys, keys.KeyChecks = scenes.fake_keys()

// ## Limits

fn set_limit(person: TestClient, id: Int, limit: Str) -> Reply {
  person.put("/accounts/{id}/max-open", `{"max_open":` + limit + "}")
}

test "an agent can't take the next past their limit, though other things may go over it" {
  with_server(() => {
    (ann, gus, hal) = ann_gus_and_hal()
    tickets = List.filled_by(3, _ => open_ticket(ann, "urgent"))
    expect set_limit(manager(), gus_id, "1").int_at("max_open") == 1

    set_peer("sql", :slow(20ms))
    both = tasks.map_index(2, _ => ask_for_next(gus)).sorted_by(response => response.status())
    set_peer("sql", :ok)
    expect both[0].int_at("id") == 1 and is_conflict(both[1], "at_capacity")

    _ = reply(gus, tickets[0], "question")
    expect ask_for_next(gus).int_at("id") == 2
    expect reply(ann, tickets[0]).status() == 201
      and assign(hal, tickets[2], gus_id).status() == 200
    expect queued("agent_id={gus_id}").sorted() == [1, 2, 3]

    expect set_limit(gus, gus_id, "5").status() == 403
    expect set_limit(manager(), gus_id, "0").status() == 400
    expect set_limit(manager(), 2, "1").status() == 404
  })
}

test "lowering a limit takes nothing away, and null lifts it" {
  with_server(() => {
    (ann, gus, hal) = ann_gus_and_hal()
    for _ in 0..2 { _ = assign(hal, open_ticket(ann), gus_id) }
    for _ in 0..2 {
      lowered = set_limit(manager(), gus_id, "1")
      expect lowered.status() == 200 and lowered.body == gus.get("/me").body
    }

    expect queued("agent_id={gus_id}") == [1, 2]
    expect is_conflict(ask_for_next(gus), "at_capacity")
    expect is_conflict(ask_for_next(hal), "queue_empty")

    _ = open_ticket(ann)
    expect set_limit(manager(), gus_id, "null").json_at("max_open") == "null"
    expect ask_for_next(gus).int_at("id") == 3
  })
}

test "a limit is from 1 to 1,000, and only an agent has one" {
  with_server(() => {
    (ann, _, _) = ann_gus_and_hal()
    for limit in ["-1", "1001", "1.5", `"1"`, "true"] {
      expect set_limit(manager(), hal_id, limit).status() == 400
    }

    expect manager().put("/accounts/{hal_id}/max-open", `{}`).status() == 400
    expect set_limit(manager(), hal_id, "1000").int_at("max_open") == 1000
    expect [1, 99].all(id => set_limit(manager(), id, "1").status() == 404)
    expect set_limit(ann, hal_id, "1").status() == 403
    expect ann.get("/me").json_at("max_open") == "null"
  })
}
