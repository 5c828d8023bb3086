import keys
import random
import server/scenarios { TestClient, move_clock }
import ./main { with_server }
import ./scenes {
  add_account, ann_gus_and_hal, assign, at, customer_with_contract, gus_id, is_conflict, manager,
  mark_away, open_ticket, queue_field, reply, run_sql, set_priority, try_to_open,
}

with scenarios
with keys.Keys, keys.KeyChecks = scenes.fake_keys()

test "a customer opens at most 1000 tickets in 24 hours" {
  with_server(() => {
    (ann, bo) = (customer_with_contract("ann"), customer_with_contract("bo"))
    run_sql("""
      with added as (
        insert into ticket (customer_id, contract_id, subject, opened_at, status, priority)
        select 1, 1, 'Old', now(), 'closed', 'low' from generate_series(1, 999) returning *)
      insert into clock_event (ticket_id, at, kind, actor_id, status, priority)
      select id, opened_at, 'closed', 2, status, priority from added
      """)
    expect try_to_open(ann).status() == 201 and try_to_open(ann).status() == 429
    expect try_to_open(bo).status() == 201
    move_clock(25h)
    expect try_to_open(ann).status() == 201
  })
}

// Adds them to ticket 1, by SQL for speed. The manager is account 1, and Ann is 2.
fn add_comments(author_id: Int, count: Int) {
  run_sql("""
    insert into reply (ticket_id, author_id, kind, body, created_at)
    select 1, {author_id}, 'comment', 'Hello?', now() from generate_series(1, {count})
    """)
}

// Ann comments until her ticket is full.
fn open_full_ticket(ann: TestClient) -> Text {
  ticket = open_ticket(ann, "urgent")
  add_comments(author_id: 2, count: 997)
  expect reply(ann, ticket).status() == 201 and is_conflict(reply(ann, ticket), "quota")
  ticket
}

test "a customer can close a full, open ticket, but not comment on it or undo their own closing" {
  with_server(() => {
    ann = customer_with_contract("ann")
    ticket = open_full_ticket(ann)
    expect ann.post("{ticket}/close", "").status() == 200
    expect ann.post("{ticket}/reopen", "").status() == 409
    expect manager().post("{ticket}/reopen", "").status() == 200
    expect reply(manager(), ticket, "answer").status() == 201
  })
}

test "a customer can reply to a question even on a full ticket, so staff can't pause it for good" {
  with_server(() => {
    ann = customer_with_contract("ann")
    ticket = open_ticket(ann)
    add_comments(author_id: 1, count: 1000)  // Staff's comments fill it too.
    expect reply(manager(), ticket, "question").status() == 201
    expect reply(ann, ticket).status() == 201 and ann.get(ticket).text_at("status") == "open"
    expect reply(ann, ticket).status() == 409
  })
}

test "a customer reopens a full ticket that staff closed last, and its time is kept" {
  with_server(() => {
    (ann, gus, _) = ann_gus_and_hal()
    ticket = open_full_ticket(ann)
    at("09:20")
    expect reply(gus, ticket, "question").status() == 201
    expect gus.post("{ticket}/close", "").status() == 200

    at("11:00")
    expect ann.post("{ticket}/reopen", "").status() == 200
    expect ann.get("{ticket}/clock").int_at("used_seconds") == 1200
    expect ann.get(ticket).text_at("deadline") == "2027-03-01T11:40:00Z"
    expect is_conflict(reply(ann, ticket), "quota")

    at("11:10")
    expect reply(gus, ticket, "answer").status() == 201
    at("12:00")
    expect ann.post("{ticket}/reopen", "").status() == 200
    expect ann.get("{ticket}/clock").int_at("used_seconds") == 1800
    expect ann.get(ticket).text_at("deadline") == "2027-03-01T12:30:00Z"

    expect ann.post("{ticket}/close", "").status() == 200
    expect is_conflict(ann.post("{ticket}/reopen", ""), "quota")
    expect gus.post("{ticket}/reopen", "").status() == 200
  })
}

test "an action that's refused on any ticket gets that refusal on a full one too" {
  with_server(() => {
    (ann, gus, _) = ann_gus_and_hal()
    ticket = open_full_ticket(ann)
    expect reply(ann, ticket, "question").status() == 403
    expect is_conflict(ann.post("{ticket}/reopen", ""), "is_not_closed")
    expect is_conflict(gus.post("{ticket}/close", ""), "answer_owed")
    expect ann.post("{ticket}/close", "").status() == 200
    expect is_conflict(reply(ann, ticket), "is_closed")
    expect is_conflict(ann.post("{ticket}/close", ""), "is_closed")
  })
}

test "a full ticket that's reopened while its agent is away is unassigned, and keeps its miss" {
  with_server(() => {
    (ann, gus, _) = ann_gus_and_hal()
    ticket = open_full_ticket(ann)
    at("09:10")
    expect assign(gus, ticket, gus_id).status() == 200
    at("10:30")
    expect reply(gus, ticket, "answer").status() == 201 and mark_away(gus, gus_id).status() == 200

    at("11:00")
    reopened = ann.post("{ticket}/reopen", "")
    expect reopened.status() == 200 and reopened.json_at("agent_id") == "null"
    expect reopened.int_at("missed_agent_id") == gus_id
    expect reopened.text_at("deadline") == "2027-03-01T10:00:00Z"
    expect queue_field("seconds_left") == [-1800]
  })
}

// Ann has a colleague. Whoever last changed the status is who stopped the clock.
test "whenever staff have stopped a full ticket's clock, its customer can start it, and only then" {
  var rng = random.new(each(0..4))
  with_server(() => {
    (ann, gus, _) = ann_gus_and_hal()
    (ticket, colleague) = (open_full_ticket(ann), add_account("Al", "customer", 1))
    var status = "open", is_staffs_doing = false
    for _ in 0..150 {
      is_staff = rng.below(3) > 0
      person = (if is_staff { [gus, manager()] } else { [ann, colleague] })[rng.below(2)]
      if not is_staff and rng.below(3) > 0 {
        started = if status == "closed" {
          person.post("{ticket}/reopen", "")
        } else {
          reply(person, ticket)
        }

        may_start = status != "open" and is_staffs_doing
        expect if may_start { started.status() < 300 } else { is_conflict(started, "quota") }
        expect (ann.get(ticket).text_at("status") == "open") == (may_start or status == "open")
      } else {
        _ = match if is_staff { rng.below(8) } else { 0 } {
          0 => person.post("{ticket}/close", "")
          1 => person.post("{ticket}/reopen", "")
          2 => set_priority(person, ticket, ["low", "high"][rng.below(2)])
          3 => assign(person, ticket, gus_id)
          4 => mark_away(person, gus_id, rng.below(2) == 0)
          else => reply(person, ticket, ["comment", "question", "answer"][rng.below(3)])
        }
      }

      before = replace(edit status, ann.get(ticket).text_at("status"))
      if status != before { is_staffs_doing = is_staff }
    }
  })
}
