// Tickets open at 09:00:00 on Monday, March 1, unless a test says otherwise, and times are on that
// day.
import keys
import tasks
import server/scenarios { move_clock, set_peer, wait }
import ./main { with_server }
import ./scenes {
  add_account, add_always_open_calendar, add_customer, ann_gus_and_hal, ask_for_next, assign, at,
  call_time, customer_with_contract, event_kinds, gus_id, hal_id, id_of, is_conflict, manager,
  open_ticket, queue_field, queued, reply, set_contract, set_priority,
}

with scenarios
with keys.Keys, keys.KeyChecks = scenes.fake_keys()

// ## Reading it

test "the queue has the open tickets by deadline, then priority, then id" {
  with_server(() => {
    (ann, gus, _) = ann_gus_and_hal()
    for priority in ["low", "high", "urgent"] { _ = open_ticket(ann, priority) }
    at("12:00")
    for _ in 0..3 { _ = open_ticket(ann, "urgent") }
    at("12:10")
    _ = reply(gus, "/tickets/6", "question")

    at("12:30")
    expect queued() == [3, 4, 5, 2, 1]
    expect queue_field("seconds_left") == [-9000, 1800, 1800, 1800, 45_000]
    expect gus.get("/queue").json_at("items.0")
      == gus.get("/tickets/3").body.replace("}", `,"seconds_left":-9000}`)
    expect queued("due_by=2027-03-01T13:00:00Z") == [3, 4, 5, 2]
    expect queued("due_by=2027-03-01T12:59:59Z") == [3]
    expect ann.get("/queue").status() == 403

    expect queued("limit=2") == [3, 4]
    next = gus.get("/queue?limit=2").text_at("next")
    _ = [reply(gus, "/tickets/3", "answer"), reply(gus, "/tickets/4", "answer")]
    expect queued("limit=2&after={next}") == [5, 2]
  })
}

test "the queue goes by deadlines and not by time left, so a holiday can reorder it" {
  with_server(() => {
    (ann, bo) = (customer_with_contract("ann"), add_account("bo", "customer", add_customer("bo")))
    _ = set_contract(2, add_always_open_calendar())
    at("16:30")
    _ = open_ticket(ann, "urgent")
    at("18:00")
    _ = open_ticket(bo, "low")

    at("20:00")
    expect queued() == [1, 2] and queue_field("seconds_left") == [1800, 50_400]
    expect manager().get("/queue").text_at("items.0.deadline") == "2027-03-02T09:30:00Z"
    expect manager().get("/queue").text_at("items.1.deadline") == "2027-03-02T10:00:00Z"

    expect manager().put("/calendars/1/holidays/2027-03-02", "").status() == 204
    expect queued() == [2, 1] and queue_field("seconds_left") == [50_400, 1800]
    expect manager().get("/queue").text_at("items.1.deadline") == "2027-03-03T09:30:00Z"
  })
}

test "pages that end within a tie skip and repeat nothing, even as tickets are added ahead" {
  with_server(() => {
    (ann, gus, _) = ann_gus_and_hal()

    // All eight are due on Wednesday at 09:00.
    for (opened, priority) in [
      ("01 09:00", "low"),
      ("02 09:00", "normal"),
      ("02 13:00", "high"),
      ("02 16:00", "urgent"),
    ] {
      scenes.set_time("2027-03-{opened}")
      for _ in 0..2 { _ = open_ticket(ann, priority) }
    }

    var page = gus.get("/queue?limit=1")
    var seen: List<Int> = [page.int_at("items.0.id")]
    while page.contains(`"next"`) {
      at("09:00")
      _ = open_ticket(ann, "urgent")
      page = gus.get("/queue?limit=1&after={page.text_at("next")}")
      seen.push(page.int_at("items.0.id"))
    }

    expect seen == [7, 8, 5, 6, 3, 4, 1, 2]
  })
}

test "the time left is negative from the second that a ticket is missed" {
  with_server(() => {
    (ann, gus, _) = ann_gus_and_hal()
    _ = open_ticket(ann, "urgent")
    at("10:00")
    for expected in [(0, "false"), (-1, "true")] {
      page = gus.get("/queue")
      expect (page.int_at("items.0.seconds_left"), page.json_at("items.0.is_missed")) == expected
      move_clock(1s)
    }
  })
}

test "the queue's filters work together, and a bad value gets 400" {
  with_server(() => {
    (ann, gus, _) = ann_gus_and_hal()
    bo = customer_with_contract("bo")
    at("09:00")
    _ = [open_ticket(ann, "low"), open_ticket(bo, "high"), open_ticket(ann, "urgent")]
    _ = [assign(gus, "/tickets/1", gus_id), assign(gus, "/tickets/2", hal_id)]
    expect queued("agent_id={gus_id}") == [1] and queued("agent_id=99") == []
    expect queued("unassigned=true") == [3] and queued("unassigned=false") == [2, 1]
    expect queued("customer_id=1") == [3, 1] and queued("priority=high") == [2]
    expect queued("customer_id=1&unassigned=false") == [1]
    expect queued("agent_id={gus_id}&unassigned=true") == []

    expect queued("due_by=2027-03-01T12:59:59.999999999Z") == [3]
    expect queued("due_by=2027-03-01T08:00:00-05:00") == [3, 2]
    expect queued("due_by=0000-01-01T00:00:00Z") == []
    expect queued("due_by=9999-12-31T23:59:59Z") == [3, 2, 1]

    query = each(
      "agent_id=Gus",
      "unassigned=yes",
      "unassigned=1",
      "unassigned=on",
      "customer_id=1.5",
      "priority=top",
      "due_by=2027-03-01",
      "due_by=2027-03-01T13:00:00",
      "due_by=2027-02-30T13:00:00Z",
      "limit=101",
      "after=3",
    )
    expect gus.get("/queue?{query}").status() == 400
  })
}

// ## Taking the next ticket

test "an agent takes the first unassigned ticket, and agents who ask at once get different ones" {
  with_server(() => {
    (ann, gus, hal) = ann_gus_and_hal()
    for priority in ["normal", "urgent", "high", "urgent"] { _ = open_ticket(ann, priority) }
    at("09:10")
    _ = assign(hal, "/tickets/2", hal_id)
    expect queued("unassigned=true") == [4, 3, 1]

    taken = ask_for_next(gus)
    expect taken.status() == 200 and taken.body == gus.get("/queue").json_at("items.1")
    expect ["id", "agent_id", "seconds_left"].map(field => taken.int_at(field)) == [4, gus_id, 3000]
    expect event_kinds("/tickets/4") == ["opened", "assigned"]
    expect gus.get("/tickets/4/events").int_at("items.1.actor_id") == gus_id
    expect ask_for_next(hal).int_at("id") == 3 and ask_for_next(gus).int_at("id") == 1
    expect is_conflict(ask_for_next(hal), "queue_empty")
    for person in [manager(), add_account("boss", "manager"), ann] {
      expect ask_for_next(person).status() == 403
    }

    for _ in 0..15 { _ = open_ticket(ann) }
    agents = List.filled_by(20, i => add_account("agent {i}", "agent"))
    set_peer("sql", :slow(5ms))
    replies = tasks.map_index(20, i => ask_for_next(agents[i]))
    expect replies.count(response => is_conflict(response, "queue_empty")) == 5

    var ids = List<Int>()
    for i, response in replies {
      if response.status() != 200 { continue }
      ids.push(response.int_at("id"))
      expect ann.get("/tickets/{response.int_at("id")}").int_at("agent_id") == id_of(agents[i])
    }

    expect ids.sorted() == List.filled_by(15, i => 5 + i)
  })
}

test "a retry doesn't take a second ticket, even if a response is lost" {
  with_server(() => {
    (ann, gus, _) = ann_gus_and_hal()
    _ = [open_ticket(ann), open_ticket(ann)]
    keyed = gus.with_header("idempotency-key", "k")
    _ = simulate(only: [:lost_reply], () => ask_for_next(keyed))
    expect ask_for_next(keyed).int_at("id") == 1 and queued("unassigned=true") == [2]
  })
}

// The take begins at each of the other request's database calls in turn, and then ahead of it.
test "taking the next waits for a change to the first ticket, and goes by what that did" {
  set_time_limit(5m)
  change = each("comment", "assigned", "answered", "priority_changed")
  with_server(() => {
    (ann, gus, hal) = ann_gus_and_hal()
    var got_first = Set<Bool>()
    for round in 0..32 {
      (first, second) = (open_ticket(ann, "urgent"), open_ticket(ann, "high"))
      set_peer("sql", :slow(call_time))
      (changed, taken) = tasks.all(
        () => {
          wait(call_time * round)
          match change {
            "comment" => reply(ann, first)
            "assigned" => assign(hal, first, hal_id)
            "answered" => reply(hal, first, "answer")
            else => set_priority(hal, first, "low")
          }
        },
        () => {
          wait(call_time * 14)
          ask_for_next(gus)
        },
      )

      set_peer("sql", :ok)
      expect changed.status() < 300
      is_first = "/tickets/{taken.int_at("id")}" == first
      if is_first {
        expect ann.get("{first}/events").int_at("items.1.actor_id") == gus_id
      } else {
        expect "/tickets/{taken.int_at("id")}" == second
        expect event_kinds(first) == ["opened", change]
      }

      got_first.add(is_first)
      for id in queued() { _ = ann.post("/tickets/{id}/close", "") }
    }

    expect got_first == if change == "comment" { Set.of([true]) } else { Set.of([true, false]) }
  })
}
