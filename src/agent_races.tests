// Requests that arrive together, about one agent's tickets.
import keys
import tasks
import server/scenarios { TestClient, set_peer, wait }
import ./main { with_server }
import ./overlaps { Ending }
import ./scenes {
  ann_gus_and_hal, ask_for_next, assign, at, call_time, gus_id, hal_id, is_conflict, manager,
  mark_away, open_ticket, queued, reply, set_priority, shut_on_tuesday, with_token,
}

with scenarios
with keys.Keys, keys.KeyChecks = scenes.fake_keys()

// Going away begins ahead of the other three, and then later and later.
test "an agent who's made away as three requests give them tickets ends up with none" {
  set_time_limit(5m)
  with_server(() => {
    (ann, gus, hal) = ann_gus_and_hal()
    var refusals = Set<Int>()
    for round in 0..20 {
      tickets = List.filled_by(3, _ => open_ticket(ann))
      _ = [assign(gus, tickets[0], gus_id), reply(gus, tickets[0], "question")]
      set_peer("sql", :slow(call_time))
      responses = tasks.map_index(4, i => {
        wait(call_time * if i == 0 { round } else { 5 })
        match i {
          0 => mark_away(manager(), gus_id)
          1 => reply(ann, tickets[0])
          2 => ask_for_next(gus)
          else => assign(hal, tickets[2], gus_id)
        }
      })

      set_peer("sql", :ok)
      expect responses[0].status() == 200 and responses[1].status() == 201
      expect responses[2..].all(got => got.status() == 200 or is_conflict(got, "agent_away"))
      expect gus.get("/me").json_at("away") == "true"
      expect queued("unassigned=true").size == 3
      refusals.add(responses[2..].count(got => got.status() == 409))

      for ticket in tickets { _ = ann.post("{ticket}/close", "") }
      _ = mark_away(gus, gus_id, false)
    }

    expect refusals.has(0) and refusals.has(2)
  })
}

// ## Pairs

type Request =
  | go_away
  | revoke
  | take_next
  | give
  | resume
  | ask
  | pass_on
  | change_priority
  | lower_limit
  | add_holiday

data People { ann: TestClient, gus: TestClient, hal: TestClient }

// Gus may have two open tickets. He has `open` and `waiting`, and nobody has `free` or a later one.
data Desk { open: Text, waiting: Text, free: Text }

const limit: Str = "/accounts/3/max-open"

fn send(request: Request, people: People, desk: Desk) -> Int {
  response = match request {
    :go_away => mark_away(manager(), gus_id)
    :revoke => manager().delete("/accounts/{gus_id}/token")
    :take_next => ask_for_next(people.gus)
    :give => assign(people.hal, desk.free, gus_id)
    :resume => reply(people.ann, desk.waiting)
    :ask => reply(people.hal, desk.open, "question")
    :pass_on => assign(people.hal, desk.open, hal_id)
    :change_priority => set_priority(people.hal, desk.open, "high")
    :lower_limit => manager().put(limit, `{"max_open":1}`)
    :add_holiday => shut_on_tuesday()
  }

  response.status()
}

// It's evening, so no deadline depends on the exact time.
fn at_a_new_desk(
  ann: TestClient,
  hal: TestClient,
  requests: fn(People, Desk) -> (Int, Int),
) -> Ending {
  gus = with_token("Gus", manager().post("/accounts/{gus_id}/token", "").text_at("token"))
  _ = [mark_away(gus, gus_id, false), manager().put(limit, `{"max_open":2}`)]
  tickets = List.filled_by(4, _ => open_ticket(ann))
  desk = Desk { open: tickets[0], waiting: tickets[1], free: tickets[2] }
  _ = [assign(gus, desk.open, gus_id), assign(gus, desk.waiting, gus_id)]
  _ = reply(gus, desk.waiting, "question")
  overlaps.play(() => requests(People { ann, gus, hal }, desk))
}

// The second request begins well before the first, and then later and later.
test "going away or taking the next, and a request that overlaps it, end as if they took turns" {
  set_time_limit(5m)
  (first, second): (Request, Request) = each(
    (:go_away, :take_next),
    (:go_away, :give),
    (:go_away, :resume),
    (:go_away, :ask),
    (:go_away, :pass_on),
    (:go_away, :add_holiday),
    (:revoke, :take_next),
    (:revoke, :give),
    (:revoke, :change_priority),
    (:take_next, :give),
    (:take_next, :resume),
    (:take_next, :lower_limit),
    (:take_next, :add_holiday),
  )
  with_server(() => {
    (ann, _, hal) = ann_gus_and_hal()
    at("20:00")
    in_order = at_a_new_desk(
      ann,
      hal,
      (people, desk) => (send(first, people, desk), send(second, people, desk)),
    )
    reversed = at_a_new_desk(ann, hal, (people, desk) => {
      status = send(second, people, desk)
      (send(first, people, desk), status)
    })

    expect in_order.statuses.0 < 300 and reversed.statuses.1 < 300
    for calls in 0..48 by 3 {
      ending = at_a_new_desk(
        ann,
        hal,
        (people, desk) => tasks.all(
          () => {
            wait(call_time * 21)
            send(first, people, desk)
          },
          () => {
            wait(call_time * calls)
            send(second, people, desk)
          },
        ),
      )
      expect ending == in_order or ending == reversed
    }
  })
}

// The reply has seen that the ticket is Hal's by the time that it's Gus's.
test "a ticket that's passed to an agent as it's resumed and they go away isn't left with them" {
  set_time_limit(5m)
  with_server(() => {
    (ann, gus, hal) = ann_gus_and_hal()
    for round in 0..20 {
      ticket = open_ticket(ann)
      _ = [assign(hal, ticket, hal_id), reply(hal, ticket, "question")]
      set_peer("sql", :slow(call_time))
      statuses = tasks.map_index(3, i => {
        wait(call_time * [0, 8, 12 + round][i])
        match i {
          0 => assign(hal, ticket, gus_id).status()
          1 => reply(ann, ticket).status()
          else => mark_away(gus, gus_id).status()
        }
      })

      set_peer("sql", :ok)
      expect statuses == [200, 201, 200] and ann.get(ticket).json_at("agent_id") == "null"
      _ = mark_away(gus, gus_id, false)
    }
  })
}
