// Two requests at once have to end as they would have if one had come first. A simulation can only
// afford a few orders of such long requests, so these go through the overlaps one by one.
import keys
import tasks
import server/scenarios { TestClient, set_peer, wait }
import ./main { with_server }
import ./overlaps { Ending }
import ./scenes {
  call_time, customer_with_contract, manager, open_ticket, reply, set_priority, set_time,
  shut_on_tuesday, try_to_open,
}

with scenarios
with keys.Keys, keys.KeyChecks = scenes.fake_keys()

type Request = comment | question | answer | change_priority | add_holiday | open_another

fn send(request: Request, ann: TestClient, ticket: Str) -> Int {
  response = match request {
    :comment => reply(ann, ticket)
    :question => reply(manager(), ticket, "question")
    :answer => reply(manager(), ticket, "answer")
    :change_priority => set_priority(manager(), ticket, "high")
    :add_holiday => shut_on_tuesday()
    :open_another => try_to_open(ann, "urgent")
  }

  response.status()
}

// It's evening, so no deadline depends on the exact time.
fn on_a_new_ticket(ann: TestClient, is_waiting: Bool, requests: fn(Str) -> (Int, Int)) -> Ending {
  ticket = open_ticket(ann, "urgent")
  if is_waiting { expect reply(manager(), ticket, "question").status() == 201 }
  overlaps.play(() => requests(ticket))
}

// With the database this slow, the second request begins at each of the first one's calls in turn.
test "two requests that overlap end as if they had taken turns" {
  set_time_limit(5m)
  (first, second) = (each(Request.all), each(Request.all))
  with_server(() => {
    ann = customer_with_contract("ann")
    set_time("2027-03-01 20:00")
    for is_waiting in [false, true] {
      var first_takes = 0s
      in_order = on_a_new_ticket(ann, is_waiting, ticket => {
        began = Clock.monotonic()
        status = send(first, ann, ticket)
        first_takes = Clock.monotonic() - began
        (status, send(second, ann, ticket))
      })

      reversed = on_a_new_ticket(ann, is_waiting, ticket => {
        status = send(second, ann, ticket)
        (send(first, ann, ticket), status)
      })

      expect in_order.statuses.0 < 300 and first_takes > call_time * 5

      for calls in 0..first_takes.ms() / call_time.ms() {
        ending = on_a_new_ticket(
          ann,
          is_waiting,
          ticket => tasks.all(
            () => send(first, ann, ticket),
            () => {
              wait(call_time * calls)
              send(second, ann, ticket)
            },
          ),
        )
        expect ending == in_order or ending == reversed
      }
    }
  })
}

// Four clients each send one kind of request six times. They're staggered, so some request always
// holds the locks that they share. Another has to get its turn before any of them has finished.
test "a request isn't overtaken by a stream of later ones" {
  set_time_limit(5m)
  (streamed, single) = (each(Request.all), each(Request.all))
  with_server(() => {
    ann = customer_with_contract("ann")
    ticket = open_ticket(ann)
    set_peer("sql", :slow(call_time))
    (stream_ends, (status, ended)) = tasks.all(
      () => tasks.map_index(4, client => {
        wait(call_time * 3 * client)
        for _ in 0..6 { _ = send(streamed, ann, ticket) }
        Clock.monotonic()
      }),
      () => {
        wait(call_time * 10)
        (send(single, ann, ticket), Clock.monotonic())
      },
    )

    // A stream of answers closes the ticket.
    expect status < 300 or (streamed == :answer and status == 409)
    expect stream_ends.all(stream_ended => ended < stream_ended)
  })
}
