// Each of these plays a scene twice, with and without something of Ann's, and fails if any route
// sends Bo, who works for another customer, a different byte.
import keys
import server/scenarios { Reply, TestClient, anonymous, move_clock }
import server/two_worlds
import ./main { with_server }
import ./scenes {
  add_account, add_office_calendar, assign, customer_with_contract, id_of, manager, open_ticket,
  reply, run_sql, set_contract, set_priority, set_time, try_to_open,
}

with scenarios
with keys.Keys, keys.KeyChecks = scenes.fake_keys()

// All customers' rows are numbered from the same counters, as README.md says. This hides that one
// difference between the worlds, and no other.
fn skip_to_the_same_numbers() {
  run_sql("""
    select setval(name || '_id_seq', 5000)
    from unnest(array['account', 'calendar', 'contract', 'ticket', 'reply', 'clock_event']) name
    """)
}

// They share a calendar and an agent.
fn ann_bo_and_agent() -> (TestClient, TestClient, TestClient) {
  (ann, bo) = (customer_with_contract("ann"), customer_with_contract("bo"))
  expect set_contract(2, 1).status() == 201
  (ann, bo, add_account("al", "agent"))
}

// Bo's tickets come before and after Ann's, and this one is late, so every list has something.
fn work_for_bo(bo: TestClient, al: TestClient) {
  ticket = open_ticket(bo.with_header("idempotency-key", "k"), "urgent")
  _ = [assign(al, ticket, id_of(al)), reply(al, ticket, "question"), reply(bo, ticket)]
  set_time("2027-03-02 12:00")
}

const lists: List<Text> = [
  "/tickets?limit=1",
  "/tickets?limit=2",
  "/tickets?customer_id=1",
  "/tickets?agent_id=4",
  "/tickets?status=waiting",
  "/tickets?priority=high",
  "/tickets?missed_in=2027-03",
  "/tickets?missed_in=2027-03&customer_id=1",
  "/tickets?missed_agent_id=4&limit=1",
  "/tickets?missed_agent_id=4&customer_id=1",
  "/tickets?missed_agent_id=4&missed_in=2027-03",
  "/customers?limit=1",
  "/calendars?limit=2",
  "/customers/2/contracts?limit=2",
]

test "a customer can't tell that another has tickets, replies or misses" {
  set_time_limit(5m)
  two_worlds.run(with_server, worlds => {
    (ann, bo, al) = ann_bo_and_agent()
    _ = open_ticket(bo)
    _ = worlds.secretly(owner: ann, outsiders: [bo, anonymous()], () => {
      opened = try_to_open(ann.with_header("idempotency-key", "k"), "urgent")
      (waiting, closed) = (open_ticket(ann), open_ticket(ann))
      _ = assign(al, "/tickets/{opened.int_at("id")}", id_of(al))
      _ = [assign(al, waiting, id_of(al)), set_priority(al, waiting, "high")]
      _ = [reply(al, waiting, "question"), reply(al, closed, "answer")]
      opened
    })

    skip_to_the_same_numbers()
    work_for_bo(bo, al)

    // A refusal mustn't show that a ticket exists, or what state it's in.
    for ticket in ["/tickets/2", "/tickets/3", "/tickets/4"] {
      _ = ["", "/replies", "/clock", "/events"].map(part => bo.get("{ticket}{part}"))
      _ = ["close", "reopen"].map(action => bo.post("{ticket}/{action}", ""))
      _ = ["comment", "question", "answer"].map(kind => reply(bo, ticket, kind))
    }

    worlds.also_get(lists)
  })
}

test "a customer can't tell that another has new terms, a new calendar or more people" {
  set_time_limit(5m)
  two_worlds.run(with_server, worlds => {
    (ann, bo, al) = ann_bo_and_agent()
    _ = worlds.secretly(owner: ann, outsiders: [bo, anonymous()], () => {
      calendar = add_office_calendar("Tokyo", "Asia/Tokyo")
      _ = manager().put("/calendars/{calendar}/holidays/2027-03-03", "")
      _ = add_account("colleague", "customer", 1)
      set_contract(1, calendar, normal: 30)
    })

    skip_to_the_same_numbers()
    work_for_bo(bo, al)
    worlds.also_get(lists + ["/calendars/3", "/customers/1/contracts"])
  })
}

test "the gaps in a customer's numbers show how many rows the others have added" {
  with_server(() => {
    (ann, bo, _) = ann_bo_and_agent()
    expect [bo, ann, ann, bo].map(person => try_to_open(person).int_at("id")) == [1, 2, 3, 4]
  })
}
