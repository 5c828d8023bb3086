import keys
import server/scenarios { move_clock }
import ./main { with_server }
import ./scenes {
  add_account, ann_gus_and_hal, customer_with_contract, open_ticket, reply, set_time,
}

with scenarios
with keys.Keys, keys.KeyChecks = scenes.fake_keys()

test "a question pauses the clock until the customer replies, and a comment doesn't" {
  with_server(() => {
    (ann, al) = (customer_with_contract("ann"), add_account("al", "agent"))
    ticket = open_ticket(ann, "high")
    set_time("2027-03-01 10:00")
    expect reply(al, ticket).status() == 201 and reply(ann, ticket).status() == 201
    expect ann.get(ticket).text_at("deadline") == "2027-03-01T13:00:00Z"

    set_time("2027-03-01 12:00")
    expect reply(al, ticket, "question").status() == 201
    set_time("2027-03-03 16:00")
    expect reply(al, ticket).status() == 201
    paused = ann.get(ticket)
    expect paused.text_at("status") == "waiting" and paused.json_at("deadline") == "null"
    expect paused.json_at("is_missed") == "false"

    set_time("2027-03-03 16:30")
    expect reply(ann, ticket).status() == 201
    expect ann.get(ticket).text_at("deadline") == "2027-03-04T09:30:00Z"

    conversation = ann.get("{ticket}/replies")
    expect conversation.int_at("items.size") == 6
    expect conversation.text_at("items.0.body") == "It's on fire."
    expect conversation.text_at("items.3.kind") == "question"
  })
}

test "a reply is a comment unless it says otherwise" {
  with_server(() => {
    (ann, gus, _) = ann_gus_and_hal()
    ticket = open_ticket(ann)
    sent = gus.post("{ticket}/replies", `{"body":"We're on it."}`)
    expect sent.status() == 201 and sent.text_at("kind") == "comment"
    expect ann.get(ticket).text_at("status") == "open"
  })
}

test "an answer at the deadline keeps the promise, and one a second later doesn't" {
  with_server(() => {
    (ann, al) = (customer_with_contract("ann"), add_account("al", "agent"))
    (in_time, late) = (open_ticket(ann, "urgent"), open_ticket(ann, "urgent"))
    set_time("2027-03-01 10:00")
    expect reply(al, in_time, "answer").status() == 201
    move_clock(1s)
    expect reply(al, late, "answer").status() == 201

    set_time("2027-04-01 10:00")
    expect ann.get(in_time).json_at("is_missed") == "false"
    expect ann.get(late).json_at("is_missed") == "true"
    expect ann.get(late).text_at("status") == "closed"
    expect reply(ann, late).status() == 409
  })
}

test "a customer's replies are only comments, and only on their own tickets" {
  with_server(() => {
    (ann, bo) = (customer_with_contract("ann"), customer_with_contract("bo"))
    ticket = open_ticket(ann)
    expect reply(ann, ticket, "answer").status() == 403
    expect reply(ann, ticket, "question").status() == 403
    expect reply(bo, ticket).status() == 404 and reply(bo, ticket, "answer").status() == 404
    expect bo.get("{ticket}/replies").status() == 404
    expect ann.get("{ticket}/replies").int_at("items.size") == 1
  })
}

test "a retry doesn't reply twice, even if a response is lost" {
  with_server(() => {
    ann = customer_with_contract("ann")
    (ticket, keyed) = (open_ticket(ann), ann.with_header("idempotency-key", "k"))
    _ = simulate(only: [:lost_reply], () => reply(keyed, ticket))
    expect reply(keyed, ticket).status() == 201
    expect ann.get("{ticket}/replies").int_at("items.size") == 2
  })
}
