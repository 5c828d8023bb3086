import keys
import server/scenarios
import ./main { with_server }
import ./scenes {
  add_account, customer_with_contract, event_kinds, id_of, manager, minutes_used, open_ticket,
  reply, set_time,
}

with scenarios
with keys.Keys, keys.KeyChecks = scenes.fake_keys()

test "the clock shows the business time used, and the events behind it" {
  with_server(() => {
    (ann, al) = (customer_with_contract("ann"), add_account("al", "agent"))
    ticket = open_ticket(ann)
    set_time("2027-03-01 11:00")
    _ = reply(al, ticket)
    _ = reply(al, ticket, "question")
    set_time("2027-03-05 16:00")
    _ = reply(ann, ticket)
    set_time("2027-03-08 09:30")
    expect ann.get("{ticket}/clock").body
      == `{"as_of":"2027-03-08T09:30:00Z","allowed_seconds":28800,"used_seconds":12600,`
        + `"deadline":"2027-03-08T14:00:00Z","is_missed":false}`
    expect event_kinds(ticket) == ["opened", "paused", "resumed"]
    expect ann.get("{ticket}/events").int_at("items.1.actor_id") == id_of(al)
  })
}

test "a server whose clock is set back loses no time that was used" {
  with_server(() => {
    ann = customer_with_contract("ann")
    ticket = open_ticket(ann)
    set_time("2027-03-01 12:00")
    _ = reply(manager(), ticket, "question")
    set_time("2027-03-01 10:00")
    expect reply(ann, ticket).text_at("created_at") == "2027-03-01T12:00:00Z"
    expect minutes_used(ticket) == 180
    set_time("2027-03-01 13:00")
    expect minutes_used(ticket) == 240
  })
}
