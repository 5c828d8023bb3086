import keys
import server/scenarios { move_clock }
import ./main { with_server }
import ./scenes {
  add_account, add_customer, ann_gus_and_hal, customer_with_contract, is_conflict, manager,
  set_time, try_to_open,
}

with scenarios
with keys.Keys, keys.KeyChecks = scenes.fake_keys()

test "a new ticket's deadline follows its priority and its customer's calendar" {
  with_server(() => {
    (ann, bo) = (customer_with_contract("ann"), customer_with_contract("bo", "America/New_York"))
    set_time("2027-03-05 16:30")
    expect try_to_open(ann, "urgent").text_at("deadline") == "2027-03-08T09:30:00Z"
    expect try_to_open(ann, "high").text_at("deadline") == "2027-03-08T12:30:00Z"
    expect try_to_open(ann, "normal").text_at("deadline") == "2027-03-08T16:30:00Z"
    expect try_to_open(ann, "low").text_at("deadline") == "2027-03-09T16:30:00Z"
    expect try_to_open(bo, "urgent").text_at("deadline") == "2027-03-05T17:30:00Z"

    set_time("2027-03-08 09:30")
    expect ann.get("/tickets/1").json_at("is_missed") == "false"
    move_clock(1s)
    expect ann.get("/tickets/1").json_at("is_missed") == "true"
  })
}

test "a ticket is normal unless it says otherwise, and its subject has up to 200 characters" {
  with_server(() => {
    (ann, _, _) = ann_gus_and_hal()
    responses = [200, 201].map(size => {
      new = json.object().put("subject", "é".repeat(size)).put("body", "It's on fire.")
      ann.post("/tickets", new.finish())
    })

    expect responses.map(response => response.status()) == [201, 400]
    expect responses[0].text_at("priority") == "normal"
    expect responses[0].text_at("deadline") == "2027-03-02T09:00:00Z"
  })
}

test "only a customer who has a contract opens a ticket" {
  with_server(() => {
    ann = add_account("ann", "customer", add_customer("Acme"))
    expect is_conflict(try_to_open(ann), "no_contract")
    expect try_to_open(manager()).status() == 403
  })
}

test "a ticket is seen by its customer's people and by staff, and by no other customer" {
  with_server(() => {
    (ann, bo) = (customer_with_contract("ann"), customer_with_contract("bo"))
    ticket = scenes.open_ticket(ann)
    for person in [ann, add_account("colleague", "customer", 1), add_account("al", "agent")] {
      expect person.get(ticket).status() == 200 and person.get("/tickets").int_at("items.size") == 1
    }

    expect bo.get(ticket).status() == 404 and bo.get("/tickets").int_at("items.size") == 0
  })
}
