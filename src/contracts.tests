import keys
import server/scenarios
import ./main { with_server }
import ./scenes {
  add_account, add_customer, add_office_calendar, contract_body, customer_with_contract,
  set_contract,
}

with scenarios
with keys.Keys, keys.KeyChecks = scenes.fake_keys()

test "only a manager sets a contract, and a customer sees only their own, with its calendar" {
  with_server(() => {
    (ann, bo) = (customer_with_contract("ann"), customer_with_contract("bo"))
    for person in [ann, add_account("al", "agent")] {
      expect person.post("/customers/1/contracts", contract_body(1)).status() == 403
    }

    expect set_contract(1, 1, normal: 90).status() == 201
    contracts = ann.get("/customers/1/contracts")
    expect contracts.int_at("items.size") == 2
    expect contracts.json_at("items.0.response_minutes")
      == `{"low":960,"normal":90,"high":240,"urgent":60}`
    expect ann.get("/calendars/1").status() == 200
    expect bo.get("/customers/1/contracts").status() == 404
    expect bo.get("/calendars/1").status() == 404
  })
}

test "a contract needs a customer, a calendar, and times that the calendar can reach" {
  with_server(() => {
    (customer, calendar) = (add_customer("Acme"), add_office_calendar("Office"))
    expect set_contract(99, calendar).status() == 404
    expect set_contract(customer, 99).status() == 400
    expect set_contract(customer, calendar, normal: 0).status() == 400
    expect set_contract(customer, calendar, normal: 52 * 40 * 60 + 1).status() == 400
    expect set_contract(customer, calendar, normal: 52 * 40 * 60).status() == 201
  })
}
