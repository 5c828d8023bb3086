import keys
import server/scenarios
import ./main { with_server }
import ./scenes {
  add_account, assign, customer_with_contract, id_of, listed, manager, open_ticket, reply,
  report_for, set_time, try_to_open,
}

with scenarios
with keys.Keys, keys.KeyChecks = scenes.fake_keys()

test "the report breaks each customer's misses down by priority and agent" {
  with_server(() => {
    (ann, bo) = (customer_with_contract("ann"), customer_with_contract("bo"))
    (cy, al) = (customer_with_contract("cy"), add_account("al", "agent"))
    for priority in ["high", "urgent", "urgent", "low"] {
      _ = assign(al, open_ticket(ann, priority), id_of(al))
    }

    _ = [open_ticket(ann, "urgent"), open_ticket(bo, "high")]
    _ = reply(al, open_ticket(cy, "urgent"), "answer")
    _ = reply(al, open_ticket(cy, "urgent"), "question")
    set_time("2027-03-01 10:00")
    expect report_for("2027-03").body == `{"month":"2027-03","missed":0,"customers":[]}`

    set_time("2027-03-01 14:00")
    _ = reply(al, "/tickets/2", "answer")
    _ = reply(al, "/tickets/3", "question")
    expect report_for("2027-03").body
      == `{"month":"2027-03","missed":5,"customers":[{"id":1,"name":"ann","missed":4,"breakdown":[`
        + `{"priority":"urgent","agent_id":5,"agent_name":"al","missed":2},`
        + `{"priority":"urgent","agent_id":null,"agent_name":null,"missed":1},`
        + `{"priority":"high","agent_id":5,"agent_name":"al","missed":1}]},`
        + `{"id":2,"name":"bo","missed":1,"breakdown":[`
        + `{"priority":"high","agent_id":null,"agent_name":null,"missed":1}]}]}`

    expect listed(al, "missed_in=2027-03") == [1, 2, 3, 5, 6]
    expect listed(al, "missed_in=2027-03&priority=urgent&agent_id=5") == [2, 3]
    expect listed(al, "status=open&customer_id=1") == [1, 4, 5]
    expect listed(bo, "missed_in=2027-03") == [6] and listed(bo, "customer_id=1") == []
  })
}

test "a miss is counted once, in the month of its deadline in the customer's zone" {
  with_server(() => {
    (ann, kiri) =
      (customer_with_contract("ann"), customer_with_contract("kiri", "Pacific/Auckland"))
    set_time("2027-03-31 15:30")
    ticket = open_ticket(ann, "urgent")
    expect try_to_open(kiri, "urgent").text_at("deadline") == "2027-03-31T21:00:00Z"

    set_time("2027-04-02 10:00")
    _ = reply(manager(), ticket, "answer")
    _ = ann.post("{ticket}/reopen", "")
    set_time("2027-05-20 10:00")
    expect ["02", "03", "04", "05"].map(month => report_for("2027-{month}").int_at("missed"))
      == [0, 1, 1, 0]
    expect report_for("2027-04").text_at("customers.0.name") == "kiri"
  })
}

test "the report is for managers, and needs a month" {
  with_server(() => {
    for person in [customer_with_contract("ann"), add_account("al", "agent")] {
      expect person.get("/reports/missed-deadlines?month=2027-03").status() == 403
    }

    for month in ["", "2027-13", "2027-03-01", "0000-01"] {
      expect report_for(month).status() == 400
    }

    expect report_for("9999-12").status() == 200
  })
}
