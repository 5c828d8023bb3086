import tasks
import server/scenarios { Reply, TestClient, set_peer, wait }
import server/test_db
import ./main { with_server }
import ./scenes {
  add_account, call_time, contract_body, customer_with_contract, id_of, manager, open_ticket, reply,
  set_priority, try_to_open, with_token,
}

with scenarios
with keys.Keys, keys.KeyChecks = scenes.fake_keys()

table Write              | by: Str {
  replace_own_token      | "manager"
  replace_anothers_token | "manager"
  add_manager            | "manager"
  add_contract           | "manager"
  add_holiday            | "manager"
  change_priority        | "agent"
  comment                | "customer"
  open_another           | "customer"
}

// Each changes something in every round. Ann is account 2, and `person` is account 3.
fn send(write: Write, person: TestClient, round: Int) -> Reply {
  match write {
    :replace_own_token => person.post("/accounts/3/token", "")
    :replace_anothers_token => person.post("/accounts/2/token", "")
    :add_manager => person.post("/accounts", `{"name":"Spare","role":"manager"}`)
    :add_contract => person.post("/customers/1/contracts", contract_body(1))
    :add_holiday => person.put("/calendars/1/holidays/{2030 + round}-01-01", "")
    :change_priority => set_priority(person, "/tickets/1", ["low", "high"][round % 2])
    :comment => reply(person, "/tickets/1")
    :open_another => try_to_open(person)
  }
}

fn saved_rows() -> List<List<Text?>> {
  test_db.rows("""
    select account::text from account union all select contract::text from contract
    union all select holiday::text from holiday union all select ticket::text from ticket
    union all select reply::text from reply order by 1
    """)
}

// The revocation begins a few database calls before the write, and then at each of its calls.
test "nothing is saved with a token once it has been revoked or replaced" {
  set_time_limit(5m)
  (write, method) = (each(Write.all), each("DELETE", "POST"))
  with_server(() => {
    _ = open_ticket(customer_with_contract("ann"))
    _ = add_account("leaver", write.by, if write.by == "customer" { 1 } else { none })
    set_peer("sql", :slow(call_time))

    var statuses = Set<Int>()
    for round in 0..30 {
      leaver = with_token("leaver", manager().post("/accounts/3/token", "").text_at("token"))
      (written, rows_when_revoked) = tasks.all(
        () => {
          wait(call_time * 6)
          send(write, leaver, round)
        },
        () => {
          wait(call_time * round)
          expect manager().call(method, "/accounts/3/token", "").status() < 300
          saved_rows()
        },
      )

      expect saved_rows() == rows_when_revoked
      statuses.add(written.status())
    }

    // It was refused in the first rounds, and saved in the last.
    expect statuses.size == 2 and statuses.has(401) and statuses.any(status => status < 300)
  })
}

test "of two managers who revoke each other at the same time, one keeps their token" {
  with_server(() => {
    set_peer("sql", :slow(call_time))
    for _ in 0..3 {
      (amy, bea) = (add_account("amy", "manager"), add_account("bea", "manager"))
      (amys, beas) = ("/accounts/{id_of(amy)}/token", "/accounts/{id_of(bea)}/token")
      statuses = tasks.all(() => amy.delete(beas).status(), () => bea.delete(amys).status())
      expect (statuses, amy.get("/me").status(), bea.get("/me").status()) is ((204, 401), 200, 401)
        | ((401, 204), 401, 200)
    }
  })
}
