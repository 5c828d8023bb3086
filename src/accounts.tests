import keys
import tasks
import server/scenarios { anonymous, set_peer }
import ./main { with_server }
import ./scenes { add_customer, id_of, manager, with_token }

with scenarios
with keys.Keys, keys.KeyChecks = scenes.fake_keys()

test "the admin's token signs in a manager, and an unknown one signs in nobody" {
  with_server(() => {
    expect manager().get("/me").text_at("role") == "manager"
    expect with_token("stranger", "a guess").get("/me").status() == 401
    expect anonymous().get("/me").status() == 401
  })
}

test "no request revokes the admin's token" {
  with_server(() => {
    expect manager().delete("/accounts/1/token").status() == 204
    expect manager().get("/me").status() == 200
  })
}

test "only a manager hands out tokens, and one that's replaced or revoked stops working" {
  with_server(() => {
    agent = scenes.add_account("al", "agent")
    path = "/accounts/{id_of(agent)}/token"
    for person in [agent, scenes.add_account("ann", "customer", add_customer("Acme"))] {
      expect person.post(path, "").status() == 403 and person.delete(path).status() == 403
    }

    expect anonymous().post(path, "").status() == 401 and anonymous().delete(path).status() == 401

    renewed = with_token("al", manager().post(path, "").text_at("token"))
    expect agent.get("/me").status() == 401 and renewed.get("/me").status() == 200
    expect manager().delete(path).status() == 204
    expect renewed.get("/me").status() == 401
    expect manager().post("/accounts/99/token", "").status() == 404
  })
}

test "a manager can't outlast a revocation by replacing their own token at the same time" {
  with_server(() => {
    set_peer("sql", :slow(100ms))

    // In the first rounds, one of the two may have to wait for a new connection.
    for round in 0..8 {
      var boss = scenes.add_account("boss {round}", "manager")
      path = "/accounts/{id_of(boss)}/token"
      (replaced, revoked) = tasks.all(() => boss.post(path, ""), () => manager().delete(path))
      expect revoked.status() == 204
      if replaced.status() == 201 { boss = with_token("boss", replaced.text_at("token")) }
      expect boss.get("/me").status() == 401
    }
  })
}

test "a customer's account belongs to one customer, and sees no other" {
  with_server(() => {
    ann = scenes.add_account("ann", "customer", add_customer("Acme"))
    _ = add_customer("Bolt")
    expect ann.get("/customers").json_at("items") == `[{"id":1,"name":"Acme"}]`
    expect ann.get("/accounts").status() == 403
    expect manager().get("/customers").int_at("items.size") == 2
    for body in [
      `{"name":"x","role":"customer"}`,
      `{"name":"x","role":"customer","customer_id":99}`,
      `{"name":"x","role":"agent","customer_id":1}`,
      `{"name":" ","role":"agent"}`,
    ] {
      expect manager().post("/accounts", body).status() == 400
    }
  })
}
