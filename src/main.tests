// These tests run the real server beside an empty database, on a simulated network and clock.
import json
import keys { FakeKeys }
import server/db { Schema }
import server/scenarios { TestClient, anonymous, as_user }
import server/test_db

with scenarios

const admin_token: Str = "the admin's token for tests"

// The test database accepts any client, so its password is empty.
with Keys, KeyChecks =
  FakeKeys.with_keys([("DATABASE_URL", "".bytes), ("ADMIN_TOKEN", admin_token.bytes)])

fn with_server(scene: fn()) { test_db.run(main, database.Migrations.steps, scene) }

fn with_token(name: Str, token: Str) -> TestClient {
  as_user(name).with_header("authorization", "Bearer {token}")
}

fn manager() -> TestClient { with_token("manager", admin_token) }

fn add_customer(name: Str) -> Int {
  manager().post("/customers", json.object().put("name", name).finish()).int_at("id")
}

fn add_account(name: Str, role: Str, customer_id: Int? = none) -> TestClient {
  body = json.object().put("name", name).put("role", role).put("customer_id", customer_id).finish()
  id = manager().post("/accounts", body).int_at("id")
  with_token(name, manager().post("/accounts/{id}/token", "").text_at("token"))
}

fn id_of(person: TestClient) -> Int { person.get("/me").int_at("id") }

// ## Accounts

test "the admin's token signs in a manager, and an unknown one signs in nobody" {
  with_server(() => {
    expect manager().get("/me").text_at("role") == "manager"
    expect with_token("stranger", "a guess").get("/me").status() == 401
    expect anonymous().get("/me").status() == 401
  })
}

test "only a manager hands out tokens, and one that's replaced or revoked stops working" {
  with_server(() => {
    agent = add_account("al", "agent")
    path = "/accounts/{id_of(agent)}/token"
    expect agent.post(path, "").status() == 403 and agent.delete(path).status() == 403

    renewed = with_token("al", manager().post(path, "").text_at("token"))
    expect agent.get("/me").status() == 401 and renewed.get("/me").status() == 200
    expect manager().delete(path).status() == 204
    expect renewed.get("/me").status() == 401
    expect manager().post("/accounts/99/token", "").status() == 404
  })
}

test "a customer's account belongs to one customer, and sees no other" {
  with_server(() => {
    ann = add_account("ann", "customer", add_customer("Acme"))
    _ = add_customer("Bolt")
    expect ann.get("/customers").json_at("items") == `[{"id":1,"name":"Acme"}]`
    expect ann.get("/accounts").status() == 403
    expect manager().get("/customers").int_at("items.size") == 2
    for body in [
      `{"name":"x","role":"customer"}`,
      `{"name":"x","role":"customer","customer_id":99}`,
      `{"name":"x","role":"agent","customer_id":1}`,
      `{"name":" ","role":"agent"}`,
    ] {
      expect manager().post("/accounts", body).status() == 400
    }
  })
}
