// These tests run the real server on a simulated network, disk and clock. Each begins just after
// 09:00 UTC on 2027-03-01.
import json
import server/scenarios { Reply, TestClient, anonymous, as_user }

with scenarios

fn with_server(scene: fn()) {
  scenarios.run(main, settings: ["ADMIN_NAME=root", "ADMIN_PASSWORD=root password"], scene)
}

fn log_in(name: Str) -> TestClient {
  as_user(name)
    .with_login(anonymous().post("/login", "name={name}&password={name}+password", :form))
}

fn add_staff(by: TestClient, name: Str, role: Str) -> Reply {
  by.post(
    "/staff",
    json.object().put("name", name).put("password", "{name} password").put("role", role).finish(),
  )
}

fn hire(name: Str, role: Str) -> TestClient {
  expect add_staff(log_in("root"), name, role).status() == 201
  log_in(name)
}

test "a new server has no payment types" {
  with_server(() => {
    expect anonymous().get("/payment-types").int_at("payment_types.size") == 0
  })
}

test "only an admin adds staff, and never another admin" {
  with_server(() => {
    expect add_staff(anonymous(), "mal", "officer").status() == 401
    expect add_staff(hire("eve", "engineer"), "mal", "officer").status() == 403
    expect add_staff(hire("olga", "officer"), "mal", "engineer").status() == 403
    expect add_staff(log_in("root"), "mal", "admin").status() == 400
    expect log_in("root").get("/staff").int_at("staff.size") == 3
  })
}

test "someone who is removed is signed out" {
  with_server(() => {
    root = log_in("root")
    id = add_staff(root, "eve", "engineer").text_at("id")
    eve = log_in("eve")
    expect root.delete("/staff/{id}").status() == 204
    expect eve.post("/logout", "").status() == 401
  })
}

test "a new password replaces the one that the admin chose" {
  with_server(() => {
    change = `{"password":"eve password","new_password":"only eve knows"}`
    expect hire("eve", "engineer").post("/password", change).status() == 200
    expect anonymous().post("/login", "name=eve&password=eve+password", :form).status() == 401
    expect anonymous().post("/login", "name=eve&password=only+eve+knows", :form).status() == 200
  })
}
