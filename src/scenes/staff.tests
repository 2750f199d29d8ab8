// Staff accounts, and what each role may do. Replacing an admin is in main.tests.
import server/access_test { Customer }
import server/request_search
import server/scenarios { anonymous }
import /src/main { with_server }
import ./helpers {
  add_fault, add_payment_type, add_staff, announce, hire, log_in, plan_work, release, reword,
  set_end,
}

with scenarios

test "only an admin adds staff, and never another admin" {
  with_server(() => {
    expect add_staff(anonymous(), "mal", "officer").status() == 401
    expect add_staff(hire("eve", "engineer"), "mal", "officer").status() == 403
    expect add_staff(hire("olga", "officer"), "mal", "engineer").status() == 403
    expect add_staff(log_in("root"), "mal", "admin").status() == 400
    expect log_in("root").get("/staff").int_at("staff.size") == 3
  })
}

test "someone who is removed is signed out" {
  with_server(() => {
    root = log_in("root")
    id = add_staff(root, "eve", "engineer").text_at("id")
    eve = log_in("eve")
    expect root.delete("/staff/{id}").status() == 204
    expect eve.post("/logout", "").status() == 401
  })
}

test "a new password replaces the one that the admin chose" {
  with_server(() => {
    change = `{"password":"eve password","new_password":"only eve knows"}`
    expect hire("eve", "engineer").post("/password", change).status() == 200
    expect anonymous().post("/login", "name=eve&password=eve+password", :form).status() == 401
    expect anonymous().post("/login", "name=eve&password=only+eve+knows", :form).status() == 200
  })
}

// Gives the next two tests, which find every route by themselves, a working request for each.
fn set_up_team(name: Str) -> Customer {
  root = log_in("root")
  (engineer, officer) = (hire("{name}-eve", "engineer"), hire("{name}-olga", "officer"))

  // The access test knows a leak by the team's name, so only what's private has that in it.
  id = "type-{anonymous().get("/payment-types").int_at("payment_types.size")}"
  system = "{name}-switch"
  expect add_payment_type(officer, id, "Card payments").status() == 201
  expect engineer.put("/systems/{system}", `{}`).status() == 200
  expect engineer.put("/systems/{system}-2", `{}`).status() == 200
  routes = `[{"requires":[{"system":"` + system + `","backups":["` + system + `-2"]}]}]`
  map = `{"routes":`
    + routes
    + `,"changes":[{"from":"2027-02-10T09:15:00Z","routes":`
    + routes
    + `}]}`
  expect engineer.put("/maps/{id}", map).status() == 200

  fault = add_fault(engineer, system, "02-10T09:00", "02-10T09:30")
  notice = release(officer)
  expect reword(officer, notice, 1, "Cards were slow.").status() == 200
  set_end(engineer, fault, "02-10T10:00")
  expect officer.get("/drafts?from={officer.get("/drafts").text_at("drafts.0.id")}").status() == 200
  expect anonymous().get("{notice}/versions/1").status() == 200
  expect anonymous().get("/availability/{id}/2027-02").status() == 200

  // Its draft is released, or it would be the newest one when the next team is set up.
  work = plan_work(engineer, system, "03-07T02:00", "03-07T06:00")
  set_end(engineer, work, "03-07T07:00")
  announcement = announce(officer)
  expect reword(officer, announcement, 1, "Cards may be slow.").status() == 200
  expect anonymous().get("{announcement}/versions/1").status() == 200

  Customer {
    people: [root, engineer, officer],
    refused: [
      (root, "/systems/*"),
      (root, "/maps/*"),
      (root, "/faults/*"),
      (root, "/maintenance/*"),
      (root, "/drafts/*"),
      (root, "PATCH /notices/*"),
      (root, "PATCH /announcements/*"),
      (root, "POST PATCH DELETE /payment-types/*"),
      (officer, "/systems/*"),
      (officer, "/maps/*"),
      (officer, "/faults/*"),
      (officer, "/maintenance/*"),
      (officer, "/staff/*"),
      (engineer, "POST /drafts/*"),
      (engineer, "PATCH /notices/*"),
      (engineer, "PATCH /announcements/*"),
      (engineer, "POST PATCH DELETE /payment-types/*"),
      (engineer, "/staff/*"),
    ],
  }
}

test "each role keeps to its own routes, and the public sees nothing private" {
  set_time_limit(5m)
  access_test.run(with_server, set_up_team, [:shared("/*")])
}

test "no sequence of requests breaks a rule or gets a 500" (seed: request_search.Seed) {
  set_time_limit(5m)
  request_search.run(with_server, seed, set_up_team)
}
