// The public can't tell of anything private. Each scene runs with and without a secret change, and
// compares all that an outsider can read.
import server/scenarios { Reply, TestClient, anonymous }
import server/two_worlds
import /src/main { with_server }
import ./helpers {
  add_fault, add_payment_type, announce, map_with_change, plan_work, post_fault, post_work, release,
  set_up_bank,
}

with scenarios

test "the public can't tell that a fault has been entered" {
  two_worlds.run(with_server, worlds => {
    (engineer, officer) = set_up_bank(:two_routes)
    _ = add_fault(engineer, "atlas", "02-10T09:00", "02-10T10:00")
    _ = release(officer)
    _ = worlds.secretly(
      owner: engineer,
      outsiders: [anonymous()],
      () => post_fault(engineer, "hermes", "02-10T09:30"),
    )

    worlds.also_get(["/availability/cards", "/availability/cards/2027-02"])
  })
}

type Secret =
  | new_system
  | new_alias
  | removed_system
  | new_map
  | changed_map
  | removed_map
  | new_fault
  | corrected_fault
  | removed_fault

fn keep_secret(engineer: TestClient, secret: Secret, fault: Str) -> Reply {
  map = map_with_change("2027-02-20T00:00:00Z")
  match secret {
    :new_system => engineer.put("/systems/hera", `{}`)
    :new_alias => engineer.put("/systems/atlas", `{"aliases":["Titan"]}`)
    :removed_system => engineer.delete("/systems/zeus")
    :new_map => engineer.put("/maps/wires", map)
    :changed_map => engineer.put("/maps/cash", map)
    :removed_map => engineer.delete("/maps/cash")
    :new_fault => post_fault(engineer, "ledger", "01-20T09:00", "01-20T10:00")
    :corrected_fault => engineer.patch(fault, `{"system":"hermes","end":"2027-02-10T09:10:00Z"}`)
    :removed_fault => engineer.delete(fault)
  }
}

test "the public can't tell of any private change, even from a notice that's released after it" {
  set_time_limit(5m)
  secret = each(Secret.all)
  two_worlds.run(with_server, worlds => {
    (engineer, officer) = set_up_bank(:two_routes)
    for id in ["cash", "wires"] { expect add_payment_type(officer, id, id).status() == 201 }
    expect engineer.put("/maps/cash", `{"routes":[{"requires":[{"system":"ledger"}]}]}`).status()
      == 200
    expect engineer.put("/systems/zeus", `{}`).status() == 200
    fault = add_fault(engineer, "atlas", "02-10T09:00", "02-10T10:00")
    _ = release(officer)
    _ = add_fault(engineer, "hermes", "02-15T09:00", "02-15T10:00")

    _ = worlds.secretly(
      owner: engineer,
      outsiders: [anonymous()],
      () => keep_secret(engineer, secret, fault),
    )

    notice = release(officer)
    worlds.also_get([
      "{notice}/versions/1",
      "/availability/cards/2027-02",
      "/availability/cash/2027-02",
      "/availability/wires",
    ])
  })
}

type SecretWork = planned | moved | cancelled

test "the public can't tell of planned work, even from an announcement that's released after it" {
  set_time_limit(5m)
  secret = each(SecretWork.all)
  two_worlds.run(with_server, worlds => {
    (engineer, officer) = set_up_bank(:two_routes)
    work = plan_work(engineer, "atlas", "03-07T02:00", "03-07T06:00")
    first = announce(officer)
    _ = plan_work(engineer, "hermes", "03-20T02:00", "03-20T06:00")

    _ = worlds.secretly(owner: engineer, outsiders: [anonymous()], () => match secret {
      :planned => post_work(engineer, "hermes", "03-07T03:00", "03-07T04:00")
      :moved => engineer.patch(work, `{"end":"2027-03-07T07:00:00Z"}`)
      :cancelled => engineer.delete(work)
    })

    worlds.also_get([
      first,
      "{announce(officer)}/versions/1",
      "/announcements?upcoming=true",
      "/availability/cards/2027-03",
    ])
  })
}
