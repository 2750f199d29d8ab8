// Keeping the payment types, the systems, the maps, the faults and the planned work.
import server/scenarios { wait }
import ./helpers {
  add_fault, add_payment_type, at, is_refused, map_with_change, plan_work, post_fault, post_work,
  set_end, with_bank,
}

with scenarios

test "a payment type can't be replaced, or tracked from the future" {
  with_bank(:two_routes, (_, officer) => {
    expect add_payment_type(officer, "cards", "Cards", "2027-02-01T00:00:00Z").status() == 409
    expect add_payment_type(officer, "cash", "Cash", "2027-03-02T00:00:00Z").status() == 400
  })
}

test "a system or a payment type that was added by mistake can be removed" {
  with_bank(:two_routes, (engineer, officer) => {
    expect engineer.put("/systems/Zeus", `{}`).status() == 400
    expect engineer.put("/systems/zeus", `{}`).status() == 200
    expect engineer.delete("/systems/zeus").status() == 204
    expect not engineer.get("/systems").contains("zeus")

    expect add_payment_type(officer, "cash", "Cash").status() == 201
    expect officer.delete("/payment-types/cash").status() == 204
    expect officer.delete("/payment-types/cash").status() == 404
  })
}

test "a map reads back with its changes" {
  with_bank(:two_routes, (engineer, _) => {
    map = map_with_change("2027-02-01T00:00:00Z")
    expect engineer.put("/maps/cards", map).status() == 200
    expect engineer.get("/maps/cards").body == map
  })
}

test "a map needs routes of listed systems, and changes that are in order" {
  with_bank(:two_routes, (engineer, _) => {
    bad_maps: List<Text> = [
      `{"routes":[]}`,
      `{"routes":[{"requires":[]}]}`,
      `{"routes":[{"requires":[{"system":"atlas","backups":["zeus"]}]}]}`,
      map_with_change("2027-01-01T00:00:00Z"),
    ]

    for map in bad_maps { expect engineer.put("/maps/cards", map).status() == 400 }
  })
}

test "what a map refers to can't be removed" {
  with_bank(:two_routes, (engineer, officer) => {
    expect engineer.delete("/systems/standby").status() == 409
    expect officer.delete("/payment-types/cards").status() == 409
    expect engineer.delete("/maps/cards").status() == 204
    expect engineer.delete("/systems/standby").status() == 204
  })
}

test "a fault is entered, ended, reopened and removed" {
  with_bank(:two_routes, (engineer, _) => {
    expect engineer.put("/systems/zeus", `{}`).status() == 200
    fault = add_fault(engineer, "zeus", "03-01T08:00")
    _ = add_fault(engineer, "atlas", "03-01T09:00")
    set_end(engineer, fault, "03-01T08:30")
    expect engineer.get("/faults?system=zeus").text_at("faults.0.end") == at("03-01T08:30")
    expect engineer.patch(fault, `{"end":null}`).json_at("end") == "null"
    expect engineer.delete("/systems/zeus").status() == 409
    expect engineer.delete(fault).status() == 204
    expect engineer.get("/faults").int_at("faults.size") == 1
  })
}

test "a fault is of a listed system, in whole minutes that have already come" {
  with_bank(:two_routes, (engineer, _) => {
    expect post_fault(engineer, "zeus", "02-10T09:00").text_at("error") == "unknown_system"
    expect post_fault(engineer, "atlas", "02-10T09:00", "02-10T09:00").text_at("error")
      == "bad_order"
    expect post_fault(engineer, "atlas", "03-01T10:00").text_at("error") == "in_future"

    fault = add_fault(engineer, "atlas", "02-10T09:00")
    expect engineer.patch(fault, `{"end":"9999-12-31T23:59:00Z"}`).text_at("error") == "in_future"
    expect engineer.patch(fault, `{"end":"2027-02-10T09:30:15Z"}`).text_at("field") == "end"
  })
}

test "work is planned, moved and removed, and isn't a fault" {
  with_bank(:two_routes, (engineer, _) => {
    expect engineer.put("/systems/zeus", `{}`).status() == 200
    work = plan_work(engineer, "zeus", "03-07T02:00", "03-07T06:00")
    expect post_work(engineer, "atlas", "03-01T08:00", "03-01T09:01").status() == 201
    set_end(engineer, work, "03-07T07:00")
    listed = engineer.get("/maintenance?system=zeus")
    expect listed.int_at("maintenance.size") == 1
    expect listed.text_at("maintenance.0.end") == at("03-07T07:00")

    expect engineer.get("/faults").int_at("faults.size") == 0
    expect engineer.delete(work.replace("maintenance", "faults")).status() == 404
    expect is_refused(engineer.delete("/systems/zeus"), 409, "in_use")
    expect engineer.delete(work).status() == 204 and engineer.delete(work).status() == 404
    expect engineer.delete("/systems/zeus").status() == 204
  })
}

test "work is on a listed system, and has an end that's still to come and within 366 days" {
  with_bank(:two_routes, (engineer, _) => {
    expect is_refused(
      post_work(engineer, "zeus", "03-07T02:00", "03-07T06:00"),
      400,
      "unknown_system",
    )
    expect is_refused(post_work(engineer, "atlas", "03-07T02:00", "03-07T02:00"), 400, "bad_order")
    expect is_refused(post_work(engineer, "atlas", "03-01T08:00", "03-01T09:00"), 400, "in_past")
    endless = engineer.post("/maintenance", `{"system":"atlas","start":"2027-03-07T02:00:00Z"}`)
    expect endless.status() == 400 and endless.text_at("field") == "end"

    work = plan_work(engineer, "atlas", "03-01T08:00", "03-01T09:01")
    expect engineer.patch(work, `{"end":null}`).text_at("field") == "end"
    expect engineer.patch(work, `{"end":"2027-03-07T06:00:15Z"}`).text_at("field") == "end"
    expect is_refused(engineer.patch(work, `{"end":"2028-03-01T09:01:00Z"}`), 400, "too_far")
    wait(1m)
    expect is_refused(engineer.patch(work, `{"system":"hermes"}`), 400, "in_past")
    expect engineer.patch(work, `{"end":"2028-03-01T09:01:00Z"}`).status() == 200
  })
}
