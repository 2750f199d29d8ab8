// How faults become drafts, and drafts become notices.
import tasks
import server/scenarios { anonymous, move_clock, wait }
import ./helpers {
  Bank, add_fault, add_payment_type, at, card_month, hire, is_refused, notice_count, release,
  release_path, release_saying, set_end, take_ledgers_down, with_bank,
}

with scenarios

test "faults become a draft under the public name" {
  with_bank(:two_routes, (engineer, officer) => {
    _ = add_fault(engineer, "atlas", "02-10T09:00", "02-10T10:00")
    _ = add_fault(engineer, "hermes", "02-10T09:30", "02-10T10:00")
    _ = add_fault(engineer, "standby", "02-12T09:00", "02-12T10:00")

    reply = officer.get("/drafts")
    expect reply.int_at("drafts.size") == 1 and reply.text_at("drafts.0.kind") == "original"
    expect reply.text_at("drafts.0.message")
      .starts_with("Card payments: unavailable for 30 minutes and degraded for 30 minutes")
    expect reply.json_at("drafts.0.periods.1")
      == `{"status":"unavailable","start":"2027-02-10T09:30:00Z","end":"2027-02-10T10:00:00Z"}`
  })
}

test "one fault has a draft for each payment type, and they come in pages" {
  with_bank(:two_routes, (engineer, officer) => {
    expect add_payment_type(officer, "cash", "Cash").status() == 201
    expect engineer.put("/maps/cash", `{"routes":[{"requires":[{"system":"atlas"}]}]}`).status()
      == 200
    _ = add_fault(engineer, "atlas", "02-10T09:00", "02-10T10:00")
    _ = add_fault(engineer, "atlas", "02-11T09:00")

    first = officer.get("/drafts?limit=3")
    second = officer.get("/drafts?from={first.text_at("next")}")
    expect first.int_at("drafts.size") == 3 and first.json_at("drafts.0.periods.0.end") == "null"
    expect second.int_at("drafts.size") == 1 and second.json_at("next") == "null"
    expect second.json_at("drafts.0")
      == engineer.get("/drafts?payment_type=cards").json_at("drafts.1")
  })
}

// A map that has both routes until `from`, and then only the one through atlas.
fn map_that_loses_hermes(from: Str) -> Text {
  `{"routes":`
    + Bank.two_routes.routes
    + `,"changes":[{"from":"`
    + at(from)
    + `","routes":[{"requires":[{"system":"atlas"}]}]}]}`
}

test "a change of routes that's still to come doesn't make cards unavailable" {
  with_bank(:two_routes, (engineer, officer) => {
    _ = add_fault(engineer, "atlas", "03-01T08:00")
    planned = engineer.put("/maps/cards", map_that_loses_hermes("03-01T09:01"))
    expect officer.get("/drafts").text_at("drafts.0.message")
      == "Card payments: degraded since 08:00 UTC on 2027-03-01."
    expect planned.status() == 400 and planned.text_at("error") == "in_future"

    wait(1m)
    expect engineer.put("/maps/cards", map_that_loses_hermes("03-01T09:01")).status() == 200
    expect officer.get("/drafts")
      .text_at("drafts.0.message")
      .starts_with("Card payments: unavailable since 09:01")
  })
}

test "whenever the routes change, a draft can be released, and tells only of the past" {
  (change, fault_end) = (each("08:30", "09:00", "09:01", "23:00"), each(none, some("03-01T09:00")))
  with_bank(:two_routes, (engineer, officer) => {
    _ = add_fault(engineer, "atlas", "03-01T08:00", fault_end)
    _ = engineer.put("/maps/cards", map_that_loses_hermes("03-01T{change}"))
    notice = officer.post(release_path(officer), `{}`)
    expect notice.status() == 201
    was_cut_off = change < "09:00" or (change == "09:00" and fault_end is none)
    expect notice.contains("unavailable") == was_cut_off
  })
}

test "a notice is public only once an officer has released it" {
  with_bank(:two_routes, (engineer, officer) => {
    _ = add_fault(engineer, "atlas", "02-10T09:00", "02-10T10:00")
    drafted = officer.get("/drafts").text_at("drafts.0.message")
    expect engineer.post(release_path(officer), `{}`).status() == 403
    expect notice_count() == 0

    expect anonymous().get(release(officer)).text_at("message") == drafted
    expect officer.get("/drafts").int_at("drafts.size") == 0
    expect anonymous().get("/notices?payment_type=cards").int_at("notices.size") == 1
    expect anonymous().get("/notices?payment_type=card").int_at("notices.size") == 0
  })
}

test "a draft that has changed since it was read isn't released" {
  with_bank(:two_routes, (engineer, officer) => {
    fault = add_fault(engineer, "atlas", "02-10T09:00", "02-10T10:00")
    path = release_path(officer)
    set_end(engineer, fault, "02-10T10:01")
    expect officer.post(path, `{}`).text_at("error") == "stale_draft" and notice_count() == 0
  })
}

test "a notice is amended and then withdrawn, and every version stays readable" {
  with_bank(:two_routes, (engineer, officer) => {
    fault = add_fault(engineer, "atlas", "02-10T09:00")
    notice = release(officer)
    original = anonymous().get(notice).body
    set_end(engineer, fault, "02-10T10:00")
    expect anonymous().get(notice).body == original
    expect release(officer) == notice
    expect engineer.delete(fault).status() == 204
    expect release(officer) == notice

    expect anonymous().get("{notice}/versions/1").body == original
    expect anonymous().get("{notice}/versions/2").text_at("periods.0.end") == at("02-10T10:00")
    expect anonymous().get("{notice}/versions/3").text_at("kind") == "withdrawal"
    expect anonymous().get("{notice}/versions/4").status() == 404

    expect engineer.delete("/maps/cards").status() == 204
    expect officer.delete("/payment-types/cards").status() == 409
  })
}

test "every other refusal of a release comes before not_unavailable" {
  with_bank(:two_routes, (engineer, officer) => {
    fault = add_fault(engineer, "atlas", "03-01T08:00", "03-01T08:50")
    (stale, body) = (release_path(officer), `{"message":"Unavailable."}`)
    set_end(engineer, fault, "03-01T09:00")
    expect engineer.post(release_path(officer), body).status() == 403
    expect officer.post("/drafts/none/release", body).status() == 404
    expect officer.post(stale, body).text_at("error") == "stale_draft"
    expect release_saying(officer, "unavailable".repeat(400)).status() == 400
    expect release_saying(officer, "\u{202e}unavailable").text_at("error") == "text_direction"
    expect is_refused(officer.post(release_path(officer), body), 422, "not_unavailable")

    move_clock(-30m)  // The fault now ends in the future.
    early = officer.post(release_path(officer), body)
    expect early.status() == 409 and early.text_at("error") == "conflict"
    expect early.text_at("message").contains("a time that hasn't come")
    expect release_saying(officer, "Atlas was unavailable.").text_at("error") == "internal_name"
  })
}

test "when two officers release a draft while it's corrected, at most one notice comes of it" {
  with_bank(:two_routes, (engineer, officer) => {
    officers = [officer, hire("otto", "officer")]
    fault = take_ledgers_down(engineer, "02-10T09:00", "02-10T10:00")
    path = release_path(officer)
    statuses = simulate(only: [], () => tasks.map_index(3, i => {
      if i < 2 { return officers[i].post(path, `{}`).status() }
      engineer.patch(fault, `{"end":"2027-02-10T09:10:00Z"}`).status()
    }))

    expect statuses is [201, 409, 200] | [409, 201, 200] | [409, 409, 200]

    // What was released is what the officers read, and not the correction.
    released = statuses.count(status => status == 201)
    expect notice_count() == released
    expect card_month("02").int_at("figure.unavailable_minutes") == 60 * released
  })
}

test "whatever fails, a notice and its figure's amendment are saved together, and once" {
  with_bank(:two_routes, (engineer, officer) => {
    _ = take_ledgers_down(engineer, "02-10T09:00", "02-10T10:00")
    path = release_path(officer)
    reply = simulate(() => officer.post(path, `{}`))
    if reply.end is :status(201) { expect notice_count() == 1 }
    expect card_month("02").int_at("amendments.size") == notice_count()

    _ = officer.post(path, `{}`)
    expect notice_count() == 1 and card_month("02").int_at("amendments.size") == 1
  })
}

// A draft that's read before an upgrade has to be releasable after it, so its id is spelled out.
test "a draft has the id that earlier builds gave it, until its payment type is renamed" {
  with_bank(:one_route, (engineer, officer) => {
    _ = add_fault(engineer, "ledger", "2026-12-10T09:00", "2026-12-10T10:00")
    path = release_path(officer)
    expect path == "/drafts/cards.29948220.71529819a77b3aea0426c634/release"

    expect officer.patch("/payment-types/cards", `{"name":"Debit cards"}`).status() == 200
    expect is_refused(officer.post(path, `{}`), 409, "stale_draft")
    expect anonymous().get(release(officer)).text_at("message")
      == "Debit cards: degraded for 60 minutes in the period from 09:00 UTC on 2026-12-10"
        + " to 10:00 UTC on 2026-12-10."
  })
}
