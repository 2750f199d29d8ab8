// What happens when the server's clock is set back.
import json
import server/scenarios { anonymous, move_clock, start, wait }
import /src/main { with_server }
import ./helpers {
  add_fault, announce_both, at, card_month, draft_count, figure_at, go_to, log_in, plan_work,
  release, reword, set_up_bank, take_ledgers_down, with_bank,
}

with scenarios

test "setting the clock back neither excuses a released outage nor withdraws its warning" {
  was_announced = each(false, true)
  with_server(() => {
    staff = set_up_bank(:one_route)
    work = if was_announced { announce_both(staff, "03-07T02:00", "03-07T03:00") } else { [] }
    (engineer, officer) = go_to("03-07T08:00:00")
    _ = take_ledgers_down(engineer, "03-07T02:00", "03-07T03:00")
    _ = release(officer)

    move_clock(-24h * 5)
    for path in work { expect engineer.delete(path).status() == 204 }
    if not was_announced {
      for id in ["ledger", "standby"] { _ = plan_work(engineer, id, "03-07T02:00", "03-07T03:00") }
    }

    expect draft_count(officer) == 0

    // Later work can still be announced, but this is only 23 hours after that release.
    _ = announce_both((engineer, officer), "03-08T07:00", "03-08T07:10")
    move_clock(24h * 7)
    _ = take_ledgers_down(log_in("eve"), "03-08T07:00", "03-08T07:10")
    _ = release(log_in("olga"))
    expect card_month("03").int_at("figure.unavailable_minutes") == 70
    expect card_month("03").int_at("figure.planned_minutes") == if was_announced { 60 } else { 0 }
  })
}

test "withdrawing an outage under a clock that's set back doesn't let it be announced" {
  with_bank(:one_route, (_, _) => {
    (engineer, officer) = go_to("03-07T08:00:00")
    fault = take_ledgers_down(engineer, "03-07T02:00", "03-07T03:00")
    _ = release(officer)

    move_clock(-24h * 5)
    expect engineer.delete(fault).status() == 204
    expect anonymous().get(release(officer)).text_at("kind") == "withdrawal"
    for id in ["ledger", "standby"] { _ = plan_work(engineer, id, "03-07T02:00", "03-07T03:00") }
    expect draft_count(officer) == 0
  })
}

test "under a clock that's set back, a rewording still comes first, and reopens no minute" {
  with_bank(:one_route, (_, _) => {
    (engineer, officer) = go_to("03-07T08:00:00")
    _ = add_fault(engineer, "ledger", "02-10T09:00", "02-10T10:00")
    _ = take_ledgers_down(engineer, "03-07T02:00", "03-07T03:00")
    paths = [release(officer), release(officer)]

    move_clock(-24h * 5)
    for id in ["ledger", "standby"] { _ = plan_work(engineer, id, "03-07T02:00", "03-07T03:00") }
    for version in 1..=2 {
      for path in paths {
        reworded = reword(officer, path, version, "Update {version}.")
        expect reworded.text_at("released_at").starts_with("2027-03-07T08:00:")
        expect anonymous().get("/notices").json_at("notices.0") == reworded.body
        expect draft_count(officer) == 0
      }
    }
  })
}

test "under a clock that's set back, a new outage is dated by the clock, and still comes first" {
  with_bank(:one_route, (_, _) => {
    (engineer, officer) = go_to("03-07T08:00:00")
    _ = take_ledgers_down(engineer, "02-10T09:00", "02-10T10:00")
    february = release(officer)
    move_clock(-55m)
    reworded = reword(officer, february, 1, "Sorry.")
    wait(5m)
    _ = take_ledgers_down(engineer, "03-07T07:08")
    outage = anonymous().get(release(officer))
    expect outage.text_at("released_at").starts_with("2027-03-07T07:10:")

    for restarts in [false, true] {
      if restarts { start([]) }
      for query in ["", "?payment_type=cards"] {
        expect anonymous().get("/notices{query}").json_at("notices")
          == "[{outage.body},{reworded.body}]"
      }
    }

    march = card_month("03")
    expect march.int_at("amendments.size") == 1
    expect march.int_at("amendments.0.before.unavailable_minutes") == 0
    expect march.int_at("amendments.0.after.unavailable_minutes") == 2
  })
}

test "a withdrawal under a clock that's set back amends the figure, as far as it was counted" {
  with_bank(:one_route, (_, _) => {
    (engineer, officer) = go_to("03-07T08:00:00")
    fault = take_ledgers_down(engineer, "03-07T07:00", "03-07T08:00")
    _ = release(officer)
    move_clock(-1h)
    expect engineer.delete(fault).status() == 204
    expect anonymous().get(release(officer)).text_at("kind") == "withdrawal"
    expect card_month("03").int_at("figure.tracked_minutes") == 9_060

    wait(2h)
    march = card_month("03")
    expect march.int_at("figure.unavailable_minutes") == 0 and march.int_at("amendments.size") == 2
    expect figure_at(march, "amendments.0.before") == "60 0 0 99.342 99.342"
    expect figure_at(march, "amendments.0.after") == "0 0 0 100.000 100.000"
    for side in ["before", "after"] {
      expect march.int_at("amendments.0.{side}.tracked_minutes") == 9_120
    }
  })
}

test "a month is amended even if the clock is set back to before it began" {
  with_bank(:one_route, (engineer, officer) => {
    fault = take_ledgers_down(engineer, "03-01T08:00")
    _ = release(officer)
    move_clock(-10h)
    expect engineer.delete(fault).status() == 204
    _ = release(officer)

    move_clock(11h)
    march = card_month("03")
    expect march.int_at("amendments.size") == 2
    expect march.int_at("amendments.0.before.unavailable_minutes") == 60
    expect march.int_at("amendments.0.after.unavailable_minutes") == 0
  })
}

test "moving an outage across the clock or the last amendment's time is an amendment" {
  shift = each(-75m, 1h)
  with_bank(:one_route, (_, _) => {
    (engineer, officer) = go_to("03-07T08:00:00")
    _ = add_fault(engineer, "standby", "03-07T05:00")
    fault = add_fault(engineer, "ledger", "03-07T06:30", "03-07T07:30")
    _ = release(officer)
    move_clock(shift)
    (from, to) = if shift < 0s { ("05:45", "06:45") } else { ("07:30", "08:30") }
    times = json.object().put("start", at("03-07T{from}")).put("end", at("03-07T{to}"))
    expect engineer.patch(fault, times.finish()).status() == 200
    _ = release(officer)

    // It's still 60 minutes long, so the amendment's two sides are the same.
    march = card_month("03")
    expect march.int_at("amendments.size") == 2
    expect march.json_at("amendments.0.before") == march.json_at("amendments.0.after")
  })
}
