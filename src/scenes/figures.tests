// The monthly figures, and their amendments.
import json
import server/scenarios { anonymous, kill, start, wait }
import ./helpers {
  add_fault, add_payment_type, amended_degraded_minutes, at, card_month, release, set_end,
  take_ledgers_down, with_bank,
}

with scenarios

test "overlapping faults are counted once, and a correction visibly amends the figure" {
  with_bank(:two_routes, (engineer, officer) => {
    _ = take_ledgers_down(engineer, "01-31T23:30", "02-01T00:40")
    fault = take_ledgers_down(engineer, "02-01T00:20", "02-01T01:00")
    notice = release(officer)
    set_end(engineer, fault, "02-01T00:45")
    expect card_month("02").int_at("figure.unavailable_minutes") == 60

    _ = release(officer)
    february = card_month("02")
    expect february.json_at("figure")
      == `{"percent_available":99.888,"tracked_minutes":40320,`
        + `"unavailable_minutes":45,"degraded_minutes":0,`
        + `"planned_minutes":0,"percent_excluding_planned":99.888}`
    expect february.int_at("amendments.0.before.unavailable_minutes") == 60
    expect february.json_at("amendments.0.after") == february.json_at("figure")
    expect "/notices/{february.text_at("amendments.0.notice")}" == notice
    expect february.int_at("amendments.0.version") == 2

    // From March back to January, whose 30 minutes the correction didn't touch.
    months = anonymous().get("/availability/cards")
    expect [0, 1, 2].map(i => months.int_at("months.{i}.times_amended")) == [0, 2, 1]
    expect months.int_at("months.2.figure.unavailable_minutes") == 30
  })
}

test "an ongoing outage keeps counting, and its late end amends each month that it ran into" {
  with_bank(:two_routes, (engineer, officer) => {
    fault = take_ledgers_down(engineer, "02-28T23:00")
    _ = release(officer)
    wait(1h)
    expect card_month("03").int_at("figure.unavailable_minutes") == 600

    set_end(engineer, fault, "02-28T23:10")
    _ = release(officer)
    expect card_month("02").int_at("amendments.0.after.unavailable_minutes") == 10
    expect card_month("03").int_at("amendments.0.before.unavailable_minutes") == 600
    expect card_month("03").int_at("figure.unavailable_minutes") == 0
  })
}

test "every amendment of a figure stays readable, newest first, in pages and after a restart" {
  with_bank(:two_routes, (engineer, officer) => {
    fault = take_ledgers_down(engineer, "02-10T09:00", "02-10T10:00")
    for length in 1..=11 {
      set_end(engineer, fault, "02-10T09:{length.zero_pad(2)}")
      _ = release(officer)
    }

    kill()
    start([])
    first = card_month("02?limit=6")
    second = card_month("02?from={first.text_at("next").percent_encode()}")
    expect second.int_at("amendments.size") == 5 and second.json_at("next") == "null"
    for i in 0..11 {
      (page, amendment) = (if i < 6 { first } else { second }, "amendments.{i % 6}")
      expect page.int_at("{amendment}.version") == 11 - i
      expect page.int_at("{amendment}.before.unavailable_minutes") == 10 - i
      expect page.int_at("{amendment}.after.unavailable_minutes") == 11 - i
    }
  })
}

test "a release amends no figure that it leaves as it was" {
  with_bank(:two_routes, (engineer, officer) => {
    expect add_payment_type(officer, "card", "Prepaid").status() == 201
    fault = add_fault(engineer, "atlas", "02-10T09:00", "02-10T10:00")
    notice = release(officer)
    later = json.object().put("start", at("02-10T09:30")).put("end", at("02-10T10:30"))
    expect engineer.patch(fault, later.finish()).status() == 200

    expect release(officer) == notice and card_month("02").int_at("amendments.size") == 1
    expect anonymous().get("/availability/card/2027-02").int_at("amendments.size") == 0
  })
}

test "a fault that moves clear of its notice amends the figure by an original and a withdrawal" {
  with_bank(:one_route, (engineer, officer) => {
    fault = add_fault(engineer, "ledger", "2026-12-10T09:00", "2026-12-10T10:00")
    _ = release(officer)
    later = json.object().put("start", at("2026-12-10T11:00")).put("end", at("2026-12-10T12:00"))
    expect engineer.patch(fault, later.finish()).status() == 200

    drafts = officer.get("/drafts")
    expect drafts.int_at("drafts.size") == 2
    for i, kind in ["original", "withdrawal"] {
      expect drafts.text_at("drafts.{i}.kind") == kind
      expect anonymous().get(release(officer)).text_at("kind") == kind
    }

    expect amended_degraded_minutes(anonymous().get("/availability/cards/2026-12")).reversed()
      == [(0, 60), (60, 120), (120, 60)]
  })
}

test "there's no figure for a month that isn't tracked" {
  with_bank(:two_routes, (_, _) => {
    for month in ["0000-01", "2026-12", "2027-04", "9999-12", "soon"] {
      expect anonymous().get("/availability/cards/{month}").status() == 404
    }
  })
}
