// Announcing planned work, and which downtime then counts as planned.
import json
import tasks
import server/scenarios { anonymous, start, wait }
import /src/main { with_server }
import ./helpers {
  add_fault, announce, announce_both, at, card_month, draft_count, figure_at, go_to, hire,
  is_refused, log_in, notice_count, periods_at, plan_work, post_work, release, release_path,
  release_saying, set_end, set_up_bank, take_ledgers_down, with_bank,
}

with scenarios

test "an announcement is never drafted, listed or read together with a notice" {
  with_bank(:two_routes, (engineer, officer) => {
    work = plan_work(engineer, "atlas", "03-01T09:01", "03-01T10:00")
    announcement = announce(officer)
    wait(5m)
    _ = add_fault(engineer, "atlas", "03-01T09:01")
    set_end(engineer, work, "03-01T09:30")

    // The two drafts begin in the same minute, and each has its own page.
    first = officer.get("/drafts?limit=1")
    second = officer.get("/drafts?from={first.text_at("next")}")
    expect first.json_at("drafts.0.planned") == "true"
      and first.text_at("drafts.0.kind") == "amendment"
    expect second.int_at("drafts.size") == 1 and second.json_at("drafts.0.planned") == "false"
    released = officer.post("/drafts/{second.text_at("drafts.0.id")}/release", `{}`)
    expect released.text_at("kind") == "original" and announce(officer) == announcement

    expect notice_count() == 1
    expect anonymous().get("/announcements?payment_type=cards").int_at("announcements.size") == 1
    expect anonymous().get("/announcements?payment_type=cash").int_at("announcements.size") == 0
    for version in ["", "/versions/1", "/versions/2"] {
      expect anonymous().get("{announcement}{version}").status() == 200
      expect anonymous().get("{announcement.replace("announcements", "notices")}{version}").status()
        == 404
      expect anonymous().get("/announcements/{released.text_at("id")}{version}").status() == 404
    }
  })
}

test "time changes a draft of work that's under way, and then takes it away" {
  with_bank(:two_routes, (engineer, officer) => {
    _ = plan_work(engineer, "atlas", "03-01T08:00", "03-01T09:03")
    expect periods_at(officer.get("/drafts"), "drafts.0.periods") == ["degraded 09:01-09:03"]
    path = release_path(officer)
    wait(1m)
    expect is_refused(officer.post(path, `{}`), 409, "stale_draft")
    expect periods_at(officer.get("/drafts"), "drafts.0.periods") == ["degraded 09:02-09:03"]
    wait(1m)
    expect draft_count(officer) == 0
  })
}

fn announcement_count(query: Str = "") -> Int {
  anonymous().get("/announcements{query}").int_at("announcements.size")
}

test "when two officers announce work while it's moved, at most one announcement comes of it" {
  with_bank(:two_routes, (engineer, officer) => {
    officers = [officer, hire("otto", "officer")]
    work = plan_work(engineer, "atlas", "03-07T02:00", "03-07T06:00")
    path = release_path(officer)
    statuses = simulate(only: [], () => tasks.map_index(3, i => {
      if i < 2 { return officers[i].post(path, `{}`).status() }
      engineer.patch(work, `{"end":"2027-03-07T03:00:00Z"}`).status()
    }))

    expect statuses is [201, 409, 200] | [409, 201, 200] | [409, 409, 200]
    expect announcement_count() == statuses.count(status => status == 201)
    expect not anonymous().get("/announcements").contains("03:00")
  })
}

// The paths of March's planned work, and of its announcement.
data MarchWork { ledger: Text, standby: Text, announcement: Text }

fn plan_and_announce_march() -> MarchWork {
  (engineer, officer) = set_up_bank(:one_route)
  ledger = plan_work(engineer, "ledger", "03-07T02:00", "03-07T06:00")
  standby = plan_work(engineer, "standby", "03-07T03:00", "03-07T05:00")
  drafts = officer.get("/drafts")
  expect drafts.int_at("drafts.size") == 1 and drafts.json_at("drafts.0.planned") == "true"
  expect drafts.text_at("drafts.0.kind") == "original"
  expect drafts.text_at("drafts.0.message").contains("planned maintenance")
  expect periods_at(drafts, "drafts.0.periods")
    == ["degraded 02:00-03:00", "unavailable 03:00-05:00", "degraded 05:00-06:00"]
  expect announcement_count() == 0
  expect post_work(officer, "ledger", "03-07T02:00", "03-07T06:00").status() == 403
  expect is_refused(post_work(engineer, "ledger", "03-01T07:00", "03-01T08:00"), 400, "in_past")
  far = `{"system":"ledger","start":"2027-03-07T02:00:00Z","end":"2028-06-01T00:00:00Z"}`
  expect is_refused(engineer.post("/maintenance", far), 400, "too_far")

  expect is_refused(release_saying(officer, "Ledger upgrade."), 422, "internal_name")
  released = officer.post(release_path(officer), `{}`)
  expect released.status() == 201
  expect anonymous().get("/announcements?upcoming=true").json_at("announcements")
    == "[{released.body}]"
  expect notice_count() == 0 and card_month("03").int_at("amendments.size") == 0
  expect card_month("03").int_at("figure.unavailable_minutes") == 0
  MarchWork { ledger, standby, announcement: "/announcements/{released.text_at("id")}" }
}

fn extend_march(work: MarchWork) {
  original = anonymous().get(work.announcement).body
  (engineer, officer) = go_to("03-05T05:29:30")
  set_end(engineer, work.standby, "03-07T06:00")
  expect announce(officer) == work.announcement
  expect periods_at(anonymous().get("{work.announcement}/versions/2"), "periods")
    == ["degraded 02:00-03:00", "unavailable 03:00-06:00"]
  expect anonymous().get("{work.announcement}/versions/1").body == original
}

// Returns the standby's fault.
fn overrun_march() -> Text {
  (engineer, officer) = go_to("03-07T08:00:00")
  expect announcement_count("?upcoming=true") == 0 and announcement_count("?upcoming=false") == 1
  _ = add_fault(engineer, "ledger", "03-07T02:00", "03-07T06:20")
  fault = add_fault(engineer, "standby", "03-07T03:00", "03-07T06:20")
  expect draft_count(officer) == 1 and officer.get("/drafts").json_at("drafts.0.planned") == "false"
  _ = release(officer)
  fault
}

fn correct_march(work: MarchWork, fault: Str) {
  (engineer, officer) = go_to("04-01T09:00:00")
  expect figure_at(card_month("03"), "figure") == "200 60 150 99.551 99.887"
  times = json.object().put("start", at("03-07T02:10")).put("end", at("03-07T05:30"))
  expect engineer.patch(fault, times.finish()).status() == 200
  _ = release(officer)
  march = card_month("03")
  expect march.int_at("amendments.size") == 2
  expect figure_at(march, "amendments.0.before") == "200 60 150 99.551 99.887"
  for path in ["figure", "amendments.0.after"] {
    expect figure_at(march, path) == "200 60 120 99.551 99.820"
  }

  expect anonymous().get("/availability/cards").json_at("months.1.figure")
    == march.json_at("figure")

  for path in [work.ledger, work.standby] { expect engineer.delete(path).status() == 204 }
  for restarts in [false, true] {
    if restarts { start([]) }
    expect draft_count(officer) == 0 and card_month("03").body == march.body
    expect anonymous().get(work.announcement).int_at("version") == 2
  }
}

fn cancel_work_under_way() {
  work = plan_work(log_in("eve"), "ledger", "04-10T02:00", "04-10T06:00")
  expect is_refused(
    release_saying(log_in("olga"), "Cards will be unavailable."),
    422,
    "not_unavailable",
  )
  announcement = announce(log_in("olga"))

  (engineer, officer) = go_to("04-10T03:00:30")
  expect engineer.delete(work).status() == 204
  drafts = officer.get("/drafts")
  expect drafts.json_at("drafts.0.planned") == "true"
    and drafts.text_at("drafts.0.kind") == "amendment"
  expect periods_at(drafts, "drafts.0.periods") == ["degraded 02:00-03:01"]
  expect announce(officer) == announcement
  expect card_month("04").int_at("figure.degraded_minutes") == 0
}

fn break_a_warning() {
  work = announce_both(go_to("04-11T09:00:00"), "04-20T02:00", "04-20T03:00")
  (engineer, officer) = go_to("04-12T09:00:00")
  for path in work { expect engineer.delete(path).status() == 204 }
  expect anonymous().get(announce(officer)).text_at("kind") == "withdrawal"
  _ = announce_both(go_to("04-19T09:00:00"), "04-20T02:00", "04-20T03:00")

  staff = go_to("04-20T09:00:00")
  _ = take_ledgers_down(staff.0, "04-20T02:00", "04-20T03:00")
  _ = release(staff.1)
  expect figure_at(card_month("04"), "figure").starts_with("60 0 0 ")
}

// Each of these steps goes on from where the one before it stopped.
test "planned maintenance is announced, amended and cancelled, and counts only if it was in time" {
  with_server(() => {
    work = plan_and_announce_march()
    extend_march(work)
    correct_march(work, overrun_march())
    cancel_work_under_way()
    break_a_warning()
  })
}
