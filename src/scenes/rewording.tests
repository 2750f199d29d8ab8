// Giving a notice or an announcement new words.
import tasks
import server/scenarios { TestClient, anonymous, kill, start, wait }
import /src/main { with_server }
import ./helpers {
  add_fault, announce, announce_both, card_month, draft_count, go_to, hire, is_refused, is_version,
  log_in, periods_at, plan_work, release, release_path, release_saying, reword, set_end,
  set_up_bank, take_ledgers_down, with_bank,
}

with scenarios

const progress = "We're still working on it. Next update at 14:00."

// Returns the notice's path, and its faults'.
fn give_progress_update() -> (Text, List<Text>) {
  staff = go_to("04-02T09:05:00")
  outage: List<Text> = ["ledger", "standby"].map(id => add_fault(staff.0, id, "04-02T09:00"))
  original = release_saying(staff.1, "Cards are down. We expect them back by 09:30.")
  notice = "/notices/{original.text_at("id")}"

  (_, officer) = go_to("04-02T13:00:00")
  update = reword(officer, notice, 1, progress)
  expect is_version(update, 2, "rewording") and update.text_at("message") == progress
  expect update.text_at("released_at").starts_with("2027-04-02T13:00:")
  expect update.json_at("periods")
    == `[{"status":"unavailable","start":"2027-04-02T09:00:00Z","end":null}]`
  expect anonymous().get("/notices").json_at("notices") == "[{update.body}]"
  expect anonymous().get("{notice}/versions/1").body == original.body
  expect draft_count(officer) == 0
  april = card_month("04")
  expect april.int_at("figure.unavailable_minutes") == 240 and april.int_at("amendments.size") == 1
  (notice, outage)
}

fn repeat_progress_update(notice: Str) {
  (officer, update) = (log_in("olga"), anonymous().get(notice).body)
  expect is_refused(reword(officer, notice, 1, progress), 409, "stale_version")
  repeated = reword(officer, notice, 2, progress)
  expect repeated.status() == 200 and repeated.body == update
  expect reword(log_in("eve"), notice, 2, "Soon.").status() == 403
  expect reword(anonymous(), notice, 2, "Soon.").status() == 401
  expect reword(officer, notice, 2, " ").status() == 400
  expect officer.patch(notice, `{"message":"Soon."}`).status() == 400
  expect reword(officer, notice.replace("notices", "announcements"), 2, "Soon.").status() == 404
  expect anonymous().get(notice).body == update
}

fn end_reworded_outage(notice: Str, outage: [Text]) {
  (engineer, officer) = go_to("04-02T13:30:00")
  for fault in outage { set_end(engineer, fault, "04-02T13:20") }
  drafted = officer.get("/drafts").text_at("drafts.0.message")
  expect release(officer) == notice
  amended = anonymous().get(notice)
  expect is_version(amended, 3, "amendment") and amended.text_at("message") == drafted
  expect card_month("04").int_at("figure.unavailable_minutes") == 260
}

// Returns the paths of both announcements.
fn reword_announcements() -> (Text, Text) {
  (engineer, officer) = go_to("04-02T14:00:00")
  _ = plan_work(engineer, "ledger", "04-10T02:00", "04-10T06:00")
  first = announce(officer)
  wait(1m)
  work = plan_work(engineer, "ledger", "04-17T02:00", "04-17T06:00")
  second = announce(officer)
  wait(1m)
  reworded = reword(officer, first, 1, "Payments may be slow. You needn't do anything.")
  expect is_version(reworded, 2, "rewording")
    and reworded.json_at("periods")
      == `[{"status":"degraded","start":"2027-04-10T02:00:00Z","end":"2027-04-10T06:00:00Z"}]`
  expect anonymous().get("/announcements?upcoming=true").json_at("announcements")
    == "[{reworded.body},{anonymous().get(second).body}]"

  expect engineer.delete(work).status() == 204 and announce(officer) == second
  expect is_version(anonymous().get(second), 2, "withdrawal")
  put_off = reword(officer, second, 2, "We've put this off until May.")
  expect is_version(put_off, 3, "withdrawal") and put_off.int_at("periods.size") == 0
  expect put_off.text_at("message") == "We've put this off until May."
  expect anonymous().get("/announcements?upcoming=true").json_at("announcements")
    == "[{reworded.body}]"
  (first, second)
}

// Each of these steps goes on from where the one before it stopped.
test "a notice, an announcement and a withdrawal are reworded, and read the same after a restart" {
  with_bank(:one_route, (_, _) => {
    (notice, outage) = give_progress_update()
    repeat_progress_update(notice)
    end_reworded_outage(notice, outage)
    (first, second) = reword_announcements()

    paths: List<Text> = [notice, first, second]
    bodies = paths.map(path => anonymous().get(path).body)
    kill()
    start([])
    expect paths.map(path => anonymous().get(path).body) == bodies
  })
}

// Releases a notice or an announcement that cards are degraded, and returns its path.
fn publish_slowness(engineer: TestClient, officer: TestClient, is_planned: Bool) -> Text {
  if is_planned {
    _ = plan_work(engineer, "atlas", "03-07T02:00", "03-07T06:00")
    return announce(officer)
  }

  _ = add_fault(engineer, "atlas", "02-10T09:00", "02-10T10:00")
  release(officer)
}

test "a rewording is refused in order, for its form, id, version and words, and saves nothing" {
  is_planned = each(false, true)
  with_bank(:two_routes, (engineer, officer) => {
    path = publish_slowness(engineer, officer, is_planned)
    (original, bad) = (anonymous().get(path), "Atlas was unavailable.")
    other_list = if is_planned { "/notices" } else { "/announcements" }
    expect reword(officer, "{path}0", 2, "é".repeat(2_000) + ".").status() == 400
    expect officer.patch(path, `{"version":1}`).status() == 400
    expect reword(officer, "{path}0", 2, bad).status() == 404
    expect reword(officer, "{other_list}/{original.text_at("id")}", 2, bad).status() == 404
    for version in [-1, 0, 2] {
      expect is_refused(reword(officer, path, version, bad), 409, "stale_version")
    }

    named = reword(officer, path, 1, bad)
    expect is_refused(named, 422, "internal_name") and named.json_at("names") == `["atlas"]`
    expect is_refused(reword(officer, path, 1, "\u{202e}salta"), 422, "text_direction")
    expect is_refused(
      reword(officer, path, 1, "Cards were never UNAVAILABLE."),
      422,
      "not_unavailable",
    )
    expect anonymous().get(path).body == original.body
    expect is_version(reword(officer, path, 1, "é".repeat(2_000)), 2, "rewording")
  })
}

test "new words come with the present name, and the same words are neither saved nor screened" {
  is_planned = each(false, true)
  with_bank(:two_routes, (engineer, officer) => {
    path = publish_slowness(engineer, officer, is_planned)
    original = anonymous().get(path)
    expect officer.patch("/payment-types/cards", `{"name":"Debit cards"}`).status() == 200
    expect engineer.put("/systems/period", `{}`).status() == 200  // It's in the drafted message.
    expect reword(officer, path, 1, original.text_at("message")).body == original.body

    expect reword(officer, path, 1, "Sorry.").text_at("name") == "Debit cards"
    expect is_refused(reword(officer, path, 2, original.text_at("message")), 422, "internal_name")
    expect anonymous().get("{path}/versions/1").body == original.body
  })
}

test "rewording an announcement at the last minute keeps its warning" {
  with_server(() => {
    _ = announce_both(set_up_bank(:one_route), "03-07T02:00", "03-07T03:00")
    path = "/announcements/{anonymous().get("/announcements").text_at("announcements.0.id")}"
    expect reword(go_to("03-07T01:59:00").1, path, 1, "Unavailable soon.").status() == 200

    (engineer, officer) = go_to("03-07T08:00:00")
    _ = take_ledgers_down(engineer, "03-07T02:00", "03-07T03:00")
    _ = release(officer)
    march = card_month("03")
    expect march.int_at("figure.planned_minutes") == 60
    expect reword(officer, path, 2, "That's done.").status() == 200
    expect card_month("03").body == march.body and draft_count(officer) == 0
  })
}

test "a correction that's waiting is neither shown nor disturbed by a rewording" {
  with_bank(:two_routes, (engineer, officer) => {
    fault = add_fault(engineer, "atlas", "02-10T09:00", "02-10T10:00")
    notice = release(officer)
    set_end(engineer, fault, "02-10T09:30")
    (drafts, path) = (officer.get("/drafts"), release_path(officer))
    for version in 1..=2 {
      reworded = reword(officer, notice, version, "Update {version}.")
      expect periods_at(reworded, "periods") == ["degraded 09:00-10:00"]
      expect officer.get("/drafts").body == drafts.body
    }

    amended = officer.post(path, `{}`)
    expect amended.int_at("version") == 4
    expect amended.text_at("message") == drafts.text_at("drafts.0.message")

    // A draft's id still serves just once, even if the same correction is made again.
    set_end(engineer, fault, "02-10T10:00")
    expect release(officer) == notice and reword(officer, notice, 5, "Sorry.").status() == 200
    set_end(engineer, fault, "02-10T09:30")
    expect is_refused(officer.post(path, `{}`), 409, "stale_draft")
  })
}

test "a rewording that races a release never brings back the periods that it replaced" {
  with_bank(:two_routes, (engineer, officer) => {
    other = hire("otto", "officer")
    fault = add_fault(engineer, "atlas", "02-10T09:00", "02-10T10:00")
    notice = release(officer)
    set_end(engineer, fault, "02-10T09:30")
    path = release_path(officer)
    statuses = simulate(only: [], () => tasks.map_index(2, i => {
      if i == 0 { return reword(other, notice, 1, "Sorry.").status() }
      officer.post(path, `{}`).status()
    }))

    expect statuses is [200 | 409, 201]
    latest = anonymous().get(notice)
    expect is_version(latest, if statuses[0] == 200 { 3 } else { 2 }, "amendment")
    expect periods_at(latest, "periods") == ["degraded 09:00-09:30"]
  })
}

test "when two officers reword the same version, just one of them does" {
  is_planned = each(false, true)
  with_bank(:two_routes, (engineer, officer) => {
    officers = [officer, hire("otto", "officer")]
    path = publish_slowness(engineer, officer, is_planned)
    replies = simulate(only: [], () => tasks.map_index(2, i => reword(officers[i], path, 1, "{i}")))

    winner = if replies[0].status() == 200 { 0 } else { 1 }
    expect is_version(replies[winner], 2, "rewording")
    expect is_refused(replies[1 - winner], 409, "stale_version")
    expect anonymous().get(path).body == replies[winner].body
    expect replies[winner].text_at("message") == "{winner}"
  })
}
