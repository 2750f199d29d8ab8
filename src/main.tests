// Scenes that run the real server. Their shared helpers are in scenes/helpers.tests.
import json
import tasks
import server/scenarios { Reply, TestClient, anonymous, as_user, kill, move_clock, start, wait }
import ./scenes/helpers {
  add_fault, add_payment_type, add_staff, announce, announce_both, at, card_month, draft_count,
  figure_at, go_to, hire, is_refused, is_version, log_in, periods_at, plan_work, release,
  release_path, release_saying, reword, set_end, set_up_bank, take_ledgers_down, try_login,
  with_bank,
}

with scenarios

pub fn with_server(scene: fn()) {
  scenarios.run(main, settings: ["ADMIN_NAME=root", "ADMIN_PASSWORD=root password"], scene)
}

test "a new server has no payment types" {
  with_server(() => {
    expect anonymous().get("/payment-types").int_at("payment_types.size") == 0
  })
}

fn restart_as(name: Str) {
  start(["ADMIN_NAME={name}", "ADMIN_PASSWORD={name} password"])
}

// Someone who is signed in, and the path that removes their account.
data Account { name: Text, client: TestClient, path: Text }

fn account_of(name: Str) -> Account {
  login = try_login(name)
  Account { name, client: as_user(name).with_login(login), path: "/staff/{login.text_at("id")}" }
}

fn add_admin(name: Str) -> Account {
  restart_as(name)
  account_of(name)
}

fn Account.remove(self, other: Account) -> Reply { @client.delete(other.path) }

test "an admin is replaced by starting with a new name, and removing the old one" {
  with_server(() => {
    root = account_of("root")
    _ = hire("eve", "engineer")
    root2 = add_admin("root2")
    staff = root2.client.get("/staff")
    expect [0, 1, 2].map(i => staff.text_at("staff.{i}.role")) == ["admin", "engineer", "admin"]
    (of_later, of_self) = (root.remove(root2), root2.remove(root2))
    expect of_later.status() == 403 and of_self.status() == 403
    expect root2.client.get("/faults").status() == 403

    expect root2.remove(root).status() == 204
    expect root.client.get("/staff").status() == 401 and try_login("root").status() == 401
    expect try_login("eve").status() == 200
    restart_as("root")
    expect try_login("root").status() == 401 and try_login("root2").status() == 200

    root3 = add_admin("root3")
    root4 = add_admin("root4")
    expect root3.remove(root4).status() == 403
    expect root3.remove(root2).status() == 204
    expect root4.remove(root3).status() == 204

    expect of_later.text_at("message").contains("added after you")
    expect of_self.text_at("message").contains("yourself")
  })
}

// Until admins had an order, each was saved with the number 3. OLD_ADMIN adds one in that way.
fn main_with_old_admins() -> u8 {
  {
    with saved_state.Store = database.open() {
      members.add_admin_from_env("OLD_ADMIN", "OLD_PASSWORD", database, role: 3)
    }
  } catch _ {
    return 1
  }

  main()
}

test "admins who were stored with no order can be removed by a new one, and not by each other" {
  settings = ["OLD_ADMIN=root", "OLD_PASSWORD=root password"]
  scenarios.run(main_with_old_admins, settings: settings, () => {
    start(["OLD_ADMIN=root2", "OLD_PASSWORD=root2 password"])
    restart_as("root2")
    (root, root2) = (account_of("root"), account_of("root2"))
    for refusal in [root.remove(root2), root2.remove(root)] {
      expect refusal.status() == 403 and refusal.text_at("message").contains("new ADMIN_NAME")
    }

    root3 = add_admin("root3")
    for earlier in [root, root2] {
      expect earlier.remove(root3).status() == 403 and root3.remove(earlier).status() == 204
      restart_as(earlier.name)
      expect try_login(earlier.name).status() == 401
    }
  })
}

test "a later admin may do just what the first may" {
  with_server(() => {
    login = try_login(add_admin("root2").name)
    admin = as_user("root2").with_login(login)
    expect login.text_at("role") == "admin"
    for path in ["/systems", "/faults", "/drafts"] { expect admin.get(path).status() == 403 }
    expect add_payment_type(admin, "cards", "Cards").status() == 403
    expect add_staff(admin, "mal", "admin").status() == 400

    // Any admin can remove an account that they add.
    id = add_staff(admin, "eve", "engineer").text_at("id")
    expect log_in("root").delete("/staff/{id}").status() == 204
  })
}

type AdminNumber = Int where 0 <= it < 4

type AdminStep =
  | add(is_clock_set_back: Bool)
  | restart_with_settings_of(AdminNumber)
  | remove(by: AdminNumber, whom: AdminNumber)

type AdminSteps = List<AdminStep> where it.size <= 10

// `admins` are all who were ever added, in order. The others are positions among them.
fn expect_removal(admins: [Account], edit removed: Set<Int>, caller: Int, target: Int) {
  expected = if removed.has(caller) {
    401
  } else if removed.has(target) {
    404
  } else if target < caller {
    204
  } else {
    403
  }

  expect admins[caller].remove(admins[target]).status() == expected
  if expected == 204 { removed.add(target) }
}

fn expect_access(admins: [Account], removed: Set<Int>) {
  for number, admin in admins {
    status = if removed.has(number) { 401 } else { 200 }
    expect admin.client.get("/staff").status() == status
    expect try_login(admin.name).status() == status
  }
}

test "an admin has access until a later one removes them, and never after" (steps: AdminSteps) {
  set_time_limit(5m)
  with_server(() => {
    var admins: List<Account> = [account_of("root")], removed = Set<Int>()
    for step in [AdminStep.add(is_clock_set_back: true)] + steps {
      match step {
        :add(is_clock_set_back) => {
          if is_clock_set_back { move_clock(-1h) }
          admins.push(add_admin("admin{99 - admins.size}"))  // A later name sorts first.
        }
        :restart_with_settings_of(number) => restart_as(admins[number % admins.size].name)
        :remove(by, whom) =>
          expect_removal(admins, edit removed, by % admins.size, whom % admins.size)
      }
    }

    expect_access(admins, removed)
    for caller in 0..admins.size {
      for target in 0..admins.size { expect_removal(admins, edit removed, caller, target) }
    }

    expect removed.size == admins.size - 1
    expect_access(admins, removed)
  })
}

test "when admins remove one another at the same time, the last stays, and the removed do no more" {
  with_server(() => {
    first = account_of("root")
    second = add_admin("root2")
    third = add_admin("root3")
    statuses = simulate(only: [], () => tasks.map_index(4, i => match i {
      0 => second.remove(first).status()
      1 => third.remove(second).status()
      2 => second.remove(third).status()
      else => add_staff(second.client, "mal", "officer").status()
    }))

    expect statuses is [204 | 401, 204, 403 | 401, 201 | 401]
    staff = third.client.get("/staff")
    expect staff.contains(`"root"`) == (statuses[0] == 401) and not staff.contains(`"root2"`)
    expect staff.contains(`"mal"`) == (statuses[3] == 201)
  })
}

test "setting the clock back neither excuses a released outage nor withdraws its warning" {
  was_announced = each(false, true)
  with_server(() => {
    staff = set_up_bank(:one_route)
    work = if was_announced { announce_both(staff, "03-07T02:00", "03-07T03:00") } else { [] }
    (engineer, officer) = go_to("03-07T08:00:00")
    _ = take_ledgers_down(engineer, "03-07T02:00", "03-07T03:00")
    _ = release(officer)

    move_clock(-24h * 5)
    for path in work { expect engineer.delete(path).status() == 204 }
    if not was_announced {
      for id in ["ledger", "standby"] { _ = plan_work(engineer, id, "03-07T02:00", "03-07T03:00") }
    }

    expect draft_count(officer) == 0

    // Later work can still be announced, but this is only 23 hours after that release.
    _ = announce_both((engineer, officer), "03-08T07:00", "03-08T07:10")
    move_clock(24h * 7)
    _ = take_ledgers_down(log_in("eve"), "03-08T07:00", "03-08T07:10")
    _ = release(log_in("olga"))
    expect card_month("03").int_at("figure.unavailable_minutes") == 70
    expect card_month("03").int_at("figure.planned_minutes") == if was_announced { 60 } else { 0 }
  })
}

test "withdrawing an outage under a clock that's set back doesn't let it be announced" {
  with_bank(:one_route, (_, _) => {
    (engineer, officer) = go_to("03-07T08:00:00")
    fault = take_ledgers_down(engineer, "03-07T02:00", "03-07T03:00")
    _ = release(officer)

    move_clock(-24h * 5)
    expect engineer.delete(fault).status() == 204
    expect anonymous().get(release(officer)).text_at("kind") == "withdrawal"
    for id in ["ledger", "standby"] { _ = plan_work(engineer, id, "03-07T02:00", "03-07T03:00") }
    expect draft_count(officer) == 0
  })
}

const progress = "We're still working on it. Next update at 14:00."

// Returns the notice's path, and its faults'.
fn give_progress_update() -> (Text, List<Text>) {
  staff = go_to("04-02T09:05:00")
  outage: List<Text> = ["ledger", "standby"].map(id => add_fault(staff.0, id, "04-02T09:00"))
  original = release_saying(staff.1, "Cards are down. We expect them back by 09:30.")
  notice = "/notices/{original.text_at("id")}"

  (_, officer) = go_to("04-02T13:00:00")
  update = reword(officer, notice, 1, progress)
  expect is_version(update, 2, "rewording") and update.text_at("message") == progress
  expect update.text_at("released_at").starts_with("2027-04-02T13:00:")
  expect update.json_at("periods")
    == `[{"status":"unavailable","start":"2027-04-02T09:00:00Z","end":null}]`
  expect anonymous().get("/notices").json_at("notices") == "[{update.body}]"
  expect anonymous().get("{notice}/versions/1").body == original.body
  expect draft_count(officer) == 0
  april = card_month("04")
  expect april.int_at("figure.unavailable_minutes") == 240 and april.int_at("amendments.size") == 1
  (notice, outage)
}

fn repeat_progress_update(notice: Str) {
  (officer, update) = (log_in("olga"), anonymous().get(notice).body)
  expect is_refused(reword(officer, notice, 1, progress), 409, "stale_version")
  repeated = reword(officer, notice, 2, progress)
  expect repeated.status() == 200 and repeated.body == update
  expect reword(log_in("eve"), notice, 2, "Soon.").status() == 403
  expect reword(anonymous(), notice, 2, "Soon.").status() == 401
  expect reword(officer, notice, 2, " ").status() == 400
  expect officer.patch(notice, `{"message":"Soon."}`).status() == 400
  expect reword(officer, notice.replace("notices", "announcements"), 2, "Soon.").status() == 404
  expect anonymous().get(notice).body == update
}

fn end_reworded_outage(notice: Str, outage: [Text]) {
  (engineer, officer) = go_to("04-02T13:30:00")
  for fault in outage { set_end(engineer, fault, "04-02T13:20") }
  drafted = officer.get("/drafts").text_at("drafts.0.message")
  expect release(officer) == notice
  amended = anonymous().get(notice)
  expect is_version(amended, 3, "amendment") and amended.text_at("message") == drafted
  expect card_month("04").int_at("figure.unavailable_minutes") == 260
}

// Returns the paths of both announcements.
fn reword_announcements() -> (Text, Text) {
  (engineer, officer) = go_to("04-02T14:00:00")
  _ = plan_work(engineer, "ledger", "04-10T02:00", "04-10T06:00")
  first = announce(officer)
  wait(1m)
  work = plan_work(engineer, "ledger", "04-17T02:00", "04-17T06:00")
  second = announce(officer)
  wait(1m)
  reworded = reword(officer, first, 1, "Payments may be slow. You needn't do anything.")
  expect is_version(reworded, 2, "rewording")
    and reworded.json_at("periods")
      == `[{"status":"degraded","start":"2027-04-10T02:00:00Z","end":"2027-04-10T06:00:00Z"}]`
  expect anonymous().get("/announcements?upcoming=true").json_at("announcements")
    == "[{reworded.body},{anonymous().get(second).body}]"

  expect engineer.delete(work).status() == 204 and announce(officer) == second
  expect is_version(anonymous().get(second), 2, "withdrawal")
  put_off = reword(officer, second, 2, "We've put this off until May.")
  expect is_version(put_off, 3, "withdrawal") and put_off.int_at("periods.size") == 0
  expect put_off.text_at("message") == "We've put this off until May."
  expect anonymous().get("/announcements?upcoming=true").json_at("announcements")
    == "[{reworded.body}]"
  (first, second)
}

// Each of these steps goes on from where the one before it stopped.
test "a notice, an announcement and a withdrawal are reworded, and read the same after a restart" {
  with_bank(:one_route, (_, _) => {
    (notice, outage) = give_progress_update()
    repeat_progress_update(notice)
    end_reworded_outage(notice, outage)
    (first, second) = reword_announcements()

    paths: List<Text> = [notice, first, second]
    bodies = paths.map(path => anonymous().get(path).body)
    kill()
    start([])
    expect paths.map(path => anonymous().get(path).body) == bodies
  })
}

// Releases a notice or an announcement that cards are degraded, and returns its path.
fn publish_slowness(engineer: TestClient, officer: TestClient, is_planned: Bool) -> Text {
  if is_planned {
    _ = plan_work(engineer, "atlas", "03-07T02:00", "03-07T06:00")
    return announce(officer)
  }

  _ = add_fault(engineer, "atlas", "02-10T09:00", "02-10T10:00")
  release(officer)
}

test "a rewording is refused in order, for its form, id, version and words, and saves nothing" {
  is_planned = each(false, true)
  with_bank(:two_routes, (engineer, officer) => {
    path = publish_slowness(engineer, officer, is_planned)
    (original, bad) = (anonymous().get(path), "Atlas was unavailable.")
    other_list = if is_planned { "/notices" } else { "/announcements" }
    expect reword(officer, "{path}0", 2, "é".repeat(2_000) + ".").status() == 400
    expect officer.patch(path, `{"version":1}`).status() == 400
    expect reword(officer, "{path}0", 2, bad).status() == 404
    expect reword(officer, "{other_list}/{original.text_at("id")}", 2, bad).status() == 404
    for version in [-1, 0, 2] {
      expect is_refused(reword(officer, path, version, bad), 409, "stale_version")
    }

    named = reword(officer, path, 1, bad)
    expect is_refused(named, 422, "internal_name") and named.json_at("names") == `["atlas"]`
    expect is_refused(reword(officer, path, 1, "\u{202e}salta"), 422, "text_direction")
    expect is_refused(
      reword(officer, path, 1, "Cards were never UNAVAILABLE."),
      422,
      "not_unavailable",
    )
    expect anonymous().get(path).body == original.body
    expect is_version(reword(officer, path, 1, "é".repeat(2_000)), 2, "rewording")
  })
}

test "new words come with the present name, and the same words are neither saved nor screened" {
  is_planned = each(false, true)
  with_bank(:two_routes, (engineer, officer) => {
    path = publish_slowness(engineer, officer, is_planned)
    original = anonymous().get(path)
    expect officer.patch("/payment-types/cards", `{"name":"Debit cards"}`).status() == 200
    expect engineer.put("/systems/period", `{}`).status() == 200  // It's in the drafted message.
    expect reword(officer, path, 1, original.text_at("message")).body == original.body

    expect reword(officer, path, 1, "Sorry.").text_at("name") == "Debit cards"
    expect is_refused(reword(officer, path, 2, original.text_at("message")), 422, "internal_name")
    expect anonymous().get("{path}/versions/1").body == original.body
  })
}

test "rewording an announcement at the last minute keeps its warning" {
  with_server(() => {
    _ = announce_both(set_up_bank(:one_route), "03-07T02:00", "03-07T03:00")
    path = "/announcements/{anonymous().get("/announcements").text_at("announcements.0.id")}"
    expect reword(go_to("03-07T01:59:00").1, path, 1, "Unavailable soon.").status() == 200

    (engineer, officer) = go_to("03-07T08:00:00")
    _ = take_ledgers_down(engineer, "03-07T02:00", "03-07T03:00")
    _ = release(officer)
    march = card_month("03")
    expect march.int_at("figure.planned_minutes") == 60
    expect reword(officer, path, 2, "That's done.").status() == 200
    expect card_month("03").body == march.body and draft_count(officer) == 0
  })
}

test "a correction that's waiting is neither shown nor disturbed by a rewording" {
  with_bank(:two_routes, (engineer, officer) => {
    fault = add_fault(engineer, "atlas", "02-10T09:00", "02-10T10:00")
    notice = release(officer)
    set_end(engineer, fault, "02-10T09:30")
    (drafts, path) = (officer.get("/drafts"), release_path(officer))
    for version in 1..=2 {
      reworded = reword(officer, notice, version, "Update {version}.")
      expect periods_at(reworded, "periods") == ["degraded 09:00-10:00"]
      expect officer.get("/drafts").body == drafts.body
    }

    amended = officer.post(path, `{}`)
    expect amended.int_at("version") == 4
    expect amended.text_at("message") == drafts.text_at("drafts.0.message")

    // A draft's id still serves just once, even if the same correction is made again.
    set_end(engineer, fault, "02-10T10:00")
    expect release(officer) == notice and reword(officer, notice, 5, "Sorry.").status() == 200
    set_end(engineer, fault, "02-10T09:30")
    expect is_refused(officer.post(path, `{}`), 409, "stale_draft")
  })
}

test "under a clock that's set back, a rewording still comes first, and reopens no minute" {
  with_bank(:one_route, (_, _) => {
    (engineer, officer) = go_to("03-07T08:00:00")
    _ = add_fault(engineer, "ledger", "02-10T09:00", "02-10T10:00")
    _ = take_ledgers_down(engineer, "03-07T02:00", "03-07T03:00")
    paths = [release(officer), release(officer)]

    move_clock(-24h * 5)
    for id in ["ledger", "standby"] { _ = plan_work(engineer, id, "03-07T02:00", "03-07T03:00") }
    for version in 1..=2 {
      for path in paths {
        reworded = reword(officer, path, version, "Update {version}.")
        expect reworded.text_at("released_at").starts_with("2027-03-07T08:00:")
        expect anonymous().get("/notices").json_at("notices.0") == reworded.body
        expect draft_count(officer) == 0
      }
    }
  })
}

test "a rewording that races a release never brings back the periods that it replaced" {
  with_bank(:two_routes, (engineer, officer) => {
    other = hire("otto", "officer")
    fault = add_fault(engineer, "atlas", "02-10T09:00", "02-10T10:00")
    notice = release(officer)
    set_end(engineer, fault, "02-10T09:30")
    path = release_path(officer)
    statuses = simulate(only: [], () => tasks.map_index(2, i => {
      if i == 0 { return reword(other, notice, 1, "Sorry.").status() }
      officer.post(path, `{}`).status()
    }))

    expect statuses is [200 | 409, 201]
    latest = anonymous().get(notice)
    expect is_version(latest, if statuses[0] == 200 { 3 } else { 2 }, "amendment")
    expect periods_at(latest, "periods") == ["degraded 09:00-09:30"]
  })
}

test "when two officers reword the same version, just one of them does" {
  is_planned = each(false, true)
  with_bank(:two_routes, (engineer, officer) => {
    officers = [officer, hire("otto", "officer")]
    path = publish_slowness(engineer, officer, is_planned)
    replies = simulate(only: [], () => tasks.map_index(2, i => reword(officers[i], path, 1, "{i}")))

    winner = if replies[0].status() == 200 { 0 } else { 1 }
    expect is_version(replies[winner], 2, "rewording")
    expect is_refused(replies[1 - winner], 409, "stale_version")
    expect anonymous().get(path).body == replies[winner].body
    expect replies[winner].text_at("message") == "{winner}"
  })
}

test "under a clock that's set back, a new outage is dated by the clock, and still comes first" {
  with_bank(:one_route, (_, _) => {
    (engineer, officer) = go_to("03-07T08:00:00")
    _ = take_ledgers_down(engineer, "02-10T09:00", "02-10T10:00")
    february = release(officer)
    move_clock(-55m)
    reworded = reword(officer, february, 1, "Sorry.")
    wait(5m)
    _ = take_ledgers_down(engineer, "03-07T07:08")
    outage = anonymous().get(release(officer))
    expect outage.text_at("released_at").starts_with("2027-03-07T07:10:")

    for restarts in [false, true] {
      if restarts { start([]) }
      for query in ["", "?payment_type=cards"] {
        expect anonymous().get("/notices{query}").json_at("notices")
          == "[{outage.body},{reworded.body}]"
      }
    }

    march = card_month("03")
    expect march.int_at("amendments.size") == 1
    expect march.int_at("amendments.0.before.unavailable_minutes") == 0
    expect march.int_at("amendments.0.after.unavailable_minutes") == 2
  })
}

test "a withdrawal under a clock that's set back amends the figure, as far as it was counted" {
  with_bank(:one_route, (_, _) => {
    (engineer, officer) = go_to("03-07T08:00:00")
    fault = take_ledgers_down(engineer, "03-07T07:00", "03-07T08:00")
    _ = release(officer)
    move_clock(-1h)
    expect engineer.delete(fault).status() == 204
    expect anonymous().get(release(officer)).text_at("kind") == "withdrawal"
    expect card_month("03").int_at("figure.tracked_minutes") == 9_060

    wait(2h)
    march = card_month("03")
    expect march.int_at("figure.unavailable_minutes") == 0 and march.int_at("amendments.size") == 2
    expect figure_at(march, "amendments.0.before") == "60 0 0 99.342 99.342"
    expect figure_at(march, "amendments.0.after") == "0 0 0 100.000 100.000"
    for side in ["before", "after"] {
      expect march.int_at("amendments.0.{side}.tracked_minutes") == 9_120
    }
  })
}

test "a month is amended even if the clock is set back to before it began" {
  with_bank(:one_route, (engineer, officer) => {
    fault = take_ledgers_down(engineer, "03-01T08:00")
    _ = release(officer)
    move_clock(-10h)
    expect engineer.delete(fault).status() == 204
    _ = release(officer)

    move_clock(11h)
    march = card_month("03")
    expect march.int_at("amendments.size") == 2
    expect march.int_at("amendments.0.before.unavailable_minutes") == 60
    expect march.int_at("amendments.0.after.unavailable_minutes") == 0
  })
}

test "moving an outage across the clock or the last amendment's time is an amendment" {
  shift = each(-75m, 1h)
  with_bank(:one_route, (_, _) => {
    (engineer, officer) = go_to("03-07T08:00:00")
    _ = add_fault(engineer, "standby", "03-07T05:00")
    fault = add_fault(engineer, "ledger", "03-07T06:30", "03-07T07:30")
    _ = release(officer)
    move_clock(shift)
    (from, to) = if shift < 0s { ("05:45", "06:45") } else { ("07:30", "08:30") }
    times = json.object().put("start", at("03-07T{from}")).put("end", at("03-07T{to}"))
    expect engineer.patch(fault, times.finish()).status() == 200
    _ = release(officer)

    // It's still 60 minutes long, so the amendment's two sides are the same.
    march = card_month("03")
    expect march.int_at("amendments.size") == 2
    expect march.json_at("amendments.0.before") == march.json_at("amendments.0.after")
  })
}
