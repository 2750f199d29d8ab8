// Scenes that run the real server. Their shared helpers are in scenes/helpers.tests.
import json
import tasks
import server/scenarios { Reply, TestClient, anonymous, as_user, move_clock, start, wait }
import ./scenes/helpers {
  add_fault, add_payment_type, add_staff, announce_both, at, card_month, draft_count, figure_at,
  go_to, hire, log_in, plan_work, release, reword, set_up_bank, take_ledgers_down, try_login,
  with_bank,
}

with scenarios

pub fn with_server(scene: fn()) {
  scenarios.run(main, settings: ["ADMIN_NAME=root", "ADMIN_PASSWORD=root password"], scene)
}

test "a new server has no payment types" {
  with_server(() => {
    expect anonymous().get("/payment-types").int_at("payment_types.size") == 0
  })
}

fn restart_as(name: Str) {
  start(["ADMIN_NAME={name}", "ADMIN_PASSWORD={name} password"])
}

// Someone who is signed in, and the path that removes their account.
data Account { name: Text, client: TestClient, path: Text }

fn account_of(name: Str) -> Account {
  login = try_login(name)
  Account { name, client: as_user(name).with_login(login), path: "/staff/{login.text_at("id")}" }
}

fn add_admin(name: Str) -> Account {
  restart_as(name)
  account_of(name)
}

fn Account.remove(self, other: Account) -> Reply { @client.delete(other.path) }

test "an admin is replaced by starting with a new name, and removing the old one" {
  with_server(() => {
    root = account_of("root")
    _ = hire("eve", "engineer")
    root2 = add_admin("root2")
    staff = root2.client.get("/staff")
    expect [0, 1, 2].map(i => staff.text_at("staff.{i}.role")) == ["admin", "engineer", "admin"]
    (of_later, of_self) = (root.remove(root2), root2.remove(root2))
    expect of_later.status() == 403 and of_self.status() == 403
    expect root2.client.get("/faults").status() == 403

    expect root2.remove(root).status() == 204
    expect root.client.get("/staff").status() == 401 and try_login("root").status() == 401
    expect try_login("eve").status() == 200
    restart_as("root")
    expect try_login("root").status() == 401 and try_login("root2").status() == 200

    root3 = add_admin("root3")
    root4 = add_admin("root4")
    expect root3.remove(root4).status() == 403
    expect root3.remove(root2).status() == 204
    expect root4.remove(root3).status() == 204

    expect of_later.text_at("message").contains("added after you")
    expect of_self.text_at("message").contains("yourself")
  })
}

// Until admins had an order, each was saved with the number 3. OLD_ADMIN adds one in that way.
fn main_with_old_admins() -> u8 {
  {
    with saved_state.Store = database.open() {
      members.add_admin_from_env("OLD_ADMIN", "OLD_PASSWORD", database, role: 3)
    }
  } catch _ {
    return 1
  }

  main()
}

test "admins who were stored with no order can be removed by a new one, and not by each other" {
  settings = ["OLD_ADMIN=root", "OLD_PASSWORD=root password"]
  scenarios.run(main_with_old_admins, settings: settings, () => {
    start(["OLD_ADMIN=root2", "OLD_PASSWORD=root2 password"])
    restart_as("root2")
    (root, root2) = (account_of("root"), account_of("root2"))
    for refusal in [root.remove(root2), root2.remove(root)] {
      expect refusal.status() == 403 and refusal.text_at("message").contains("new ADMIN_NAME")
    }

    root3 = add_admin("root3")
    for earlier in [root, root2] {
      expect earlier.remove(root3).status() == 403 and root3.remove(earlier).status() == 204
      restart_as(earlier.name)
      expect try_login(earlier.name).status() == 401
    }
  })
}

test "a later admin may do just what the first may" {
  with_server(() => {
    login = try_login(add_admin("root2").name)
    admin = as_user("root2").with_login(login)
    expect login.text_at("role") == "admin"
    for path in ["/systems", "/faults", "/drafts"] { expect admin.get(path).status() == 403 }
    expect add_payment_type(admin, "cards", "Cards").status() == 403
    expect add_staff(admin, "mal", "admin").status() == 400

    // Any admin can remove an account that they add.
    id = add_staff(admin, "eve", "engineer").text_at("id")
    expect log_in("root").delete("/staff/{id}").status() == 204
  })
}

type AdminNumber = Int where 0 <= it < 4

type AdminStep =
  | add(is_clock_set_back: Bool)
  | restart_with_settings_of(AdminNumber)
  | remove(by: AdminNumber, whom: AdminNumber)

type AdminSteps = List<AdminStep> where it.size <= 10

// `admins` are all who were ever added, in order. The others are positions among them.
fn expect_removal(admins: [Account], edit removed: Set<Int>, caller: Int, target: Int) {
  expected = if removed.has(caller) {
    401
  } else if removed.has(target) {
    404
  } else if target < caller {
    204
  } else {
    403
  }

  expect admins[caller].remove(admins[target]).status() == expected
  if expected == 204 { removed.add(target) }
}

fn expect_access(admins: [Account], removed: Set<Int>) {
  for number, admin in admins {
    status = if removed.has(number) { 401 } else { 200 }
    expect admin.client.get("/staff").status() == status
    expect try_login(admin.name).status() == status
  }
}

test "an admin has access until a later one removes them, and never after" (steps: AdminSteps) {
  set_time_limit(5m)
  with_server(() => {
    var admins: List<Account> = [account_of("root")], removed = Set<Int>()
    for step in [AdminStep.add(is_clock_set_back: true)] + steps {
      match step {
        :add(is_clock_set_back) => {
          if is_clock_set_back { move_clock(-1h) }
          admins.push(add_admin("admin{99 - admins.size}"))  // A later name sorts first.
        }
        :restart_with_settings_of(number) => restart_as(admins[number % admins.size].name)
        :remove(by, whom) =>
          expect_removal(admins, edit removed, by % admins.size, whom % admins.size)
      }
    }

    expect_access(admins, removed)
    for caller in 0..admins.size {
      for target in 0..admins.size { expect_removal(admins, edit removed, caller, target) }
    }

    expect removed.size == admins.size - 1
    expect_access(admins, removed)
  })
}

test "when admins remove one another at the same time, the last stays, and the removed do no more" {
  with_server(() => {
    first = account_of("root")
    second = add_admin("root2")
    third = add_admin("root3")
    statuses = simulate(only: [], () => tasks.map_index(4, i => match i {
      0 => second.remove(first).status()
      1 => third.remove(second).status()
      2 => second.remove(third).status()
      else => add_staff(second.client, "mal", "officer").status()
    }))

    expect statuses is [204 | 401, 204, 403 | 401, 201 | 401]
    staff = third.client.get("/staff")
    expect staff.contains(`"root"`) == (statuses[0] == 401) and not staff.contains(`"root2"`)
    expect staff.contains(`"mal"`) == (statuses[3] == 201)
  })
}

test "setting the clock back neither excuses a released outage nor withdraws its warning" {
  was_announced = each(false, true)
  with_server(() => {
    staff = set_up_bank(:one_route)
    work = if was_announced { announce_both(staff, "03-07T02:00", "03-07T03:00") } else { [] }
    (engineer, officer) = go_to("03-07T08:00:00")
    _ = take_ledgers_down(engineer, "03-07T02:00", "03-07T03:00")
    _ = release(officer)

    move_clock(-24h * 5)
    for path in work { expect engineer.delete(path).status() == 204 }
    if not was_announced {
      for id in ["ledger", "standby"] { _ = plan_work(engineer, id, "03-07T02:00", "03-07T03:00") }
    }

    expect draft_count(officer) == 0

    // Later work can still be announced, but this is only 23 hours after that release.
    _ = announce_both((engineer, officer), "03-08T07:00", "03-08T07:10")
    move_clock(24h * 7)
    _ = take_ledgers_down(log_in("eve"), "03-08T07:00", "03-08T07:10")
    _ = release(log_in("olga"))
    expect card_month("03").int_at("figure.unavailable_minutes") == 70
    expect card_month("03").int_at("figure.planned_minutes") == if was_announced { 60 } else { 0 }
  })
}

test "withdrawing an outage under a clock that's set back doesn't let it be announced" {
  with_bank(:one_route, (_, _) => {
    (engineer, officer) = go_to("03-07T08:00:00")
    fault = take_ledgers_down(engineer, "03-07T02:00", "03-07T03:00")
    _ = release(officer)

    move_clock(-24h * 5)
    expect engineer.delete(fault).status() == 204
    expect anonymous().get(release(officer)).text_at("kind") == "withdrawal"
    for id in ["ledger", "standby"] { _ = plan_work(engineer, id, "03-07T02:00", "03-07T03:00") }
    expect draft_count(officer) == 0
  })
}

test "under a clock that's set back, a rewording still comes first, and reopens no minute" {
  with_bank(:one_route, (_, _) => {
    (engineer, officer) = go_to("03-07T08:00:00")
    _ = add_fault(engineer, "ledger", "02-10T09:00", "02-10T10:00")
    _ = take_ledgers_down(engineer, "03-07T02:00", "03-07T03:00")
    paths = [release(officer), release(officer)]

    move_clock(-24h * 5)
    for id in ["ledger", "standby"] { _ = plan_work(engineer, id, "03-07T02:00", "03-07T03:00") }
    for version in 1..=2 {
      for path in paths {
        reworded = reword(officer, path, version, "Update {version}.")
        expect reworded.text_at("released_at").starts_with("2027-03-07T08:00:")
        expect anonymous().get("/notices").json_at("notices.0") == reworded.body
        expect draft_count(officer) == 0
      }
    }
  })
}

test "under a clock that's set back, a new outage is dated by the clock, and still comes first" {
  with_bank(:one_route, (_, _) => {
    (engineer, officer) = go_to("03-07T08:00:00")
    _ = take_ledgers_down(engineer, "02-10T09:00", "02-10T10:00")
    february = release(officer)
    move_clock(-55m)
    reworded = reword(officer, february, 1, "Sorry.")
    wait(5m)
    _ = take_ledgers_down(engineer, "03-07T07:08")
    outage = anonymous().get(release(officer))
    expect outage.text_at("released_at").starts_with("2027-03-07T07:10:")

    for restarts in [false, true] {
      if restarts { start([]) }
      for query in ["", "?payment_type=cards"] {
        expect anonymous().get("/notices{query}").json_at("notices")
          == "[{outage.body},{reworded.body}]"
      }
    }

    march = card_month("03")
    expect march.int_at("amendments.size") == 1
    expect march.int_at("amendments.0.before.unavailable_minutes") == 0
    expect march.int_at("amendments.0.after.unavailable_minutes") == 2
  })
}

test "a withdrawal under a clock that's set back amends the figure, as far as it was counted" {
  with_bank(:one_route, (_, _) => {
    (engineer, officer) = go_to("03-07T08:00:00")
    fault = take_ledgers_down(engineer, "03-07T07:00", "03-07T08:00")
    _ = release(officer)
    move_clock(-1h)
    expect engineer.delete(fault).status() == 204
    expect anonymous().get(release(officer)).text_at("kind") == "withdrawal"
    expect card_month("03").int_at("figure.tracked_minutes") == 9_060

    wait(2h)
    march = card_month("03")
    expect march.int_at("figure.unavailable_minutes") == 0 and march.int_at("amendments.size") == 2
    expect figure_at(march, "amendments.0.before") == "60 0 0 99.342 99.342"
    expect figure_at(march, "amendments.0.after") == "0 0 0 100.000 100.000"
    for side in ["before", "after"] {
      expect march.int_at("amendments.0.{side}.tracked_minutes") == 9_120
    }
  })
}

test "a month is amended even if the clock is set back to before it began" {
  with_bank(:one_route, (engineer, officer) => {
    fault = take_ledgers_down(engineer, "03-01T08:00")
    _ = release(officer)
    move_clock(-10h)
    expect engineer.delete(fault).status() == 204
    _ = release(officer)

    move_clock(11h)
    march = card_month("03")
    expect march.int_at("amendments.size") == 2
    expect march.int_at("amendments.0.before.unavailable_minutes") == 60
    expect march.int_at("amendments.0.after.unavailable_minutes") == 0
  })
}

test "moving an outage across the clock or the last amendment's time is an amendment" {
  shift = each(-75m, 1h)
  with_bank(:one_route, (_, _) => {
    (engineer, officer) = go_to("03-07T08:00:00")
    _ = add_fault(engineer, "standby", "03-07T05:00")
    fault = add_fault(engineer, "ledger", "03-07T06:30", "03-07T07:30")
    _ = release(officer)
    move_clock(shift)
    (from, to) = if shift < 0s { ("05:45", "06:45") } else { ("07:30", "08:30") }
    times = json.object().put("start", at("03-07T{from}")).put("end", at("03-07T{to}"))
    expect engineer.patch(fault, times.finish()).status() == 200
    _ = release(officer)

    // It's still 60 minutes long, so the amendment's two sides are the same.
    march = card_month("03")
    expect march.int_at("amendments.size") == 2
    expect march.json_at("amendments.0.before") == march.json_at("amendments.0.after")
  })
}
