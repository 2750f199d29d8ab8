// Starting the server, and replacing the admin that its settings add. The scenes on other subjects
// are in scenes/.
import tasks
import server/scenarios { Reply, TestClient, anonymous, as_user, move_clock, start }
import ./scenes/helpers { add_payment_type, add_staff, hire, log_in, try_login }

with scenarios

pub fn with_server(scene: fn()) {
  scenarios.run(main, settings: ["ADMIN_NAME=root", "ADMIN_PASSWORD=root password"], scene)
}

test "a new server has no payment types" {
  with_server(() => {
    expect anonymous().get("/payment-types").int_at("payment_types.size") == 0
  })
}

fn restart_as(name: Str) {
  start(["ADMIN_NAME={name}", "ADMIN_PASSWORD={name} password"])
}

// Someone who is signed in, and the path that removes their account.
data Account { name: Text, client: TestClient, path: Text }

fn account_of(name: Str) -> Account {
  login = try_login(name)
  Account { name, client: as_user(name).with_login(login), path: "/staff/{login.text_at("id")}" }
}

fn add_admin(name: Str) -> Account {
  restart_as(name)
  account_of(name)
}

fn Account.remove(self, other: Account) -> Reply { @client.delete(other.path) }

test "an admin is replaced by starting with a new name, and removing the old one" {
  with_server(() => {
    root = account_of("root")
    _ = hire("eve", "engineer")
    root2 = add_admin("root2")
    staff = root2.client.get("/staff")
    expect [0, 1, 2].map(i => staff.text_at("staff.{i}.role")) == ["admin", "engineer", "admin"]
    (of_later, of_self) = (root.remove(root2), root2.remove(root2))
    expect of_later.status() == 403 and of_self.status() == 403
    expect root2.client.get("/faults").status() == 403

    expect root2.remove(root).status() == 204
    expect root.client.get("/staff").status() == 401 and try_login("root").status() == 401
    expect try_login("eve").status() == 200
    restart_as("root")
    expect try_login("root").status() == 401 and try_login("root2").status() == 200

    root3 = add_admin("root3")
    root4 = add_admin("root4")
    expect root3.remove(root4).status() == 403
    expect root3.remove(root2).status() == 204
    expect root4.remove(root3).status() == 204

    expect of_later.text_at("message").contains("added after you")
    expect of_self.text_at("message").contains("yourself")
  })
}

// Until admins had an order, each was saved with the number 3. OLD_ADMIN adds one in that way.
fn main_with_old_admins() -> u8 {
  {
    with saved_state.Store = database.open() {
      members.add_admin_from_env("OLD_ADMIN", "OLD_PASSWORD", database, role: 3)
    }
  } catch _ {
    return 1
  }

  main()
}

test "admins who were stored with no order can be removed by a new one, and not by each other" {
  settings = ["OLD_ADMIN=root", "OLD_PASSWORD=root password"]
  scenarios.run(main_with_old_admins, settings: settings, () => {
    start(["OLD_ADMIN=root2", "OLD_PASSWORD=root2 password"])
    restart_as("root2")
    (root, root2) = (account_of("root"), account_of("root2"))
    for refusal in [root.remove(root2), root2.remove(root)] {
      expect refusal.status() == 403 and refusal.text_at("message").contains("new ADMIN_NAME")
    }

    root3 = add_admin("root3")
    for earlier in [root, root2] {
      expect earlier.remove(root3).status() == 403 and root3.remove(earlier).status() == 204
      restart_as(earlier.name)
      expect try_login(earlier.name).status() == 401
    }
  })
}

test "a later admin may do just what the first may" {
  with_server(() => {
    login = try_login(add_admin("root2").name)
    admin = as_user("root2").with_login(login)
    expect login.text_at("role") == "admin"
    for path in ["/systems", "/faults", "/drafts"] { expect admin.get(path).status() == 403 }
    expect add_payment_type(admin, "cards", "Cards").status() == 403
    expect add_staff(admin, "mal", "admin").status() == 400

    // Any admin can remove an account that they add.
    id = add_staff(admin, "eve", "engineer").text_at("id")
    expect log_in("root").delete("/staff/{id}").status() == 204
  })
}

type AdminNumber = Int where 0 <= it < 4

type AdminStep =
  | add(is_clock_set_back: Bool)
  | restart_with_settings_of(AdminNumber)
  | remove(by: AdminNumber, whom: AdminNumber)

type AdminSteps = List<AdminStep> where it.size <= 10

// `admins` are all who were ever added, in order. The others are positions among them.
fn expect_removal(admins: [Account], edit removed: Set<Int>, caller: Int, target: Int) {
  expected = if removed.has(caller) {
    401
  } else if removed.has(target) {
    404
  } else if target < caller {
    204
  } else {
    403
  }

  expect admins[caller].remove(admins[target]).status() == expected
  if expected == 204 { removed.add(target) }
}

fn expect_access(admins: [Account], removed: Set<Int>) {
  for number, admin in admins {
    status = if removed.has(number) { 401 } else { 200 }
    expect admin.client.get("/staff").status() == status
    expect try_login(admin.name).status() == status
  }
}

test "an admin has access until a later one removes them, and never after" (steps: AdminSteps) {
  set_time_limit(5m)
  with_server(() => {
    var admins: List<Account> = [account_of("root")], removed = Set<Int>()
    for step in [AdminStep.add(is_clock_set_back: true)] + steps {
      match step {
        :add(is_clock_set_back) => {
          if is_clock_set_back { move_clock(-1h) }
          admins.push(add_admin("admin{99 - admins.size}"))  // A later name sorts first.
        }
        :restart_with_settings_of(number) => restart_as(admins[number % admins.size].name)
        :remove(by, whom) =>
          expect_removal(admins, edit removed, by % admins.size, whom % admins.size)
      }
    }

    expect_access(admins, removed)
    for caller in 0..admins.size {
      for target in 0..admins.size { expect_removal(admins, edit removed, caller, target) }
    }

    expect removed.size == admins.size - 1
    expect_access(admins, removed)
  })
}

test "when admins remove one another at the same time, the last stays, and the removed do no more" {
  with_server(() => {
    first = account_of("root")
    second = add_admin("root2")
    third = add_admin("root3")
    statuses = simulate(only: [], () => tasks.map_index(4, i => match i {
      0 => second.remove(first).status()
      1 => third.remove(second).status()
      2 => second.remove(third).status()
      else => add_staff(second.client, "mal", "officer").status()
    }))

    expect statuses is [204 | 401, 204, 403 | 401, 201 | 401]
    staff = third.client.get("/staff")
    expect staff.contains(`"root"`) == (statuses[0] == 401) and not staff.contains(`"root2"`)
    expect staff.contains(`"mal"`) == (statuses[3] == 201)
  })
}
