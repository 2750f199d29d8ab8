// Fills the built server to its quotas, times its heaviest routes, and checks that a release is
// still there after a kill.
import exec
import json
import settings
import tasks
import web

const system_count = 2_000
const payment_type_count = 100
const fault_count = 100_000
const tracked_from = Moment.from_seconds(1_262_304_000)  // 2010 begins

// Starts the server, and waits until it says that it's ready.
fn start() -> exec.Child {
  program = settings.program("PROGRAM") else panic("PROGRAM isn't set")
  options = exec.Start {
    output: :pipe,
    settings: [
      exec.EnvVar { name: "ADMIN_NAME", value: "root" },
      exec.EnvVar { name: "ADMIN_PASSWORD", value: "a long password" },
    ],
    overrides: exec.any_environment(),
  }

  :started(server) = exec.start(program, options) else panic("the server didn't start")
  if Exec.stream(server, :output)?.next() is none { panic("the server didn't start") }
  server
}

// Fails unless the reply is a 2xx.
fn send(client: web.Client, method: Str, path: Url, body: Str) -> json.Doc {
  json.parse(
    client.request(path, web.Request { method, body: :bytes("application/json", body) }).body
  )
}

fn timed_get(client: web.Client, path: Url) -> json.Doc {
  began = Clock.monotonic()
  reply = client.get(path)
  Console.print("GET {Str(path)}: {Clock.monotonic() - began}")
  json.parse(reply.body)
}

fn log_in(url: Url, name: Str) -> web.Client {
  body = json.object().put("name", name).put("password", "a long password").finish()
  reply = send(web.Client { site: web.site(url) }, "POST", "/login", body)
  web.Client {
    site: web.site(url),
    auth: web.bearer_from_secret(copy reply.at("token").text(), url),
  }
}

fn hire(url: Url, role: Str) -> web.Client {
  body = json.object().put("name", role).put("password", "a long password").put("role", role)
  _ = send(log_in(url, "root"), "POST", "/staff", body.finish())
  log_in(url, role)
}

// Ten routes, each of twenty systems that have four backups. It uses half of all the systems.
fn largest_map() -> Text {
  routes = List.filled_by(10, route => {
    requirements = List.filled_by(20, step => {
      first = route * 100 + step * 5
      backups = List.filled_by(4, i => "sys-{first + i + 1}")
      "{json.object().put("system", "sys-{first}").put("backups", backups).finish()}"
    })

    `{"requires":[` + requirements.join(",") + `]}`
  })

  `{"routes":[` + routes.join(",") + `]}`
}

fn add_fault(engineer: web.Client, system: Int, began: Moment, length: Duration) {
  body = json.object().put("system", "sys-{system}").put("start", began).put("end", began + length)
  _ = send(engineer, "POST", "/faults", body.finish())
}

fn fill(engineer: web.Client, officer: web.Client) {
  for i in 0..system_count {
    aliases = List.filled_by(10, n => "Alias {i} {n} ".pad_end(100, 'x'))
    _ = send(engineer, "PUT", "/systems/sys-{i}", json.object().put("aliases", aliases).finish())
  }

  for i in 0..payment_type_count {
    body = json.object()
      .put("id", "type-{i}")
      .put("name", "Payments {i}")
      .put("tracked_from", tracked_from)
    _ = send(officer, "POST", "/payment-types", body.finish())
    _ = send(engineer, "PUT", "/maps/type-{i}", largest_map())
  }

  // One short fault an hour, and a long one that joins the later half of them into one incident.
  senders = 50
  _ = tasks.map_index(senders, sender => {
    for i in sender..fault_count - 1 by senders {
      add_fault(engineer, i % system_count, tracked_from + 1h * i, 10m)
    }
  })

  add_fault(engineer, 0, tracked_from + 30m * fault_count, 30m * fault_count)
}

fn main() {
  url = settings.url("URL") else panic("URL isn't set")
  var server = start()
  (engineer, officer) = (hire(url, "engineer"), hire(url, "officer"))
  fill(engineer, officer)

  _ = timed_get(engineer, "/systems")
  _ = timed_get(engineer, "/faults?system=sys-7")
  _ = timed_get(officer, "/drafts?limit=200")
  drafts = timed_get(officer, "/drafts?payment_type=type-0")

  began = Clock.monotonic()
  message = json.object().put("message", "a ".repeat(2_000)).finish()
  _ = send(
    officer,
    "POST",
    "/drafts/{drafts.at("drafts").item(0).at("id").text()}/release",
    message,
  )
  Console.print("release: {Clock.monotonic() - began}")

  _ = exec.stop(server, :kill, 0s)
  server = start()
  public = web.Client { site: web.site(url) }
  if timed_get(public, "/notices").at("notices").item(0).at("version").int() != 1 {
    panic("the notice is lost")
  }

  _ = timed_get(public, "/availability/type-0")
  month = timed_get(public, "/availability/type-0/2020-02")
  if month.at("figure").at("degraded_minutes").int() != 29 * 24 * 60 {
    panic("the figure is wrong")
  }

  if exec.stop(server, :term, 10s) is not :exited(0) { panic("the server didn't stop cleanly") }
}
