// What the scripts share: starting the built server, and calling it as its staff.
import exec
import json
import settings
import tasks
import web

pub const payment_type_count = 100
pub const fault_count = 100_000
pub const tracked_from = Moment.from_seconds(1_262_304_000)  // 2010 begins

// Starts the server, and waits until it says that it's ready.
pub fn start() -> exec.Child {
  program = settings.program("PROGRAM") else panic("PROGRAM isn't set")
  options = exec.Start {
    output: :pipe,
    settings: [
      exec.EnvVar { name: "ADMIN_NAME", value: "root" },
      exec.EnvVar { name: "ADMIN_PASSWORD", value: "a long password" },
    ],
    overrides: exec.any_environment(),
  }

  :started(server) = exec.start(program, options) else panic("the server didn't start")
  if Exec.stream(server, :output)?.next() is none { panic("the server didn't start") }
  server
}

// Fails unless the reply is a 2xx.
pub fn send(client: web.Client, method: Str, path: Url, body: Str) -> json.Doc {
  json.parse(
    client.request(path, web.Request { method, body: :bytes("application/json", body) }).body
  )
}

pub fn timed_get(client: web.Client, path: Url) -> json.Doc {
  began = Clock.monotonic()
  reply = client.get(path)
  Console.print("GET {Str(path)}: {Clock.monotonic() - began}")
  json.parse(reply.body)
}

fn log_in(url: Url, name: Str) -> web.Client {
  body = json.object().put("name", name).put("password", "a long password").finish()
  reply = send(web.Client { site: web.site(url) }, "POST", "/login", body)
  web.Client {
    site: web.site(url),
    auth: web.bearer_from_secret(copy reply.at("token").text(), url),
    timeout: 1m,  // longer than the server's own limit on a request
  }
}

pub fn hire(url: Url, role: Str) -> web.Client {
  body = json.object().put("name", role).put("password", "a long password").put("role", role)
  _ = send(log_in(url, "root"), "POST", "/staff", body.finish())
  log_in(url, role)
}

// Adds as many payment types as the quota allows, from "type-0" on, and gives each this map.
pub fn add_payment_types(engineer: web.Client, officer: web.Client, map: Str) {
  for i in 0..payment_type_count {
    body = json.object()
      .put("id", "type-{i}")
      .put("name", "Payments {i}")
      .put("tracked_from", tracked_from)
    _ = send(officer, "POST", "/payment-types", body.finish())
    _ = send(engineer, "PUT", "/maps/type-{i}", map)
  }
}

pub fn add_fault(engineer: web.Client, system: Int, began: Moment, length: Duration) {
  body = json.object().put("system", "sys-{system}").put("start", began).put("end", began + length)
  _ = send(engineer, "POST", "/faults", body.finish())
}

// Adds a fault of ten minutes at the start of each hour, until the quota has room for just one
// more. The systems take turns, from "sys-0" on.
pub fn add_hourly_faults(engineer: web.Client, system_count: Int) {
  senders = 50
  _ = tasks.map_index(senders, sender => {
    for i in sender..fault_count - 1 by senders {
      add_fault(engineer, i % system_count, tracked_from + 1h * i, 10m)
    }
  })
}

// Releases the first draft on this page, and returns its notice.
pub fn timed_release(officer: web.Client, page: json.Doc, body: Str) -> json.Doc {
  began = Clock.monotonic()
  notice =
    send(officer, "POST", "/drafts/{page.at("drafts").item(0).at("id").text()}/release", body)
  Console.print("release: {Clock.monotonic() - began}")
  notice
}

// Gives a notice or an announcement a message of the greatest length, and checks that it's the next
// version and has the same periods.
pub fn timed_rewording(officer: web.Client, path: Url, released: json.Doc) {
  version = released.at("version").int()
  body = json.object().put("version", version).put("message", "b ".repeat(2_000)).finish()
  began = Clock.monotonic()
  reworded = send(officer, "PATCH", path, body)
  Console.print("rewording: {Clock.monotonic() - began}")
  if reworded.at("version").int() != version + 1 { panic("it wasn't reworded") }
  if reworded.at("periods").json() != released.at("periods").json() { panic("a period changed") }
}
