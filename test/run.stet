// Fills the built server to its quotas, times its heaviest routes, and checks that a release is
// still there after a kill.
import exec
import json
import settings
import web
import ./driver { add_fault, fault_count, hire, send, start, timed_get, tracked_from }

const system_count = 2_000

// Ten routes, each of twenty systems that have four backups. It uses half of all the systems.
fn largest_map() -> Text {
  routes = List.filled_by(10, route => {
    requirements = List.filled_by(20, step => {
      first = route * 100 + step * 5
      backups = List.filled_by(4, i => "sys-{first + i + 1}")
      "{json.object().put("system", "sys-{first}").put("backups", backups).finish()}"
    })

    `{"requires":[` + requirements.join(",") + `]}`
  })

  `{"routes":[` + routes.join(",") + `]}`
}

fn fill(engineer: web.Client, officer: web.Client) {
  for i in 0..system_count {
    aliases = List.filled_by(10, n => "Alias {i} {n} ".pad_end(100, 'x'))
    _ = send(engineer, "PUT", "/systems/sys-{i}", json.object().put("aliases", aliases).finish())
  }

  driver.add_payment_types(engineer, officer, largest_map())

  // One short fault an hour, and a long one that joins the later half of them into one incident.
  driver.add_hourly_faults(engineer, system_count)
  add_fault(engineer, 0, tracked_from + 30m * fault_count, 30m * fault_count)
}

fn main() {
  url = settings.url("URL") else panic("URL isn't set")
  var server = start()
  (engineer, officer) = (hire(url, "engineer"), hire(url, "officer"))
  fill(engineer, officer)

  _ = timed_get(engineer, "/systems")
  _ = timed_get(engineer, "/faults?system=sys-7")
  _ = timed_get(officer, "/drafts?limit=200")
  drafts = timed_get(officer, "/drafts?payment_type=type-0")

  message = json.object().put("message", "a ".repeat(2_000)).finish()
  notice = driver.timed_release(officer, drafts, message)

  _ = exec.stop(server, :kill, 0s)
  server = start()
  public = web.Client { site: web.site(url) }
  if timed_get(public, "/notices").at("notices").item(0).at("version").int() != 1 {
    panic("the notice is lost")
  }

  driver.timed_rewording(officer, "/notices/{notice.at("id").text()}", notice)
  _ = timed_get(public, "/availability/type-0")
  month = timed_get(public, "/availability/type-0/2020-02")
  if month.at("figure").at("degraded_minutes").int() != 29 * 24 * 60 {
    panic("the figure is wrong")
  }

  if exec.stop(server, :term, 10s) is not :exited(0) { panic("the server didn't stop cleanly") }
}
