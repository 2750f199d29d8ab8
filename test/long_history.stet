// Cuts a long history of faults into many stretches of time. Each stretch should cost what's in it,
// and not a pass over the whole history. Past the server's own limits on a request, a call fails.
import exec
import settings
import ./driver { fault_count, hire, send, timed_get, tracked_from }

// One route needs "sys-0" and the other "sys-1", before and after each of 1,500 changes.
fn changing_map() -> Text {
  routes = `"routes":[{"requires":[{"system":"sys-0"}]},{"requires":[{"system":"sys-1"}]}]`
  changes = List.filled_by(1_500, i => `{"from":"` + "{tracked_from + 66h * (i + 1)}\",{routes}}")
  `{` + routes + `,"changes":[` + changes.join(",") + `]}`
}

fn main() {
  url = settings.url("URL") else panic("URL isn't set")
  server = driver.start()
  (engineer, officer) = (hire(url, "engineer"), hire(url, "officer"))
  for i in 0..2 { _ = send(engineer, "PUT", "/systems/sys-{i}", `{}`) }
  driver.add_payment_types(engineer, officer, changing_map())
  driver.add_hourly_faults(engineer, system_count: 1)

  newest = timed_get(officer, "/drafts?limit=1")
  began = newest.at("drafts").item(0).at("periods").item(0).at("start").decode<Moment>()
  if began != tracked_from + 1h * (fault_count - 2) { panic("the newest draft is missing") }

  if exec.stop(server, :term, 10s) is not :exited(0) { panic("the server didn't stop cleanly") }
}
