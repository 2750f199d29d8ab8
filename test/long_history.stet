// Cuts a long history of faults into many stretches of time, by changes of map and by months. Each
// should cost what's in it, and not a pass over the whole history. Past the server's own limits on
// a request, a call fails.
import exec
import settings
import web
import ./driver { fault_count, hire, send, timed_get, tracked_from }

// One route needs "sys-0" and the other "sys-1", before and after each of 1,500 changes.
fn changing_map() -> Text {
  routes = `"routes":[{"requires":[{"system":"sys-0"}]},{"requires":[{"system":"sys-1"}]}]`
  changes = List.filled_by(1_500, i => `{"from":"` + "{tracked_from + 66h * (i + 1)}\",{routes}}")
  `{` + routes + `,"changes":[` + changes.join(",") + `]}`
}

// The best of five, since other work on the machine can only add to it.
fn time_to_get(client: web.Client, path: Url) -> Duration {
  times = List.filled_by(5, _ => {
    began = Clock.monotonic()
    _ = client.get(path)
    Clock.monotonic() - began
  })

  times.min() else panic("there are five")
}

// Anyone may ask for the figures, so two hundred months mustn't cost much more than one.
fn check_figures(public: web.Client) {
  one = time_to_get(public, "/availability/type-0/2020-02")
  all = time_to_get(public, "/availability/type-0")
  Console.print("one month: {one}, every month: {all}")
  if all > one * 10 { panic("each month takes a pass over all the periods") }
}

fn main() {
  url = settings.url("URL") else panic("URL isn't set")
  server = driver.start()
  (engineer, officer) = (hire(url, "engineer"), hire(url, "officer"))
  for i in 0..2 { _ = send(engineer, "PUT", "/systems/sys-{i}", `{}`) }
  driver.add_payment_types(engineer, officer, changing_map())
  driver.add_hourly_faults(engineer, system_count: 1)

  // This joins all but the last fault into one incident, which type-0 then has a notice of.
  driver.add_fault(engineer, 1, tracked_from, 1h * (fault_count - 3))
  last = timed_get(officer, "/drafts?payment_type=type-0&limit=1")
  joined = timed_get(officer, "/drafts?payment_type=type-0&from={last.at("next").text()}")
  _ = driver.timed_release(officer, joined, `{}`)
  check_figures(web.Client { site: web.site(url) })

  newest = timed_get(officer, "/drafts?limit=1")
  began = newest.at("drafts").item(0).at("periods").item(0).at("start").decode<Moment>()
  if began != tracked_from + 1h * (fault_count - 2) { panic("the newest draft is missing") }

  if exec.stop(server, :term, 10s) is not :exited(0) { panic("the server didn't stop cleanly") }
}
