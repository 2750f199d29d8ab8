// Puts all but one of the quota's faults on one system, which every route of every payment type
// needs. That makes ten million drafts, and listing or releasing them once ran out of memory and
// CPU time. The server's own limits on a request judge that: past one, the call fails.
import exec
import json
import settings
import web
import ./driver {
  fault_count, hire, payment_type_count, send, timed_get, timed_release, tracked_from,
}

// Each route needs "sys-0", and a system of its own.
pub fn shared_map(route_count: Size) -> Text {
  routes = List.filled_by(route_count, route => {
    `{"requires":[{"system":"sys-0"},{"system":"` + "sys-{route + 1}" + `"}]}`
  })

  `{"routes":[` + routes.join(",") + `]}`
}

// The page has to hold every payment type's draft for this hour, and then for the hour before.
fn check_page(page: json.Doc, newest_hour: Int) {
  var seen = Set<(Text, Int)>()
  for draft in page.at("drafts").items() {
    hour = newest_hour - seen.size / payment_type_count
    began = draft.at("periods").item(0).at("start").decode<Moment>()
    if began != tracked_from + 1h * hour { panic("a draft is missing or out of order") }
    seen.add((copy draft.at("payment_type").text(), hour))
  }

  if seen.size != 2 * payment_type_count { panic("the page is short, or repeats a draft") }
}

// The page has to hold the last payment type's long incident, and point to the one before's.
fn check_short_page(page: json.Doc) {
  if page.at("drafts").items().map(draft => copy draft.at("payment_type").text()) != ["type-99"] {
    panic("the page has the wrong drafts")
  }

  if not page.at("next").text().starts_with("type-98.") { panic("the next page skips a draft") }
}

pub fn run(route_count: Size) {
  url = settings.url("URL") else panic("URL isn't set")
  server = driver.start()
  (engineer, officer) = (hire(url, "engineer"), hire(url, "officer"))
  for i in 0..=route_count { _ = send(engineer, "PUT", "/systems/sys-{i}", `{}`) }
  driver.add_payment_types(engineer, officer, shared_map(route_count))
  driver.add_hourly_faults(engineer, system_count: 1)

  first = timed_get(officer, "/drafts?limit=200")
  check_page(first, fault_count - 2)
  check_page(
    timed_get(officer, "/drafts?limit=200&from={first.at("next").text()}"),
    fault_count - 4,
  )
  original = timed_release(officer, timed_get(officer, "/drafts?payment_type=type-0"), `{}`)

  // The last fault is a long one on another system. It joins the later three quarters of the rest
  // into one incident of 150,000 periods, and a request hasn't room for every payment type's.
  driver.add_fault(engineer, 1, tracked_from + 15m * fault_count, 45m * fault_count)
  check_short_page(timed_get(officer, "/drafts"))
  amended = timed_release(officer, timed_get(officer, "/drafts?payment_type=type-0"), `{}`)
  if amended.at("id").text() != original.at("id").text() { panic("the notice wasn't amended") }
  driver.timed_rewording(officer, "/notices/{amended.at("id").text()}", amended)

  month = timed_get(web.Client { site: web.site(url) }, "/availability/type-0/2020-02")
  for figure in [month.at("figure"), month.at("amendments").item(0).at("after")] {
    counts = (figure.at("unavailable_minutes").int(), figure.at("degraded_minutes").int())
    if counts != (29 * 24 * 10, 29 * 24 * 50) { panic("the figure is wrong") }
  }

  if exec.stop(server, :term, 10s) is not :exited(0) { panic("the server didn't stop cleanly") }
}

// slow/ten_routes.stet runs this with as many routes as a map may have.
fn main() { run(route_count: 2) }
