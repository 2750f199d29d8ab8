// Puts all the faults that the quota allows on one system, which every route of every payment type
// needs. That makes ten million drafts, and listing or releasing them once ran out of memory and
// CPU time. The server's own limits on a request judge that: past one, the call fails.
import exec
import json
import settings
import web
import ./driver {
  fault_count, hire, payment_type_count, send, timed_get, timed_release, tracked_from,
}

const route_count = 10

// Each route needs "sys-0", and a system of its own.
fn shared_map() -> Text {
  routes = List.filled_by(route_count, route => {
    `{"requires":[{"system":"sys-0"},{"system":"` + "sys-{route + 1}" + `"}]}`
  })

  `{"routes":[` + routes.join(",") + `]}`
}

// The page has to hold every payment type's draft for this hour, and then for the hour before.
fn check_page(page: json.Doc, newest_hour: Int) {
  var seen = Set<(Text, Int)>()
  for draft in page.at("drafts").items() {
    hour = newest_hour - seen.size / payment_type_count
    began = draft.at("periods").item(0).at("start").decode<Moment>()
    if began != tracked_from + 1h * hour { panic("a draft is missing or out of order") }
    seen.add((copy draft.at("payment_type").text(), hour))
  }

  if seen.size != 2 * payment_type_count { panic("the page is short, or repeats a draft") }
}

fn main() {
  url = settings.url("URL") else panic("URL isn't set")
  server = driver.start()
  (engineer, officer) = (hire(url, "engineer"), hire(url, "officer"))
  for i in 0..=route_count { _ = send(engineer, "PUT", "/systems/sys-{i}", `{}`) }
  driver.add_payment_types(engineer, officer, shared_map())
  driver.add_hourly_faults(engineer, system_count: 1)

  first = timed_get(officer, "/drafts?limit=200")
  check_page(first, fault_count - 2)
  check_page(
    timed_get(officer, "/drafts?limit=200&from={first.at("next").text()}"),
    fault_count - 4,
  )
  original = timed_release(officer, timed_get(officer, "/drafts?payment_type=type-0"), `{}`)

  // The last fault joins all the others, so its release amends every month since tracking began.
  driver.add_fault(engineer, 0, tracked_from, 1h * fault_count)
  amended = timed_release(officer, timed_get(officer, "/drafts?payment_type=type-0"), `{}`)
  if amended.at("id").text() != original.at("id").text() { panic("the notice wasn't amended") }

  month = timed_get(web.Client { site: web.site(url) }, "/availability/type-0/2020-02")
  for figure in [month.at("figure"), month.at("amendments").item(0).at("after")] {
    if figure.at("unavailable_minutes").int() != 29 * 24 * 60 { panic("the figure is wrong") }
  }

  if exec.stop(server, :term, 10s) is not :exited(0) { panic("the server didn't stop cleanly") }
}
