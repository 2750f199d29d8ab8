// Puts the quota of planned work on one system, which every route of every payment type needs. That
// makes a million drafts, which it then joins into one for each type. Past the server's own limits
// on a request, a call fails.
import exec
import json
import settings
import tasks
import web
import ./driver { hire, send, timed_get, timed_release }
import ./shared_system

const work_count = 10_000
const announced_count = 500

fn work(system: Int, start: Moment, length: Duration) -> Text {
  json.object()
    .put("system", "sys-{system}")
    .put("start", start)
    .put("end", start + length)
    .finish()
}

fn main() {
  url = settings.url("URL") else panic("URL isn't set")
  server = driver.start()
  (engineer, officer) = (hire(url, "engineer"), hire(url, "officer"))
  for i in 0..=10 { _ = send(engineer, "PUT", "/systems/sys-{i}", `{}`) }
  driver.add_payment_types(engineer, officer, shared_system.shared_map(route_count: 10))

  (first, senders) = (Clock.now().round_up(1m) + 72h, 50)
  _ = tasks.map_index(senders, sender => {
    for i in sender..work_count - 1 by senders {
      _ = send(engineer, "POST", "/maintenance", work(0, first + 30m * i, 10m))
    }
  })

  _ = timed_get(engineer, "/maintenance?system=sys-7")
  _ = timed_get(officer, "/drafts?limit=200")
  for _ in 0..announced_count / 100 {
    page = json.parse(officer.get("/drafts?payment_type=type-0&limit=100").body)
    for draft in page.at("drafts").items() {
      _ = send(officer, "POST", "/drafts/{draft.at("id").text()}/release", `{}`)
    }
  }

  // The last piece is a long one on another system, so those announcements are all merged.
  joining = work(1, first, 30m * work_count)
  _ = send(engineer, "POST", "/maintenance", joining)
  one_more = web.Request { method: "POST", body: :bytes("application/json", joining) }
  if engineer.send("/maintenance", one_more).status() != 409 { panic("the quota wasn't kept") }

  _ = timed_get(officer, "/drafts?limit=200")
  joined = timed_release(officer, timed_get(officer, "/drafts?payment_type=type-0"), `{}`)
  if joined.at("periods").items().list().size != 2 * (work_count - 1) {
    panic("a period is missing")
  }

  driver.timed_rewording(officer, "/announcements/{joined.at("id").text()}", joined)

  public = web.Client { site: web.site(url) }
  upcoming =
    timed_get(public, "/announcements?upcoming=true").at("announcements").items().list().size
  if upcoming != 1 { panic("the announcements weren't merged") }
  _ = timed_get(public, "/availability/type-0")

  if exec.stop(server, :term, 10s) is not :exited(0) { panic("the server didn't stop cleanly") }
}
