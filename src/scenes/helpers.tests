// What the scenes of several subjects share: the staff, the bank, times, what engineers and
// officers do, and ways to read a reply. A scene runs the real server on a simulated network, disk
// and clock, and begins just after 09:00 UTC on 2027-03-01.
import json
import time
import server/scenarios { Reply, TestClient, anonymous, as_user, wait }
import /src/main { with_server }

pub fn try_login(name: Str) -> Reply {
  anonymous().post("/login", "name={name}&password={name}+password", :form)
}

pub fn log_in(name: Str) -> TestClient { as_user(name).with_login(try_login(name)) }

pub fn add_staff(by: TestClient, name: Str, role: Str) -> Reply {
  by.post(
    "/staff",
    json.object().put("name", name).put("password", "{name} password").put("role", role).finish(),
  )
}

pub fn hire(name: Str, role: Str) -> TestClient {
  expect add_staff(log_in("root"), name, role).status() == 201
  log_in(name)
}

// The two banks that the scenes use. In each, "cards" need the ledger, or else its standby. With
// two routes, they also go through either atlas or hermes.
pub table Bank | tracked_from: Str      | systems: [Str]                           | routes: Str {
  one_route    | "2026-12-01T00:00:00Z" | ["ledger", "standby"]                    | by_ledger_alone
  two_routes   | "2027-01-01T00:00:00Z" | ["ledger", "standby", "atlas", "hermes"] | by_atlas_or_hermes
}

const by_ledger_alone = `[{"requires":[{"system":"ledger","backups":["standby"]}]}]`

const by_atlas_or_hermes = `[{"requires":[{"system":"atlas","backups":[]},`
  + `{"system":"ledger","backups":["standby"]}]},`
  + `{"requires":[{"system":"hermes","backups":[]},{"system":"ledger","backups":["standby"]}]}]`

pub fn add_payment_type(
  by: TestClient,
  id: Str,
  name: Str,
  tracked_from: Str = "2027-01-01T00:00:00Z",
) -> Reply {
  body = json.object().put("id", id).put("name", name).put("tracked_from", tracked_from)
  by.post("/payment-types", body.finish())
}

// Returns the bank's engineer and its officer.
pub fn set_up_bank(bank: Bank) -> (TestClient, TestClient) {
  (engineer, officer) = (hire("eve", "engineer"), hire("olga", "officer"))
  expect add_payment_type(officer, "cards", "Card payments", bank.tracked_from).status() == 201
  for system in bank.systems {
    body = if system == "ledger" { `{"aliases":["Big Iron"]}` } else { `{}` }
    expect engineer.put("/systems/{system}", body).status() == 200
  }

  expect engineer.put("/maps/cards", `{"routes":` + bank.routes + `}`).status() == 200
  (engineer, officer)
}

pub fn with_bank(bank: Bank, scene: fn(TestClient, TestClient)) {
  with_server(() => {
    (engineer, officer) = set_up_bank(bank)
    scene(engineer, officer)
  })
}

// A map that has only the route through atlas until `from`.
pub fn map_with_change(from: Str) -> Text {
  `{"routes":[{"requires":[{"system":"atlas","backups":[]}]}],"changes":[{"from":"`
    + from
    + `","routes":`
    + Bank.two_routes.routes
    + `}]}`
}

// A time as the API writes it, from text such as "2026-12-10T09:30", or "02-10T09:30" for 2027.
pub fn at(time: Str) -> Text {
  if time[2] == '-' { "2027-{time}:00Z" } else { "{time}:00Z" }
}

// Waits until a time such as "03-05T05:29:30", and signs the engineer and the officer in again.
pub fn go_to(moment: Str) -> (TestClient, TestClient) {
  wait((time.parse("2027-{moment}Z") else panic("it's a time")) - Clock.now(), jumps: 2)
  (log_in("eve"), log_in("olga"))
}

pub fn post_fault(engineer: TestClient, system: Str, start: Str, end: Str? = none) -> Reply {
  var body = json.object().put("system", system).put("start", at(start))
  if end is some(time) { body = body.put("end", at(time)) }
  engineer.post("/faults", body.finish())
}

// Returns the new fault's path.
pub fn add_fault(engineer: TestClient, system: Str, start: Str, end: Str? = none) -> Text {
  added = post_fault(engineer, system, start, end)
  expect added.status() == 201
  "/faults/{added.text_at("id")}"
}

pub fn take_ledgers_down(engineer: TestClient, start: Str, end: Str? = none) -> Text {
  _ = add_fault(engineer, "standby", start, end)
  add_fault(engineer, "ledger", start, end)
}

pub fn post_work(engineer: TestClient, system: Str, start: Str, end: Str) -> Reply {
  body = json.object().put("system", system).put("start", at(start)).put("end", at(end))
  engineer.post("/maintenance", body.finish())
}

// Returns the new work's path.
pub fn plan_work(engineer: TestClient, system: Str, start: Str, end: Str) -> Text {
  "/maintenance/{post_work(engineer, system, start, end).text_at("id")}"
}

pub fn set_end(engineer: TestClient, fault: Str, end: Str) {
  expect engineer.patch(fault, json.object().put("end", at(end)).finish()).status() == 200
}

// The path that releases the newest draft.
pub fn release_path(officer: TestClient) -> Text {
  "/drafts/{officer.get("/drafts").text_at("drafts.0.id")}/release"
}

pub fn draft_count(officer: TestClient) -> Int { officer.get("/drafts").int_at("drafts.size") }

// Releases the newest draft as it's worded, and returns its notice's path.
pub fn release(officer: TestClient) -> Text {
  "/notices/{officer.post(release_path(officer), `{}`).text_at("id")}"
}

pub fn release_saying(officer: TestClient, message: Str) -> Reply {
  officer.post(release_path(officer), json.object().put("message", message).finish())
}

// Releases the newest draft as it's worded, and returns its announcement's path.
pub fn announce(officer: TestClient) -> Text {
  release(officer).replace("notices", "announcements")
}

// Returns the paths of the work.
pub fn announce_both(staff: (TestClient, TestClient), start: Str, end: Str) -> List<Text> {
  work = ["ledger", "standby"].map(system => plan_work(staff.0, system, start, end))
  _ = announce(staff.1)
  work
}

pub fn reword(officer: TestClient, path: Str, version: Int, message: Str) -> Reply {
  officer.patch(path, json.object().put("version", version).put("message", message).finish())
}

pub fn notice_count() -> Int { anonymous().get("/notices").int_at("notices.size") }

pub fn card_month(month: Str) -> Reply { anonymous().get("/availability/cards/2027-{month}") }

pub fn is_refused(reply: Reply, status: Int, code: Str) -> Bool {
  reply.status() == status and reply.text_at("error") == code
}

pub fn is_version(reply: Reply, version: Int, kind: Str) -> Bool {
  reply.status() == 200 and reply.int_at("version") == version and reply.text_at("kind") == kind
}

// Each period at that place in the reply, as in "degraded 02:00-03:00".
pub fn periods_at(reply: Reply, path: Str) -> List<Text> {
  List.filled_by(reply.int_at("{path}.size"), i => {
    (start, end) = (reply.text_at("{path}.{i}.start"), reply.text_at("{path}.{i}.end"))
    "{reply.text_at("{path}.{i}.status")} {start[11..16]}-{end[11..16]}"
  })
}

// A figure's unavailable, degraded and planned minutes, and its two percentages.
pub fn figure_at(reply: Reply, path: Str) -> Text {
  [
    "unavailable_minutes", "degraded_minutes", "planned_minutes", "percent_available",
    "percent_excluding_planned",
  ]
    .map(field => reply.json_at("{path}.{field}"))
    .join(" ")
}

// The degraded minutes before and after each of a month's amendments, newest first.
pub fn amended_degraded_minutes(month: Reply) -> List<(Int, Int)> {
  List.filled_by(
    month.int_at("amendments.size"),
    i => (
      month.int_at("amendments.{i}.before.degraded_minutes"),
      month.int_at("amendments.{i}.after.degraded_minutes"),
    ),
  )
}
