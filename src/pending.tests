import ./samples { between, degraded, unavailable }

// An id that's read before an upgrade has to serve after it. Between them, these have each field
// and case that an id depends on.
test "a draft has the id that earlier builds gave it" {
  (topic, id) = each(
    (Topic.incident, "cards.5.33cd8ea78d4a3509d7a3dc4c"),
    (Topic.maintenance, "cards.5.a88ad0f98f60f93ad443e2d2.planned"),
  )
  draft = Draft {
    extent: between(5, 20),
    periods: [degraded(5, 10), unavailable(10, 20)],
    replaces: [Standing { id: "n", version: 2, periods: [degraded(5, 20)] }],
  }

  expect Pending { topic, payment_type: "cards", name: "Cards", draft }.id() == id
}
