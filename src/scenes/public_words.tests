// Which words may be made public: the screen for internal names, then the word "unavailable", and
// then text that can't be read.
import json
import server/scenarios { Reply, TestClient, anonymous }
import ./helpers {
  add_fault, add_payment_type, announce, draft_count, is_refused, notice_count, plan_work, release,
  release_path, release_saying, reword, with_bank,
}

with scenarios

test "a public name and an internal one can't clash, whichever comes first" {
  with_bank(:two_routes, (engineer, officer) => {
    expect add_payment_type(officer, "atlas-pay", "Transfers").status() == 422
    expect add_payment_type(officer, "transfers", "BigIron Pay").json_at("names") == `["Big Iron"]`
    expect officer.patch("/payment-types/cards", `{"name":"Hermes cards"}`).status() == 422
    expect engineer.put("/systems/card", `{}`).status() == 422
    expect engineer.put("/systems/zeus", `{"aliases":["Payments"]}`).status() == 422

    expect officer.patch("/payment-types/cards", `{"name":"Debit cards"}`).status() == 200
    expect anonymous().get("/payment-types").json_at("payment_types")
      == `[{"id":"cards","name":"Debit cards","tracked_from":"2027-01-01T00:00:00Z"}]`
  })
}

test "a notice with an internal name isn't released, even if the name was listed after its draft" {
  with_bank(:two_routes, (engineer, officer) => {
    _ = add_fault(engineer, "ledger", "02-10T09:00", "02-10T10:00")
    path = release_path(officer)
    refusal = officer.post(path, `{"message":"BIG-IRON failed, so Atlas was slow."}`)
    expect refusal.status() == 422 and refusal.json_at("names") == `["atlas","Big Iron"]`

    // This word is in the drafted message.
    expect engineer.put("/systems/period", `{}`).status() == 200
    expect officer.post(path, `{}`).status() == 422 and notice_count() == 0
    expect officer.post(path, `{"message":"Cards were slow."}`).text_at("message")
      == "Cards were slow."
  })
}

test "a name with other separators isn't released inside a longer word" {
  with_bank(:two_routes, (engineer, officer) => {
    expect engineer.put("/systems/core-db-main", `{}`).status() == 200
    _ = add_fault(engineer, "ledger", "02-10T09:00", "02-10T10:00")
    for message in ["coredb-main2", "xcore-dbmain"] {
      refusal = release_saying(officer, message)
      expect refusal.status() == 422 and refusal.json_at("names") == `["core-db-main"]`
    }

    expect notice_count() == 0
    expect release_saying(officer, "Cards work at last.").status() == 201
  })
}

test "text that only displays as an internal name isn't made public" {
  with_bank(:two_routes, (engineer, officer) => {
    _ = add_fault(engineer, "ledger", "02-10T09:00", "02-10T10:00")
    for text in ["\u{202e}regdel", "led\u{202e}reg\u{202c}"] {
      replies = [
        release_saying(officer, text),
        add_payment_type(officer, "cash", text),
        officer.patch("/payment-types/cards", json.object().put("name", text).finish()),
      ]

      expect replies.all(
        reply => reply.status() == 422 and reply.text_at("error") == "text_direction"
      )
    }

    expect notice_count() == 0
  })
}

// Returns the replies to a release and to a rewording, which both have this message.
fn publish_twice(engineer: TestClient, officer: TestClient, message: Str) -> [Reply; 2] {
  _ = add_fault(engineer, "ledger", "02-10T09:00", "02-10T10:00")
  notice = release(officer)
  _ = add_fault(engineer, "ledger", "02-11T09:00", "02-11T10:00")
  [release_saying(officer, message), reword(officer, notice, 1, message)]
}

fn are_screened_out(replies: [Reply]) -> Bool {
  replies.all(reply => is_refused(reply, 422, "internal_name"))
}

fn are_accepted(replies: [Reply], message: Str) -> Bool {
  replies.map(reply => reply.status()) == [201, 200]
    and replies.all(reply => reply.text_at("message") == message)
}

test "a name isn't made public in another case and with a look-alike letter at once" {
  (message, has_name) = each(
    ("МО\u{43}КВА", true),
    ("мо\u{63}ква", true),
    ("MOCKBA", true),
    ("\u{41}ΤΛΑΣ", true),
    ("PA\u{4ae}HUB", true),
    ("\u{4c0}RIS", true),
    ("\u{475}ault", true),
    ("\u{3f2}ore", true),
    ("Renault dealers are affected.", false),
  )

  with_bank(:one_route, (engineer, officer) => {
    for id in ["payhub", "iris", "vault", "core"] {
      expect engineer.put("/systems/{id}", `{}`).status() == 200
    }

    expect engineer.put("/systems/ledger", `{"aliases":["Москва","Άτλας"]}`).status() == 200
    replies = publish_twice(engineer, officer, message)
    expect if has_name { are_screened_out(replies) } else { are_accepted(replies, message) }
  })
}

test "a name in two words isn't made public in text that has no spaces round it" {
  (message, has_name) = each(
    ("当行のPay Hubで障害が発生しました。", true),
    ("由于Pay Hub故障，支付延迟。", true),
    ("ระบบPay Hubขัดข้อง", true),
    ("Pay Hub에서 장애가 발생했습니다.", true),
    ("当行のカード決済で障害が発生しました。", false),
    ("Back at midnight.", false),
  )

  with_bank(:one_route, (engineer, officer) => {
    for id in ["payhub", "atm"] { expect engineer.put("/systems/{id}", `{}`).status() == 200 }
    replies = publish_twice(engineer, officer, message)
    expect if has_name { are_screened_out(replies) } else { are_accepted(replies, message) }
    expect is_refused(add_payment_type(officer, "transfers", "Pay Hub決済"), 422, "internal_name")
  })
}

// December's unavailable and degraded minutes.
fn december_minutes() -> (Int, Int) {
  month = anonymous().get("/availability/cards/2026-12")
  (month.int_at("figure.unavailable_minutes"), month.int_at("figure.degraded_minutes"))
}

test "an original, an amendment or a withdrawal says unavailable only if its draft does" {
  with_bank(:one_route, (engineer, officer) => {
    ledger_fault = add_fault(engineer, "ledger", "2026-12-10T09:00", "2026-12-10T10:00")
    path = release_path(officer)
    refusal = release_saying(officer, "Card payments were UNAVAILABLE.")
    expect is_refused(refusal, 422, "not_unavailable")
      and refusal.text_at("message").contains("Reword")
    expect is_refused(
      release_saying(officer, "Cards were never unavailable."),
      422,
      "not_unavailable",
    )
    named = release_saying(officer, "The ledger was unavailable.")
    expect named.status() == 422 and named.text_at("error") == "internal_name"
    expect notice_count() == 0
    original = officer.post(path, `{"message":"Card payments were slow."}`)
    expect original.status() == 201

    standby_fault = add_fault(engineer, "standby", "2026-12-10T09:30", "2026-12-10T09:40")
    amended = release_saying(officer, "Card payments were unavailable for ten minutes.")
    expect amended.status() == 201 and december_minutes() == (10, 50)
    expect anonymous().get("/availability/cards/2026-12").json_at("figure.percent_available")
      == "99.977"

    expect engineer.delete(standby_fault).status() == 204
    expect is_refused(
      release_saying(officer, "We were wrong to say unavailable."),
      422,
      "not_unavailable",
    )
    expect december_minutes() == (10, 50)
    expect officer.post(release_path(officer), `{}`).status() == 201
    expect december_minutes() == (0, 60)
    expect anonymous().get("/notices/{original.text_at("id")}/versions/2").body == amended.body

    expect engineer.delete(ledger_fault).status() == 204
    expect is_refused(release_saying(officer, "Nothing was unavailable."), 422, "not_unavailable")
    expect release_saying(officer, "There was no disruption.").status() == 201
  })
}

test "a release and a rewording each say how to mend a message that says unavailable" {
  with_bank(:one_route, (engineer, officer) => {
    _ = add_fault(engineer, "ledger", "2026-12-10T09:00", "2026-12-10T10:00")
    released = release_saying(officer, "Unavailable.")
    expect is_refused(released, 422, "not_unavailable")
    expect released.text_at("message")
      == `The draft has no unavailable period. Reword the message without "unavailable", or send none.`

    reworded = reword(officer, release(officer), 1, "Unavailable.")
    expect is_refused(reworded, 422, "not_unavailable")
    expect reworded.text_at("message")
      == `It has no unavailable period. Reword the message without "unavailable".`
  })
}

test "the drafted message is released even if the payment type's name says unavailable" {
  body = each(`{}`, `{"message":null}`)
  with_bank(:two_routes, (engineer, officer) => {
    expect officer.patch("/payment-types/cards", `{"name":"Unavailable funds"}`).status() == 200
    _ = add_fault(engineer, "atlas", "02-10T09:00", "02-10T10:00")
    drafted = officer.get("/drafts").text_at("drafts.0.message")
    expect is_refused(release_saying(officer, drafted), 422, "not_unavailable")
    expect officer.post(release_path(officer), body).text_at("message") == drafted
  })
}

test "a message that nobody can read is refused, and changes nothing" {
  message = each("\u{200b}", "\u{feff}", "\u{0}", "\u{200b} \u{2060}", "a\u{1b}b")
  with_bank(:one_route, (engineer, officer) => {
    expect publish_twice(engineer, officer, message).all(reply => reply.status() == 400)
    expect notice_count() == 1 and draft_count(officer) == 1
    expect anonymous().get("/notices").int_at("notices.0.version") == 1
    expect add_payment_type(officer, "cash", "a\u{0}b").status() == 400
  })
}

test "a message with lines, a tab or a joined emoji is published as it was sent" {
  message = each("Cards are slow.\r\n\tWe're sorry.", "👩\u{200d}💻 We're on it.")
  with_bank(:one_route, (engineer, officer) => {
    expect are_accepted(publish_twice(engineer, officer, message), message)
  })
}

table Piece        | text: Str  | is_visible: Bool | is_control: Bool {
  letter           | "é"        | true             | false
  space            | " "        | false            | false
  wide_space       | "\u{3000}" | false            | false
  tab_and_new_line | "\t\r\n"   | false            | false
  joiner           | "\u{200d}" | false            | false
  selector         | "\u{fe0f}" | false            | false
  hangul_filler    | "\u{3164}" | false            | false  // Unicode calls it a letter.
  blank_braille    | "\u{2800}" | false            | false
  nul              | "\u{0}"    | false            | true
  form_feed        | "\u{c}"    | false            | true
  delete           | "\u{7f}"   | false            | true
  escape_sequence  | "\u{9b}"   | false            | true
}

type Pieces = List<Piece> where it.size <= 4

test "each route takes public text just if it has something to see, and no control character" (
  pieces: Pieces,
) {
  set_time_limit(5m)
  text = pieces.map(piece => piece.text).join("")
  is_readable = pieces.any(piece => piece.is_visible) and not pieces.any(piece => piece.is_control)
  with_bank(:one_route, (engineer, officer) => {
    [released, reworded] = publish_twice(engineer, officer, text)
    _ = plan_work(engineer, "ledger", "03-07T02:00", "03-07T06:00")
    statuses = [
      released.status(),
      reworded.status(),
      reword(officer, announce(officer), 1, text).status(),
      add_payment_type(officer, "cash", text).status(),
      officer.patch("/payment-types/cards", json.object().put("name", text).finish()).status(),
    ]

    expect statuses == if is_readable { [201, 200, 200, 201, 200] } else { [400; 5] }
  })
}
