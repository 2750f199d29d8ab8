// The terms of what `release` claims. None of this runs.
part of publishing

// It's refused just when its words don't pass the screen, a notice gives a time that hasn't come,
// or the officer says "unavailable" and the draft doesn't.
spec fn may_release(
  chosen: Pending,
  sent: Str?,
  message: Str,
  internal_names: [Text],
  now: Minute,
) -> Bool {
  is_clean(internal_names, message)
    and is_clean(internal_names, chosen.name)
    and is_clean(internal_names, chosen.payment_type)
    and (chosen.topic is :maintenance
      or every period in chosen.draft.periods { period.span.is_known_at(now) })
    and if sent is some(text) and text.lower_ascii().contains("unavailable") {
      any period in chosen.draft.periods { period.status is :unavailable }
    }
}

// The notices now say just what they should of the draft's time, and what they did of all else.
spec fn tells_as_drafted(before: State, after: State, chosen: Pending, last_begun: Int) -> Bool {
  every topic: Topic, id: Text, status: Status, minute: Int {
    after.tells(topic, id, status, minute)
      == if topic == chosen.topic
          and id == chosen.payment_type
          and chosen.draft.extent.has(minute) {
            should_tell(before, topic, id, status, minute, last_begun)
          } else {
            before.tells(topic, id, status, minute)
          }
  }
}

// An announcement warns of the unavailable minutes that were warned of already, or are 48 hours
// away. Nothing else gives a warning or breaks one.
spec fn warns_as_drafted(before: State, after: State, chosen: Pending, reached: Moment) -> Bool {
  every id: Text, minute: Int {
    after.warns(id, minute)
      == if chosen.announces(id, minute) {
        reports(chosen.draft.periods, :unavailable, minute)
          and (before.warns(id, minute) or is_48_hours_before(reached, minute))
      } else {
        before.warns(id, minute)
      }
  }
}

// Releasing an announcement changes no notice and no figure.
spec fn keeps_notices_and_figures(before: State, after: State, now: Int) -> Bool {
  identical(after.figure_amendments, before.figure_amendments)
    and (every id: Text { incident_notice(after, id) == incident_notice(before, id) })
    and every id: Text, month: YearMonth, from: Minute {
      after.tally(id, month, from, now) == before.tally(id, month, from, now)
    }
}

spec fn incident_notice(state: State, id: Str) -> Notice? {
  if state.notices.row(id) is some(notice) and notice.topic is :incident { notice } else { none }
}
