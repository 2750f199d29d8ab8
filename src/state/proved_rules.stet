// The rules that are proved of every route, and never run. `State.rules` asks for each of them, and
// for `amendments.are_complete`.
part of state

// Each notice that was saved reports only what happened, and each announcement only what's planned
// or was already announced, unless it was just reworded. Neither names a system.
pub spec fn new_notices_are_fit(before: State, after: State) -> Bool {
  opaque

  claim if identical(before.notices, after.notices) { result }

  every id: Text {
    if after.notices.row(id) is some(saved) and before.notices.row(id) != saved {
      not before.names_system(saved.message)
        and not before.names_system(saved.name)
        and not before.names_system(saved.payment_type)
        and every status: Status, minute: Int {
          if reports(saved.periods, status, minute) {
            implies(before, saved.topic, saved.payment_type, status, minute)
              or (saved.topic is :maintenance
                and before.tells(:maintenance, saved.payment_type, status, minute))
              or (before.notices.row(id) is some(earlier)
                and saved.times_reworded == earlier.times_reworded + 1
                and saved.is_about(earlier.topic, earlier.payment_type)
                and saved.periods == earlier.periods)
          }
        }
    }
  }
}

// A minute comes to be warned of only while it's at least 48 hours away. Once it has begun, neither
// that nor what was announced of it can change.
pub spec fn excuses_nothing_afterwards(before: State, after: State, clock: Moment) -> Bool {
  opaque

  claim if identical(before.notices, after.notices) { result }

  (every id: Text, minute: Int {
    if after.warns(id, minute) and not before.warns(id, minute) {
      is_48_hours_before(clock, minute)
    }
  })
    and every id: Text, status: Status, minute: Int {
      if minute * 60_000_000 <= clock.micros() {
        after.warns(id, minute) == before.warns(id, minute)
          and after.tells(:maintenance, id, status, minute)
            == before.tells(:maintenance, id, status, minute)
      }
    }
}

// No minute comes to be both unavailable and degraded, which would have a figure count it twice.
pub spec fn adds_no_contradiction(before: State, after: State) -> Bool {
  opaque

  claim if identical(before.notices, after.notices) { result }

  every topic: Topic, id: Text, minute: Int {
    if after.tells(topic, id, :unavailable, minute) and after.tells(topic, id, :degraded, minute) {
      before.tells(topic, id, :unavailable, minute) and before.tells(topic, id, :degraded, minute)
    }
  }
}

// A notice is saved with the word "unavailable" only if it has such a period. The service's own
// words are let off, since a payment type's name is in those.
pub spec fn overstates_nothing(before: State, after: State) -> Bool {
  opaque

  claim if identical(before.notices, after.notices) { result }

  every id: Text {
    if after.notices.row(id) is some(saved)
        and before.notices.row(id) != saved
        and saved.message.lower_ascii().contains("unavailable") {
      (any period in saved.periods { period.status is :unavailable })
        or (saved.kind is :merger and saved.has_merger_words())
        or if wording.message(saved.topic, saved.name, saved.periods) returns drafted {
          saved.message == drafted
        }
    }
  }
}

// Merging a notice away leaves it no status or time of its own, in its periods or in its words.
pub spec fn mergers_state_nothing(before: State, after: State) -> Bool {
  opaque

  claim if identical(before.notices, after.notices) { result }

  every id: Text {
    if after.notices.row(id) is some(saved)
        and saved.merged_into is some(main)
        and before.notices.row(id)?.merged_into != main {
      saved.periods.is_empty() and saved.has_merger_words()
    }
  }
}

pub spec fn Notice.has_merger_words(self) -> Bool {
  @message == @name or if wording.merger_message(@topic, @name) returns words { @message == words }
}
