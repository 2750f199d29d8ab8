// Releases a draft, which is the one way from the private timeline to the public record.
import error
import time { YearMonth }
import server/saved_state { Tx }
import ./amendments
import ./clocks
import ./drafts { Standing, Topic }
import ./minutes { Minute, minute_of }
import ./outages { Status, reports }
import ./pending { Pending }
import ./screening { is_clean }
import ./state {
  Notice, State, adds_no_contradiction, excuses_nothing_afterwards, future_time_message,
  mergers_state_nothing, new_notices_are_fit, overstates_nothing,
}
import ./timeline { should_tell }
import ./vetting
import ./warnings { is_48_hours_before }
import ./wording

// The officer's own message if they sent one, and otherwise the drafted one.
fn message_for(chosen: Pending, sent: Str?) -> Text {
  sent else wording.message(chosen.topic, chosen.name, chosen.draft.periods)
}

// An officer can't choose these words, so a listed name that's in them mustn't stop the release.
fn merger_message_for(chosen: Pending, internal_names: [Text]) -> Text {
  words = wording.merger_message(chosen.topic, chosen.name)
  if is_clean(internal_names, words) { words } else { chosen.name }
}

spec fn incident_notice(state: State, id: Str) -> Notice? {
  if state.notices.row(id) is some(notice) and notice.topic is :incident { notice } else { none }
}

// Publishes a draft, with any message that was `sent`, and returns its notice's id. The earliest of
// the notices that it replaces is amended, and any others are merged into that one.
pub fn release(edit state: State, edit tx: Tx, chosen: Pending, sent: Str?) -> Text {
  proved require chosen.is_current(state, minute_of(clocks.reached(state, tx.now)))

  // It's refused just when its words don't pass the screen, a notice gives a time that hasn't come,
  // or the officer says "unavailable" and the draft doesn't.
  claim succeeds
    == (is_clean((old state).internal_names(), message_for(chosen, sent))
      and is_clean((old state).internal_names(), chosen.name)
      and is_clean((old state).internal_names(), chosen.payment_type)
      and (chosen.topic is :maintenance or every period in chosen.draft.periods {
        period.span.is_known_at(minutes.containing(old tx.now))
      })
      and if sent is some(text) and text.lower_ascii().contains("unavailable") {
        any period in chosen.draft.periods { period.status is :unavailable }
      })

  claim if succeeds {
    state.notices.row(result) is some(saved)
      and saved.is_about(chosen.topic, chosen.payment_type)
      and saved.name == chosen.name
      and saved.message
        == (sent else wording.message(chosen.topic, chosen.name, chosen.draft.periods))
      and saved.kind == chosen.draft.kind()
      and saved.periods == chosen.draft.periods
  }

  // The notices now say just what they should of the draft's time, and what they did of all else.
  claim if succeeds {
    every topic: Topic, id: Text, status: Status, minute: Int {
      state.tells(topic, id, status, minute)
        == if topic == chosen.topic
            and id == chosen.payment_type
            and chosen.draft.extent.has(minute) {
              should_tell(
                old state,
                topic,
                id,
                status,
                minute,
                minute_of(clocks.reached(old state, old tx.now)),
              )
            } else {
              (old state).tells(topic, id, status, minute)
            }
    }
  }

  // An announcement warns of the unavailable minutes that were warned of already, or are 48 hours
  // away. Nothing else gives a warning or breaks one.
  claim if succeeds {
    every id: Text, minute: Int {
      state.warns(id, minute)
        == if chosen.announces(id, minute) {
          reports(chosen.draft.periods, :unavailable, minute)
            and ((old state).warns(id, minute)
              or is_48_hours_before(clocks.reached(old state, old tx.now), minute))
        } else {
          (old state).warns(id, minute)
        }
    }
  }

  // Releasing an announcement changes no notice and no figure.
  claim if chosen.topic is :maintenance {
    identical(state.figure_amendments, (old state).figure_amendments)
      and (every id: Text { incident_notice(state, id) == incident_notice(old state, id) })
      and every id: Text, month: YearMonth, from: Minute {
        state.tally(id, month, from, minutes.containing(old tx.now))
          == (old state).tally(id, month, from, minutes.containing(old tx.now))
      }
  }

  // These are what `State.rules` asks of every route.
  claim new_notices_are_fit(old state, state)
  claim adds_no_contradiction(old state, state)
  claim overstates_nothing(old state, state)
  claim mergers_state_nothing(old state, state)
  claim excuses_nothing_afterwards(old state, state, old tx.now)
  claim amendments.are_complete(old state, state, old tx.now)

  Pending { topic, payment_type, name, draft } = chosen
  message = message_for(chosen, sent)
  internal_names = state.internal_names()
  vetting.screen(internal_names, message, name, payment_type)

  // The store refuses this too, but only at the end, and it has to come before `not_unavailable`.
  now = minutes.containing(tx.now)
  if topic is :incident and not draft.periods.all(period => period.span.is_known_at(now)) {
    fail error.conflict("{future_time_message}")
  }

  if sent is some(text) {
    vetting.check_not_overstated(
      text,
      draft.periods,
      "The draft has no unavailable period. Reword the message without \"unavailable\", or send none.",
    )
  }

  id = draft.replaces.first()?.id else tx.new_id()
  if draft.replaces.is_empty() and state.notices.has(id) { panic("a new id is never in use") }
  spec reached = clocks.reached(state, tx.now)
  released_at = clocks.release_date(state, topic, tx.now)
  notice = Notice {
    topic,
    payment_type,
    name,
    kind: draft.kind(),
    released_at,
    message,
    periods: draft.periods,
    in_time: match topic {
      :incident => []
      :maintenance =>
        warnings.in_time(state.warnings_of(payment_type), draft.extent, released_at).spans
    },
  }

  // A release that merges nothing needn't spend time on screening a merger's words.
  merger_message = if draft.replaces.size > 1 {
    merger_message_for(chosen, internal_names)
  } else {
    name
  }

  spec before = state
  last_begun = clocks.last_begun(state, tx.now)
  published_before = state.published(payment_type)
  save_notices(edit state, id, notice, draft.replaces, merger_message)
  proof tells_after_saving(before, state, chosen, id, notice, merger_message, last_begun)
  proof warns_after_saving(before, state, chosen, id, notice, merger_message, last_begun)

  prove every minute: Int {
    (minute <= last_begun or minute * 60_000_000 > tx.now.micros())
      and (minute > last_begun or not is_48_hours_before(reached, minute))
  }

  prove every other: Text, status: Status, minute: Int {
    if minute <= last_begun {
      state.tells(:maintenance, other, status, minute)
        == before.tells(:maintenance, other, status, minute)
    }
  }

  prove every other: Text, minute: Int {
    if minute <= last_begun { state.warns(other, minute) == before.warns(other, minute) }
  }

  // An announcement changes only minutes that haven't begun, and no figure has any of those.
  if topic is :incident {
    amendments.record(
      edit state,
      proof_only(before),
      published_before,
      id,
      draft.extent,
      tx.now,
      last_begun,
    )
  } else {
    proof amendments.figures_stay(before, state, last_begun)
  }

  id
}

// Merges the others that it replaces into `notice`, and saves that under `id`. It's saved last, so
// that it's listed before them.
fn save_notices(
  edit state: State,
  id: Str,
  notice: Notice,
  replaces: [Standing],
  merger_message: Str,
) {
  claim are_saved(old state, state, id, notice, replaces, merger_message)

  for at, other in replaces {
    invariant state.notices.row(id) == (old state).notices.row(id)
    invariant are_merged(old state, state, id, notice, replaces[..at], merger_message)

    if other.id != id {
      state.add_version(other.id, Notice {
        ..notice,
        kind: :merger,
        message: merger_message,
        periods: [],
        in_time: [],
        merged_into: id,
      })
    }
  }

  state.add_version(id, notice)
}

spec fn are_saved(
  before: State,
  after: State,
  id: Str,
  notice: Notice,
  replaces: [Standing],
  merger_message: Str,
) -> Bool {
  after.notices.row(id) is some(saved)
    and saved == Notice { ..notice, version: saved.version, position: saved.position }
    and are_merged(before, after, id, notice, replaces, merger_message)
}

// Apart from the one under `id`, those that it replaces are mergers, and the rest are unchanged.
spec fn are_merged(
  before: State,
  after: State,
  id: Str,
  notice: Notice,
  replaces: [Standing],
  merger_message: Str,
) -> Bool {
  every key: Text {
    key == id
      or if any other in replaces { other.id == key } {
        after.notices.row(key) is some(saved)
          and saved == Notice {
            ..notice,
            version: saved.version,
            position: saved.position,
            kind: :merger,
            message: merger_message,
            periods: [],
            in_time: [],
            merged_into: id,
          }
      } else {
        after.notices.row(key) == before.notices.row(key)
      }
  }
}

// The replaced notices spoke only of the draft's time, and no other notice did.
proof fn tells_after_saving(
  before: State,
  after: State,
  chosen: Pending,
  id: Str,
  notice: Notice,
  merger_message: Str,
  last_begun: Int,
) {
  require chosen.is_current(before, last_begun),
    are_saved(before, after, id, notice, chosen.draft.replaces, merger_message)
  require notice.is_about(chosen.topic, chosen.payment_type)
    and notice.periods == chosen.draft.periods
  require before.notices.row(id) is none or any other in chosen.draft.replaces { other.id == id }
  claim every topic: Topic, payment_type: Text, status: Status, minute: Int {
    after.tells(topic, payment_type, status, minute)
      == if topic == chosen.topic
          and payment_type == chosen.payment_type
          and chosen.draft.extent.has(minute) {
            should_tell(before, topic, payment_type, status, minute, last_begun)
          } else {
            before.tells(topic, payment_type, status, minute)
          }
  }
}

proof fn warns_after_saving(
  before: State,
  after: State,
  chosen: Pending,
  id: Str,
  notice: Notice,
  merger_message: Str,
  last_begun: Int,
) {
  require chosen.is_current(before, last_begun),
    are_saved(before, after, id, notice, chosen.draft.replaces, merger_message)
  require notice.is_about(chosen.topic, chosen.payment_type)
    and notice.periods == chosen.draft.periods
  require before.notices.row(id) is none or any other in chosen.draft.replaces { other.id == id }
  claim every payment_type: Text, minute: Int {
    after.warns(payment_type, minute)
      == if chosen.announces(payment_type, minute) {
        warnings.warns(notice.periods, notice.in_time, minute)
      } else {
        before.warns(payment_type, minute)
      }
  }
}
