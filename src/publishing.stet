// Releases a draft, which is the one way from the private timeline to the public record.
part publishing/claims, publishing/proofs

import error
import time { YearMonth }
import server/saved_state { Tx }
import ./amendments
import ./clocks
import ./drafts { Draft, Topic }
import ./minutes { Minute, minute_of }
import ./outages { Status, reports }
import ./pending { Pending }
import ./screening { is_clean }
import ./spans
import ./state {
  Notice, State, adds_no_contradiction, excuses_nothing_afterwards, future_time_message,
  mergers_state_nothing, new_notices_are_fit, overstates_nothing,
}
import ./timeline { should_tell }
import ./vetting
import ./warnings { is_48_hours_before }
import ./wording

// Publishes a draft, with any message that was `sent`, and returns its notice's id. The earliest of
// the notices that it replaces is amended, and any others are merged into that one.
pub fn release(edit state: State, edit tx: Tx, chosen: Pending, sent: Str?) -> Text {
  proved require chosen.is_current(state, minute_of(clocks.reached(state, tx.now)))
  claim succeeds == may_release(
    chosen,
    sent,
    message_for(chosen, sent),
    (old state).internal_names(),
    minutes.containing(old tx.now),
  )

  claim if succeeds {
    state.notices.row(result) is some(saved)
      and saved.is_about(chosen.topic, chosen.payment_type)
      and saved.name == chosen.name
      and saved.message
        == (sent else wording.message(chosen.topic, chosen.name, chosen.draft.periods))
      and saved.kind == chosen.draft.kind()
      and saved.periods == chosen.draft.periods
  }

  claim if succeeds {
    tells_as_drafted(old state, state, chosen, minute_of(clocks.reached(old state, old tx.now)))
  }

  claim if succeeds {
    warns_as_drafted(old state, state, chosen, clocks.reached(old state, old tx.now))
  }

  claim if chosen.topic is :maintenance {
    keeps_notices_and_figures(old state, state, minutes.containing(old tx.now))
  }

  // These are what `State.rules` asks of every route.
  claim new_notices_are_fit(old state, state)
  claim adds_no_contradiction(old state, state)
  claim overstates_nothing(old state, state)
  claim mergers_state_nothing(old state, state)
  claim excuses_nothing_afterwards(old state, state, old tx.now)
  claim amendments.are_complete(old state, state, old tx.now)

  (message, internal_names) = (message_for(chosen, sent), state.internal_names())
  vetting.screen(internal_names, message, chosen.name, chosen.payment_type)
  check_times(chosen, tx.now)
  if sent is some(text) {
    vetting.check_not_overstated(text, chosen.draft.periods, "{advice}")
  }

  id = id_for(state, edit tx, chosen.draft)
  versions = NewVersions {
    id,
    notice: notice_for(state, chosen, message, tx.now),
    mergers: mergers_for(chosen, id, internal_names),
  }

  spec before = state
  last_begun = clocks.last_begun(state, tx.now)
  published_before = state.published(chosen.payment_type)
  versions.save(edit state)
  proof after_saving(before, state, chosen, versions, last_begun)

  // An announcement changes only minutes that haven't begun, and no figure has any of those.
  if chosen.topic is :incident {
    amendments.record(
      edit state,
      proof_only(before),
      published_before,
      id,
      chosen.draft.extent,
      tx.now,
      last_begun,
    )
  } else {
    proof amendments.figures_stay(before, state, last_begun)
  }

  id
}

const advice: Literal =
  "The draft has no unavailable period. Reword the message without \"unavailable\", or send none."

// The officer's own message if they sent one, and otherwise the drafted one.
fn message_for(chosen: Pending, sent: Str?) -> Text {
  sent else wording.message(chosen.topic, chosen.name, chosen.draft.periods)
}

// The store refuses this too, but only at the end, and it has to come before `not_unavailable`.
fn check_times(chosen: Pending, clock: Moment) {
  now = minutes.containing(clock)
  if chosen.topic is :incident
      and not chosen.draft.periods.all(period => period.span.is_known_at(now)) {
    fail error.conflict("{future_time_message}")
  }
}

// All that one release saves: `notice` under `id`, and a merger for each other one that it
// replaces.
data NewVersions { id: Text, notice: Notice, mergers: Mergers? }
data Mergers { ids: List<Text>, message: Text }

fn id_for(state: State, edit tx: Tx, draft: Draft) -> Text {
  if draft.replaces.first() is some(earliest) { return earliest.id }
  id = tx.new_id()
  if state.notices.has(id) { panic("a new id is never in use") }
  id
}

fn notice_for(state: State, chosen: Pending, message: Str, clock: Moment) -> Notice {
  Pending { topic, payment_type, name, draft } = chosen
  released_at = clocks.release_date(state, topic, clock)
  Notice {
    topic,
    payment_type,
    name,
    kind: draft.kind(),
    released_at,
    message,
    periods: draft.periods,
    in_time: match topic {
      :incident => []
      :maintenance =>
        warnings.in_time(state.warnings_of(payment_type), draft.extent, released_at).spans
    },
  }
}

fn mergers_for(chosen: Pending, id: Str, internal_names: [Text]) -> Mergers? {
  claim every key: Text {
    (result is some(mergers) and mergers.ids.has(key))
      == (key != id and any other in chosen.draft.replaces { other.id == key })
  }

  claim if result is some(mergers) {
    mergers.message == chosen.name
      or (mergers.message == wording.merger_message(chosen.topic, chosen.name)
        and is_clean(internal_names, mergers.message))
  }

  ids = chosen.draft.replaces.map(other => other.id).filter(other => other != id)
  if ids.is_empty() { return none }

  // An officer can't choose these words, so a listed name that's in them mustn't stop the release.
  words = wording.merger_message(chosen.topic, chosen.name)
  Mergers { ids, message: if is_clean(internal_names, words) { words } else { chosen.name } }
}

// The notice is saved last, so that it's listed before its mergers.
fn NewVersions.save(self, edit state: State) {
  claim @are_saved(old state, state)

  if @mergers is some(mergers) {
    for at, other in mergers.ids {
      invariant every key: Text {
        if mergers.ids[..at].has(key) {
          @is_merger(state, key)
        } else {
          state.notices.row(key) == (old state).notices.row(key)
        }
      }

      state.add_version(other, Notice {
        ..@notice,
        kind: :merger,
        message: mergers.message,
        periods: [],
        in_time: [],
        merged_into: @id,
      })
    }
  }

  state.add_version(@id, @notice)
}
