// Gives a released notice or announcement new words, and leaves all that it reports as it was.
import error
import time { YearMonth }
import ./amendments
import ./clocks
import ./drafts { Kind, Topic }
import ./minutes { Minute }
import ./outages { Status }
import ./screening { is_clean }
import ./state {
  Notice, State, adds_no_contradiction, excuses_nothing_afterwards, mergers_state_nothing,
  new_notices_are_fit, overstates_nothing,
}
import ./vetting

// Saves `message` as the next version of the one that the officer read, unless it has those words.
pub fn reword(edit state: State, topic: Topic, id: Str, version: Int, message: Str, clock: Moment) {
  // It follows only the version that was read. Beyond that, only new words are ever refused.
  claim succeeds
    == ((old state).notices.row(id) is some(seen)
      and seen.topic == topic
      and seen.version == version
      and (seen.message == message or may_say(old state, seen, message)))

  claim if fails or (old state).notices.row(id)?.message == message { identical(state, old state) }
  claim if succeeds and (old state).notices.row(id) is some(seen) and seen.message != message {
    state.notices.row(id) is some(saved)
      and saved.version == version + 1
      and saved.message == message
      and (old state).payment_types.row(seen.payment_type)?.name == saved.name
      and saved.released_at >= clock
      and saved.kind == match seen.kind {
        :withdrawal | :merger => seen.kind
        :original | :amendment | :rewording => Kind.rewording
      }
      and saved.is_about(topic, seen.payment_type)
      and saved.periods == seen.periods
      and saved.merged_into == seen.merged_into
  }

  claim every other: Text {
    other == id or state.notices.row(other) == (old state).notices.row(other)
  }

  // No figure moves or is amended, now or at any later time.
  claim identical(state.figure_amendments, (old state).figure_amendments)
  claim every payment_type: Text, month: YearMonth, from: Minute, until: Minute {
    state.tally(payment_type, month, from, until)
      == (old state).tally(payment_type, month, from, until)
  }

  // Nor does anything that the drafts are worked out from.
  claim identical(state, State {
    ..old state,
    notices: state.notices,
    earlier_versions: state.earlier_versions,
  })

  claim every about: Topic, payment_type: Text, status: Status, minute: Int {
    state.tells(about, payment_type, status, minute)
      == (old state).tells(about, payment_type, status, minute)
  }

  // These are what `State.rules` asks of every route.
  claim new_notices_are_fit(old state, state)
  claim adds_no_contradiction(old state, state)
  claim overstates_nothing(old state, state)
  claim mergers_state_nothing(old state, state)
  claim excuses_nothing_afterwards(old state, state, clock)
  claim amendments.are_complete(old state, state, clock)

  latest = error.found(state.find_notice(topic, id))
  if latest.version != version {
    fail error.conflict("That isn't the latest version. Read it again.", code: "stale_version")
  }

  if latest.message == message { return }

  name = (state.payment_types.get(latest.payment_type) else panic("it has a notice")).name
  vetting.screen(state.internal_names(), message, name, latest.payment_type)
  vetting.check_not_overstated(
    message,
    latest.periods,
    "It has no unavailable period. Reword the message without \"unavailable\".",
  )

  kind: Kind = if latest.kind is :withdrawal | :merger { latest.kind } else { :rewording }
  spec before = state
  state.add_version(id, Notice {
    ..latest,
    name,
    kind,
    released_at: clocks.rewording_date(state, clock),
    message,
    times_reworded: latest.times_reworded + 1,
  })

  proof reports_stay(before, state, id)
  prove every payment_type: Text, month: YearMonth, from: Minute, until: Int {
    state.tally(payment_type, month, from, until) == before.tally(payment_type, month, from, until)
  } by {
    amendments.figures_stay(before, state, until)
  }
}

// All its words pass the screen, and it says "unavailable" only of a notice with such a period.
spec fn may_say(state: State, notice: Notice, message: Str) -> Bool {
  state.payment_types.row(notice.payment_type) is some(payment_type)
    and is_clean(state.internal_names(), message)
    and is_clean(state.internal_names(), payment_type.name)
    and is_clean(state.internal_names(), notice.payment_type)
    and if message.lower_ascii().contains("unavailable") {
      any period in notice.periods { period.status is :unavailable }
    }
}

proof fn reports_stay(before: State, after: State, id: Str) {
  require before.notices.row(id) is some(earlier)
    and after.notices.row(id) is some(saved)
    and saved.rewords(earlier)
  require every other: Text {
    other == id or after.notices.row(other) == before.notices.row(other)
  }

  claim every topic: Topic, payment_type: Text, status: Status, minute: Int {
    after.tells(topic, payment_type, status, minute)
      == before.tells(topic, payment_type, status, minute)
  }

  claim every payment_type: Text, minute: Int {
    after.warns(payment_type, minute) == before.warns(payment_type, minute)
  }
}
