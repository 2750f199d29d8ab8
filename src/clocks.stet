// All the rules for what time it is, given that the server's clock may have been set back. The code
// keeps to these names:
// - `clock` is the instant that the server's clock shows, and `now` is the minute that it's in.
//   Faults, notices and the figures that are shown go by those.
// - `reached` is the clock or, if that's later, the latest release, and `last_begun` is the minute
//   that it's in. What mustn't be undone by setting the clock back goes by those.
// - `until` is the minute that a figure is counted up to.
import ./drafts { Topic }
import ./minutes { Minute, minute_of }
import ./state { State }

// How far time is known to have got. If announcements went by the clock alone, setting it back
// would let downtime that's already public be announced and excused.
pub fn reached(state: State, clock: Moment) -> Moment {
  claim result >= clock

  max(clock, latest_release(state).round_down(1ms))
}

// It's too late to announce this minute or an earlier one, or to change what was announced of it.
// No figure has been counted past it either, so a release never has to amend a later month.
pub fn last_begun(state: State, clock: Moment) -> Minute {
  minutes.containing(reached(state, clock))
}

// What claims say in place of `minute <= last_begun(state, clock)`, since they can't take it for
// granted that the call returns.
pub spec fn has_begun(state: State, clock: Moment, minute: Int) -> Bool {
  minute <= minute_of(clock) or if last_begun(state, clock) returns last { minute <= last }
}

// The date of a draft's release. An announcement's 48 hours of warning run from it.
pub fn release_date(state: State, topic: Topic, clock: Moment) -> Moment {
  match topic {
    :incident => clock
    :maintenance => reached(state, clock)
  }
}

// The date of a rewording. If the clock hasn't passed the latest release, it's a microsecond after
// that, so a reader who compares `released_at` can still tell the new words from the old. The lists
// don't need this, since they go by `position`. It never moves into the next millisecond, which
// would move `reached`, and could cost an announcement its 48 hours.
pub fn rewording_date(state: State, clock: Moment) -> Moment {
  claim result >= reached(state, clock) and result.ms() == reached(state, clock).ms()

  latest = latest_release(state)
  next = latest + 1us
  max(clock, if next.ms() == latest.ms() { next } else { latest })
}

// The latest time that any version of a notice or an announcement is dated.
fn latest_release(state: State) -> Moment {
  var latest = Moment.epoch()
  for topic in Topic.all {
    for row in state.notices.all_by(it => it.released_at).under(topic.name).reversed().limit(1) {
      latest = max(latest, row.value().released_at)
    }
  }

  // The latest release may since have been replaced by one under the earlier clock.
  for row in state.earlier_versions.all_by(it => it.released_at).reversed().limit(1) {
    latest = max(latest, row.value().released_at)
  }

  latest
}
