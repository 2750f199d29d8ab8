// The drafts that are waiting for an officer, which are worked out from the stored data when asked
// for.
part pending/pages

import codec
import error
import sha256
import ./drafts { Draft, Standing, Topic }
import ./minutes { Minute }
import ./outages { Downtime, Status, reports }
import ./state { State }
import ./timeline { should_tell }

// A draft that's waiting for an officer. `name` is its payment type's public one.
pub data Pending { topic: Topic, payment_type: Text, name: Text, draft: Draft }

// When a draft begins, its payment type, and whether it's planned. No two drafts have the same.
pub type Place = (Int, Text, Bool)

pub fn Pending.place(self) -> Place { (Int(@draft.extent.start), @payment_type, @is_planned()) }

pub fn Pending.is_planned(self) -> Bool { @topic is :maintenance }

// The id changes whenever the draft does, so an officer can only release what they were shown.
//
// It hashes the printed form of the whole value. So to rename, reorder or add to anything in
// Pending, Draft, Standing, Period or Span, or to rename a Topic or a Status, changes every draft's
// id, and one that was read before that upgrade gets `stale_draft`. pending.tests notices that.
pub fn Pending.id(self) -> Text {
  id = "{@payment_type}.{@draft.extent.start}.{codec.hex(sha256.sha256("{self}")[..12])}"
  if @is_planned() { "{id}.planned" } else { id }
}

pub fn place_in(draft_id: Str) -> Place? {
  [payment_type, start, _] = draft_id.trim_suffix(".planned").split('.').list() else return none
  some((try start.to_int(), copy payment_type, draft_id.ends_with(".planned")))
}

// It says just what should be told of its extent, and replaces just the notices that speak of that.
pub spec fn Pending.is_current(self, state: State, last_begun: Int) -> Bool {
  state.payment_types.row(@payment_type) is some(row)
    and row.name == @name
    and @is_true(state, last_begun)
    and @replaces_its_extent(state)
}

spec fn Pending.is_true(self, state: State, last_begun: Int) -> Bool {
  every status: Status, minute: Int {
    reports(@draft.periods, status, minute)
      == (@draft.extent.has(minute)
        and should_tell(state, @topic, @payment_type, status, minute, last_begun))
  }
}

spec fn Pending.replaces_its_extent(self, state: State) -> Bool {
  (every replaced in @draft.replaces {
    is_stored(state, @topic, @payment_type, replaced) and replaced.is_within(@draft.extent)
  })
    and every id: Text {
      if state.notices.row(id) is some(notice) and notice.is_about(@topic, @payment_type) {
        every period in notice.periods {
          if @draft.extent.overlaps(period.span) {
            any replaced in @draft.replaces { replaced.id == id }
          }
        }
      }
    }
}

pub spec fn Pending.announces(self, payment_type: Str, minute: Int) -> Bool {
  @topic is :maintenance and @payment_type == payment_type and @draft.extent.has(minute)
}

spec fn is_stored(state: State, topic: Topic, payment_type: Str, standing: Standing) -> Bool {
  state.notices.row(standing.id) is some(notice)
    and notice.is_about(topic, payment_type)
    and notice.periods == standing.periods
}

// All of one payment type's drafts on a topic, oldest first.
fn drafts_of(
  state: State,
  topic: Topic,
  payment_type: Str,
  downtime: Downtime,
  last_begun: Minute,
) -> List<Pending> {
  proved require timeline.is_downtime_of(state, topic, downtime)
  claim every entry in result {
    entry.topic == topic
      and entry.payment_type == payment_type
      and entry.is_current(state, last_begun)
  }

  // Each minute that the public hasn't been told the truth about is in a draft.
  claim every status: Status, minute: Int {
    if is_told_wrongly(state, topic, payment_type, status, minute, last_begun) {
      any entry in result { entry.draft.extent.has(minute) }
    }
  }

  name = (state.payment_types.get(payment_type) else return []).name
  actual = timeline.periods(state, topic, payment_type, downtime, last_begun)
  notices = standing_notices(state, topic, payment_type)
  needed = drafts.needed(actual, notices)
  entries = needed.map(draft => Pending { topic, payment_type, name, draft })
  prove every entry in entries {
    entry.draft.is_faithful(actual, notices)
      and entry.topic == topic
      and entry.payment_type == payment_type
  }

  prove every entry in entries { entry.is_true(state, last_begun) }
  prove every entry in entries { entry.replaces_its_extent(state) }
  entries
}

spec fn is_told_wrongly(
  state: State,
  topic: Topic,
  payment_type: Str,
  status: Status,
  minute: Int,
  last_begun: Int,
) -> Bool {
  state.payment_types.row(payment_type) is not none
    and state.tells(topic, payment_type, status, minute)
      != should_tell(state, topic, payment_type, status, minute, last_begun)
}

fn standing_notices(state: State, topic: Topic, payment_type: Str) -> List<Standing> {
  claim every standing in result { is_stored(state, topic, payment_type, standing) }
  claim every id: Text {
    if state.notices.row(id) is some(notice) and notice.is_about(topic, payment_type) {
      notice.periods.is_empty() or any standing in result { standing.id == id }
    }
  }

  claim every status: Status, minute: Int {
    drafts.tell(result, status, minute) == state.tells(topic, payment_type, status, minute)
  }

  state.notices_of(topic, payment_type).filter_map(((id, notice)) => {
    if notice.periods.is_empty() { return none }
    Standing { id, version: notice.version - notice.times_reworded, periods: notice.periods }
  })
}
