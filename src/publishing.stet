// The one way from the private timeline to the public record: a draft, and then its release.
import codec
import sha256
import ./drafts { Draft }
import ./outages { Downtime, Period }
import ./state { State }

// A draft that's waiting for an officer. `name` is its payment type's public one.
pub data Pending { payment_type: Text, name: Text, draft: Draft }

// When a draft begins, and its payment type. No two drafts have the same.
pub type Place = (Int, Text)

pub fn Pending.place(self) -> Place { (Int(@draft.extent.start), @payment_type) }

// The id changes whenever the draft does, so an officer can only release what they were shown.
pub fn Pending.id(self) -> Text {
  "{@payment_type}.{@draft.extent.start}.{codec.hex(sha256.sha256("{self}")[..12])}"
}

pub fn place_in(draft_id: Str) -> Place? {
  [payment_type, start, _] = draft_id.split('.').list() else return none
  some((try start.to_int(), copy payment_type))
}

// Returns the drafts of these payment types, newest first.
pub fn pending(state: State, payment_types: [Text]) -> List<Pending> {
  downtime = Downtime.of(state.faults.all().values())
  var waiting = List<Pending>()
  for (id, payment_type) in state.payment_types.get_all(payment_types) {
    for draft in drafts.needed(actual_periods(state, id, downtime), []) {
      waiting.push(Pending { payment_type: id, name: payment_type.name, draft })
    }
  }

  waiting.sort_by(entry => (entry.draft.extent.start, entry.payment_type[..]))
  waiting.reverse()
  waiting
}

fn actual_periods(state: State, payment_type: Str, downtime: Downtime) -> List<Period> {
  map = state.maps.get(payment_type) else return []
  outages.derive(map.eras, downtime).periods()
}
