// Time in whole minutes, and how the API writes it.
import time

// The end of a period that hasn't ended. It's later than any time that the API can be sent.
pub const no_end = 1 << 32

// Minutes since 1970 began, in UTC.
pub type Minute = Int where 0 <= it <= no_end

// The minute that `moment` falls in.
pub fn containing(moment: Moment) -> Minute { moment.ms().floor_div(60_000) }

// The same for claims, which may ask it of any moment.
pub spec fn minute_of(moment: Moment) -> Int { moment.ms().floor_div(60_000) }

pub fn start_of(minute: Minute) -> Moment { Moment.from_seconds(minute * 60) }

// A minute in a request or a reply, as RFC 3339 text.
pub data Stamp { minute: Minute }

pub fn Stamp.of_end(end: Minute) -> Stamp? {
  if end == no_end { none } else { Stamp { minute: end } }
}

pub Stamp is Shown {
  fn text(self) -> Text { "{time.Timestamp.of(start_of(@minute))}" }
}

// Seconds are refused, because rounding them could make two faults overlap that never did.
pub Stamp is FromText {
  misfit = "must be a whole minute since 1970, such as 2027-01-05T09:30:00Z"

  fn read(text: Str) -> Stamp? {
    moment = try time.parse(text)
    if moment < Moment.epoch() { return none }
    minute = containing(moment)
    if start_of(minute) == moment { Stamp { minute } } else { none }
  }
}
