// The message that's proposed for a notice, and the word that an officer's own can't always use.
import time
import ./drafts { Topic }
import ./minutes { Minute, no_end }
import ./outages { Period, Status }

// `periods` have to be in order. With none, it's the message of a withdrawal.
pub fn message(topic: Topic, public_name: Str, periods: [Period]) -> Text {
  match topic {
    :incident => incident_message(public_name, periods)
    :maintenance => maintenance_message(public_name, periods)
  }
}

// The words of one that's merged away. No draft will correct them, so they give no status or time.
pub fn merger_message(topic: Topic, public_name: Str) -> Text {
  match topic {
    :incident => "{public_name}: this notice is now part of another."
    :maintenance => "{public_name}: this announcement is now part of another."
  }
}

fn maintenance_message(public_name: Str, periods: [Period]) -> Text {
  if periods.is_empty() {
    return "{public_name}: this announcement of planned maintenance is withdrawn."
  }

  "{public_name}: planned maintenance, expected to be {summary(periods)}."
}

fn incident_message(public_name: Str, periods: [Period]) -> Text {
  last = periods.last()
    else return "{public_name}: this notice is withdrawn. There was no disruption at the times it gave."

  if last.span.end == no_end {
    began = clock_time(periods[0].span.start)
    now = "{public_name}: {last.status.name} since {clock_time(last.span.start)}."
    return if periods.size == 1 { now } else { "{now} The disruption began at {began}." }
  }

  "{public_name}: {summary(periods)}."
}

fn summary(periods: [Period]) -> Text {
  times = "{clock_time(periods[0].span.start)} to {clock_time(periods[periods.size - 1].span.end)}"
  totals = Status.all.reversed().filter_map(status => total(periods, status)).join(" and ")
  "{totals} in the period from {times}"
}

// Whether `text` has the word "unavailable" in it, in whatever sense, and no period has that
// status.
pub fn overstates(text: Str, periods: [Period]) -> Bool {
  text.lower_ascii().contains("unavailable")
    and not periods.any(period => period.status is :unavailable)
}

fn total(periods: [Period], status: Status) -> Text? {
  count = outages.minutes_with(periods, status).size()
  if count == 0 { none } else { "{status.name} for {count.with_noun("minute", "minutes")}" }
}

fn clock_time(minute: Minute) -> Text {
  moment = minutes.start_of(minute)
  clock = time.time_of_day(moment)
  "{clock.hour.zero_pad(2)}:{clock.minute.zero_pad(2)} UTC on {time.date(moment)}"
}
