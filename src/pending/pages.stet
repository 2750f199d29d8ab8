// Lists the waiting drafts a page at a time, and finds one by its id, without holding them all.
part of pending

const max_page_periods = 100_000

spec fn Pending.period_count(self) -> Int {
  claim result >= 0

  @draft.periods.size + @draft.replaces.sum(notice => notice.periods.size)
}

spec fn periods_in(entries: [Pending]) -> Int { entries.sum(entry => entry.period_count()) }

// One incident can have any number of periods, so a few drafts may be all that fit in memory.
// There's always room for two: one to show, and one that the next page begins with.
spec fn fill_page(drafts: Int, periods: Int, limit: Int) -> Bool {
  drafts >= limit or (drafts >= 2 and periods >= max_page_periods)
}

pub fn is_full(entries: [Pending], limit: Int) -> Bool {
  claim result == fill_page(entries.size, periods_in(entries), limit)

  periods = entries.sum(
    entry => entry.draft.periods.size + entry.draft.replaces.sum(notice => notice.periods.size)
  )
  entries.size >= limit or (entries.size >= 2 and periods >= max_page_periods)
}

// Returns the drafts of these payment types, newest first, starting at `from` if that's given.
pub fn page(
  state: State,
  payment_types: [Text],
  last_begun: Minute,
  limit: Size,
  from: Place? = none,
) -> List<Pending> {
  claim every entry in result {
    entry.is_current(state, last_begun) and payment_types.has(entry.payment_type)
  }

  claim result.size <= limit and every entry in result { entry.is_from(from) }

  // However large the incidents are, all but the last fit in a fixed amount of memory.
  claim result.size <= 2 or periods_in(result[..result.size - 1]) < max_page_periods
  claim are_oldest_first(result.reversed())

  // A draft is left out only if the page is full, and has none that's older.
  claim every topic: Topic {
    every id in payment_types {
      if timeline.downtime_of(state, topic) returns downtime {
        if drafts_of(state, topic, id, downtime, last_begun) returns all {
          every entry in all {
            if entry.is_from(from) and not result.has(entry) {
              fill_page(result.size, periods_in(result), limit)
                and every shown in result { entry.place() <= shown.place() }
            }
          }
        }
      }
    }
  }

  incidents = newest_on(state, :incident, payment_types, last_begun, limit, from)
  planned = newest_on(state, :maintenance, payment_types, last_begun, limit, from)
  newest(newest_of_both(incidents, planned, limit), limit).reversed()
}

// Enough of one topic's newest drafts to fill a page.
fn newest_on(
  state: State,
  topic: Topic,
  payment_types: [Text],
  last_begun: Minute,
  limit: Size,
  from: Place?,
) -> List<Pending> {
  claim every entry in result {
    entry.is_current(state, last_begun)
      and payment_types.has(entry.payment_type)
      and entry.is_from(from)
  }

  claim every id in payment_types {
    every entry in drafts_of(state, topic, id, timeline.downtime_of(state, topic), last_begun) {
      if entry.is_from(from) { result.has(entry) or entry.is_outnumbered(result, limit) }
    }
  }

  downtime = timeline.downtime_of(state, topic)
  var waiting = List<Pending>()
  for at, id in payment_types {
    // Only current drafts that were asked for are ever kept.
    invariant every entry in waiting {
      entry.is_current(state, last_begun)
        and payment_types.has(entry.payment_type)
        and entry.is_from(from)
    }

    // A draft is dropped only once there are enough newer ones to fill the page.
    invariant every done in payment_types[..at] {
      every entry in drafts_of(state, topic, done, downtime, last_begun) {
        if entry.is_from(from) { waiting.has(entry) or entry.is_outnumbered(waiting, limit) }
      }
    }

    // Every payment type may have a draft for every fault, which is too many to hold at once.
    wanted = drafts_of(state, topic, id, downtime, last_begun).filter(entry => entry.is_from(from))
    waiting = newest_of_both(waiting, newest(wanted, limit), limit)
  }

  waiting
}

fn Pending.is_from(self, from: Place?) -> Bool {
  if from is some(first) { @place() <= first } else { true }
}

spec fn are_oldest_first(entries: [Pending]) -> Bool {
  every later in 0..entries.size {
    every earlier in 0..later { entries[earlier].place() <= entries[later].place() }
  }
}

// Whether there are enough `entries` that are no older than this one to fill a page.
spec fn Pending.is_outnumbered(self, entries: [Pending], limit: Int) -> Bool {
  fill_page(entries.count(other => @place() <= other.place()), @periods_since(entries), limit)
}

spec fn Pending.periods_since(self, entries: [Pending]) -> Int {
  entries.sum(other => if @place() <= other.place() { other.period_count() } else { 0 })
}

// Either all that's kept is as new as `entry`, or all that's dropped is older than it.
proof fn stays_outnumbered(entry: Pending, entries: [Pending], first: Int, limit: Int) {
  require are_oldest_first(entries), 0 <= first <= entries.size
  require not entry.is_outnumbered(entries[first..], limit)
  require first == 0 or fill_page(entries.size - first, periods_in(entries[first..]), limit)
  claim not entry.is_outnumbered(entries, limit)
}

fn newest(entries: [Pending], limit: Size) -> List<Pending> {
  proved require are_oldest_first(entries)
  claim result.size <= limit
    and are_oldest_first(result)
    and every entry in result { entries.has(entry) }
  claim every entry in entries { result.has(entry) or entry.is_outnumbered(result, limit) }
  claim every entry: Pending {
    if (entries.has(entry) and not result.has(entry)) or entry.is_outnumbered(entries, limit) {
      fill_page(result.size, periods_in(result), limit)
        and every shown in result { entry.place() <= shown.place() }
    }
  }

  claim every entry: Pending {
    if entry.is_outnumbered(entries, limit) { entry.is_outnumbered(result, limit) }
  }

  claim result.size <= 2 or periods_in(result[1..]) < max_page_periods

  var first = entries.size
  while first > 0 and not is_full(entries[first..], limit) { first -= 1 }

  prove every entry: Pending {
    if not entry.is_outnumbered(entries[first..], limit) {
      not entry.is_outnumbered(entries, limit)
    }
  } by {
    stays_outnumbered(entry, entries, first, limit)
  }

  copy entries[first..]
}

fn newest_of_both(take a: List<Pending>, take b: List<Pending>, limit: Size) -> List<Pending> {
  claim result.size <= limit and are_oldest_first(result)
  claim every entry in result { (old a).has(entry) or (old b).has(entry) }
  claim every entry: Pending {
    if (old a).has(entry)
        or (old b).has(entry)
        or entry.is_outnumbered(old a, limit)
        or entry.is_outnumbered(old b, limit) {
      result.has(entry) or entry.is_outnumbered(result, limit)
    }
  }

  a.append(b)
  a.sort_by(entry => entry.place())
  newest(a, limit)
}

// Fails with 409 if the draft has changed or been released since it was given this id.
pub fn find(state: State, draft_id: Str, last_begun: Minute) -> Pending {
  claim if succeeds { result.is_current(state, last_begun) }

  place = error.found(place_in(draft_id))
  topic: Topic = if place.2 { :maintenance } else { :incident }
  waiting = newest_on(state, topic, [place.1], last_begun, limit: 1, from: place)
  waiting.first_where(entry => entry.id() == draft_id)
    else fail error.conflict("That draft has changed or been released.", code: "stale_draft")
}
