// Sets of minutes, kept as stretches of time. All downtime is counted through one of these, which
// is why a minute can't be counted twice.
import ./minutes { Minute, no_end }

// The minutes from `start` up to, but not including, `end`.
pub data Span { start: Minute, end: Minute } where start < end

pub fn Span.has(self, minute: Int) -> Bool { @start <= minute < @end }

// Whether it has begun by `now`, and has either ended by then or been given no end.
pub fn Span.is_known_at(self, now: Minute) -> Bool {
  @start <= now and (@end <= now or @end == no_end)
}

pub spec fn Span.contains(self, other: Span) -> Bool { @start <= other.start and other.end <= @end }
pub spec fn Span.overlaps(self, other: Span) -> Bool { @start < other.end and other.start < @end }

// Whether it has some of the other's minutes, but not all.
pub spec fn Span.cuts(self, other: Span) -> Bool { @overlaps(other) and not @contains(other) }

pub spec fn covers(spans: [Span], minute: Int) -> Bool {
  any span in spans { span.has(minute) }
}

// The spans are in order, and no two of them overlap or touch.
spec fn are_apart(spans: [Span]) -> Bool {
  every later in 0..spans.size {
    every earlier in 0..later { spans[earlier].end < spans[later].start }
  }
}

pub type MinuteSet { pub readonly spans: List<Span> }
  claim are_apart(@spans)

pub spec fn MinuteSet.has(self, minute: Int) -> Bool { covers(@spans, minute) }

// The minutes that are in any of `spans`, which may overlap and be in any order.
pub fn MinuteSet.of(spans: [Span]) -> MinuteSet {
  claim every minute: Int { result.has(minute) == covers(spans, minute) }
  claim every span in spans {
    every whole in result.spans { not whole.cuts(span) }
  }

  sorted = spans.sorted_by(span => span.start)
  var merged = List<Span>()
  for at, span in sorted {
    invariant every done in merged {
      every next in at..sorted.size { done.start <= sorted[next].start }
    }

    invariant every minute: Int { covers(merged, minute) == covers(sorted[..at], minute) }
    invariant every done in sorted[..at] {
      any whole in merged { whole.contains(done) }
    }

    if merged.last() is some(last) and span.start <= last.end {
      merged[merged.size - 1] = Span { start: last.start, end: max(last.end, span.end) }
    } else {
      merged.push(span)
    }
  }

  MinuteSet { spans: merged }
}

pub fn MinuteSet.union(self, other: MinuteSet) -> MinuteSet {
  claim every minute: Int { result.has(minute) == (@has(minute) or other.has(minute)) }

  MinuteSet.of(@spans + other.spans)
}

pub fn MinuteSet.without(self, other: MinuteSet) -> MinuteSet {
  claim every minute: Int {
    result.has(minute) == (@has(minute) and not other.has(minute))
  }

  @intersection(other.complement())
}

pub fn MinuteSet.intersection(self, other: MinuteSet) -> MinuteSet {
  claim every minute: Int { result.has(minute) == (@has(minute) and other.has(minute)) }

  var both = List<Span>(), left: Size = 0, right: Size = 0
  while left < @spans.size and right < other.spans.size {
    invariant if left < @spans.size and right < other.spans.size {
      every done in both { done.end < max(@spans[left].start, other.spans[right].start) }
    }

    invariant every minute: Int {
      (@has(minute) and other.has(minute))
        == (covers(both, minute)
          or (covers(@spans[left..], minute) and covers(other.spans[right..], minute)))
    }

    (a, b) = (@spans[left], other.spans[right])
    (start, end) = (max(a.start, b.start), min(a.end, b.end))
    if start < end { both.push(Span { start, end }) }
    if a.end <= b.end { left += 1 } else { right += 1 }
  }

  MinuteSet { spans: both }
}

pub fn in_any(sets: [MinuteSet]) -> MinuteSet {
  claim every minute: Int {
    result.has(minute) == any set in sets { set.has(minute) }
  }

  MinuteSet.of(sets.flat_map(set => set.spans))
}

pub fn in_all(sets: [MinuteSet]) -> MinuteSet {
  claim every minute: Int {
    result.has(minute) == (0 <= minute < no_end and every set in sets { set.has(minute) })
  }

  var common = MinuteSet.of([]).complement()
  for set in sets { common = common.intersection(set) }

  common
}

fn MinuteSet.complement(self) -> MinuteSet {
  claim every minute: Int {
    result.has(minute) == (0 <= minute < no_end and not @has(minute))
  }

  var gaps = List<Span>(), start: Minute = 0
  for at, span in @spans {
    invariant start == if at == 0 { 0 } else { @spans[at - 1].end }
    invariant every minute: Int {
      covers(gaps, minute) == (0 <= minute < start and not @has(minute))
    }

    if start < span.start { gaps.push(Span { start, end: span.start }) }
    start = span.end
  }

  if start < no_end { gaps.push(Span { start, end: no_end }) }
  MinuteSet { spans: gaps }
}

// Its minutes that are in `window`. The spans outside that aren't visited, so a long history can be
// cut into many windows.
pub fn MinuteSet.within(self, window: Span) -> MinuteSet {
  claim every minute: Int { result.has(minute) == (@has(minute) and window.has(minute)) }

  rest = @spans[@spans.partition_point(span => span.end <= window.start)..]
  inside = MinuteSet { spans: copy rest[..rest.partition_point(span => span.start < window.end)] }
  inside.intersection(MinuteSet { spans: [window] })
}

// Goes through the minutes before `end` one at a time, and counts those that `spans` cover.
pub spec fn count_covered(spans: [Span], end: Int) -> Int {
  if end <= 0 { 0 } else { count_covered(spans, end - 1) + Int(covers(spans, end - 1)) }
}

// The number of minutes in the set.
pub fn MinuteSet.size(self) -> Int {
  claim result == count_covered(@spans, no_end)

  var total = 0
  spec var counted_to = 0
  for at, span in @spans {
    invariant counted_to == if at == 0 { 0 } else { @spans[at - 1].end }
    invariant total == count_covered(@spans, counted_to)

    proof count_stretch(@spans, counted_to, span.start, false)  // The gap adds nothing.
    proof count_stretch(@spans, span.start, span.end, true)     // The span adds its length.
    total += span.end - span.start
    spec counted_to = span.end
  }

  total
}

// A stretch that's wholly covered adds its length to the count, and a wholly bare one adds nothing.
proof fn count_stretch(spans: [Span], start: Int, end: Int, is_covered: Bool) {
  require 0 <= start <= end, every minute in start..end { covers(spans, minute) == is_covered }
  claim count_covered(spans, end)
    == count_covered(spans, start) + if is_covered { end - start } else { 0 }

  if start < end { count_stretch(spans, start, end - 1, is_covered) }
}
