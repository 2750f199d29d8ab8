// Compares what happened to a payment type with what the public has been told, and drafts the
// notices that would make up the difference. Drafts aren't stored, so they can't go out of date.
import ./outages { Period, Status, are_in_order, reports }
import ./spans { MinuteSet, Span }

// A released notice that hasn't been withdrawn or merged into another. Its periods are in order.
// `version` is the one that gave it those, so a rewording changes no draft, nor a draft's id.
pub data Standing { id: Text, version: Int, periods: List<Period> }
  where periods.size >= 1 and every period in periods {
    periods[0].span.start <= period.span.start
      and period.span.end <= periods[periods.size - 1].span.end
  }

// What the public should be told of the time in `extent`, in place of the notices that cover it
// now. It takes in all of those at once, so two notices never speak of the same minute. Before you
// change this or Standing, read about `Pending.id`.
pub data Draft { extent: Span, periods: List<Period>, replaces: List<Standing> }

// What a notice is about. One about planned maintenance is an announcement, and is never drafted,
// merged or listed together with the others.
pub type Topic = incident | maintenance

// What one release did to a notice.
pub type Kind = original | amendment | withdrawal | merger | rewording

pub fn Draft.kind(self) -> Kind {
  if @replaces.is_empty() {
    :original
  } else if @periods.is_empty() {
    :withdrawal
  } else {
    :amendment
  }
}

// Within its extent, it has all that happened and all that was told, and it has nothing else.
pub spec fn Draft.is_faithful(self, actual: [Period], notices: [Standing]) -> Bool {
  (every period in @periods { actual.has(period) and @extent.contains(period.span) })
    and (every period in actual {
      if @extent.overlaps(period.span) { @periods.has(period) }
    })
    and (every notice in @replaces { notices.has(notice) and notice.is_within(@extent) })
    and every notice in notices {
      every period in notice.periods {
        if @extent.overlaps(period.span) { @replaces.has(notice) }
      }
    }
}

pub spec fn Standing.is_within(self, span: Span) -> Bool {
  every period in @periods { span.contains(period.span) }
}

pub spec fn tell(notices: [Standing], status: Status, minute: Int) -> Bool {
  any notice in notices { reports(notice.periods, status, minute) }
}

pub fn needed(actual: [Period], notices: [Standing]) -> List<Draft> {
  proved require are_in_order(actual)

  claim every draft in result {
    draft.is_faithful(actual, notices) and not draft.is_already_told()
  }

  // Each minute that the notices have wrong is in a draft.
  claim every status: Status, minute: Int {
    if reports(actual, status, minute) != tell(notices, status, minute) {
      any draft in result { draft.extent.has(minute) }
    }
  }

  claim are_apart(result)

  all = for_each_incident(actual, notices)
  wanted = all.filter(draft => not draft.is_already_told())
  prove every status: Status, minute: Int {
    every draft in all {
      if draft.extent.has(minute)
          and reports(actual, status, minute) != tell(notices, status, minute) {
        wanted.has(draft)
      }
    }
  }

  wanted
}

// The drafts are in order, and no two share a minute.
pub spec fn are_apart(drafts: [Draft]) -> Bool {
  every later in 0..drafts.size {
    every earlier in 0..later { drafts[earlier].extent.end < drafts[later].extent.start }
  }
}

// An incident is an unbroken stretch of time in which something happened or a notice says it did.
fn for_each_incident(actual: [Period], notices: [Standing]) -> List<Draft> {
  proved require are_in_order(actual)
  claim are_apart(result)
  claim every draft in result { draft.is_faithful(actual, notices) }
  claim every status: Status, minute: Int {
    if reports(actual, status, minute) or tell(notices, status, minute) {
      any draft in result { draft.extent.has(minute) }
    }
  }

  told = notices.sorted_by(notice => notice.extent().start)
  incident_times(actual, told).spans.map(extent => Draft.of(extent, actual, told))
}

fn incident_times(actual: [Period], told: [Standing]) -> MinuteSet {
  claim every extent in result.spans {
    every period in actual { not extent.cuts(period.span) }
  }

  claim every extent in result.spans {
    every notice in told { not extent.cuts(notice.extent()) }
  }

  claim every status: Status, minute: Int {
    if reports(actual, status, minute) or tell(told, status, minute) { result.has(minute) }
  }

  MinuteSet.of(actual.map(period => period.span) + told.map(notice => notice.extent()))
}

fn Draft.of(extent: Span, actual: [Period], told: [Standing]) -> Draft {
  proved require are_in_order(actual)
  proved require every later in 0..told.size {
    every earlier in 0..later { told[earlier].extent().start <= told[later].extent().start }
  }

  proved require every period in actual { not extent.cuts(period.span) }
  proved require every notice in told { not extent.cuts(notice.extent()) }
  claim result.extent == extent and result.is_faithful(actual, told)

  Draft {
    extent,
    periods: starting_in(extent, actual, period => period.span.start),
    replaces: starting_in(extent, told, notice => notice.extent().start),
  }
}

fn Standing.extent(self) -> Span {
  Span { start: @periods[0].span.start, end: @periods[@periods.size - 1].span.end }
}

fn Draft.is_already_told(self) -> Bool { @replaces is [notice] and notice.periods == @periods }

// Those of `items` that start in `span`. They have to be in the order of their starts.
fn starting_in<T: Copy>(span: Span, items: [T], start: fn(T) -> Int) -> List<T> {
  rest = items[items.partition_point(item => start(item) < span.start)..]
  copy rest[..rest.partition_point(item => start(item) < span.end)]
}
