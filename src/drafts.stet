// Compares what happened to a payment type with what the public has been told, and drafts the
// notices that would make up the difference. Drafts aren't stored, so they can't go out of date.
import ./outages { Period }
import ./spans { MinuteSet, Span }

// A released notice that hasn't been withdrawn or merged into another. Its periods are in order.
pub data Standing { id: Text, version: Int, periods: List<Period> } where periods.size >= 1

// What the public should be told of the time in `extent`, in place of the notices that cover it
// now. It takes in all of those at once, so two notices never speak of the same minute.
pub data Draft { extent: Span, periods: List<Period>, replaces: List<Standing> }

// What one release did to a notice.
pub type Kind = original | amendment | withdrawal | merger

pub fn Draft.kind(self) -> Kind {
  if @replaces.is_empty() {
    :original
  } else if @periods.is_empty() {
    :withdrawal
  } else {
    :amendment
  }
}

// `actual` has to be in order. The drafts are too.
pub fn needed(actual: [Period], notices: [Standing]) -> List<Draft> {
  // A draft reports nothing that didn't happen.
  claim every draft in result {
    every period in draft.periods { actual.has(period) }
  }

  told = notices.sorted_by(notice => notice.extent().start)
  incidents = MinuteSet.of(actual.map(period => period.span) + told.map(notice => notice.extent()))
  incidents.spans
    .map(extent => Draft {
      extent,
      periods: starting_in(extent, actual, period => period.span.start),
      replaces: starting_in(extent, told, notice => notice.extent().start),
    })
    .filter(draft => not draft.is_already_told())
}

fn Standing.extent(self) -> Span {
  Span { start: @periods[0].span.start, end: @periods[@periods.size - 1].span.end }
}

fn Draft.is_already_told(self) -> Bool { @replaces is [notice] and notice.periods == @periods }

// Those of `items` that start in `span`. They have to be in the order of their starts.
fn starting_in<T: Copy>(span: Span, items: [T], start: fn(T) -> Int) -> List<T> {
  rest = items[items.partition_point(item => start(item) < span.start)..]
  copy rest[..rest.partition_point(item => start(item) < span.end)]
}
