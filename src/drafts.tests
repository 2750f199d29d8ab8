import ./minutes { no_end }
import ./samples { degraded, unavailable }

fn notice(id: Str, periods: List<Period>) -> Standing { Standing { id, version: 1, periods } }

test "periods that touch are one incident, and a gap begins another" {
  drafts = needed([degraded(0, 5), unavailable(5, 9), degraded(10, no_end)], [])
  expect drafts.map(draft => (draft.kind(), draft.periods.size))
    == [(Kind.original, 2), (Kind.original, 1)]
}

test "a notice that's still true needs no draft" {
  expect needed([degraded(0, 5)], [notice("a", [degraded(0, 5)])]).is_empty()
}

test "a change of time or of status amends the notice" {
  actual = each(degraded(5, 8), degraded(0, 9), degraded(9, 12), unavailable(5, 9))
  expect needed([actual], [notice("a", [degraded(5, 9)])]) is [draft]
    and draft.kind() is :amendment
    and draft.periods == [actual]
}

test "an incident that moves clear of its notice has that withdrawn, and gets a new one" {
  drafts = needed([degraded(20, 25)], [notice("a", [degraded(0, 5)])])
  expect drafts.map(draft => draft.kind()) == [Kind.withdrawal, Kind.original]
}

test "an incident that's split keeps its one notice" {
  halves: List<Period> = [degraded(0, 3), degraded(6, 9)]
  expect needed(halves, [notice("a", [degraded(0, 9)])]) is [draft] and draft.periods == halves
  expect needed(halves, [notice("a", halves)]).is_empty()
}

test "incidents that are joined have one draft, which lists the earlier notice first" {
  told = [notice("b", [degraded(6, 9)]), notice("a", [degraded(0, 3)])]
  expect needed([degraded(0, 9)], told) is [draft] and draft.replaces == told.reversed()
}
