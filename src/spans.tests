import ./samples { SmallSpan, between, horizon }

test "spans that overlap, repeat, nest or touch become one" {
  set = MinuteSet.of([
    between(20, 30),
    between(0, 10),
    between(5, 20),
    between(5, 20),
    between(6, 7),
  ])
  expect set.spans == [between(0, 30)]
  expect set.size() == 30
}

test "a minute's gap keeps two spans apart" {
  expect MinuteSet.of([between(11, 20), between(0, 10)]).spans == [between(0, 10), between(11, 20)]
}

expect MinuteSet.of([]).size() == 0

test "each operation agrees with a count of single minutes" (
  left: List<SmallSpan>,
  right: List<SmallSpan>,
) {
  var in_either = 0, in_both = 0, only_left = 0
  for minute in 0..horizon {
    in_left = left.any(sample => sample.span().has(minute))
    in_right = right.any(sample => sample.span().has(minute))
    in_either += Int(in_left or in_right)
    in_both += Int(in_left and in_right)
    only_left += Int(in_left and not in_right)
  }

  a = MinuteSet.of(left.map(sample => sample.span()))
  b = MinuteSet.of(right.map(sample => sample.span()))
  window = between(0, horizon)
  expect a.union(b).within(window).size() == in_either
  expect a.intersection(b).within(window).size() == in_both
  expect a.without(b).within(window).size() == only_left
}
