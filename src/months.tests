fn names(first: Minute, last: Minute) -> List<Text> {
  covering(first, last).map(month => "{month}")
}

expect names(31 * day - 1, 31 * day) == ["1970-01", "1970-02"]
expect names(31 * day, 59 * day - 1) == ["1970-02"]
expect names(364 * day, 365 * day) == ["1970-12", "1971-01"]
expect names(90 * day, 0).is_empty()
