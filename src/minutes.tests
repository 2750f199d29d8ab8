test "a time with an offset is written back in UTC" {
  stamp = Stamp.read("2027-01-05T10:30:00+01:00") else panic("that's a whole minute")
  expect "{stamp}" == "2027-01-05T09:30:00Z"
}

test "only whole minutes since 1970 are read" {
  text = each("2027-01-05T09:30:01Z", "2027-01-05T09:30:00.001Z", "1969-12-31T23:59:00Z", "noon")
  expect Stamp.read(text) is none
}

test "no time that can be sent is taken for an open end" {
  expect Stamp.read("9999-12-31T23:59:00Z") is some(last) and last.minute < no_end
}
