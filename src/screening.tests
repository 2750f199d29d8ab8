fn is_found(name: Text, text: Str) -> Bool { names_in(text, [name]) == [name] }

test "a name is found however it's written" {
  text = each(
    "The core-db failed.",
    "CORE_DB",
    "Our Core\n DB's disk",
    "on coredb01",
    "on eu-core.db2",
    "c.o.r.e.d.b",
    "co\u{200b}re\u{ad}-db7",
    "ＣＯＲＥ－ＤＢ",
    "córe–db",
    "xco\u{301}redb",
  )

  expect is_found(each("core-db", "Core DB"), text)
}

test "a name isn't made up from parts of other words" {
  expect not is_found("atm", "It ended at midnight.")
  expect not is_found("esb", "It failed at times between 9 and 10.")
}

test "a name with nothing visible in it doesn't block every text" {
  expect not is_found("\u{3164}", "Card payments")
}

expect names_in("Atlas and Hermes", ["hermes", "zeus", "atlas"]) == ["hermes", "atlas"]

test "a name in capitals is found in any surroundings" (before: Text, after: Text) {
  expect is_found("core-db", "{before}CORE DB{after}")
}
