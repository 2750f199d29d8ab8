test "letters that match have the same outline, whichever look-alikes are listed" {
  listed = latin_twins.keys() + "abcdefghijklmnopqrstuvwxyz".char_list()
  letters = listed.map(c => Letter.of(fold("{c}").char_list()[0]))
  for a in letters {
    expect letters.all(b => not a.matches(b) or a.outline() == b.outline())
  }
}

test "each look-alike is listed once, under its own script" {
  for (_, cyrillic, greek) in look_alikes {
    expect cyrillic.char_list().all(c => unicode.script(c) is :cyrillic)
    expect greek.char_list().all(c => unicode.script(c) is :greek)
  }

  expect latin_twins.size
    == look_alikes.sum(((_, cyrillic, greek)) => (cyrillic + greek).char_count())
}

expect lost_in_folding == ['\u{3f9}', '\u{3f2}']  // the lunate sigmas
