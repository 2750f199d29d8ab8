fn is_found(name: Text, text: Str) -> Bool { names_in(text, [name]) == [name] }

test "a name is found however it's written" {
  text = each(
    "The core-db failed.",
    "CORE_DB",
    "Our Core\n DB's disk",
    "on coredb01",
    "on eu-core.db2",
    "c.o.r.e.d.b",
    "co\u{200b}re\u{ad}-db7",
    "ＣＯＲＥ－ＤＢ",
    "ⓒⓞⓡⓔ-㏈",
    "córe–db",
    "xco\u{301}redb",
  )

  expect is_found(each("core-db", "Core DB"), text)
}

test "a name isn't made up from parts of other words" {
  expect not is_found("atm", "It ended at midnight.")
  expect not is_found("esb", "It failed at times between 9 and 10.")
  expect not is_found("ats", "It failed at sessions, and that sets us back.")
  expect not is_found("ledger", "We're resending failed German payments.")
}

test "a name is found with other separators and inside a longer word at once" {
  text = each("coredb-main2", "xcore-dbmain", "xcoredb mainx", "xco re d bma inx")
  expect is_found("core-db-main", text)
}

test "a one-word name is found when it's broken up" {
  text = each("led ger", "led-gers", "xl.e.d.g.e.rx", "xl e d g e rx", "led ger2", "eu1led ger")
  expect is_found("ledger", text)
}

test "a one-word name is found as two words in the plural" {
  expect is_found("payhub", "Both Pay Hubs failed.")
  expect is_found("mainframe", "Our main frames were slow.")
}

test "a name is found with a Cyrillic or Greek letter that looks the same" {
  expect is_found("ledger", "The l\u{435}dger failed.")
  expect is_found("atm", "The \u{391}\u{3a4}\u{39c} switch failed.")
}

test "a trade mark sign doesn't hide a name" {
  expect is_found("Big Iron", "Our Big™ Iron failed.")
  expect is_found("payhub", "Pay Hub™ failed.")
  expect is_found("PayHub™", "PayHub failed.")
}

test "a one-word name is found wherever it's split, with any ending that a noun takes" {
  name = each("switch", "payhub", "atm")
  split = each(1..name.size)
  written = "{name[..split]}{each(" ", "\n", ", ", "\u{200a}")}{name[split..]}"
  for ending in ["", "s", "es", "S", "'s", "s'", "’s", "2", "s2"] {
    for after in ["", ".", " failed"] { expect is_found(name, "The {written}{ending}{after}") }
  }
}

test "a coincidence doesn't hide a real mention" {
  expect is_found("atm", each("At midnight, the ATMs failed.", "The ATMs failed at midnight."))
}

table Separator | written: Str {
  nothing       | ""
  space         | " "
  hyphen        | "-"
  comma         | ", "
  new_line      | "\n"
  dash          | "—"
  invisible     | "\u{200b}"
  accent        | "\u{301}"
}

test "a name is found with any separators and case, in any surroundings" (
  before: Text,
  styles: [(Separator, Bool); 10],
  after: Text,
) {
  var text = copy before
  for at, (separator, is_capital) in styles {
    letters = if is_capital { "COREDBMAIN" } else { "coredbmain" }
    text.add("{letters[at..at + 1]}{separator.written}")
  }

  expect is_found("core-db-main", text + after)
}

// `ranges` has the first and the last code of each range.
fn chars_in(ranges: [Int]) -> List<Char> {
  var chars = List<Char>()
  for range in ranges.chunks(2) {
    for code in range[0]..=range[1] {
      chars.push(Char.of(u32(code)) else panic("it's a character"))
    }
  }

  chars
}

test "no punctuation, symbol or accent hides a name, in the text or as it's listed" {
  ranges = unicode.category_ranges(each("P", "S", "M")) else panic("Unicode has that category")
  hiding = chars_in(ranges).filter(c => {
    not is_found("ledger", "xled{c}gerx")
      or not is_found("ledger", "{c}led ger{c}")
      or not is_found("{c}led{c}ger{c}", "ledger")
  })

  expect hiding == []
}

// The first and the last letter of each of Unicode's runs of letters, which covers every script.
fn sample_letters() -> List<Char> {
  ranges = unicode.category_ranges("L") else panic("Unicode has that category")
  chars_in(ranges.flat_map(code => List.filled(2, code)))
}

test "a letter of any other script sets a Latin name apart, as a space does" {
  others = sample_letters().filter(c => {
    unicode.nfkc("{c}").char_list().all(part => unicode.script(part) is not :latin)
  })

  (words, is_name) =
    each(("Pay Hub", true), ("Pay Hubs", true), ("ePay Hub", false), ("Pay Hubbub", false))
  wrong = others.filter(c => {
    ["{c}{words}", "{words}{c}", "{c}{words}{c}"].any(text => is_found("payhub", text) != is_name)
  })

  expect others.size > 1_000 and wrong == []
}

test "a Latin letter with an accent doesn't end a word" {
  expect not is_found("payhub", each("éPay Hub", "Pay Hubŋ"))
}

test "a name in look-alikes is set apart by another script too, but not by its own" {
  expect is_found("atm", "当行の\u{410}\u{422} \u{41c}で")
  expect not is_found("atm", each("ЗАРПЛАТ МЫ НЕ ЗАДЕРЖИМ", "БАНКОМАТ Mastercard"))
}

// Each is a word in Latin letters, and then in others that look the same.
const twins: List<(Text, Text)> = [
  ("ABCEHIJKMOPQSTWXY", "АВСЕНІЈКМОРԚЅТԜХУ"),  // Cyrillic
  ("acdehijlopqswxyë", "асԁеһіјӏорԛѕԝхуё"),
  ("ABEHIKMNOPTXYZ", "ΑΒΕΗΙΚΜΝΟΡΤΧΥΖ"),  // Greek
  ("aikopuvxyó", "αικορυνχγό"),
  ("YIvc", "\u{4ae}\u{4c0}\u{475}\u{3f2}"),
]

test "a name is found in any mix of letters that look the same, on either side" (
  is_swapped: [Bool; 17],
) {
  for (latin, other) in twins {
    var mixed = ""
    for at, c in latin.char_list() {
      mixed.push_char(if is_swapped[at] { other.char_list()[at] } else { c })
    }

    expect is_found(latin, "The {mixed}™ failed.") and is_found(mixed, "The {latin} failed.")
  }
}

fn in_both_cases(c: Char) -> [Char; 2] { [unicode.upper_char(c), unicode.lower_char(c)] }

// Both cases of all that `c` is or looks like, in either of its own.
fn guises_of(c: Char) -> List<Char> {
  var guises: List<Char> = in_both_cases(c).map(own => own)
  for (latin, other) in twins {
    for at, look_alike in other.char_list() {
      if in_both_cases(c).has(look_alike) { guises.extend(in_both_cases(latin.char_list()[at])) }
    }
  }

  guises
}

// The Latin alphabet, each look-alike, and two letters that look like no Latin one, in both cases.
fn alphabet() -> List<Char> {
  letters = "abcdefghijklmnopqrstuvwxyzжλ{twins.map(((_, other)) => other).join("")}"
  Set.of(
    (unicode.upper(letters) + unicode.lower(letters)).char_list()
      .filter(c => unicode.nfd("{c}") == "{c}")
  ).keys()
}

fn pass_for_each_other(a: Char, b: Char) -> Bool { guises_of(a).any(c => guises_of(b).has(c)) }

test "two letters match just if, in either case, one is or looks like the other in either case" {
  letters = alphabet()
  for listed in letters {
    wrong = letters.filter(written => {
      is_found("x{listed}", "x{written}") != pass_for_each_other(listed, written)
    })

    expect (listed, wrong) == (listed, [])
  }
}

test "a name is found in any mix of cases and look-alikes" (first: (u8, u8), rest: List<(u8, u8)>) {
  letters = alphabet()
  var name = "", text = ""
  for (choice, disguise) in [first] + rest {
    listed = letters[choice % letters.size]
    disguises = letters.filter(c => pass_for_each_other(listed, c))
    name.push_char(listed)
    text.push_char(disguises[disguise % disguises.size])
  }

  expect is_found(name, "The {text} failed.")
}

test "no accent hides a look-alike" {
  letters = alphabet()
  for accented in chars_in([0x370, 0x52f, 0x1f00, 0x1fff]) {
    parts = unicode.nfd("{accented}").char_list()
    if not letters.has(parts[0]) or parts.has('\u{345}') { continue }  // That's an iota too.
    for twin in guises_of(parts[0]).filter(c => c < '\u{80}') {
      expect is_found("x{twin}x", "x{accented}x")
    }
  }
}

expect is_found("Άτλας", "Άτλα\u{3f2}")  // That's still a sigma too.

test "Cyrillic is still matched in any case, and isn't taken for Latin that it doesn't look like" {
  expect is_found("Витрина™", "ВИТРИНА не работает")
  expect not is_found("atm", "Банкоматы работают, обстановка спокойная")
  expect is_found("atm", each("АТМОСФЕРА", "атмосфера"))
}

test "a name with nothing visible in it doesn't block every text" {
  expect not is_found("\u{3164}", "Card payments")
}

expect names_in("Atlas and Hermes", ["hermes", "zeus", "atlas"]) == ["hermes", "atlas"]

test "a name in capitals is found in any surroundings" (before: Text, after: Text) {
  expect is_found("core-db", "{before}CORE DB{after}")
}

test "each of Unicode's direction controls is refused" {
  ranges = unicode.property_ranges("Bidi_Control") else panic("Unicode has that property")
  controls = chars_in(ranges)
  expect controls.size == 12
  for control in controls {
    expect check_public([], "Cards {control}failed") fails error.Error { status: 422, .. }
  }
}

test "right-to-left scripts, joiners and new lines may be public" {
  text = each("התשלומים חזרו", "پرداخت\u{200c}ها", "Cards work.\nSorry.")
  expect check_public(["ledger"], text) succeeds
}
