// Which letters can pass for one another, in either case.
import unicode

// Cyrillic and then Greek letters, above the Latin ones that they look like. The lunate sigma is
// left to screening.stet, since folding a text turns it into another letter.
const look_alikes = "АВСЕНІЈКМОРԚЅТԜХУҮӀасԁеһіјӏорԛѕԝхуѵΑΒΕΗΙΚΜΝΟΡΤΧΥΖαικορυνχγ".char_list()
const latin_twins = "ABCEHIJKMOPQSTWXYYIacdehijlopqswxyvABEHIKMNOPTXYZaikopuvxy".char_list()

fn latin_twin(c: Char) -> Char? { latin_twins[try look_alikes.find(c)].lower_ascii() }

// What a letter or a digit passes for, as a capital and as a small letter. One wouldn't do: Greek
// nu passes for N and for v, but "Renault" doesn't have "vault" in it.
pub type Letter { as_capital: Char, as_small: Char }

// `c` has to be in lower case.
pub fn Letter.of(c: Char) -> Letter {
  if c < '\u{80}' { return Letter { as_capital: c, as_small: c } }

  bare = unicode.nfd("{c}").char_list()[0]  // Folding leaves the rarer accents.
  (capital, small) = (latin_twin(unicode.upper_char(bare)), latin_twin(bare))
  Letter { as_capital: capital else small else c, as_small: small else capital else c }
}

pub fn Letter.matches(self, other: Letter) -> Bool {
  @as_capital == other.as_capital
    or @as_capital == other.as_small
    or @as_small == other.as_capital
    or @as_small == other.as_small
}

// Letters that match have the same outline, though some that don't match do too.
pub fn Letter.outline(self) -> Char {
  match @as_capital {
    'l' => 'i'
    'u' => 'y'
    'v' => 'n'
    else => @as_capital
  }
}

pub fn Letter.is_digit(self) -> Bool { @as_small.is_digit() }

pub fn Letter.passes_for_latin(self) -> Bool { unicode.script(@as_small) is :latin }
