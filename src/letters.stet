// Which letters can pass for one another, in either case.
import text_search
import unicode

// Each Latin letter, and then the Cyrillic and the Greek ones that look like it in either of its
// cases. To add a look-alike, put it here and in README.md's table. All the rest is worked out from
// this.
const look_alikes: List<(Char, Text, Text)> = [
  ('a', "Аа", "Αα"),
  ('b', "В", "Β"),
  ('c', "Сс", "Ϲϲ"),
  ('d', "ԁ", ""),
  ('e', "Ее", "Ε"),
  ('h', "Нһ", "Η"),
  ('i', "ІӀі", "Ιι"),
  ('j', "Јј", ""),
  ('k', "К", "Κκ"),
  ('l', "ӏ", ""),
  ('m', "М", "Μ"),
  ('n', "", "Ν"),
  ('o', "Оо", "Οο"),
  ('p', "Рр", "Ρρ"),
  ('q', "Ԛԛ", ""),
  ('s', "Ѕѕ", ""),
  ('t', "Т", "Τ"),
  ('u', "", "υ"),
  ('v', "ѵ", "ν"),
  ('w', "Ԝԝ", ""),
  ('x', "Хх", "Χχ"),
  ('y', "УҮу", "Υγ"),
  ('z', "", "Ζ"),
]

const latin_twins: Map<Char, Char> = Map.of_pairs(
  look_alikes.flat_map(
    ((latin, cyrillic, greek)) => (cyrillic + greek).char_list().map(c => (c, latin))
  )
)

// The same by each character's code, since the screen looks up every letter of every name.
const twins_by_code: List<Char?> = List.filled_by(
  Int(latin_twins.keys().max() else panic("some are listed")) + 1,
  code => latin_twins.get(try Char.of(u32(code))),
)

fn latin_twin(c: Char) -> Char? { try twins_by_code.get(Int(c)) }

// `text` without its case, its accents or its special forms of letters.
pub fn fold(text: Str) -> Text { text_search.fold(unicode.fold_full(unicode.nfkc(text))) }

// The look-alikes that `fold` turns into a letter which doesn't look the same, as it turns a lunate
// sigma into a plain one.
const lost_in_folding: List<Char> = latin_twins.keys().filter(c => {
  not Letter.of(fold("{c}").char_list()[0])
    .matches(Letter.of(latin_twin(c) else panic("it's listed")))
})

// The Latin letter that `c` looks like, if that would no longer show once it's folded.
pub fn twin_lost_in_folding(c: Char) -> Char? {
  if lost_in_folding.has(c) { latin_twin(c) } else { none }
}

// What a letter or a digit passes for, as a capital and as a small letter. One wouldn't do: Greek
// nu passes for N and for v, but "Renault" doesn't have "vault" in it.
pub type Letter { as_capital: Char, as_small: Char }

// `c` has to have been folded.
pub fn Letter.of(c: Char) -> Letter {
  if c < '\u{80}' { return Letter { as_capital: c, as_small: c } }

  bare = unicode.nfd("{c}").char_list()[0]  // Folding leaves the rarer accents.
  (capital, small) = (latin_twin(unicode.upper_char(bare)), latin_twin(bare))
  Letter { as_capital: capital else small else c, as_small: small else capital else c }
}

pub fn Letter.matches(self, other: Letter) -> Bool {
  @as_capital == other.as_capital
    or @as_capital == other.as_small
    or @as_small == other.as_capital
    or @as_small == other.as_small
}

// Letters that match have the same outline, though some that don't match do too. So a plain search
// for a name's outline rules out most texts.
pub fn Letter.outline(self) -> Char {
  if @as_capital < '\u{80}' { ascii_outlines[Int(@as_capital)] } else { @as_capital }
}

const ascii_outlines: List<Char> = join_outlines()

// A look-alike that passes for two Latin letters matches both, so those have to share an outline.
// Greek nu joins n and v in that way.
fn join_outlines() -> List<Char> {
  var outlines = List.filled_by(0x80, code => Char(u8(code)))
  for c in latin_twins.keys() {
    Letter { as_capital, as_small } = Letter.of(unicode.lower_char(c))
    (kept, joined) = (outlines[Int(as_capital)], outlines[Int(as_small)])
    outlines = outlines.map(outline => if outline == joined { kept } else { outline })
  }

  outlines
}

pub fn Letter.is_digit(self) -> Bool { @as_small.is_digit() }

pub fn Letter.passes_for_latin(self) -> Bool { unicode.script(@as_small) is :latin }
