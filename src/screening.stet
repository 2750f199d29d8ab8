// Finds internal names in text that's meant for the public.
import error
import unicode
import ./letters { Letter, fold, twin_lost_in_folding }

// Fails with 422 unless the public may be shown `text`.
pub fn check_public(names: [Text], text: Str) {
  claim succeeds == is_clean(names, text)

  if has_direction_control(text) {
    fail error.new(
      422,
      "Public text can't have a character that sets its direction.",
      code: "text_direction",
    )
  }

  keep_out(names, text)
}

pub fn is_clean(names: [Text], text: Str) -> Bool {
  claim if result {
    every name in names { not text.contains(name) }
  }

  not has_direction_control(text) and names_in(text, names).is_empty()
}

// These are Unicode's Bidi_Control characters, which have a text shown in another order than it's
// written in. After U+202E, "regdel" reads as "ledger". They can be nested, and can turn round any
// part of a word, so it wouldn't be enough to search backwards as well.
fn has_direction_control(text: Str) -> Bool {
  text.char_list().any(c => {
    c is '\u{61c}' | '\u{200e}' | '\u{200f}' | '\u{202a}'..='\u{202e}' | '\u{2066}'..='\u{2069}'
  })
}

// Fails with 422 if `text` has any of `names` in it.
pub fn keep_out(names: [Text], text: Str) {
  claim if succeeds {
    every name in names { not text.contains(name) }
  }

  found = names_in(text, names)
  if found.is_empty() { return }

  // A sentence's values reach the caller, but not the log.
  fail error.with_sentence(
    error.new(422, code: "internal_name"),
    "The public would see an internal system's name.",
    found.map(name => (copy "name", name)),
  )
}

// Returns those of `names` that are in `text`, whatever their case, accents or separators. So
// "core-db" is found in "Core DB", "CORE_DB2" and "c.o.r.e.d.b".
pub fn names_in(text: Str, names: [Text]) -> List<Text> {
  claim every name in names {
    if text.contains(name) { result.has(name) }
  }

  readings = readings_of(text)
  names.filter(name => {
    text.contains(name)
      or readings_of(name).any(wanted => readings.any(reading => reading.mentions(wanted)))
  })
}

// Each way that a reader could take `text`. A sign may be meant as letters, as in "ⓐtlas", or be no
// part of a word, as in "Big™ Iron". A look-alike may be meant as the letter that folding makes of
// it, or as the Latin one.
fn readings_of(text: Str) -> List<Reading> {
  var spellings: List<Text> = [text]
  if not text.is_ascii() {
    spellings.push_unique(map_chars(text, c => if is_sign(c) { '-' } else { c }))
    for spelling in copy spellings {
      spellings.push_unique(map_chars(spelling, c => twin_lost_in_folding(c) else c))
    }
  }

  spellings.map(spelling => Reading.of(spelling))
}

fn map_chars(text: Str, replacement: fn(Char) -> Char) -> Text {
  var mapped = ""
  for c in text.chars { mapped.push_char(replacement(c)) }
  mapped
}

// Whether it isn't a letter or a space, but folding may make it one. U+0345 is the one such accent.
fn is_sign(c: Char) -> Bool {
  c > '\u{7f}' and (unicode.is_punctuation_or_symbol(c) or c == '\u{345}')
}

// One way to read a text: its words, without their case, accents or invisible characters.
type Reading {
  letters: List<Letter>,  // and digits, with nothing between the words
  outline: Text,          // of each of those, which rules out most names at little cost
  breaks: Set<Int>,       // where in `letters` one word ends and another begins
  spaces: Set<Int>,       // those breaks that had white space in them
}

fn Reading.of(text: Str) -> Reading {
  var visible = ""
  for c in text.chars {
    if not unicode.is_default_ignorable(c) { visible.push_char(c) }
  }

  folded = fold(visible)
  var letters = List<Letter>(), outline = "", breaks = Set<Int>(), spaces = Set<Int>()
  var previous = ' '
  for c in unicode.trim_where(folded, is_separator).chars {
    if is_separator(c) {
      breaks.add(letters.size)
      if c.is_space() { spaces.add(letters.size) }
    } else {
      if changes_script(previous, c) { breaks.add(letters.size) }
      letter = Letter.of(c)
      letters.push(letter)
      outline.push_char(letter.outline())
    }

    previous = c
  }

  Reading { letters, outline, breaks, spaces }
}

fn is_separator(c: Char) -> Bool { not unicode.is_letter(c) and not unicode.is_digit(c) }

// Whether a letter that is or passes for Latin meets one of another script. That ends a word, since
// Japanese, Chinese and Thai have no spaces round a Latin name.
fn changes_script(a: Char, b: Char) -> Bool {
  max(a, b) > '\u{7f}'
    and unicode.script(a) != unicode.script(b)
    and [a, b].all(c => unicode.is_letter(c))
    and [a, b].any(c => Letter.of(c).passes_for_latin())
}

fn Reading.mentions(self, name: Reading) -> Bool {
  if name.letters.is_empty() or not @outline.contains(name.outline) { return false }
  any at in 0..@letters.size {
    @has_at(at, name.letters)
      and not (name.breaks.is_empty() and @is_coincidence(at, at + name.letters.size))
  }
}

fn Reading.has_at(self, start: Int, wanted: [Letter]) -> Bool {
  start + wanted.size <= @letters.size
    and every at in 0..wanted.size { @letters[start + at].matches(wanted[at]) }
}

// Whether these letters only meet across the space between two words, and leave out a part of one,
// as "atm" does in "at midnight". Ordinary sentences are full of those.
fn Reading.is_coincidence(self, start: Int, end: Int) -> Bool {
  inside = List.filled_by(end - start - 1, i => start + 1 + i)
  [gap] = inside.filter(at => @breaks.has(at)) else return false
  @spaces.has(gap) and not (@is_edge(start) and @ends_noun(end))
}

const noun_endings: List<List<Letter>> = [[], [Letter.of('s')], [Letter.of('e'), Letter.of('s')]]

// Whether a word ends here, or would but for its plural, as "hub" does in "Pay Hubs".
fn Reading.ends_noun(self, at: Int) -> Bool {
  noun_endings.any(ending => @has_at(at, ending) and @is_edge(at + ending.size))
}

// Whether a word or a number begins or ends here.
fn Reading.is_edge(self, at: Int) -> Bool {
  at == 0
    or at == @letters.size
    or @breaks.has(at)
    or @letters[at - 1].is_digit() != @letters[at].is_digit()
}
