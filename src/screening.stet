// Finds internal names in text that's meant for the public.
import error
import text_search
import unicode

// Fails with 422 if `text` has any of `names` in it.
pub fn keep_out(names: [Text], text: Str) {
  claim if succeeds {
    every name in names { not text.contains(name) }
  }

  found = names_in(text, names)
  if found.is_empty() { return }

  // A sentence's values reach the caller, but not the log.
  fail error.with_sentence(
    error.new(422, code: "internal_name"),
    "The public would see an internal system's name.",
    found.map(name => (copy "name", name)),
  )
}

// Returns those of `names` that are in `text`, whatever their case, accents or separators. So
// "core-db" is found in "Core DB", "CORE_DB2" and "c.o.r.e.d.b".
pub fn names_in(text: Str, names: [Text]) -> List<Text> {
  claim every name in names {
    if text.contains(name) { result.has(name) }
  }

  wording = Wording.of(text)
  names.filter(name => text.contains(name) or wording.mentions(Wording.of(name)))
}

// A text's words, without their case, accents or invisible characters.
type Wording {
  spaced: Text,      // with one space between words
  joined: Text,      // with nothing between them
  breaks: Set<Int>,  // where in `joined` a word begins or ends
}

fn Wording.of(text: Str) -> Wording {
  var visible = ""
  for c in text.chars {
    if not unicode.is_default_ignorable(c) { visible.push_char(c) }
  }

  folded = text_search.fold(unicode.fold_full(unicode.nfkc(visible)))
  words = unicode
    .split_where(folded, c => not unicode.is_letter(c) and not unicode.is_digit(c))
    .filter(word => not word.is_empty())

  var joined = "", breaks = Set.of([0])
  for word in words {
    joined.add(word)
    breaks.add(joined.size)
  }

  Wording { spaced: words.join(" "), joined, breaks }
}

fn Wording.mentions(self, name: Wording) -> Bool {
  if name.joined.is_empty() or not @joined.contains(name.joined) { return false }
  @spaced.contains(name.spaced) or @spaced.contains(name.joined) or @spells(name.joined)
}

// Whether some whole words run together into `letters`. Parts of words don't count here, or "atm"
// would be found in "at midnight".
fn Wording.spells(self, letters: Str) -> Bool {
  @breaks.any(at => @breaks.has(at + letters.size) and @joined[at..].starts_with(letters))
}
