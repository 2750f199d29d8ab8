// The names that people give to systems and payment types.
import unicode

// A name that can be part of a path.
pub type Slug = Text
  where is_slug(it),
    "must be 1 to 64 lower-case letters, digits and hyphens, and not begin with a hyphen"

pub type Name = Text where is_name(it), "must have a letter or a digit, and at most 100 bytes"

fn is_slug(text: Str) -> Bool {
  1 <= text.size <= 64 and text[0] != '-' and text.bytes.all(c => c is 'a'..='z' | '0'..='9' | '-')
}

fn is_name(text: Str) -> Bool {
  text.size <= 100 and text.char_list().any(c => unicode.is_letter(c) or unicode.is_digit(c))
}
