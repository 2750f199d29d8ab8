// What new public text has to be, so that people can read it.
import unicode

// Whether it has something to see, and no control character other than a tab or a line's end.
pub fn is_readable(text: Str) -> Bool {
  chars = text.char_list()
  chars.any(is_visible)
    and chars.all(c => c is '\t' | '\n' | '\r' or unicode.category(c) is not :control)
}

// Unicode doesn't list the blank Braille cell or the marks round an annotation as ignorable.
fn is_visible(c: Char) -> Bool {
  not (c.is_space() or unicode.is_default_ignorable(c) or c is '\u{2800}' | '\u{fff9}'..='\u{fffb}')
}
