// Comparing the names that people type.
import unicode

// Names have the same key if they differ only in case, in how an accent was typed, in invisible
// characters, or in blanks that a page draws as the same gap.
pub fn key_of(name: Str) -> Text {
  var shown = ""
  for c in name.chars {
    if c is '\t' | '\n' | '\r' | '\u{2800}' {  // The last is a Braille cell with no dots.
      shown.push(' ')
    } else if not is_invisible(c) {
      shown.push_char(c)
    }
  }

  unicode.name_key(unicode.words(shown).join(" "))
}

// The range has the marks for annotations and objects, which a browser doesn't draw either.
fn is_invisible(c: Char) -> Bool {
  unicode.is_default_ignorable(c) or unicode.category(c) is :control or c is '\u{fff9}'..='\u{fffc}'
}
