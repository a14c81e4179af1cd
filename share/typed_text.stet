// Showing what someone typed, beside other text.

const open = "\u{2068}"
const close = "\u{2069}"

// Wraps text in a Unicode isolate, so that its right-to-left letters and overrides reorder nothing
// outside it. A <bdi> wouldn't do, since the text could end that early with an isolate of its own
// or a new paragraph.
pub fn isolated(text: Str) -> Text {
  if not text.chars.any(c => turns_text(c)) { return text }

  var wrapped = Text(open)
  for c in text.chars {
    match c {
      '\u{2066}'..='\u{2069}' => {}
      '\n' | '\r' | '\u{1c}'..='\u{1e}' | '\u{85}' | '\u{2029}' => wrapped.add("{close}{c}{open}")
      else => wrapped.push_char(c)
    }
  }

  wrapped + close
}

// The controls of direction, and the ranges that Unicode keeps for right-to-left scripts.
fn turns_text(c: Char) -> Bool {
  c is '\u{200f}' | '\u{202a}'..='\u{202e}' | '\u{2066}'..='\u{2069}'
    or c is '\u{590}'..='\u{8ff}' | '\u{fb1d}'..='\u{fdff}' | '\u{fe70}'..='\u{feff}'
    or c is '\u{10800}'..='\u{10fff}' | '\u{1e800}'..='\u{1efff}'
}
