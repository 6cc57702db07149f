// Tells when what's typed or pasted has nothing in it that can be seen.
import unicode

// `is_blank` won't do, since it takes a direction mark or a soft hyphen for text.
pub fn looks_empty(text: Str) -> Bool {
  for c in text.chars {
    if not is_invisible(c) { return false }
  }

  true
}

fn is_invisible(c: Char) -> Bool {
  is_control = c is '\u{0}'..='\u{1f}' | '\u{7f}'..='\u{9f}' | '\u{fff9}'..='\u{fffb}'
  is_blank_braille = c == '\u{2800}'
  c.is_space() or unicode.is_default_ignorable(c) or is_control or is_blank_braille
}
