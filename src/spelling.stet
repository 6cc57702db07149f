// Tells when two addresses, or two people's names, are the same.
import unicode

// Texts have the same key if they differ only in case, in spacing or in marks that can't be seen.
pub fn key(text: Str) -> Text {
  var visible = ""
  for c in text.chars {
    if not unicode.is_default_ignorable(c) { visible.push_char(c) }
  }

  // Turkish pairs I with ı and İ with i, so all four count as one letter.
  folded = unicode.name_key(visible).replace("ı", "i").replace("i\u{307}", "i")
  unicode.words(folded).join(" ")
}
