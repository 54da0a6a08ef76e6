// Finds what follows a prefix, whatever its case, accents and spacing.
import text_search
import unicode

// Returns text in the form in which it's compared.
pub fn normalize(text: Str) -> Text { Text(text_search.fold(flatten(text)).trim()) }

// `phrase` has been normalized.
pub fn is_in(text: Str, phrase: Str) -> Bool { normalize(text).contains(phrase) }

// Leaves one space between words, and drops the characters that can't be seen.
fn flatten(text: Str) -> Text {
  var flat = "", has_gap = false
  for char in text.chars {
    if char.is_space() {
      has_gap = true
    } else if not unicode.is_default_ignorable(char) {
      if has_gap and not flat.is_empty() { flat.push(' ') }
      has_gap = false
      flat.push_char(char)
    }
  }

  flat
}

expect normalize(" New\u{a0}\t BOI\u{200b}LÉR \u{200c} x\n") == "new boiler x"
