// Finds what follows a prefix, whatever its case, accents and spacing.
import text_search
import unicode
import ./line { Line }

// Returns text in the form in which it's compared.
pub fn normalize(text: Str) -> Text {
  Text(text_search.fold(flatten([Line { text }], skips_marks: false)).trim())
}

// Here and below, `phrase` has been normalized.
pub fn is_in(text: Str, phrase: Str) -> Bool { normalize(text).contains(phrase) }

pub fn is_in_lines(lines: [Line], phrase: Str) -> Bool {
  readings(lines).any(flat => text_search.fold(flat).contains(phrase))
}

// Most quote marks are gone from a Line. Those that still begin one, as in HTML, are on the screen,
// so a phrase may have them or skip them.
fn readings(lines: [Line]) -> List<Text> {
  var all: List<Text> = [flatten(lines, skips_marks: false)]
  if lines.any(shown => unicode.trim(shown.text).starts_with(">")) {
    all.push(flatten(lines, skips_marks: true))
  }

  all
}

// Leaves one space between words, and drops the characters that can't be seen.
fn flatten(lines: [Line], skips_marks: Bool) -> Text {
  var flat = ""
  for shown in lines {
    // Most lines can be taken whole, which is several times faster.
    trimmed = shown.text.trim()
    if not skips_marks and is_flat(trimmed) {
      if not flat.is_empty() { flat.push(' ') }
      flat.add(trimmed)
      continue
    }

    var has_gap = true, may_be_mark = skips_marks
    for char in shown.text.chars {
      if char.is_space() or (may_be_mark and char == '>') {
        has_gap = true
      } else if not unicode.is_default_ignorable(char) {
        if has_gap and not flat.is_empty() { flat.push(' ') }
        (has_gap, may_be_mark) = (false, false)
        flat.push_char(char)
      }
    }
  }

  flat
}

const printable = ascii_set_where(byte => byte is ' '..='~')

fn is_flat(text: Str) -> Bool {
  not text.is_empty() and text.bytes.skip(0, printable) == text.size and not text.contains("  ")
}

expect normalize(" New\u{a0}\t BOI\u{200b}LÉR \u{200c} x\n") == "new boiler x"
