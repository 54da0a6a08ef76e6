// A line of readable text, whatever format it was sent in.
import unicode

// `depth` is how many times the line has been quoted. `text` doesn't have the quote marks.
pub data Line { text: Text, depth: Size = 0 }

// Newsletters pad their text with characters that have no width, and those count as blank too.
pub fn is_blank(text: Str) -> Bool {
  for char in text.chars {
    if not (char.is_space() or unicode.is_default_ignorable(char)) { return false }
  }

  true
}

// Drops the blank lines at both ends.
pub fn trim(lines: [Line]) -> List<Line> {
  // Text is empty only if every line is blank, and no other line is dropped.
  claim result.is_empty() == lines.all(line => is_blank(line.text))
  claim every line in lines { is_blank(line.text) or result.has(line) }

  first = lines.find_where(line => not is_blank(line.text)) else return []
  last = lines.find_last_where(line => not is_blank(line.text)) else return []
  copy lines[first..last + 1]
}

expect is_blank(each("", " \t", "\u{a0}", "\u{200c}\u{feff}"))
expect not is_blank(" . ")
