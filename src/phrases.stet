// Finds what follows a prefix, whatever its case, accents and spacing.
import text_search
import unicode
import ./line { Line }

pub data Position { line: Size, offset: Size }

// `end` is just after its last character.
pub data Match { start: Position, end: Position }

// Some lines as one. From each origin to the next, it's a copy of the bytes at that position.
type Flat { text: Text = "", origins: List<Origin> = [] }
type Origin { at: Size, position: Position }

// Returns text in the form in which it's compared.
pub fn normalize(text: Str) -> Text {
  Text(text_search.fold(flatten([Line { text }], skips_marks: false).text).trim())
}

// Here and below, `phrase` has been normalized.
pub fn is_in(text: Str, phrase: Str) -> Bool { normalize(text).contains(phrase) }

pub fn is_in_lines(lines: [Line], phrase: Str) -> Bool {
  readings(lines).any(flat => text_search.fold(flat.text).contains(phrase))
}

// Returns the matches in order, with their lines numbered from `first_line`.
pub fn find_all(lines: [Line], phrase: Str, first_line: Size = 0) -> List<Match> {
  var found = List<Match>()
  for flat in readings(lines) {
    for span in text_search.find_all(flat.text, phrase) {
      (start, last) = (flat.position_of(span.start), flat.position_of(span.end - 1))
      found.push(Match {
        start: Position { line: first_line + start.line, offset: start.offset },
        end: Position { line: first_line + last.line, offset: last.offset + 1 },
      })
    }
  }

  found.sort_by(one => (one.start.line, one.start.offset))
  found.dedup()
  found
}

// Most quote marks are gone from a Line. Those that still begin one, as in HTML, are on the screen,
// so a phrase may have them or skip them.
fn readings(lines: [Line]) -> List<Flat> {
  var all: List<Flat> = [flatten(lines, skips_marks: false)]
  if lines.any(shown => unicode.trim(shown.text).starts_with(">")) {
    all.push(flatten(lines, skips_marks: true))
  }

  all
}

// Leaves one space between words, and drops the characters that can't be seen.
fn flatten(lines: [Line], skips_marks: Bool) -> Flat {
  var flat = Flat {}
  for number, shown in lines {
    // Most lines can be taken whole, which is several times faster.
    trimmed = shown.text.trim()
    if not skips_marks and is_flat(trimmed) {
      offset = shown.text.size - shown.text.trim_start().size
      flat.continue_from(Position { line: number, offset }, has_gap: true)
      flat.text.add(trimmed)
      continue
    }

    var has_gap = true, may_be_mark = skips_marks
    for (offset, char) in unicode.char_indices(shown.text) {
      if char.is_space() or (may_be_mark and char == '>') {
        has_gap = true
      } else if not unicode.is_default_ignorable(char) {
        flat.continue_from(Position { line: number, offset }, has_gap)
        flat.text.push_char(char)
        (has_gap, may_be_mark) = (false, false)
      }
    }
  }

  flat
}

// Says where the text that's added next comes from.
fn Flat.continue_from(edit self, position: Position, has_gap: Bool) {
  if has_gap and not @text.is_empty() { @text.push(' ') }
  if @origins.last()?.position_of(@text.size) != position {
    @origins.push(Origin { at: @text.size, position })
  }
}

fn Flat.position_of(self, at: Size) -> Position {
  @origins[@origins.partition_point(origin => origin.at <= at) - 1].position_of(at)
}

fn Origin.position_of(self, at: Size) -> Position {
  Position { line: @position.line, offset: @position.offset + at - @at }
}

const printable = ascii_set_where(byte => byte is ' '..='~')

fn is_flat(text: Str) -> Bool {
  not text.is_empty() and text.bytes.skip(0, printable) == text.size and not text.contains("  ")
}

expect normalize(" New\u{a0}\t BOI\u{200b}LÉR \u{200c} x\n") == "new boiler x"
