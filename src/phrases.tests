type Piece = a | b | capital_a | accented_a | space | no_break_space | invisible | line_break

type Pieces = List<Piece> where it.size <= 24

fn written(pieces: [Piece]) -> Text {
  pieces
    .map(piece => Text(match piece {
      :a => "a"
      :b => "b"
      :capital_a => "A"
      :accented_a => "á"
      :space => " "
      :no_break_space => "\u{a0}"
      :invisible => "\u{200b}"
      :line_break => "\n"
    }))
    .join("")
}

// What `normalize` should give for text that's made of pieces.
fn plainly(text: Str) -> Text {
  letters = text.replace("A", "a").replace("á", "a").replace("\u{200b}", "")
  letters.replace("\u{a0}", " ").words().list().join(" ")
}

fn text_of(lines: [Line], found: Match) -> Text {
  var texts = lines[found.start.line..found.end.line + 1].map(shown => shown.text)
  texts[texts.size - 1].truncate(found.end.offset)
  Text(texts.join("\n")[found.start.offset..])
}

test "each match is found, and is just the phrase" (pieces: Pieces) {
  text = written(pieces)
  lines = text.split('\n').map(raw => Line { text: raw })
  phrase = each("a", "ab", "a b", "b a a")
  found = find_all(lines, phrase)
  expect normalize(text) == plainly(text)
  expect is_in_lines(lines, phrase) == plainly(text).contains(phrase)
  expect found.size == plainly(text).count(phrase)
  for one in found {
    matched = text_of(lines, one)
    expect plainly(matched) == phrase and unicode.trim(matched) == matched
  }
}

test "whatever lists a message can be highlighted in it" (before: Text, typed: Text, after: Text) {
  phrase = normalize(typed)
  lines = [Line { text: before }, Line { text: before + typed + after }]
  if not phrase.is_empty() {
    expect is_in_lines(lines, phrase) and find_all(lines, phrase).size > 0
  }
}

test "a match is found once, whether or not it skips a mark" {
  lines = [Line { text: "> old" }, Line { text: "> tank, old tank" }]
  expect find_all(lines, "old tank").map(one => text_of(lines, one)) == ["old\n> tank", "old tank"]
}
