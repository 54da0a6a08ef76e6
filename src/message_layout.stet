// Lays an open message out as a list of items that scrolls, and finds a match in that list.
import extra/tui { Style }
import ./blocks { Block, Paragraph }
import ./folding { Row }
import ./highlights { Place }
import ./looks { no_subject, warning_style }
import ./reading { Reading }

// The header scrolls with the text, so it's the first item, and each row is another.
pub type Item = header | row(Size)

pub fn item_at(position: Size) -> Item {
  if position == 0 { :header } else { :row(position - 1) }
}

pub fn Item.position(self) -> Size {
  match self {
    :header => 0
    :row(row) => row + 1
  }
}

pub fn item_count(reading: Reading) -> Size { Item.row(reading.rows.value.size).position() }

pub fn blocks_of(reading: Reading, item: Item) -> List<Block> {
  match item {
    :header => header_blocks(reading)
    :row(row) => [row_block(reading, reading.rows.value[row])]
  }
}

// These begin with one for each of the message's `header_values`.
fn header_blocks(reading: Reading) -> List<Block> {
  message = reading.message.value
  var all = List<Block>()
  for at, field in message.fields {
    matches = reading.highlights.in_header(at)
    all.push(:paragraph(Paragraph { margin: :field_name(field.name), text: field.value, matches }))
  }

  all.push(:paragraph(Paragraph {
    margin: :field_name("Subject"),
    text: message.subject,
    style: Style { bold: true },
    matches: reading.highlights.in_header(message.fields.size),
    placeholder: no_subject,
  }))

  for problem in message.problems { all.push(problem_block(problem)) }
  all.push(:rule)
  if message.lines.is_empty() { all.push(:no_text) }
  all
}

pub fn problem_block(problem: Str) -> Block {
  :paragraph(Paragraph { margin: :field_name("Problem"), text: problem, style: warning_style })
}

fn row_block(reading: Reading, row: Row) -> Block {
  message = reading.message.value
  if not row.is_fold {
    shown = message.lines[row.start]
    return Block.line(shown.text, shown.depth, reading.highlights.in_line(row.start))
  }

  if message.roles[row.start] is :signature { return :fold("signature") }
  :fold((row.end - row.start).with_noun("quoted line", "quoted lines"))
}

// Returns an item's position and how far to scroll down from there, so that at most `margin` rows
// are above the match. Scrolling back up instead could lose a match that's near the end.
pub fn way_to(reading: Reading, target: Place, columns: Int, margin: Size) -> (Size, Size) {
  var (position, above) = locate(reading, target, columns)
  while position > 0 and above < margin {
    position -= 1
    above += height_of(blocks_of(reading, item_at(position)), columns)
  }

  (position, max(above - margin, 0))
}

// Returns the position of the item that a match begins in, and how many of its rows are above that.
fn locate(reading: Reading, target: Place, columns: Int) -> (Size, Int) {
  (item, block_number, offset) = match target {
    :in_header(found) => (Item.header, found.start.line, found.start.offset)
    :in_text(found) => (Item.row(reading.row_of(found.start.line)), 0, found.start.offset)
  }

  all = blocks_of(reading, item)
  above = height_of(all[..block_number], columns) + all[block_number].rows_above(offset, columns)
  (item.position(), above)
}

fn height_of(all: [Block], columns: Int) -> Int { all.sum(block => block.height(columns)) }
