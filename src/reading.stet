// A message that's open, and how the user is looking at it.
import ./folding { Row }
import ./highlights { Highlights, Place }
import ./inside_search { InsideTerm }
import ./line
import ./message { Message }
import ./part { Part }

pub type Reading {
  pub readonly message: Frozen<Message>,
  pub readonly can_fold: Bool,
  pub readonly can_save_all: Bool,
  pub readonly is_folded: Bool,
  pub readonly rows: Frozen<List<Row>>,
  pub readonly highlights: Frozen<Highlights> = Frozen.of(Highlights {}),
  pub selected_part: Size,
  pub scroll_target: Place? = none,  // a match, until the screen has scrolled to it
  pub top_item: Size = 0,            // how far it was scrolled when one of its parts was opened
}
  claim @rows.value == folding.rows_of(@message.roles, @is_folded)

  // While anything is hidden, the help offers to unfold it.
  claim @can_fold == any role in @message.roles { role is not :own }
  claim if @rows.value.any(row => row.is_fold) { @is_folded and @can_fold }

// A message that would be nothing but folds opens unfolded.
pub fn Reading.new(take message: Message) -> Reading {
  claim result.is_folded == any at, role in result.message.roles {
    role is :own and not line.is_blank(result.message.lines[at].text)
  }

  can_fold = message.roles.any(role => role is not :own)
  can_save_all = message.parts.any(inner => inner.is_savable_attachment())
  is_folded = has_own_words(message)
  rows = folding.rows_of(message.roles, is_folded)
  selected_part = message.parts.find_where(inner => inner.is_attachment) else 0
  Reading {
    message: Frozen.of(message),
    can_fold,
    can_save_all,
    is_folded,
    rows: Frozen.of(rows),
    selected_part,
  }
}

// Opens a message that's `depth` forwards deep at what the terms sought.
pub fn Reading.seeking(take message: Message, depth: Size, terms: [InsideTerm]) -> Reading {
  var reading = Reading.new(message)
  sought = inside_search.sought(terms, :text, depth).map(term => term.phrase)
  header = inside_search.searched_header(reading.message.value, depth)
  reading.highlights = Frozen.of(Highlights.new(reading.message.value, header, sought))
  if sought.first() is some(phrase) {
    reading.scroll_target = highlights.first_match(reading.message.value, header, phrase)
  }

  if reading.scroll_target is some(:in_text(found))
      and reading.is_folded
      and reading.message.roles[found.start.line..found.end.line + 1].any(
        role => role is not :own
      ) {
    _ = reading.toggle_folds(0)
  }

  if inside_search.part_to_choose(reading.message.value, depth, terms) is some(at) {
    reading.selected_part = at
  }

  reading
}

fn has_own_words(message: Message) -> Bool {
  claim result
    == any at, role in message.roles { role is :own and not line.is_blank(message.lines[at].text) }

  for at, role in message.roles {
    if role is :own and not line.is_blank(message.lines[at].text) { return true }
  }

  false
}

// Returns the selected part, if the parts are listed.
pub fn Reading.part(self) -> read Part? {
  if not @message.has_other_parts() { return none }
  @message.parts.get(@selected_part)
}

// Moves the selection by `step`, and around from one end of the list to the other.
pub fn Reading.step_part(edit self, step: Int) {
  count = @message.parts.size
  if count > 0 { @selected_part = (@selected_part + step).floor_mod(count) }
}

// Folds or unfolds everything. Returns the row that now has the line that was in `row`.
pub fn Reading.toggle_folds(edit self, row: Size) -> Size {
  claim @is_folded != old @is_folded

  // Unfolding brings back every line, each in a row of its own.
  claim if old @is_folded {
    @rows.value.size == @message.lines.size
      and every at, shown in @rows.value { shown.start == at and not shown.is_fold }
  }

  kept_line = @rows.value.get(row)?.start else 0
  @is_folded = not @is_folded
  @rows = Frozen.of(folding.rows_of(@message.roles, @is_folded))
  @row_of(kept_line)
}

pub fn Reading.row_of(self, line_number: Size) -> Size {
  @rows.value.partition_point(row => row.end <= line_number)
}
