// A message that's open, and how the user is looking at it.
import ./folding { Row }
import ./message { Message }

pub type Reading {
  pub readonly message: Frozen<Message>,
  pub readonly is_folded: Bool,
  pub readonly rows: Frozen<List<Row>>,
}
  claim @rows.value == folding.rows_of(@message.roles, @is_folded)

// A message that would be nothing but folds opens unfolded.
pub fn Reading.new(take message: Message) -> Reading {
  is_folded = message.roles.has(:own)
  rows = folding.rows_of(message.roles, is_folded)
  Reading { message: Frozen.of(message), is_folded, rows: Frozen.of(rows) }
}

// Folds or unfolds everything. Returns the row that now has the line that was in `row`.
pub fn Reading.toggle_folds(edit self, row: Size) -> Size {
  claim @is_folded != old @is_folded

  kept_line = @rows.value.get(row)?.start else 0
  @is_folded = not @is_folded
  @rows = Frozen.of(folding.rows_of(@message.roles, @is_folded))
  @rows.value.partition_point(new_row => new_row.end <= kept_line)
}
