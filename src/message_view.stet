// An open message.
import extra/term_ui as ui
import extra/tui { Style }
import ./app { App }
import ./folding { Row }
import ./line { Line }
import ./message { Message }
import ./reading { Reading }

const quote_style = Style { color: :magenta }
const fold_style = Style { color: :magenta, italic: true }
const warning_style = Style { color: :yellow }

// A deeper quotation gets no more bars, so that there's still room for its text.
const max_quote_bars = 8

pub fn help(reading: Reading) -> Text {
  "↑↓ scroll  f {if reading.is_folded { "unfold" } else { "fold" }}  esc back"
}

// `reading` is a copy of the one that's open in `app`, so handlers change that one.
pub fn show(edit app: App, reading: Reading) {
  ui.label(" {subject_of(reading.message)}", style: Style { reverse: true, bold: true })

  // The first item is the header, which scrolls with the text.
  rows = reading.rows.value
  ui.scroll_list("text", rows.size + 1, item => {
    if item == 0 { header(reading.message) } else { text_row(reading.message, rows[item - 1]) }
  })

  if ui.is_pressed(:char('f')) and edit app.open is some(open) { toggle_folds(edit open) }
  if ui.is_pressed(:escape) or ui.is_pressed(:char('q')) { app.close() }
}

// The line at the top of the screen stays there.
fn toggle_folds(edit reading: Reading) {
  (top, _) = ui.visible_items("text")
  row = reading.toggle_folds(max(top - 1, 0))
  if top > 0 { ui.scroll_to("text", row + 1) }
}

fn subject_of(open: Message) -> Str {
  if open.subject.is_empty() { "(no subject)" } else { open.subject }
}

fn header(open: Message) {
  for field in open.fields { header_row(field.name, field.value, Style {}) }
  header_row("Subject", subject_of(open), Style { bold: true })
  for problem in open.problems { header_row("Problem", problem, warning_style) }
  ui.separator()
  if open.lines.is_empty() {
    ui.label("There's no text to show.", style: ui.theme().muted)
  }
}

fn header_row(name: Str, value: Str, style: Style) {
  ui.row(gap: 1, () => {
    ui.label("{name}:", style: Style { color: :cyan }, align: :right, width: :fixed(9))
    ui.text(value, style: style, width: :fill)
  })
}

fn text_row(open: Message, row: Row) {
  if not row.is_fold { return text_line(open.lines[row.start]) }
  count = row.end - row.start
  what = if open.roles[row.start] is :signature {
    "signature"
  } else {
    count.with_noun("quoted line", "quoted lines")
  }

  ui.label("▸ {what}", style: fold_style)
}

fn text_line(shown: Line) {
  if shown.depth == 0 { return ui.text(shown.text) }
  ui.row(() => {
    ui.label("│ ".repeat(min(shown.depth, max_quote_bars)), style: quote_style)
    ui.text(shown.text, style: quote_style, width: :fill)
  })
}
