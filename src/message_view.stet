// An open message.
import extra/term_ui as ui
import extra/tui { Style }
import ./app { App }
import ./line { Line }
import ./message { Message }

const quote_style = Style { color: :magenta }
const warning_style = Style { color: :yellow }

// A deeper quotation gets no more bars, so that there's still room for its text.
const max_quote_bars = 8

pub const help = "↑↓ scroll  esc back"

pub fn show(edit app: App, open: Message) {
  ui.label(" {subject_of(open)}", style: Style { reverse: true, bold: true })

  // The first item is the header, which scrolls with the text.
  ui.scroll_list("text", open.lines.size + 1, item => {
    if item == 0 { header(open) } else { text_line(open.lines[item - 1]) }
  })

  if ui.is_pressed(:escape) or ui.is_pressed(:char('q')) { app.close() }
}

fn subject_of(open: Message) -> Str {
  if open.subject.is_empty() { "(no subject)" } else { open.subject }
}

fn header(open: Message) {
  for field in open.fields { header_row(field.name, field.value, Style {}) }
  header_row("Subject", subject_of(open), Style { bold: true })
  for problem in open.problems { header_row("Problem", problem, warning_style) }
  ui.separator()
  if open.lines.is_empty() {
    ui.label("There's no text to show.", style: ui.theme().muted)
  }
}

fn header_row(name: Str, value: Str, style: Style) {
  ui.row(gap: 1, () => {
    ui.label("{name}:", style: Style { color: :cyan }, align: :right, width: :fixed(9))
    ui.text(value, style: style, width: :fill)
  })
}

fn text_line(shown: Line) {
  if shown.depth == 0 { return ui.text(shown.text) }
  ui.row(() => {
    ui.label("│ ".repeat(min(shown.depth, max_quote_bars)), style: quote_style)
    ui.text(shown.text, style: quote_style, width: :fill)
  })
}
