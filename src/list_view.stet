// The list of messages.
import extra/term_ui as ui
import extra/tui { Style }
import ./app { App }
import ./summary { Summary }

const columns = [
  ui.TableColumn { title: "Date", width: :fixed(10) },
  ui.TableColumn { title: "From", width: :weighted(1) },
  ui.TableColumn { title: "Subject", width: :weighted(2) },
]

pub fn show(edit app: App) {
  entries = app.index.entries
  app.selected = ui.table_list("messages", columns, entries.size, app.selected, (row, column) => {
    cell(entries[row].summary, column)
  })

  if ui.is_pressed(:char('q'), mods: :ctrl, help: "quit") { ui.quit() }
  ui.key_help()
}

fn cell(summary: Summary, column: Size) {
  match column {
    0 => label_or(summary.date.map(date => "{date}") else "", "(no date)", Style { color: :green })
    1 => label_or(summary.sender, "(no sender)", Style { color: :cyan })
    else => label_or(summary.subject, "(no subject)", Style {})
  }
}

fn label_or(text: Str, placeholder: Str, style: Style) {
  if text.is_empty() {
    ui.label(placeholder, style: ui.theme().muted)
  } else {
    ui.label(text, style: style)
  }
}
