// The list of messages.
import io
import extra/term_ui as ui
import extra/tui { Style }
import ./app { App }
import ./looks { no_subject, warning_style }
import ./summary { Summary }

const columns = [
  ui.TableColumn { title: "Date", width: :fixed(10) },
  ui.TableColumn { title: "From", width: :weighted(1) },
  ui.TableColumn { title: "Subject", width: :weighted(2) },
]

const prefix_help = `from: to: subject: text: file: since: until:   text:"a phrase"   -from:news`
pub const help = "↑↓ choose  enter open  esc clear  ctrl+q quit"

pub fn show(edit app: App, file: io.File) {
  if search_box(edit app, file) { app.open_selected(file) }
  ui.separator()
  if app.match_count() > 0 { message_table(edit app) }
  match app.results.progress {
    :searching => progress(app)
    :stopped(reason) => ui.text("The search is incomplete, because {reason}.", style: warning_style)
    :complete => if app.match_count() == 0 { nothing_found(app) }
  }

  if app.match_count() == 0 { ui.spacer() }
  ui.label(prefix_help, style: ui.theme().muted)

  if ui.is_pressed(:escape) { app.search("", file) }
}

// Returns true when Enter is pressed.
fn search_box(edit app: App, file: io.File) -> Bool {
  var is_submitted = false
  ui.row(gap: 1, () => {
    ui.label("Search:", style: Style { bold: true })
    var typed = copy app.query
    is_submitted =
      ui.text_input("search", edit typed, placeholder: "a name, a date or subject words")
    if typed != app.query { app.search(typed, file) }

    count = "{app.match_count().with_commas()} of {app.index.entries.size.with_commas()}"
    ui.label(count, style: ui.theme().muted)
  })

  is_submitted
}

pub fn progress(app: App) {
  ui.label("Searching {app.results.percent_read()}%", style: warning_style)
}

fn nothing_found(app: App) {
  if app.parsed.has_bad_date {
    ui.text("After since: or until:, type a date that exists, as YYYY, YYYY-MM or YYYY-MM-DD.")
  } else if app.index.entries.is_empty() {
    ui.label("This mailbox is empty.")
  } else {
    ui.label("No message matches.")
    if not app.parsed.words.is_empty() {
      ui.text("To look inside the messages, type text: before a word.")
    }
  }
}

// The search box keeps the focus, so that typing and the arrows both always work.
fn message_table(edit app: App) {
  count = app.match_count()
  app.selected = ui.table_list(
    "messages",
    columns,
    count,
    app.selected,
    takes_focus: false,
    (row, column) => { cell(app.entry_at(row).summary, column) },
  )
}

fn cell(summary: Summary, column: Size) {
  match column {
    0 => label_or(summary.date.map(date => "{date}") else "", "(no date)", Style { color: :green })
    1 => label_or(summary.sender, "(no sender)", Style { color: :cyan })
    else => label_or(summary.subject, no_subject, Style {})
  }
}

fn label_or(text: Str, placeholder: Str, style: Style) {
  if text.is_empty() {
    ui.label(placeholder, style: ui.theme().muted)
  } else {
    ui.label(text, style: style)
  }
}
