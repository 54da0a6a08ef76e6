// What the screen shows, and what each key does.
import io
import extra/term_ui as ui
import extra/tui { Style }
import ./app { App }
import ./list_view
import ./message_view

// This runs again after every key, so the state is changed only inside a handler.
pub fn show(edit app: App, file: io.File, save_folder: Path) {
  ui.intercept_keys(event => {
    // A notice stays until the next key, which then does what it usually does.
    app.dismiss_notice()

    // An ordinary shortcut wouldn't work while a dialog is open.
    is_quit = event is :key(:char('q'), :ctrl)
    if is_quit { ui.quit() }
    is_quit
  })

  // A search goes on between keys, even while a message is open.
  if app.results.progress is :searching and ui.every("search", 1ms) { app.search_further(file) }

  if app.trail.last().map(reading => message_view.help(reading)) is some(help) {
    message_view.show(edit app, save_folder)
    ui.row(gap: 1, () => {
      ui.column(width: :fill, () => status_line(app, help))
      if app.results.progress is :searching { list_view.progress(app) }
    })
  } else {
    list_view.show(edit app, file)
    status_line(app, list_view.help)
  }
}

fn status_line(app: App, help: Str) {
  if app.notice.is_empty() { return ui.label(help, style: ui.theme().muted) }
  ui.text(app.notice, style: Style { bold: true })
}
