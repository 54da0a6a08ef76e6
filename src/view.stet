// What the screen shows, and what each key does.
import ./app { App }
import ./list_view

// This runs again after every key, so the state is changed only inside a handler.
pub fn show(edit app: App) { list_view.show(edit app) }
