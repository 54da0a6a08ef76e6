// Searches the text of 100,000 messages of 9 KB in the built program, PROGRAM, on a terminal.
import exec
import io
import net
import settings
import tasks
import extra/tui

const message_count = 100_000

// Only the newest and the oldest have a zebra in them.
fn write_mailbox() {
  filler = "The quick brown fox jumps over the lazy dog, and then does it all again.\n".repeat(122)
  io.save_with("large.mbox", durable: false, add => {
    for at in 0..message_count {
      animal = if at == 0 or at == message_count - 1 { "zebra" } else { "horse" }
      add("From a Thu Mar 14 10:00:00 2019\nSubject: Letter {at}.\n\n{filler}A {animal}.\n\n")
    }
  })
}

// Types the keys, and returns the first screen that has `text`. None on the way may have `banned`.
fn press(
  terminal: net.Conn,
  edit screen: tui.Pane,
  keys: Str,
  text: Str,
  banned: [Str] = [],
) -> Text {
  terminal.add(keys.bytes)
  loop {
    output = tasks.limit_waits(60s, () => terminal.next()) catch _ { none }
    _ = screen.push(output else panic("it didn't show {text}, but {screen.frame(0).text()}"))
    if screen.is_updating() { continue }
    shown = screen.frame(0).text()
    if banned.any(word => shown.contains(word)) { panic("it listed too much: {shown}") }
    if shown.contains(text) { return shown }
  }
}

fn require_on(shown: Str, text: Str) {
  if not shown.contains(text) { panic("it didn't show {text}, but {shown}") }
}

fn main() {
  program = settings.program("PROGRAM") else panic("PROGRAM isn't set")
  options = exec.Start {
    input: :terminal,
    output: :terminal,
    rows: 24,
    columns: 80,
    input_permit: exec.any_input(),
  }

  write_mailbox()
  :started(child) = exec.start("{program} large.mbox", options) else panic("it didn't start")
  terminal = Exec.stream(child, :input) else panic("it has no terminal")
  var screen = tui.Pane.new(80, 24, 0)
  _ = press(terminal, edit screen, "", "100,000 of 100,000")

  // The newest can be opened during the search, and is still chosen when that ends.
  require_on(press(terminal, edit screen, "text:zebra", " 1 of 100,000"), "Searching")
  require_on(press(terminal, edit screen, "\r", "A zebra."), "Searching")
  require_on(press(terminal, edit screen, "q", " 2 of 100,000"), "Letter 0.")
  require_on(press(terminal, edit screen, "\r", "A zebra."), "Letter 99999.")

  _ = press(terminal, edit screen, "q\x15text:yak", "text:yak")
  if press(terminal, edit screen, "\x1b", "100,000 of 100,000").contains("Searching") {
    panic("Esc didn't stop it")
  }

  _ = press(terminal, edit screen, "-text:zebra", "-text:zebra")
  _ = press(terminal, edit screen, "", "99,998 of 100,000", banned: ["Letter 99999.", "Letter 0."])
  terminal.add("\x11".bytes)

  // Read to the end, since it can't end while the terminal's buffer is full.
  while tasks.limit_waits(10s, () => terminal.next()) is not none {}
  if not exec.wait_for_end(child) is :exited(0) { panic("it didn't end cleanly") }
  io.remove("large.mbox")
}
