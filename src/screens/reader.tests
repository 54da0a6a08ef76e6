// The tests in this folder type into the whole interface, with no terminal, and read the screen.
// This file has what they share.
import io
import zone { Zone }
import extra/term_ui as ui
import extra/tui { Frame }
import ../app { App }
import ../fake_mail { FakeMail }
import ../view

pub const sample: [u8] = embed "../../sample.mbox"
pub const down = "\x1b[B"
pub const escape = "\x1b"
pub const shift_tab = "\x1b[Z"
pub const home = "\x1b[H"
pub const page_down = "\x1b[6~"
pub const ctrl_q = "\x11"

pub data Reader { file: io.File, app: App, session: ui.Session, folder: Path }

pub fn Reader.new(
  mail: [u8] = sample,
  size: (Int, Int) = (80, 24),
  local: Zone = Zone.new_utc(),
) -> Reader {
  FakeMail { file, index } = FakeMail(mail, local)
  Reader { file, app: App.new(index), session: ui.Session.new(size), folder: "out" }
}

pub fn Reader.frame_after(edit self, keys: Str) -> Frame {
  @session.send_keys(keys, uses_alt: false)
  @session.render((edit provider) => with ui.View = edit provider {
    view.show(edit @app, @file, @folder)
  })
}

// Returns the text on the screen after these keys.
pub fn Reader.press(edit self, keys: Str) -> Text { @frame_after(keys).text() }

// Lets a search take its next step, and returns the text on the screen.
pub fn Reader.wait(edit self) -> Text {
  @session.advance(1ms)
  @press("")
}

// Returns all of the screen's rows after these keys, each with one space between its words.
pub fn Reader.lines_after(edit self, keys: Str) -> List<Text> {
  @press(keys).lines().map(row => row.words().list().join(" "))
}

// Returns the list's dated rows after these keys.
pub fn Reader.rows_after(edit self, keys: Str) -> List<Text> {
  @lines_after(keys).filter(row => row.starts_with("20"))
}

// Returns what the screen's last line says after these keys.
pub fn Reader.status_after(edit self, keys: Str) -> Text {
  Text((@press(keys).lines().last() else "").trim())
}

// Returns the row that's chosen among the parts.
pub fn chosen_part(frame: Frame) -> Text { Text(ui.highlighted_text(frame).lines().last() else "") }

// Returns each piece of the screen that's highlighted as a match.
pub fn matches_on(frame: Frame) -> List<Text> {
  frame.runs()
    .flat_map(row => row.filter(run => run.style.reverse and run.style.color is :yellow))
    .map(run => run.text)
}

// Returns NAME=CONTENTS for each file in the folder, by name.
pub fn saved_files(folder: Path = "out") -> List<Text> {
  io.list_names(folder).map(name => "{name}={io.read_text("{folder}/{name}")}")
}
