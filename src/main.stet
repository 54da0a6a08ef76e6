// mailreader MAILBOX [--save-to FOLDER]
//
// Browses an mbox file on the terminal until the user quits.
import cli
import io
import printf
import screen_io { ScreenIo }
import system
import terminal
import zone
import extra/term_ui as ui
import ./app { App }
import ./mailbox { Index }
import ./saving
import ./view

// No file is ever changed or removed. The only writes make a folder, or a file whose name was free.
claim never uses files except [files.read, io.make_folders, io.save_new]

// So these two functions' claims cover every file that's written.
claim never uses io.save_new except [saving.save, saving.salvage]

// Browses the mail in an mbox file.
data Options {
  mailbox: cli.File,
  save_to: cli.File?,  // save attachments in this folder, and not in ./attachments
}

Options is cli.Cli { mailbox as "MAILBOX", save_to as "--save-to FOLDER" }

// How long the program has to finish after a signal such as SIGTERM.
const time_to_stop = 5s

// A mailbox of this size takes long enough to index that the user should be told.
const large_mailbox_bytes = 200 << 20

type Failure { message: LogLine }

fn read_index(file: io.File) -> Index {
  local = zone.local(system.time_zone()) catch e { fail Failure { message: "{e}" } }
  kind = file.stat().kind
  if kind is :folder { fail file.error(:is_folder) }
  if kind is not :file { fail file.error(:not_file) }

  size = file.size()
  if size >= large_mailbox_bytes {
    io.print_error("Indexing {printf.format_size(size, :decimal)} of mail…")
  }

  Index.new(file, local) catch mailbox.NotAMailbox {} {
    fail Failure { message: "{file.name} isn't an mbox file: no \"From \" line begins a message" }
  }
}

fn browse(path: Path, save_folder: Path) -> ui.Ending {
  file = io.open(path)
  var app = App.new(read_index(file))

  // The mouse is left to the terminal, so that text can be selected and links can be clicked.
  options = ui.Options { uses_mouse: false, uses_alt: false }
  (ending, received) = terminal.full_screen(time_to_stop, screen => with ScreenIo = screen.io() {
    ui.run(edit app, options, (edit draft, edit provider) => with ui.View = edit provider {
      view.show(edit draft, file, save_folder)
    })
  }) catch e {
    fail Failure { message: "can't use the terminal: {e}" }
  }

  // If a signal stopped the program, it exits by that signal once main has returned.
  if received is some(signal) { Signals.exit_with_signal(signal) }
  ending
}

fn main() -> u8 {
  options = cli.read<Options>("mailreader") catch e { return cli.report(e) }
  save_folder: Path = if options.save_to is some(folder) { folder.path() } else { "attachments" }
  ending = browse(options.mailbox.path(), save_folder) catch e {
    return match e {
      Failure(failure) => io.report(1, "mailreader: {failure.message}")
      io.Error(problem) => io.report(1, "mailreader: {problem}")
    }
  }

  match ending {
    :quit => 0
    :interrupted => 130  // as a shell reports Ctrl-C
  }
}
