// These tests run the real main on a fake terminal. Time is simulated, so waiting takes no time.
import sockets { FakeSignals }
import system { FakeDisk, FakeEnv, FakeLog, FakeStdin, FakeStdout }
import unix { FakeTerminal }

const sample: [u8] = embed "../sample.mbox"
const ctrl_q = "\x11"

fn disk_with_mail() -> FakeDisk {
  var disk = FakeDisk.new()
  disk.files["mail"] = copy sample
  disk
}

with Env = FakeEnv { vars: Map(), arguments: ["mail"] },
  Fs, Disk, FileInfo, FileControl = disk_with_mail(),
  Log = FakeLog.new(),
  Signals = FakeSignals.new(),
  Stdin = FakeStdin { input: [], stays_open: true },
  Stdout, Console = FakeStdout.new(),
  Terminal = FakeTerminal.new()

test "Ctrl-Q quits, and the terminal is put back" {
  // If the key were lost, the program would rightly keep running.
  run_as_written()
  Stdin.after(1s, ctrl_q)
  expect main() == 0 and Terminal.mode is :normal
  expect Stdout.out.contains("Ann Lee")
}

test "Ctrl-C isn't a success" {
  run_as_written()
  Stdin.after(1s, "\x03")
  expect main() == 130
}

test "the terminal is put back after SIGTERM" {
  run_as_written()  // If the signal were lost, the program would rightly keep running.
  Signals.after(1s, :term)
  _ = main()
  expect Terminal.mode is :normal and Signals.exit_signal == :term
}

test "it says so if there's no terminal" {
  Terminal.attached = false
  expect main() == 1 and Log.lines.any(line => line.contains("can't use the terminal"))
}

test "it says so if the mailbox is missing" {
  run_as_written()
  _ = Fs.files.swap_remove("mail")
  expect main() == 1 and Log.lines.any(line => line.contains("no such file"))
}

test "it says so if the file isn't a mailbox" {
  run_as_written()
  Fs.files["mail"] = copy "shopping list".bytes
  expect main() == 1 and Log.lines.any(line => line.contains("isn't an mbox file"))
}

test "--save-to chooses where attachments go" {
  run_as_written()
  Env.arguments = ["mail", "--save-to", "kept/mail"]
  Stdin.after(1s, "\r\rs")
  Stdin.after(2s, ctrl_q)
  expect main() == 0 and io.list_names("kept/mail") == ["menu.csv"]
}

test "it says so if the mailbox is a folder" {
  run_as_written()
  io.make_folders("export")
  Env.arguments = ["export"]
  expect main() == 1 and Log.lines.any(line => line.contains("folder"))
}
