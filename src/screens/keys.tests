// What holds whatever keys are pressed, and the help that names them.
import io
import system { FakeDisk }
import ../samples { attachment, forward, letter, many_letters, part }
import ./reader { Reader, ctrl_q, down, escape, page_down, sample, shift_tab }

with Fs, Disk, FileInfo, FileControl = FakeDisk.new()

test "no keys at any size of screen cause a panic or change the mailbox" (choices: List<u8>) {
  set_time_limit(120s)
  keys = ["\r", escape, "\t", shift_tab, down, page_down, "f", "s", "a", "y", "\x7f"]
  var reader = Reader.new(size: each((80, 24), (12, 4), (1, 1)))
  for choice in choices { _ = reader.press(keys[choice % keys.size]) }
  expect io.read("mail") == sample
}

test "Ctrl-Q quits at the question about a damaged attachment, and saves nothing" {
  var reader = Reader.new(letter("Bill", [attachment("bill.pdf", "base64", "QUJ*D!Q")]))
  expect reader.press("\rs").contains("This attachment is damaged")
  _ = reader.press(ctrl_q + each("", "y"))
  expect reader.session.has_quit() and not io.exists("out")
}

test "Ctrl-Q quits after any keys, and nothing more is saved" (choices: List<u8>) {
  set_time_limit(120s)
  keys = ["\r", escape, "\t", shift_tab, down, "f", "s", "a", "y", "n"]
  parts = [attachment("bad", "base64", "!"), forward(attachment("worse", "base64", "!"))]
  var reader = Reader.new(letter("Bills", parts))
  _ = reader.press(each("", "\r") + choices.map(choice => keys[choice % keys.size]).join(""))
  before = copy Fs.files
  expect not reader.session.has_quit()
  _ = reader.press("{ctrl_q}y")
  expect reader.session.has_quit() and Fs.files == before
}

test "all of the help fits in 80 columns beside a search's progress" {
  text = part("text/plain", each("zebra", "zebra\n> quoted"))
  var reader = Reader.new(many_letters() + letter("Newest", [text, forward("Subject: Hi\n\nHi")]))
  _ = reader.press("text:zebra")
  _ = reader.wait()
  status = reader.status_after("\r")
  expect status.contains("tab part  enter open  s save  a save all  esc back ")
  expect status.starts_with("↑↓") and status.ends_with(" Searching 41%")
}
