// The list of messages, and opening one from it.
import io
import system { FakeDisk }
import extra/term_ui as ui
import ./reader { Reader, down, escape }

with Fs, Disk, FileInfo, FileControl = FakeDisk.new()

test "the list has each message's date, sender and subject, the newest first" {
  var reader = Reader.new()
  expect reader.rows_after("") == [
    "2021-07-20 Renée Dubois Fwd: Café booking",
    "2020-11-02 Bob Stone Photo (this message was cut off)",
    "2020-06-06 Allotment Society June newsletter",
    "2019-03-14 Ann Lee Re: Lunch on Friday?",
  ]
}

test "a message with no header still has a row" {
  var reader = Reader.new("From - Thu Mar 14 10:00:00 2019\n")
  expect reader.press("").contains("(no subject)")
}

test "a row says so if it has no date, no sender and no subject" {
  var reader = Reader.new("From root\nX-Spam: no\n\nHi\n\n")
  expect reader.press("").contains("1 of 1")
  expect reader.lines_after("").has("(no date) (no sender) (no subject)")
}

test "an empty mailbox says so" {
  var reader = Reader.new("")
  expect reader.press(down).contains("This mailbox is empty.")
}

test "the arrows move the selection" {
  var reader = Reader.new()
  expect ui.highlighted_text(reader.frame_after(down)).contains("Bob Stone")
}

test "Enter opens the selected message, and Esc goes back to the same search" {
  var reader = Reader.new()
  screen = reader.press("2020{down}\r")
  expect screen.contains("From: Allotment Society <news@garden.example>")
  expect screen.contains("• Sow beans & beetroot")

  frame = reader.frame_after(escape)
  expect frame.text().contains("2 of 4") and ui.highlighted_text(frame).contains("June newsletter")
}

test "Enter does nothing if no message matches" {
  var reader = Reader.new()
  expect reader.press("zzz\r").contains("No message matches.")
}

test "if the mailbox has changed, it says so until the next key" {
  var reader = Reader.new()
  io.open_to_write("mail").add("more\n")
  expect reader.press("\r").contains("Can't open the message")
  expect not reader.press(down).contains("Can't open the message")
}
