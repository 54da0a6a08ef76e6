// An open message, its parts and the forwards in it.
import system { FakeDisk }
import extra/term_ui as ui
import ../samples { attachment, forward, from_ann, letter, multipart, part }
import ./reader { Reader, escape, page_down, shift_tab }

with Fs, Disk, FileInfo, FileControl = FakeDisk.new()

test "a long message scrolls" {
  var reader = Reader.new("From a\nSubject: Long\n\n{"filler\n".repeat(30)}The end\n")
  expect not reader.press("\r").contains("The end")
  expect reader.press(page_down).contains("The end")
}

test "a message can't send its own commands to the terminal" {
  var reader = Reader.new("From a\nSubject: =?utf-8?Q?=1B[2J?=\n\n\x1b]0;title\x07\n")
  expect not reader.press("").has(0x1b) and reader.press("\r").contains("?]0;title?")
}

test "a message's parts are listed, with its first attachment selected" {
  var reader = Reader.new()
  frame = reader.frame_after("\r")
  expect frame.text().contains("The café has confirmed.") and not frame.text().contains("formatted")
  expect frame.text().contains("\n    text/html")
  expect ui.highlighted_text(frame).contains("Your table for six (forwarded message)")
}

test "an invitation that's a version of the text isn't selected ahead of an attachment" {
  versions = multipart("alternative", [part("text/plain", "Come"), part("text/calendar", "BEGIN")])
  message = multipart("mixed", [versions, attachment("map.png", "7bit", "PNG")])
  var reader = Reader.new("{from_ann}{message}\n")
  expect reader.press("\rs").contains("Saved map.png")
}

test "the formatted version can be opened from the parts" {
  var reader = Reader.new()
  expect reader.press("\r" + each(shift_tab, "\t\t\t\t") + "\r")
    .contains("This is the formatted version.")
}

test "a part with no text says so" {
  var reader = Reader.new()
  screen = reader.press("bob\r\r")
  expect screen.contains("damaged") and screen.contains("This part has no text to show.")
}

test "Enter descends into a forwarded message and its parts, and Esc comes back up" {
  var reader = Reader.new()
  outer = reader.press("\r")
  inner = reader.press("\r")
  expect inner.contains("Fwd: Café booking › Your table for six")
    and inner.contains("Saturday at eight")
  expect reader.press("\r").contains("soup,6")
  expect reader.press(escape) == inner
  expect reader.press(escape) == outer
  expect reader.press(escape).contains("4 of 4")
}

test "a forwarded message opens at its top, and the outer one is where it was left" {
  text = List.filled_by(100, number => "line {number}\n").join("")
  forwarded = part("message/rfc822", "Subject: Inner\n\n" + "inner\n".repeat(each(1, 100)))
  var reader = Reader.new("From a\n" + multipart("mixed", [part("text/plain", text), forwarded]))
  scrolled = reader.press("\r{page_down}{page_down}")
  expect scrolled.contains("line 40")
  expect reader.press("\r").contains("Subject: Inner")
  expect reader.press(escape) == scrolled
}

test "the title shortens each long subject, and then its own start" {
  inner = "b".repeat(30)
  var reader =
    Reader.new("{from_ann}Subject: {"a".repeat(70)}\n{forward("Subject: {inner}\n\nHi")}\n\n")
  expect reader.press("\r").lines()[0].trim_end() == " {"a".repeat(59)}…"
  expect reader.press("\r").lines()[0] == "…{"a".repeat(45)}… › {inner}"
}

test "a quotation has at most eight bars" {
  var reader = Reader.new("{from_ann}\n{">".repeat(9)} Deep\n\n")
  expect reader.lines_after("\r").has("{"│ ".repeat(8)}Deep")
}

test "the list of parts takes at most seven rows, and scrolls to the one that's chosen" {
  files = List.filled_by(10, at => attachment("{at + 1}.pdf", "7bit", "x"))
  var reader = Reader.new(letter("Files", [part("text/plain", "Hi")] + files))
  opened = reader.lines_after("\r")
  expect opened.size == 24 and opened[15].starts_with("──")
  expect opened[16].starts_with("multipart/mixed")

  shown = reader.lines_after(shift_tab.repeat(3))[16..23].map(row => Text(row.cut(' ').0))
  expect shown == List.filled_by(7, at => "{at + 4}.pdf")
}
