// s saves the chosen part.
import io
import system { FakeDisk }
import ../samples { from_ann, multipart, part }
import ./reader { Reader, shift_tab }

with Fs, Disk, FileInfo, FileControl = FakeDisk.new()

test "s saves the selected attachment, even inside a forwarded message" {
  var reader = Reader.new()
  expect reader.press("\r\rs").contains("Saved menu.csv in out")
  expect io.read("out/menu.csv") == "dish,price\r\nsoup,6\r\ntart,7\r\n"
}

test "a message that's only an invitation is shown, and can be saved" {
  invitation = "BEGIN:VCALENDAR\nEND:VCALENDAR\n"
  var reader = Reader.new("{from_ann}{part("text/calendar", invitation)}\n")
  expect reader.press("\r").contains(invitation)
  expect reader.press("s").contains("Saved attachment.ics")
  expect reader.press("s").contains("Saved attachment (2).ics")
  expect io.read("out/attachment.ics") == invitation
    and io.read("out/attachment (2).ics") == invitation
}

test "a lone body can be saved, even if it's forwarded, unless it's the message's own words" {
  (content_type, name) = each(
    ("TEXT/Calendar; method=REQUEST", "attachment.ics"),
    ("text/vcard", "attachment.bin"),
    ("text/csv", "attachment.bin"),
    ("message/delivery-status", "attachment.bin"),
    ("image/png", "attachment.png"),
    ("text/plain", ""),
    ("text/html", ""),
    ("multipart/mixed", ""),
  )
  lone = part(content_type, "Hi\n")
  (message, keys) = each((lone, "\rs"), (multipart("digest", ["\n{lone}"]), "\r\rs"))
  var reader = Reader.new("{from_ann}{message}\n")
  expect reader.press(keys).contains("This message has no attachments.") == name.is_empty()
  if not name.is_empty() { expect io.read("out/{name}") == "Hi\n" }
}

test "it says why nothing was saved" {
  var reader = Reader.new()
  expect reader.press("ann\rs").contains("This message has no attachments.")
  expect reader.press("q\x15\r\ts").contains("This only holds other parts.")
  Fs.free_bytes = 0
  expect reader.press("{shift_tab}s").contains("Not saved")
}
