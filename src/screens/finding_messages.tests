// Each message is listed and opens as its own, whatever is before and after it.
import io
import system { FakeDisk }
import ../samples {
  attachment, from_ann, invoice_row, letter, multipart, part, separator, stored_invoice, trip,
}
import ./reader { Reader, saved_files }

with Fs, Disk, FileInfo, FileControl = FakeDisk.new()

test "a message under a separator that has no usual date is listed, found and saved" {
  line =
    each("From bob@x.org 2019-03-15T10:00:00Z", "From bob@x.org Fri Mar 15 2019", "From Bob Stone")
  (before, count) = each((trip(), "2 of 2"), ("", "1 of 1"))
  var reader = Reader.new("{before}{line}\n{samples.invoice()}\n")
  expect reader.press("").contains(count) and reader.rows_after("file:bill") == [invoice_row]
  expect reader.press("\rs").contains("Saved bill.pdf") and saved_files() == ["bill.pdf=1234"]
}

test "a message is listed and opens whole, whatever marks its first field's name has" {
  before = each("See you at{separator}", "See you at noon.\n\nFrom root\n")
  field = each("X_Spam: no", "X.Spam: no", "X+Spam: no")
  var reader = Reader.new("{from_ann}Subject: Lunch\n\n{before}{field}\n{samples.invoice()}\n")
  expect reader.rows_after("") == [invoice_row, "2019-03-14 Ann Lee Lunch"]
  screen = reader.press("\r")
  expect screen.contains("Bob's words") and not screen.contains("Problem")
  expect reader.press("s").contains("Saved bill.pdf") and saved_files() == ["bill.pdf=1234"]
}

test "a message after one that was cut off at a quote mark is listed, opens and saves" {
  marks = each(">", "> ", ">>", " ", "`", "'''", `"""`)
  in_parts = part("multipart/mixed; boundary=ann", "--ann\n\nHi\n--ann\n")
  var reader = Reader.new(
    "{from_ann}Subject: Re: Lunch\n{each("", in_parts)}\nYes.\n\n{marks}{stored_invoice()}"
  )
  expect reader.rows_after("") == [invoice_row, "2019-03-14 Ann Lee Re: Lunch"]
  expect reader.rows_after("invoice") == [invoice_row]
  screen = reader.press("\r")
  expect screen.contains("Bob's words") and not screen.contains("Problem")
  expect reader.press("s").contains("Saved bill.pdf") and io.read("out/bill.pdf") == "1234"
}

test "a line of a letter that begins with From doesn't split it" {
  lines = each("From 9:00 to 17:00\nWhere: the hall", "From here on, it's easy.\nNote: really")
  parts = [part("text/plain", "Hours:\n\n{lines}"), attachment("a.pdf", "7bit", "1")]
  var reader = Reader.new(letter("Hours", parts))
  expect reader.press("").contains("1 of 1")
  screen = reader.press("\r")
  expect screen.contains("Hours:\n\n{lines}\n") and not screen.contains("Problem")
  expect reader.status_after("a") == "1 saved, in out"
}

test "a patch that quotes a separator gets an extra row, and still saves exactly" {
  patch = "From 1a2b Mon Sep 17 00:00:00 2001\nFrom: Dev <d@ex.org>\nSubject: Fix\n\ndiff"
  parts = [part("text/plain", "Here it is."), attachment("fix.patch", "7bit", ">{patch}")]
  var reader = Reader.new("{from_ann}Subject: Patch\n{multipart("mixed", parts)}\n")
  expect reader.rows_after("") == ["2019-03-14 Ann Lee Patch", "2001-09-17 Dev Fix"]
  expect not reader.press("\r").contains("Problem")
  expect reader.press("s").contains("Saved fix.patch") and io.read("out/fix.patch") == patch
}

test "a quoted separator directly under a separator line begins no second message" {
  var reader = Reader.new(
    "{separator}{each(">", "> ", ">>", " ", "`")}From ann@ex.org Thu Mar 14 10:00:00 2019\n"
      + "From: Ann Lee <ann@ex.org>\nSubject: Lunch\n\nYes.\n\n"
  )
  expect reader.rows_after("") == ["2019-03-14 Ann Lee Lunch"]
  screen = reader.press("\r")
  expect screen.contains("Yes.") and not screen.contains("Problem")
}

test "a message that's cut off in its header gets nothing of the next one's" {
  var reader = Reader.new("{separator}From: Ann Lee <ann@ex.org>\nTo: M{stored_invoice()}")
  expect reader.rows_after("") == [invoice_row, "2019-03-14 Ann Lee (no subject)"]
  expect reader.rows_after("ann invoice") == []
  screen = reader.press("\x15ann\r")
  expect screen.contains("Ann Lee") and screen.contains("it may have been cut off")
  expect not screen.contains("Bob's words") and not screen.contains("bill.pdf")
}

test "a subject that mentions a separator is whole, if the header has one From field" {
  subject = "Voicemail From 555 Thu Mar 14 10:00:00 2019"
  var reader = Reader.new("{from_ann}Subject: {subject}\nTo: Bob\n\nHi\n\n", (120, 24))
  expect reader.rows_after("ann") == ["2019-03-14 Ann Lee {subject}"]
}

test "a row is read on past eight separators in its header, and an open message past more" {
  (mentions, subject) = each((8, "Late"), (9, "(no subject)"))
  header = "From: Ann\n{"X-Was: {separator}".repeat(mentions)}Subject: Late\n"
  var reader = Reader.new("{separator}{header}\nHi\n\n")
  expect reader.rows_after("").size == mentions + 1
  expect reader.rows_after("ann") == ["2019-03-14 Ann {subject}"]
  expect reader.press("\r").contains("Subject: Late")
}
