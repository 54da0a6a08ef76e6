// A file that may not be just what was sent is marked, and is only saved after asking.
import io
import system { FakeDisk }
import ../samples { attachment, from_ann, invoice_row, letter, part, stored_invoice }
import ./reader { Reader, chosen_part, escape, home, saved_files }

with Fs, Disk, FileInfo, FileControl = FakeDisk.new()

test "a damaged attachment is saved only if the user agrees" {
  var reader = Reader.new()
  expect reader.press("bob\rs").contains("This attachment is damaged")
  expect not reader.press(each("n", escape)).contains("This attachment is damaged")
  expect not io.exists("out")
  expect reader.press("sy").contains("harbour.png.damaged")
  expect io.list_names("out") == ["harbour.png.damaged"]
}

test "what's left of a damaged attachment can be saved twice" {
  var reader = Reader.new(letter("Bill", [attachment("bill.pdf", "base64", "QUJD!")]))
  reader.folder = "attachments"
  expect reader.status_after("\rsysy") == "Saved what's left as bill (2).pdf.damaged in attachments"
  expect saved_files("attachments") == ["bill (2).pdf.damaged=ABC", "bill.pdf.damaged=ABC"]
}

test "a lone file that may have the next message in it is damaged" {
  notes = attachment("notes.txt", "7bit", "a\n>")
  var reader = Reader.new("{from_ann}Subject: Notes\n{notes}{stored_invoice()}")
  expect reader.rows_after("") == [invoice_row, "2019-03-14 Ann Lee Notes"]
  expect not reader.press("notes\r").contains("Problem")
  expect reader.press("s").contains("This attachment is damaged")
  expect not reader.press("n").contains("This attachment is damaged") and not io.exists("out")
}

// A stored message from Ann that has this file, either among its parts or as its whole body.
fn letter_with(file: Str) -> Text {
  each(letter("Bill", [part("text/plain", "Hi"), file]), "{from_ann}Subject: Bill\n{file}\n\n")
}

test "a file is damaged if anything follows the padding of its Base64" {
  encoded = each("QUJDRA==\n\nSent from home", "QUJDRA==\nRUY=")
  var reader = Reader.new(letter_with(attachment("bill.pdf", "base64", encoded)))
  expect chosen_part(reader.frame_after("\r")).contains("damaged")
  expect reader.status_after("a") == "1 not saved, in out"
  expect reader.press("s").contains("This attachment is damaged") and not io.exists("out")
}

test "blank lines and spaces may follow the padding" {
  var reader = Reader.new(letter_with(attachment("bill.pdf", "base64", "QUJDRA== \n\n  \n")))
  expect reader.status_after("\rs") == "Saved bill.pdf in out"
  expect saved_files() == ["bill.pdf=ABCD"]
}

// The last field of this file's header is wrapped, with `indent` before its second line.
fn wrapped_bill(indent: Str) -> Text {
  "Content-Type: application/pdf; name=bill.pdf\nContent-Transfer-Encoding: base64\n"
    + "Content-Description: the annual\n{indent}accounts\n\nQUJDRA=="
}

test "a file whose header stops at a stray line is damaged, and the others still save" {
  var reader = Reader.new(letter("Bill", [wrapped_bill(""), attachment("map.png", "7bit", "444")]))
  damaged = reader.press("\r").lines().filter(row => row.contains("damaged"))
  expect damaged.size == 1 and damaged[0].contains("bill.pdf")
  expect reader.status_after("a") == "1 saved, 1 not saved, in out"
  expect saved_files() == ["map.png=444"]
}

test "a file whose last field is wrapped with an indent is whole" {
  var reader = Reader.new(letter("Bill", [wrapped_bill(" "), attachment("map.png", "7bit", "444")]))
  expect reader.status_after("\ra") == "2 saved, in out"
  expect saved_files() == ["bill.pdf=ABCD", "map.png=444"]
}
