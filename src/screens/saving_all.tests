// a saves each attachment that isn't in the folder yet, and says how that went.
import io
import system { FakeDisk }
import ../samples { attachment, forwarded_visit, from_ann, letter, lunch, multipart, part, trip }
import ./reader { Reader, chosen_part, saved_files, shift_tab }

with Fs, Disk, FileInfo, FileControl = FakeDisk.new()

const trip_files: List<Text> = ["beach.jpg=111", "notes.txt=222", "ticket.pdf=333"]

test "a saves every attachment, whatever is chosen or was sought, and the choice stays" {
  (keys, chosen) =
    each(("\r", "beach.jpg"), ("\r{shift_tab}", "text/html"), ("file:ticket\r", "ticket.pdf"))
  var reader = Reader.new(trip())
  expect reader.status_after("{keys}a") == "3 saved, in out" and saved_files() == trip_files
  expect chosen_part(reader.frame_after("")).contains(chosen)
}

test "a saves a forward whole, and in the forward just its attachments" {
  var reader = Reader.new(forwarded_visit())
  outer: List<Text> = ["Visit.eml={samples.visit_with_quote()}", "map.png=444"]
  expect reader.status_after("\ra") == "2 saved, in out" and saved_files() == outer
  expect reader.status_after("\t\ra") == "1 saved, in out"
  expect saved_files() == outer + ["quote.pdf=555"]
}

test "a leaves out only groups, and text that's neither named nor marked as attached" {
  marked = "Content-Disposition: attachment\n"
  var reader = Reader.new(letter("Odd", [
    part("text/calendar", "1"),
    part("image/png", "2"),
    part("text/plain; name=named.txt", "3"),
    marked + part("text/html", "4"),
    marked + multipart("related", [part("text/plain", "5"), part("image/gif", "6")]),
    attachment("empty", "7bit", ""),
  ]))
  expect reader.status_after("\ra") == "5 saved, in out"
  expect saved_files()
    == ["attachment.gif=6", "attachment.html=4", "attachment.png=2", "empty=", "named.txt=3"]
}

test "a saves 200 attachments" {
  photos = List.filled_by(200, at => attachment("{at + 1}.jpg", "7bit", "{at + 1}"))
  var reader = Reader.new(letter("Photos", photos))
  expect reader.status_after("\ra") == "200 saved, in out" and saved_files().size == 200
  for number in 1..=200 { expect io.read_text("out/{number}.jpg") == "{number}" }
}

test "with nothing to save, a says so and makes no folder" {
  invitation = "{from_ann}{part("text/calendar", "BEGIN\n")}\n"
  (mail, keys) = each((lunch(), "\r"), (invitation, "\r"), (trip(), "\r\t\r"))
  var reader = Reader.new(mail)
  expect reader.status_after("{keys}a") == "This message has no attachments."
  expect not io.exists("out")
}

test "a saves nothing in the list, or while a question is open" {
  var reader =
    Reader.new(letter("Some", [attachment("bad", "base64", "!"), attachment("one", "7bit", "1")]))
  expect reader.press("a").contains("Search: a") and reader.app.query == "a"
  expect reader.press("\rsa").contains("This attachment is damaged") and not io.exists("out")
}

test "a again saves nothing, even after the reader is started again" {
  var reader = Reader.new(trip())
  expect reader.status_after("\raa") == "3 already there, in out"
  reader = Reader.new(trip())
  expect reader.status_after("\ra") == "3 already there, in out" and saved_files() == trip_files
}

test "a skips what s saved, and s still makes another copy" {
  var reader = Reader.new(trip())
  expect reader.status_after("file:ticket\rs") == "Saved ticket.pdf in out"
  expect reader.status_after("a") == "2 saved, 1 already there, in out"
  expect reader.status_after("s") == "Saved ticket (2).pdf in out"
}

test "a goes on past what's damaged or doesn't fit, without asking, and chooses the first" {
  (damaged, large) =
    (attachment("bad", "base64", "QUJD!"), attachment("big", "7bit", "x".repeat(99)))
  (first, second, chosen) = each((damaged, large, "bad"), (large, damaged, "big"))
  texts = List.filled(20, part("text/plain", "Hi"))
  (one, two) = (attachment("one", "7bit", "1"), attachment("two", "7bit", "2"))
  var reader = Reader.new(letter("Some", [one] + texts + [first, second, two]))
  Fs.free_bytes = 10
  expect reader.status_after("\ra") == "2 saved, 2 not saved, in out"
  expect saved_files() == ["one=1", "two=2"]
  frame = reader.frame_after("")
  expect chosen_part(frame).contains(chosen) and not frame.text().contains("is damaged")
}

test "a makes no folder for a damaged attachment, and s then asks about it" {
  var reader = Reader.new()
  expect reader.status_after("bob\ra") == "1 not saved, in out" and not io.exists("out")
  expect reader.press("s").contains("This attachment is damaged")
}

test "a gives all three counts, and what's left of a damaged attachment isn't that attachment" {
  one = attachment("one", "7bit", "1")
  var reader = Reader.new(letter("Some", [attachment("bad", "base64", "QUJD!"), one, one]))
  _ = reader.press("\rsy")
  expect reader.status_after("a") == "1 saved, 1 already there, 1 not saved, in out"
  expect saved_files() == ["bad.damaged=ABC", "one=1"]
}

test "if the folder can't be made, a chooses the first attachment, and s gives the reason" {
  var reader = Reader.new(trip())
  reader.folder = "blocked/out"
  io.save("blocked", "mine")
  expect chosen_part(reader.frame_after("\r\t")).contains("notes.txt")
  expect reader.status_after("a") == "3 not saved, in blocked/out"
  expect chosen_part(reader.frame_after("")).contains("beach.jpg")
  expect reader.status_after("s").starts_with("Not saved: blocked")
}

test "the help offers a only if the open message has an attachment" {
  (mail, keys, is_offered) = each(
    (trip(), "\r", true),
    (trip(), "\r\t\t\t", true),
    (forwarded_visit(), "\r\t\r", true),
    (trip(), "", false),
    (trip(), "\r\t\r", false),
    (lunch(), "\r", false),
  )
  var reader = Reader.new(mail)
  expect reader.status_after(keys).contains("a save all") == is_offered
}
