// Which messages a search lists.
import system { FakeDisk }
import zone
import ../samples { four_letters, from_ann, letters_on, many_letters }
import ./reader { Reader, escape }

with Fs, Disk, FileInfo, FileControl = FakeDisk.new()

fn listed(query: Str) -> Text {
  var reader = Reader.new(four_letters())
  letters_on(reader.press(query))
}

test "the list narrows with each key, and Esc brings it back" {
  var reader = Reader.new()
  expect reader.press("20").contains("4 of 4")
  expect reader.press("20").contains("2 of 4")
  screen = reader.press(" bob")
  expect screen.contains("1 of 4") and screen.contains("Bob Stone") and not screen.contains("June")
  expect reader.press("x").contains("No message matches.")
  expect reader.press("\x7f").contains("1 of 4")
  expect reader.press(escape).contains("4 of 4")
}

test "words with no prefix look in the sender, the subject and the date" {
  expect listed("") == "CBAD" and listed("boiler") == "D" and listed("re:") == "A"
}

test "from: looks in the sender's name and address, and subject: in the subject" {
  expect listed("from:maya") == "B" and listed("subject:boiler") == "D"
  expect listed(each("from:ANN@", `from:"nn le`)) == "A" and listed(`subject:"re: heat"`) == "A"
  expect listed(each("from:boiler", "subject:maya", "from:2019", `from:"lee ann"`)) == ""
}

test "since: and until: include all of their period, and a message with no date fits neither" {
  expect listed("since:2019-12") == "CB" and listed("until:2019") == "BA"
  expect listed("since:2019-03-14 until:2019-03-14") == "A"
  expect listed("-since:2020") == "BAD" and listed("-until:2020") == "D"
}

test "since: and until: go by the date in the list" {
  var reader = Reader.new(four_letters(), local: try zone.parse_posix("JST-9"))
  expect letters_on(reader.press("until:2019")) == "A"
}

test "a bad date lists nothing, even after a minus, and the screen gives the forms" {
  var reader = Reader.new(four_letters())
  screen = reader.press(each("since:2019-02-30", "-until:19", "since:x from:ann until:2020"))
  expect letters_on(screen) == "" and screen.contains("YYYY, YYYY-MM or YYYY-MM-DD")
  expect not screen.contains("No message matches.")
}

test "to: looks in the To, Cc and Bcc fields, one at a time" {
  expect listed("to:renee") == "B" and listed("to:maya") == "CAD"
  expect listed("to:maya -from:news") == "CA" and listed("-to:maya") == "B"
  expect listed("to:") == "CBAD" and listed(each(`to:"ex.org> renee"`, "to:ann", "to:cc")) == ""

  var reader = Reader.new("{from_ann}Bcc: Zoë\nReply-To: Yan\n\nHi\n\n")
  expect reader.press("to:zoe").contains("1 of 1") and reader.press("\x15to:yan").contains("0 of 1")
}

test "file: looks in the names of files, and alone it asks for any" {
  expect listed(each("file:", `file:""`, "file:.pdf")) == "CB" and listed("-file:") == "AD"
  expect listed(`file:"tax ret"`) == "B" and listed("file:quote") == "C"
  expect listed(each("file:boiler", "file:visit", `file:"txt tax"`)) == ""
}

test "text: looks in the text that's shown, and in forwards" {
  expect listed("text:boiler") == "CA" and listed(each("TEXT:CAFE", "text:tank")) == "A"
  expect listed("text:heat.example") == "C" and listed(each("text:voucher", "text:papers")) == ""
  expect listed("-text:boiler") == "BD" and listed("-text:") == "CBAD"
}

test "a phrase goes on over line breaks and quote marks, but not into another part" {
  expect listed(each(`text:"new boiler"`, `text:"old tank`, "text:boiler text:new")) == "A"
  expect listed(each(`text:"boiler new"`, `text:"below. your"`)) == ""
}

test "a minus lists the other messages, and every term has to match" {
  expect listed("-from:news") == "CBA" and listed("from:ex.org -from:news -subject:fwd") == "BA"
  expect listed("14 from:ann march") == "A" and listed("boiler from:ann") == ""
}

test "the list's screen shows every prefix in 80 columns" {
  var reader = Reader.new(many_letters())
  screen = reader.press(each("", "nothing", "text:zebra"))
  expect screen.contains("from: to: subject: text: file: since: until:")
    and screen.contains("-from:news")
}

test "text: is suggested when plain words find nothing" {
  var reader = Reader.new(four_letters())
  query = each("leak", "from:ann leak", "boiler", "text:voucher", "from:nobody")
  expect reader.press(query).contains("type text: before a word") == query.contains("leak")
  expect listed("leak") == ""
}
