import system { FakeDisk }
import ./fake_mail { file_of }

with Fs, Disk, FileInfo, FileControl = FakeDisk.new()

const next_message = "From ann@example.com Thu Mar 14 10:00:00 2019\nSubject: Next\n\nHello\n"

fn offsets(contents: [u8], block_size: BlockSize = 4096) -> List<Size> {
  find_all(file_of(contents), contents.size, block_size)
}

test "the separators that mail programs write are found" {
  line = each(
    "From ann@example.com Thu Mar 14 10:00:00 2019",
    "From 1628390@xxx Thu Mar 14 10:00:00 +0000 2019",
    "From - Thu Mar  4 10:00:00 2019",
    "From \"Ann Lee\"@example.com Thu Mar 14 10:00 2019 remote from hub",
    "From ann@example.com 14-Mar-2019 10:00:00 +0000",
    "From MAILER-DAEMON",
    "From ",
  )
  message = "{line}\nSubject: Hi\n\nText\n".replace("\n", each("\n", "\r\n"))
  expect offsets(message + message) == [0, message.size]
}

test "a dated separator is found even if no header follows it" {
  expect offsets("x\nFrom - Thu Mar 14 10:00:00 2019\n\x00\x01") == [2]
}

test "text that mentions From isn't a separator" {
  text = each(
    "From here on, it's easy.\nNote: really\n",
    "From 10:30 on 3 Mar 2020 we're closed.\n\n",
    "From Ann\n\n",
    "From : ann@example.com\nTo : bob@example.com\n",
    "> " + next_message.replace("\n", "\n> "),
    "    " + next_message.replace("\n", "\n    "),
  )
  expect offsets("Subject: Hi\n\n" + text) == []
}

test "a quoted separator above a header is found, and is known to be quoted" {
  marks = each(">", ">>", "> ", " ", ">>>>", "sample = '''", `sample = """`, "sample := `")
  before = "Subject: Hi\n\n{marks}"
  expect offsets(before + next_message) == [before.size] and is_quoted_after(before)
}

test "only a quoted separator that's alone on the line under a separator is passed over" {
  first = "From bob Wed Mar 13 09:00:00 2019{each("\n", "\r\n")}"
  expect offsets(first + each(">", ">>>", "> ", " ", "`") + next_message) == [0]
  before =
    each("{first}To: `", "{first}\n>", "{first}  ", "cut{first}>", ">{first}>", "From bob\n>")
  expect offsets(before + next_message).has(before.size)
}

test "a message that's cut off at any byte doesn't hide the next" {
  whole = "From bob Wed Mar 13 09:00:00 2019\nContent-Length: 90\n\n<p>Some text</p>\nQUJD\n"
  cut = each(0..whole.size)
  expect offsets(whole[..cut] + next_message).has(cut)
}

test "no bytes hide the message on the line after them" (damage: List<u8>) {
  expect offsets(concat([damage, "\n", next_message])).has(damage.size + 1)
}

test "the size of a block makes no difference" {
  doubled = "From bob Wed Mar 13 09:00:00 2019\n>" + next_message
  mail = doubled + ">" + next_message + "x".repeat(1500) + next_message
  expect offsets(mail, each(1, 2, 3, 7, 67, 68, 69, 1024))
    == [0, doubled.size + 1, mail.size - next_message.size]
}

test "mail that arrives after the file's size was taken is left out" {
  expect find_all(file_of(next_message.repeat(3)), next_message.size) == [0]
}

test "a message that's cut off inside HTML or a quoted value doesn't hide the next" {
  whole = "From bob Wed Mar 13 09:00:00 2019\nContent-Type: text/html; charset=\"utf-8\"\n\n"
    + "<p class='note'> It's  here:</p> <img src=\"a.png\" alt=\"\">\n"
  cut = each(0..whole.size)
  expect offsets(whole[..cut] + next_message).has(cut)
}

test "a separator is found whatever its sender and date" (sender: Text, day: u8, year: u8) {
  weekday = each("Mon", "Tue", "Wed", "Thu", "Fri", "Sat", "Sun")
  month = each("Jan", "Feb", "Mar", "Apr", "May", "Jun", "Jul", "Aug", "Sep", "Oct", "Nov", "Dec")
  address = sender.first_bytes(320).replace("\n", "")
  line = "From {address} {weekday} {month} {day % 31 + 1} 23:59:60 {1970 + Int(year)}\n"
  expect is_separator_at(line, 0) and is_separator_at("cut{line}To: bob\n", 3)
}

// No run of these is a usual date, since none is a day's number.
table Word  | text: Str {
  name      | "Bob"
  address   | "bob@x.org"
  weekday   | "Fri"
  month     | "Mar"
  clock     | "9:00"
  timestamp | "2019-03-15T10:00:00Z"
  prose     | "on,"
}

type Words = List<Word> where it.size <= 8

test "under any undated words, just a mail field makes a separator" (words: Words) {
  line = "From {words.map(word => word.text).join(" ")}"
  is_found_above = [
    "From:", "to: a", "CC: a", "dAtE: a", "Subject: a", "Received: a", "Sender: a", "Status: a",
    "Return-Path: a", "x-: a",
  ]
  is_found_if_short = ["Where: a", "Note: a-b", "Bcc: a", "Tom: a", "Dates: a", "http://x.org"]
  is_never_found = ["", "To", "To : a", " To: a", "-To: a", "Dear Mary-Ann: a", "1-2: a"]
  ending = each("\n", "\r\n")
  for next in is_found_above { expect offsets("{line}{ending}{next}{ending}") == [0] }
  for next in is_never_found { expect offsets("{line}{ending}{next}{ending}") == [] }
  for next in is_found_if_short {
    expect offsets("{line}{ending}{next}{ending}").has(0) == (words.size <= 1)
  }
}

test "wherever a separator needs a field, its name is a letter and then any visible ASCII" {
  byte = u8(each(0..256))
  dated = "From bob Wed Mar 13 09:00:00 2019\n"
  for before in ["cut{dated}", "\n>{dated}", "From root\n", "From Bob Stone\n"] {
    at = try before.bytes.find('F')

    // A colon just ends the name sooner.
    expect offsets(concat([before, "X-", [byte], "a: no\n"])).has(at) == (byte is '!'..='~')
    expect offsets(concat([before, [byte], "-a: no\n"])).has(at) == byte.is_letter()
  }

  expect (second_separator_marks(concat([dated, "> ", dated, "X", [byte], "a: no\n"])) is not none)
    == (byte is '!'..='~')
}
