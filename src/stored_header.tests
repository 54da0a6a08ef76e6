import system { FakeDisk }
import time
import ./fake_mail { FakeMail, subjects }
import ./samples { invoice, mailbox_of, separator, zoneless_separator }

with Fs, Disk, FileInfo, FileControl = FakeDisk.new()

test "a subject is found at the end of a long header" {
  expect subjects(zoneless_separator + "Received: by a relay\n".repeat(2000) + "Subject: late\n\n")
    == ["late"]
}

test "a row is read past any number of quoted separators in its header" {
  quoting = "X-Was:\n {zoneless_separator}".repeat(20)
  expect subjects("{zoneless_separator}{quoting}Subject: late\n\n").last() == "late"
}

test "a row has the subject that its message opens with" {
  koi8_text = samples.multipart("mixed", [samples.part("text/plain; charset=koi8-r", "Hi")])
  (message, subject) = each(
    (concat(["Subject: ", [0xc4, 0xc1], "\n", koi8_text]), "да"),
    (concat([">{zoneless_separator}Subject: Hi\n\nText\n"]), "Hi"),
    (
      concat(["Subject: Voicemail {zoneless_separator}To: bob\n\nText\n"]),
      "Voicemail {zoneless_separator.trim()}",
    ),
  )
  expect subjects(concat([zoneless_separator, message, "\n"])).has(subject)
}

type Field = sender | subject | date | koi8_subject | jis_sender | envelope | mention | filler
type Header = List<Field> where it.size <= 8

fn field_bytes(field: Field) -> List<u8> {
  match field {
    :sender => concat(["From: Ann <ann@example.com>\n"])
    :subject => concat(["Subject: Café\n"])
    :date => concat(["Date: 1 Jan 2020 10:00 +0000\n"])
    :koi8_subject => concat(["Subject: ", [0xc4, 0xc1], "\n"])
    :jis_sender => concat(["From: \x1b$BF|K\\\x1b(B <ann@example.com>\n"])
    :envelope => concat([zoneless_separator])
    :mention => concat(["X-Mailbox-Line: {zoneless_separator}"])
    :filler => concat(["X-Long: {"x".repeat(9000)}\n"])
  }
}

test "whatever its header, a message's row agrees with the opened message" (header: Header) {
  text = samples.part("text/plain; charset={each("koi8-r", "iso-2022-jp")}", "Hi\n")
  body = each(text, samples.multipart("mixed", [text]))
  stored = mailbox_of(header.flat_map(field => field_bytes(field)) + body.bytes)
  mail = FakeMail(stored)
  source = mail.source(0)
  (opened, _) = mime.parse(source.bytes, mime.Limits {})
  expect mail.entry(0).summary
    == Summary.new(opened.headers, delivery_time(split_separator(stored).0), Zone.new_utc())
}

test "a message with no Date goes by a separator that has a zone's name" {
  mail = FakeMail("From ann Thu Mar 14 10:00:00 PST 2019\nSubject: Hi\n\n")
  expect mail.entry(0).summary.sent_at == time.parse("2019-03-14T18:00:00Z")
}

test "a separator's date is read in each form that mail programs write" {
  sender = each("ann@example.com", "-", `"Ann Lee"@example.com`, "")
  clock = each("10:00:00", "10:00")
  ending = each("2019", "+0000 2019", "GMT 2019", "XYZT 2019", "2019 +0000", "2019 remote from hub")
  line = "From {sender} Thu Mar {each(" 4", "04")} {clock} {ending}{each("\n", "\r\n")}"
  expect delivery_time(line) == time.parse("2019-03-04T10:00:00Z")
}

// A message that stops where it was cut off is the same as if the mailbox had ended there.
fn expect_to_stop(cut_off: Str, next: Str) {
  var mail = FakeMail(cut_off + next)
  (row, message) = (mail.entry(0).summary, mail.message(0))
  mail = FakeMail(cut_off)
  (own_row, own) = (mail.entry(0).summary, mail.message(0))
  expect row == own_row and message.subject == own.subject and message.fields == own.fields
  expect message.lines == own.lines and message.parts.size == own.parts.size
  expect message.problems.has("it may have been cut off")
}

test "wherever a header is cut off after its From field, the message has only what's its own" {
  header = "{separator}Received: by a relay\n{each("From", "FROM ")}: Ann <ann@ex.org>\nTo: `Al`,\n"
    + " <<di@ex.org>>\nContent-Type: multipart/mixed; boundary=mixed-edge\nwrapped\n>From me\n"
  ending = each("\n", "\r\n")
  whole = header.replace("\n", ending)
  cut = each((try whole.bytes.find_bytes(": Ann")) + 1..=(try whole.bytes.find_bytes("From me")))
  expect_to_stop(whole[..cut], samples.stored_invoice().replace("\n", ending))
}

type Lead = subject | mention | quotation | stray_line | long_field
type Leads = List<Lead> where it.size <= 12

test "a cut-off header stops, whatever comes before the next one's From field" (leads: Leads) {
  fields = leads.map(lead => match lead {
    :subject => "Subject: Bob's\n"
    :mention => "X-Was: {separator}To: Cy\n"
    :quotation => ">{separator}To: Cy\n"
    :stray_line => "wrapped\n"
    :long_field => "X-Long: {"x".repeat(9000)}\n"
  })

  next = "{separator}To: Di\n{fields.join("")}{invoice()}\n"
  expect_to_stop("{separator}From: Ann\n{each("To: M", "Subj", " ", ">")}", next)
}

test "a cut-off header stops past the limits on its mentions and its size" {
  many = "X-Was: {separator}".repeat(20)
  long = "X-Long: {"x".repeat(1000)}\n".repeat(1100)
  (own, lead) = each(("", many), ("", long), (long, ""))
  next = "{separator}Subject: Bob's\n{lead}{invoice()}\n"
  expect_to_stop("{separator}From: Ann\n{own}To: M", next)
}

test "a cut-off header stops even if its length leads to the end of the next message" {
  next = samples.stored_invoice()
  header = "{separator}From: Ann\nContent-Length: {next.size - 1}\n"
  expect_to_stop(header + each("", "To: M"), next)
}

test "a header is read on unless it has a From field on both sides of a separator" {
  mention = "X-Was: {each("", "`")}{separator}"
  header = each(
    "From: Ann\n{mention}",
    "{mention}From: Ann\n",
    "From: Ann\nFrom: Al\n{mention}Resent-From: Cy\nCc:\n From: Di\n",
  )
  mail = FakeMail("{separator}{header}Subject: Hi\n\nFrom: Ed\n>{separator}From: Flo\n\n")
  (row, message) = (mail.entry(0).summary, mail.message(0))
  expect row.sender == "Ann" and row.subject == "Hi" and message.subject == "Hi"
  expect message.lines.last()?.text == "From: Flo"
}
