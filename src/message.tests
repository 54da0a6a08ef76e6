import codec
import system { FakeDisk }
import ./fake_mail { FakeMail }
import ./samples { invoice, multipart, part, separator }
import ./source { Cuts }

with Fs, Disk, FileInfo, FileControl = FakeDisk.new()

fn opened(text: Str) -> Message { Message.new(Source { bytes: copy text.bytes }) }

test "the fields that a message has are decoded" {
  message =
    opened("To: =?utf-8?Q?Zo=C3=AB?= <z@x>,\n b@x\nX-Spam: no\nFrom: a@x\nSubject: Hi\n\nText")
  expect message.subject == "Hi" and message.problems == []
  expect message.fields
    == [Field { name: "From", value: "a@x" }, Field { name: "To", value: "Zoë <z@x>, b@x" }]
}

test "a blank line separates the text of two parts" {
  message = opened(multipart("mixed", [part("text/plain", "a"), part("text/html", "b")]))
  expect message.lines.map(shown => shown.text) == ["a", "", "b"]
}

test "a malformed message shows what it can, and says what's wrong" {
  message = opened(part("multipart/mixed; boundary=b", "--b\n\nHello"))
  expect message.lines == [Line { text: "Hello" }]
  expect message.problems.size == 1 and message.problems[0].contains("closing boundary")
}

test "a signature ends with its part" {
  message = opened(multipart("mixed", [part("text/plain", "-- \nAnn"), part("text/plain", "More")]))
  expect message.roles == [:signature, :signature, :own, :own]
}

test "one visible character is enough for the plain version" (before: Text, after: Text) {
  text = before + each("x", ".", "é", "中", "🙂") + after
  plain = "Content-Transfer-Encoding: base64\n"
    + part("text/plain; charset=utf-8; format={each("fixed", "flowed")}", codec.base64(text))
  with_html = opened(multipart("alternative", [plain, part("text/html", "formatted")]))
  expect not with_html.lines.is_empty() and with_html.lines == opened(plain).lines
}

test "a message whose end is in doubt says so, unless its parts close" {
  (text, problem_count) =
    each((part("text/plain", "Hi\n"), 1), (multipart("mixed", [part("text/plain", "Hi")]), 0))
  source = Source { bytes: copy text.bytes, doubt: Cuts { first: text.size, last: text.size } }

  expect Message.new(source).problems.size == problem_count
}

// A message that stops where it was cut off is the same as if the mailbox had ended there.
fn expect_to_stop(cut_off: Str, next: Str) {
  var mail = FakeMail(cut_off + next)
  (row, message) = (mail.entry(0).summary, mail.message(0))
  mail = FakeMail(cut_off)
  (own_row, own) = (mail.entry(0).summary, mail.message(0))
  expect row == own_row and message.subject == own.subject and message.fields == own.fields
  expect message.lines == own.lines and message.parts.size == own.parts.size
  expect message.problems.has("it may have been cut off")
}

test "wherever a header is cut off after its From field, the message has only what's its own" {
  header = "{separator}Received: by a relay\n{each("From", "FROM ")}: Ann <ann@ex.org>\nTo: `Al`,\n"
    + " <<di@ex.org>>\nContent-Type: multipart/mixed; boundary=mixed-edge\nwrapped\n>From me\n"
  ending = each("\n", "\r\n")
  whole = header.replace("\n", ending)
  cut = each((try whole.bytes.find_bytes(": Ann")) + 1..=(try whole.bytes.find_bytes("From me")))
  expect_to_stop(whole[..cut], samples.stored_invoice().replace("\n", ending))
}

type Lead = subject | mention | quotation | stray_line | long_field
type Leads = List<Lead> where it.size <= 12

test "a cut-off header stops, whatever comes before the next one's From field" (leads: Leads) {
  fields = leads.map(lead => match lead {
    :subject => "Subject: Bob's\n"
    :mention => "X-Was: {separator}To: Cy\n"
    :quotation => ">{separator}To: Cy\n"
    :stray_line => "wrapped\n"
    :long_field => "X-Long: {"x".repeat(9000)}\n"
  })

  next = "{separator}To: Di\n{fields.join("")}{invoice()}\n"
  expect_to_stop("{separator}From: Ann\n{each("To: M", "Subj", " ", ">")}", next)
}

test "a cut-off header stops past the limits on its mentions and its size" {
  many = "X-Was: {separator}".repeat(20)
  long = "X-Long: {"x".repeat(1000)}\n".repeat(1100)
  (own, lead) = each(("", many), ("", long), (long, ""))
  next = "{separator}Subject: Bob's\n{lead}{invoice()}\n"
  expect_to_stop("{separator}From: Ann\n{own}To: M", next)
}

test "a cut-off header stops even if its length leads to the end of the next message" {
  next = samples.stored_invoice()
  header = "{separator}From: Ann\nContent-Length: {next.size - 1}\n"
  expect_to_stop(header + each("", "To: M"), next)
}

test "a header is read on unless it has a From field on both sides of a separator" {
  mention = "X-Was: {each("", "`")}{separator}"
  header = each(
    "From: Ann\n{mention}",
    "{mention}From: Ann\n",
    "From: Ann\nFrom: Al\n{mention}Resent-From: Cy\nCc:\n From: Di\n",
  )
  mail = FakeMail("{separator}{header}Subject: Hi\n\nFrom: Ed\n>{separator}From: Flo\n\n")
  (row, message) = (mail.entry(0).summary, mail.message(0))
  expect row.sender == "Ann" and row.subject == "Hi" and message.subject == "Hi"
  expect message.lines.last()?.text == "From: Flo"
}
