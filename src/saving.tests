import codec
import sim
import system { FakeDisk }
import ./fake_mail { FakeMail }
import ./message { Message }
import ./samples { Piece, attachment, forward, joined, mailbox_of, multipart, separator }
import ./separators

with Fs, Disk, FileInfo, FileControl = FakeDisk.new()

// Returns the last part of the message at `start`, by the whole way from the file.
fn last_part_in(mail: [u8], start: Size = 0) -> Part {
  parts = FakeMail(mail).message(start).parts
  parts[parts.size - 1]
}

fn innermost_part_in(mail: [u8]) -> Part {
  var found = last_part_in(mail)
  while found.kind is :forwarded {
    parts = Message.new(found.forwarded_source()).parts
    found = parts[parts.size - 1]
  }

  found
}

fn stored(sent: Text, line_ending: Str = "\n") -> List<u8> {
  mailbox_of(multipart("mixed", [samples.part("text/plain", "Hi"), sent]))
    .replace("\n", line_ending)
}

fn saved_bytes(sent: Text, line_ending: Str = "\n") -> List<u8> {
  name = save("out", last_part_in(stored(sent, line_ending)))
  io.read("out/{name}")
}

fn wrapped(encoded: Str, width: Int, line_break: Str) -> Text {
  encoded.bytes.chunks(width).map(chunk => chunk.utf8_lossy()).join(line_break)
}

type Encoding = none_at_all | base64 | quoted_printable | uuencode

// Letters and marks are left as they are, so that some lines begin with "From ".
fn quoted_printable(bytes: [u8]) -> Text {
  lines = bytes.chunks(20).map(
    chunk => chunk
      .map(byte => {
        is_literal = byte.is_letter() or byte is ' ' | '>'
        if is_literal { "{Char(byte)}" } else { "={Int(byte).hex(2).upper_ascii()}" }
      })
      .join("")
  )
  lines.map(each_line => "{each_line}=\n").join("")
}

fn uuencoded(bytes: [u8]) -> Text {
  var text = "begin 644 a\n"
  for chunk in bytes.chunks(45) {
    text.push(u8(32 + chunk.size))
    for group in chunk.chunks(3) {
      bits = Int(group[0]) * 65_536 + Int(group.get(1) else 0) * 256 + Int(group.get(2) else 0)
      for shift in [18, 12, 6, 0] {
        digit = (bits >> shift) & 63
        text.push(if digit == 0 { '`' } else { u8(32 + digit) })
      }
    }

    text.push('\n')
  }

  text + "`\nend\n"
}

fn encoded_part(bytes: [u8], encoding: Encoding) -> List<u8> {
  match encoding {
    :none_at_all => concat([attachment("a", "binary", ""), bytes])
    :base64 => attachment("a", "base64", codec.base64_wrapped(bytes)).into_bytes()
    :quoted_printable => attachment("a", "quoted-printable", quoted_printable(bytes)).into_bytes()
    :uuencode => attachment("a", "x-uuencode", uuencoded(bytes)).into_bytes()
  }
}

// Its lines end in CR LF, so that a CR at the end of `inner` isn't taken for the boundary's.
fn enclosed(inner: [u8]) -> List<u8> {
  // MIME has the sender choose a boundary that isn't in the contents.
  var boundary = "edge"
  while inner.contains(boundary) { boundary = "x" + boundary }

  header = "Content-Type: multipart/mixed; boundary={boundary}\r\n\r\n"
  concat([header, "--{boundary}\r\n", inner, "\r\n--{boundary}--\r\n"])
}

fn forwarded_mail(sent: [u8], encoding: Encoding, forwards: Size) -> List<u8> {
  var message = enclosed(encoded_part(sent, encoding))
  for _ in 0..forwards { message = enclosed(concat([forward(""), message])) }

  mailbox_of(message)
}

// Whole files are saved exactly.

test "any bytes that are sent in Base64 are saved exactly" (bytes: List<u8>) {
  encoded = wrapped(codec.base64(bytes), 10, "\n")
  expect saved_bytes(attachment("a", "base64", encoded), each("\n", "\r\n")) == bytes
}

test "Base64 with spaces in it is saved exactly" {
  expect saved_bytes(attachment("a", "base64", "QU JD\t\nRA== ")) == "ABCD"
}

test "any bytes that are sent as quoted-printable are saved exactly" (bytes: List<u8>) {
  escaped = bytes.map(byte => "={Int(byte).hex(2).upper_ascii()}").join("")
  encoded = wrapped(escaped, 12, "=\n")
  expect saved_bytes(attachment("a", "quoted-printable", encoded), each("\n", "\r\n")) == bytes
}

test "text that's sent as it is keeps its From lines, spaces and last line" {
  text = "From me\n>From you \n\n--mixed-edgy\né" + each("", "\n", "\n\n")
  expect saved_bytes(attachment("a", "8bit", text)) == text
}

test "text isn't converted from its charset" {
  sent = "Content-Type: text/plain; charset=iso-8859-1\nContent-Transfer-Encoding: base64\n\n6Q0K"
  expect saved_bytes(sent) == [0xe9, '\r', '\n']
}

test "a forwarded message is saved whole, and named after its subject" {
  inner = "Subject: Re: a/b\n" + multipart("related", [attachment("a", "base64", "QUJD")])
  name = save("out", last_part_in(stored(forward(inner))))
  expect name == "Re_ a_b.eml" and io.read("out/{name}") == inner
}

// Whether a mailbox of one message has a second separator that isn't quoted, as it would after a
// cut.
fn looks_cut_off(mail: [u8]) -> Bool {
  for at in 1..mail.size {
    if separators.is_separator_at(mail, at) and not separators.is_quoted_after(mail[..at]) {
      return true
    }
  }

  false
}

test "any bytes are saved exactly, in any encoding and however often they're forwarded" (
  pieces: List<Piece>,
) {
  sent = joined(pieces)
  mail = forwarded_mail(sent, each(Encoding.all), each(0, 2))
  found = innermost_part_in(mail)
  expect found.is_damaged() == looks_cut_off(mail)
  if not found.is_damaged() { expect io.read("out/{save("out", found)}") == sent }
}

// A file with a broken encoding or header is refused.

test "Base64 that was padded partway through is refused" {
  expect saved_bytes(attachment("a", "base64", "QQ==\nQkM=\nRA==")) fails Damaged {}
}

test "Base64 that stops partway through a group is refused" {
  expect saved_bytes(
    attachment("a", "base64", each("QUJDRA", "QUJDRA=", "QUJDREU"))
  ) fails Damaged {}
}

table HeaderLine | text: Str {
  field          | "X-Note: the annual\n"
  indented       | " accounts\n"
  word           | "accounts\n"
  end_of_value   | "accounts.csv\"\n"
  spaces         | "  \n"
}

type HeaderLines = List<HeaderLine> where it.size <= 4

test "whatever lines end its header, an attachment is either exact or refused" (
  lines: HeaderLines,
) {
  set_time_limit(120s)
  header = each(
    "Content-Type: image/png",
    "Content-Type: text/plain; name=a",
    "Content-Disposition: attachment",
    "Content-Type: message/rfc822",
  )
  ending = each("\n", "\r\n")
  sent = "ABCD{ending}"
  (encoding, encoded) = each(("base64", codec.base64(sent)), ("7bit", "ABCD"))
  file = "{header}\nContent-Transfer-Encoding: {encoding}\nContent-Description: the\n"
    + "{lines.map(line => line.text).join("")}\n{encoded}\n"
  found = last_part_in(each(stored(file, ending), mailbox_of(file).replace("\n", ending)))
  if found.is_damaged() {
    expect lines.any(line => line is :word | :end_of_value)
  } else {
    expect found.exact_bytes() == sent.bytes
  }
}

test "a damaged attachment is only saved under a name that says so" {
  damaged = last_part_in(stored(attachment("a.png", "base64", "QUJD!")))
  expect save("out", damaged) fails Damaged {}
  expect not io.exists("out")
  expect salvage("out", damaged) == "a.png.damaged" and io.read("out/a.png.damaged") == "ABC"
}

// A file that was cut off is refused.

test "wherever a message is cut off, its attachment is either exact or refused" {
  (encoding, encoded) = each(("base64", "QUJD\nREVG\nR0hJ"), ("7bit", "ABCDEFGHI"))
  mail = stored(attachment("a", encoding, encoded))
  cut = each((try mail.find_bytes("Content-Disposition")) + 1..mail.size)
  found =
    last_part_in(mail[..cut] + each("", "From b Thu Mar 14 10:00:00 2019\nSubject: Next\n\nHi\n"))
  name = save("out", found) catch Damaged {} { return }
  expect io.read("out/{name}") == "ABCDEFGHI"
}

test "wherever a forwarded message is cut off, its attachment is either exact or refused" {
  sent = "From me\n>From you\n"
  mail = forwarded_mail(sent, each(Encoding.all), 1)
  cut = each((try mail.find_bytes("Content-Disposition")) + 1..=mail.size)
  next = each("", "From b Thu Mar 14 10:00:00 2019\nSubject: Next\n\nHi\n")
  name = save("out", innermost_part_in(mail[..cut] + next)) catch Damaged {} {
    expect cut < mail.size
    return
  }

  expect io.read("out/{name}") == sent
}

test "wherever a message was cut off before it was wrapped, its attachment is exact or refused" {
  sent = "From me\n>From you\n"
  whole = enclosed(encoded_part(sent, each(Encoding.all)))
  cut = each((try whole.find_bytes("Content-Disposition")) + 1..=whole.size)
  var message = copy whole[..cut]
  for _ in 0..each(1, 2) { message = enclosed(message) }

  name = save("out", last_part_in(mailbox_of(message))) catch Damaged {} {
    expect cut < whole.size
    return
  }

  expect io.read("out/{name}") == sent
}

test "a message that's just an attachment is refused if it was cut off at the end of a line" {
  message = attachment("a", "base64", each("QUJD\n", ""))
  next = each("", "From b Thu Mar 14 10:00:00 2019\nSubject: Next\n\nHi\n\n")
  found = last_part_in("From a Thu Mar 14 10:00:00 2019\n{message}{next}")
  expect save("out", found) fails Damaged {}
}

test "wherever a message that's just an attachment is cut off, that's either exact or refused" {
  sent = "From me\n>From you\n".repeat(each(0, 4))
  encoding = each(Encoding.all)
  var message = encoded_part(sent, encoding)
  if not message.ends_with("\n") { message.push('\n') }

  mail = mailbox_of(message)
  cut = each((try mail.find_bytes("Content-Disposition")) + 1..=mail.size)
  next = each("", "From b Thu Mar 14 10:00:00 2019\nSubject: Next\n\nHi\n\n")
  name = save("out", last_part_in(mail[..cut] + next)) catch Damaged {} {
    expect cut < mail.size
    return
  }

  expect io.read("out/{name}") == sent
}

test "a file with a separator in the middle of a line is refused, unless its encoding hides that" {
  sent = "\n--From Thu Mar 0 0:0 0000\na:"
  encoding = each(Encoding.all)
  found = innermost_part_in(forwarded_mail(sent, encoding, each(0, 2)))
  if encoding is :none_at_all {
    expect save("out", found) fails Damaged {}
  } else {
    expect io.read("out/{save("out", found)}") == sent
  }
}

test "wherever a text is cut off, a file that's uuencoded in it is either exact or refused" {
  sent = List.filled(50, u8(0))  // These are encoded as backticks.
  whole = "{separator}Subject: Hi\n\nText\n{uuencoded(sent)}\n"
  next = "{separator}Subject: Next\n\n{uuencoded("Bob's").replace("644 a", "644 b")}\n"
  found = last_part_in(
    whole[..each(separator.size..=whole.size)] + each("", next, "{separator}To: Cy\n\n`\nend\n\n")
  )
  if found.title == "a" and not found.is_damaged() { expect found.exact_bytes() == sent }
}

// A file that quotes a separator is only refused if its end is unknown.

// Text that has a separator and a header in it, after any of the marks that count as quoting.
fn quoting_text() -> Text {
  "Before\n{each("", ">", "> ", " ", "x = `", "x = '''")}{separator}To: Cy\n\nAfter\n"
}

test "a file that quotes a separator saves exactly if a boundary ends it, or else is refused" {
  sent = quoting_text()
  file = attachment("a", "binary", sent)
  (message, is_bounded) = each(
    (file.into_bytes(), false),
    (forward(file).into_bytes(), false),
    (enclosed(file), true),
    (enclosed(forward(file)), true),
    (forward(enclosed(file).utf8_lossy()).into_bytes(), true),
  )
  name = save("out", innermost_part_in(mailbox_of(message))) catch Damaged {} {
    expect not is_bounded
    return
  }

  expect is_bounded and io.read("out/{name}") == sent
}

test "a lone file that quotes a separator is refused, even if it's a message or has a length" {
  sent = "Before\n>{separator}To: Cy\n\nAfter\n"
  header = each("Content-Type: message/rfc822", "Content-Length: {sent.size}")
  expect save("out", last_part_in("{separator}{header}\n\n{sent}\n")) fails Damaged {}
}

test "a lone file is refused if its message begins at a quoted separator, and only then" {
  (ending, is_quoted) = each((">", true), (" ", true), ("x = `", true), ("x", false), ("", false))
  before = "{separator}Subject: Hi\n\n{ending}"
  found = last_part_in("{before}{separator}{attachment("a", "base64", "QUJD")}\n\n", before.size)
  expect found.is_damaged() == is_quoted
}

test "a lone file saves exactly if only its header quotes a separator" {
  header = each(">{separator}", "X-Was:\n {separator}", ">{separator}X-Was: `{separator}")
  name = save("out", last_part_in("{separator}{header}{attachment("a", "7bit", "ABC\n")}\n"))
  expect io.read("out/{name}") == "ABC\n"
}

// Saving harms no other file, and leaves no part of one.

test "a file that's already there is kept" {
  io.make_folders("out")
  io.save("out/a.txt", "mine")
  found = last_part_in(stored(attachment("a.txt", "7bit", "theirs")))
  expect save("out", found) == "a (2).txt" and save("out", found) == "a (3).txt"
  expect io.read("out/a.txt") == "mine" and io.read("out/a (2).txt") == "theirs"
}

test "whatever a sender calls a file, it's saved in the folder and isn't hidden" (given: Text) {
  name = each("../../x", "/etc/x", "..", ".profile", "", given)
  encoded_name = "=?utf-8?B?{codec.base64(name)}?="
  saved = save("out", last_part_in(stored(attachment(encoded_name, "7bit", "x"))))
  expect io.list_names("out") == [saved] and not saved.starts_with(".")
}

test "a full disk leaves no part of the file" {
  found = last_part_in(stored(attachment("a", "7bit", "x".repeat(100))))
  io.make_folders("out")
  Fs.free_bytes = 10
  expect save("out", found) fails io.Error { reason: :full, .. }
  expect io.list_names("out") == []
}

test "a failing disk or a crash neither harms a file nor leaves part of an attachment" {
  found = last_part_in(stored(attachment("a.txt", "7bit", "theirs")))
  io.make_folders("out")
  io.save("out/a.txt", "mine")
  simulate(() => sim.with_crashes(() => {
    name = save("out", found) catch io.Error(_) { return }
    expect Fs.files.get("out/{name}") is some(bytes) and bytes == "theirs"
  }))

  Disk.restart(Sim.below(9))
  expect io.read("out/a.txt") == "mine"
  for name in io.list_names("out") {
    if name.starts_with("a (") { expect io.read("out/{name}") == "theirs" }
  }
}
