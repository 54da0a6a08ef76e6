import ./outline { Outline }
import ./samples { multipart, part }
import ./source { Source }

fn shown(message: Str) -> Text {
  (root, _) = mime.parse(message, mime.Limits {})
  outline = Outline.new(root, Source { bytes: copy message.bytes })
  outline.sections.flat_map(section => section.lines.map(each_line => each_line.text)).join("|")
}

fn plain(text: Str) -> Text { part("text/plain; charset=utf-8", text) }
fn formatted(text: Str) -> Text { part("text/html", "<p>{text}</p>") }

test "the plain version is shown, whichever comes first" {
  expect shown(multipart("alternative", [plain("plain"), formatted("formatted")])) == "plain"
  expect shown(multipart("alternative", [formatted("formatted"), plain("plain")])) == "plain"
}

test "the formatted version is shown if the plain one is empty" {
  empty = each(
    plain(""),
    plain(" \r\n\t\n"),
    plain("\u{feff}\u{a0}\u{200b}"),
    "Content-Transfer-Encoding: base64\n\nDQogDQo=",
    "Content-Transfer-Encoding: quoted-printable\n\n=20=\n",
  )
  expect shown(multipart("alternative", [empty, formatted("formatted")])) == "formatted"
}

test "a version may be nested, and text around the versions is shown too" {
  related = multipart("related", [formatted("formatted"), part("image/png", "PNG")])
  text = each("plain", "")
  message = multipart("mixed", [multipart("alternative", [plain(text), related]), plain("footer")])
  expect shown(message) == if text == "" { "formatted|footer" } else { "plain|footer" }
}

test "an invitation's source is shown only if there's nothing better" {
  invitation = part("text/calendar", "BEGIN:VCALENDAR")
  expect shown(multipart("alternative", [plain(""), formatted("Come"), invitation])) == "Come"
  expect shown(multipart("alternative", [plain(""), invitation])) == "BEGIN:VCALENDAR"
}

test "attached text and forwarded messages aren't part of the body" {
  attached = "Content-Disposition: ATTACHMENT; filename=notes.txt\n\nnotes"
  forwarded = part("message/rfc822", "Subject: Inner\n\ninner")
  expect shown(multipart("mixed", [plain("body"), attached, forwarded])) == "body"
}

test "text is decoded from its charset and its format" {
  header = "Content-Type: text/plain; charset=koi8-r; format=Flowed\n"
  expect shown(header + "Content-Transfer-Encoding: quoted-printable\n\n=C4=C1=20\n=CE=C5=D4")
    == "да нет"
}

test "a multipart whose parts can't be found is shown as it is" {
  expect shown(part(each("multipart/mixed", "multipart/alternative; boundary=b"), "Hello"))
    == "Hello"
}

test "a uuencoded file is left out of the text around it" {
  expect shown("\nBefore\nbegin 644 cat.txt\n#0V%T\n`\nend\nAfter\n") == "Before|After"
}

test "plain text is shown over formatted text, even if an invitation comes with it" {
  invitation = part("text/calendar", "BEGIN:VCALENDAR")
  invited = multipart("mixed", [plain("plain"), invitation])
  other = each(formatted("formatted"), multipart("related", [formatted("formatted"), plain("PS")]))
  expect shown(multipart("alternative", each([invited, other], [other, invited])))
    == "plain|BEGIN:VCALENDAR"
}
