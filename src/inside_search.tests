import codec
import ./prefixes
import ./samples { attachment, encoded_as, forward, multipart, part }

fn finds(query: Str, sent: [u8]) -> Bool {
  fits(Source { bytes: copy sent }, prefixes.parse(query).inside_terms)
}

fn forwarded(message: Str, times: Int) -> Text {
  var outer = Text(message)
  for _ in 0..times { outer = forward(outer) }
  outer
}

test "a file is found by its name, however it was sent, and damaged or not" {
  file = each(
    attachment("Old  Résumé.doc", "7bit", "x"),
    attachment("old resume.doc", "base64", "*!"),
    attachment("old resume.doc", "unheard-of", "x"),
    part("image/png; name*=utf-8''old%20r%C3%A9sum%C3%A9", "x"),
    part("text/plain; name=\"=?utf-8?Q?old_r=C3=A9sum=C3=A9?=\"", "x"),
    part("message/rfc822; name=\"old resume.eml\"", "\nx"),
    part("text/plain", "Hi\nbegin 644 old resume.doc\n#86)C\n`\nend\n"),
  )
  sent = forwarded(each(file, multipart("mixed", [part("text/plain", "Hi"), file])), each(0, 1))
  expect finds(each("file:", `file:"old resume"`, "-file:other"), sent)
}

test "a part that was given no name has none, whatever it would be saved as" {
  sent = multipart("mixed", [part("image/png", "x"), forward("Subject: Visit\n\nHi")])
  expect not finds(each("file:", "file:visit", "file:attachment"), sent)
}

test "forwards are searched 20 deep" {
  depth = each(19, 20, 21)
  expect finds("file:map", forwarded(attachment("map.png", "7bit", "x"), depth)) == (depth <= 20)
  expect finds("text:zebra", forwarded(each("\nzebra", "Subject: zebra\n\n"), depth))
    == (depth <= 20)
}

test "to: doesn't look in forwards" { expect not finds("to:ann", forward("To: Ann\n\nHi")) }

test "text is found however it was encoded, and however it was forwarded" {
  own = each(
    part("text/plain; charset=utf-8", "Le cafe\u{301}\r\n\r\n\tnoir"),
    encoded_as("quoted-printable", part("text/plain; charset=iso-8859-1", "Le ca=\nf=E9 noir")),
    encoded_as("base64", part("text/plain; charset=utf-16le", "YwBhAGYA6QAgAG4AbwBpAHIA")),
    part("text/plain; format=flowed; delsp=yes", "Le ca \nfé noir"),
    part("text/plain", "Hi\n-- \ncafé noir"),
    part("text/html", "<p>C<i>a</i>f&eacute;&nbsp;</p><blockquote>no&shy;i&zwnj;r</blockquote>"),
    part("text/calendar", "SUMMARY:Café noir"),
  )
  sent = each(
    own,
    forward(own),
    encoded_as("base64", forward(codec.base64(own))),
    attachment("old.eml", "base64", codec.base64(own)),
  )
  expect finds(`text:"CAFÉ NOIR"`, sent) and not finds("-text:cafe", sent)
}

test "markup, other versions, attached files and the message's own header aren't its text" {
  own = each(
    part("text/html", `<p class="zebra">Hi<!-- zebra --></p><style>zebra</style>`),
    multipart("alternative", [part("text/plain", "Hi"), part("text/html", "zebra")]),
    "Content-Disposition: attachment; filename=zebra\n" + part("text/plain", "zebra"),
    "X-Animal: zebra\n\nHi",
  )
  expect not finds("text:zebra", each(own, forward(own), "Subject: zebra\nTo: zebra\n\nHi"))
}

test "a forward's text has the values of its shown fields, one at a time" {
  name = each("From", "To", "Cc", "Bcc", "Reply-To", "Date", "Subject")
  expect finds(`text:"a zebra"`, forward("{name}: =?utf-8?Q?a?=\n zebra\n\nHi"))

  sent = forward("From: Ann\nTo: Bob\nSubject: Lunch\n\nYes")
  expect not finds(
    each(`text:"ann bob"`, `text:"bob lunch"`, `text:"lunch yes"`, "text:from"),
    sent,
  )
  expect not finds("text:subject", forward("From: Ann\n\nYes"))
}

test "a phrase doesn't span two parts of the text" {
  sent = multipart("mixed", [part("text/plain", "new"), part("text/plain", "boiler")])
  expect finds("text:new text:boiler", sent) and not finds(`text:"new boiler"`, sent)
}

test "only the marks that begin a line count as a space" {
  sent = each(
    part("text/plain", "> old\n>\n> >  > tank > leak"),
    part("text/plain; format=flowed", "> old\n> > tank > leak"),
    part("text/html", "&gt; old<br>&gt;&gt; tank &gt; leak"),
  )
  expect finds(`text:"old tank > leak"`, sent) and not finds(`text:"tank leak"`, sent)
  expect finds(`text:">5 days"`, part("text/html", ">5 days"))
}

test "any line that's shown finds its own message" (text: Text) {
  sent = part(each("text/plain", "text/plain; format=flowed", "text/html"), text)
  outer = each(sent, forward(sent))
  for shown in Message.new(Source { bytes: copy sent.bytes }).lines {
    for piece in shown.text.split('"') { expect finds("text:\"{piece}\"", outer) }
  }
}
