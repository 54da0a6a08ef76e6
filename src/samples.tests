// Builds the parts of messages for tests.
import codec
import extra/mbox

pub fn part(content_type: Str, body: Str) -> Text { "Content-Type: {content_type}\n\n{body}" }

// The boundary is named after `subtype`, so a multipart can hold those of other subtypes.
pub fn multipart(subtype: Str, parts: [Text]) -> Text {
  inside = parts.map(inner => "--{subtype}-edge\n{inner}\n").join("")
  part("multipart/{subtype}; boundary={subtype}-edge", "{inside}--{subtype}-edge--\n")
}

pub fn attachment(name: Str, encoding: Str, encoded: Str) -> Text {
  "Content-Disposition: attachment; filename=\"{name}\"\nContent-Transfer-Encoding: {encoding}\n"
    + part("application/octet-stream", encoded)
}

pub fn encoded_as(encoding: Str, inner: Str) -> Text {
  "Content-Transfer-Encoding: {encoding}\n{inner}"
}

pub fn forward(message: Str) -> Text { part("message/rfc822", message) }

// A mailbox that has just this message, as extra/mbox writes it.
pub fn mailbox_of(message: [u8]) -> List<u8> {
  var mail = List<u8>()
  mbox.write(mbox.Message { bytes: copy message }, edit mail)
  mail
}

pub const separator = "From 1@xxx Thu Mar 14 10:00:00 +0000 2019\n"
pub const zoneless_separator = "From ann@example.com Thu Mar 14 10:00:00 2019\n"

// These are what a mailbox, a multipart or an encoding might take for its own.
pub type Piece =
  | from_word
  | mark
  | newline
  | crlf
  | space
  | equals
  | dashes
  | separator_line
  | bytes(List<u8>)

pub fn joined(pieces: [Piece]) -> List<u8> {
  pieces.flat_map(piece => match piece {
    :from_word => copy "From ".bytes
    :mark => copy ">".bytes
    :newline => copy "\n".bytes
    :crlf => copy "\r\n".bytes
    :space => copy " ".bytes
    :equals => copy "=".bytes
    :dashes => copy "\n--".bytes
    :separator_line => copy "\n{zoneless_separator}".bytes
    :bytes(bytes) => copy bytes
  })
}

// The start of a message from Ann, as it's stored, with its header still open.
pub const from_ann =
  separator + "From: Ann Lee <ann@ex.org>\nDate: Thu, 14 Mar 2019 10:00:00 +0000\n"

// A whole message from Bob, as it was sent. Its boundary is that of a multipart/mixed.
pub fn invoice() -> Text {
  "From: Bob Stone <bob@ex.org>\nDate: Fri, 15 Mar 2019 10:00:00 +0000\nSubject: Invoice\n"
    + multipart("mixed", [
      part("text/plain", "Bob's words"),
      attachment("bill.pdf", "base64", "MTIzNA=="),
    ])
}

// Its row in the list, with one space between the words.
pub const invoice_row = "2019-03-15 Bob Stone Invoice"

pub fn stored_invoice() -> Text { "{separator}{invoice()}\n" }

// Four messages, which are listed as C, B, A and D.
pub fn four_letters() -> Text {
  to_maya = "To: Maya <maya@ex.org>\n"
  heating = "The new\nboiler is at the caf=C3=A9.\n\n> Does the old\n> tank leak?"
  a = "{from_ann}{to_maya}Subject: Re: Heating\n" + multipart("alternative", [
    "Content-Transfer-Encoding: quoted-printable\n" + part("text/plain; charset=utf-8", heating),
    part("text/html", "<p>Voucher</p>"),
  ])
  b = "{separator}From: Maya <maya@ex.org>\nTo: Bob Stone <bob@ex.org>\n"
    + "Cc: =?utf-8?Q?Ren=C3=A9e?= <rd@ex.fr>\nDate: 31 Dec 2019 23:00 +0000\nSubject: Papers\n"
    + multipart("mixed", [
      part("text/plain", "Both attached."),
      "Content-Disposition: attachment; filename=notes.txt\n" + part("text/plain", "boiler"),
      attachment("Tax Return.pdf", "base64", "MTIzNA=="),
    ])
  due = codec.base64(`<p class="tank">Your <b>boi</b>ler is due.</p>`)
  visit = "From: Heat Ltd <info@heat.example>\nSubject: Visit\n" + multipart("related", [
    multipart("alternative", [
      part("text/plain", ""),
      "Content-Transfer-Encoding: base64\n" + part("text/html", due),
    ]),
    attachment("quote.pdf", "base64", "NTY3OA=="),
  ])
  c = "{separator}From: Bob Stone <bob@ex.org>\n{to_maya}Date: 1 Jan 2020 10:00 +0000\n"
    + "Subject: Fwd: Visit\n"
    + multipart("mixed", [
      part("text/plain", "See below."),
      attachment("map.png", "7bit", "PNG"),
      forward(visit),
    ])
  d = "From news\nFrom: News <news@ex.org>\n{to_maya}Subject: Boiler offers\n\nSale\n"
  "{a}\n{b}\n{c}\n{d}\n"
}

// Returns which of `four_letters` are on the screen, in order.
pub fn letters_on(screen: Str) -> Text {
  subjects = [("Re: Heating", "A"), ("Papers", "B"), ("Fwd: Visit", "C"), ("Boiler offers", "D")]
  screen.lines()
    .filter_map(row => subjects.first_where(((subject, _)) => row.contains(subject))?.1)
    .join("")
}

fn both_versions(text: Str) -> Text {
  multipart("alternative", [part("text/plain", text), part("text/html", "<p>{text}</p>")])
}

// A stored message from Ann that has these parts.
pub fn letter(subject: Str, parts: [Text]) -> Text {
  "{from_ann}Subject: {subject}\n{multipart("mixed", parts)}\n"
}

pub fn trip() -> Text {
  letter("Trip", [
    both_versions("Photos!"),
    "Content-Disposition: inline; filename=beach.jpg\n" + part("image/jpeg", "111"),
    "Content-Disposition: attachment; filename=notes.txt\n" + part("text/plain", "222"),
    attachment("ticket.pdf", "base64", codec.base64("333")),
  ])
}

// This is the message that `forwarded_visit` forwards.
pub fn visit_with_quote() -> Text {
  "Subject: Visit\n"
    + multipart("related", [part("text/plain", "Hello"), attachment("quote.pdf", "7bit", "555")])
}

pub fn forwarded_visit() -> Text {
  letter("Fwd: Visit", [
    part("text/plain", "See below."),
    attachment("map.png", "7bit", "444"),
    forward(visit_with_quote()),
  ])
}

pub fn lunch() -> Text { "{from_ann}Subject: Lunch\n{both_versions("At noon?")}\n" }

// A search takes a few steps to read these. Only the newest and the oldest have a zebra in them.
pub fn many_letters() -> Text {
  List
    .filled_by(1200, at => {
      animal = if at is 0 | 1199 { "zebra" } else { "horse" }
      "{separator}To: {animal}\nSubject: Letter {at}.\n\nA {animal}.\n{"Hay. ".repeat(200)}\n\n"
    })
    .join("")
}
