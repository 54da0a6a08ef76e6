// Builds the parts of messages for tests.

pub fn part(content_type: Str, body: Str) -> Text { "Content-Type: {content_type}\n\n{body}" }

// The boundary is named after `subtype`, so a multipart can hold those of other subtypes.
pub fn multipart(subtype: Str, parts: [Text]) -> Text {
  inside = parts.map(inner => "--{subtype}-edge\n{inner}\n").join("")
  part("multipart/{subtype}; boundary={subtype}-edge", "{inside}--{subtype}-edge--\n")
}

pub fn attachment(name: Str, encoding: Str, encoded: Str) -> Text {
  "Content-Disposition: attachment; filename=\"{name}\"\nContent-Transfer-Encoding: {encoding}\n"
    + part("application/octet-stream", encoded)
}

pub const separator = "From 1@xxx Thu Mar 14 10:00:00 +0000 2019\n"

// The start of a message from Ann, as it's stored, with its header still open.
pub const from_ann =
  separator + "From: Ann Lee <ann@ex.org>\nDate: Thu, 14 Mar 2019 10:00:00 +0000\n"

// A whole message from Bob, as it was sent. Its boundary is that of a multipart/mixed.
pub fn invoice() -> Text {
  "From: Bob Stone <bob@ex.org>\nDate: Fri, 15 Mar 2019 10:00:00 +0000\nSubject: Invoice\n"
    + multipart("mixed", [
      part("text/plain", "Bob's words"),
      attachment("bill.pdf", "base64", "MTIzNA=="),
    ])
}

pub fn stored_invoice() -> Text { "{separator}{invoice()}\n" }
