// What the list shows of a message, which all comes from its header.
import time
import unicode
import zone { Zone }
import extra/mime

pub data Summary {
  sender: Text,  // their name, or else their address
  address: Text,
  subject: Text,
  sent_at: Moment?,
  date: time.Date?,  // in the reader's own time zone
}

// `received_at` stands in for a Date field that's missing or can't be read.
pub fn Summary.new(headers: mime.Headers, received_at: Moment?, local: Zone) -> Summary {
  (sender, address) = sender_of(headers)
  sent_at = parse_date(field_text(headers, "date")) else received_at
  date = sent_at.map(moment => local.to_local(moment).date)
  Summary { sender, address, subject: field_text(headers, "subject"), sent_at, date }
}

// Returns the field decoded and on one line, or "" if it's missing.
pub fn field_text(headers: mime.Headers, name: Str) -> Text {
  one_line(headers.get_text(name) else "")
}

fn one_line(text: Str) -> Text { unicode.words(text).join(" ") }

fn sender_of(headers: mime.Headers) -> (Text, Text) {
  mailboxes = mime.parse_mailboxes_lossy(headers.get("from") else [])
  first = mailboxes.first() else return (field_text(headers, "from"), "")
  name = one_line(first.name)
  address = one_line(first.address)
  (if name.is_empty() { address } else { name }, address)
}

// RFC 5322 says to read a time whose zone is unknown as UTC.
fn parse_date(text: Str) -> Moment? {
  parsed = try zone.parse_email_date(text)
  written = parsed.local_time()
  parsed.moment() else written.date.at(written.time)
}
