// What the list shows of a message, which all comes from its header.
import time
import unicode
import zone { Zone }
import extra/mime

pub data Summary {
  sender: Text,  // their name, or else their address, or the whole From field if it says more
  address: Text,
  subject: Text,
  sent_at: Moment?,
  date: time.Date?,  // in the reader's own time zone
}

// `received_at` stands in for a Date field that's missing or can't be read.
pub fn Summary.new(headers: mime.Headers, received_at: Moment?, local: Zone) -> Summary {
  (sender, address) = sender_of(headers)
  sent_at = parse_date(field_text(headers, "date")) else received_at
  date = sent_at.map(moment => local.to_local(moment).date)
  Summary { sender, address, subject: field_text(headers, "subject"), sent_at, date }
}

// Returns the field decoded and on one line, or "" if it's missing.
pub fn field_text(headers: mime.Headers, name: Str) -> Text {
  one_line(headers.get_text(name) else "")
}

fn one_line(text: Str) -> Text { unicode.words(text).join(" ") }

const address_punctuation = ascii_set(` <>()",:;\`)

// Returns the sender and their address, which between them have every word of the From field.
fn sender_of(headers: mime.Headers) -> (Text, Text) {
  written = field_text(headers, "from")
  mailboxes = mime.parse_mailboxes_lossy(headers.get("from") else [])
  first = mailboxes.first() else return (written, "")
  address = one_line(first.address)

  // Older mail has the name after the address, in parentheses.
  name = one_line(written.strip_prefix("{address} (")?.strip_suffix(")") else first.name)
  kept = Set.of(words_in("{name} {address}"))
  if not words_in(written).all(word => kept.has(word)) { return (written, address) }
  (if name.is_empty() { address } else { name }, address)
}

fn words_in(field: Str) -> List<Text> {
  field.split_in(address_punctuation).filter(word => not word.is_empty()).map(word => Text(word))
}

// RFC 5322 says to read a time whose zone is unknown as UTC.
pub fn parse_date(text: Str) -> Moment? {
  parsed = try zone.parse_email_date(text)
  written = parsed.local_time()
  parsed.moment() else written.date.at(written.time)
}
