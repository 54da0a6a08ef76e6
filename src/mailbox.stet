// The index of an mbox file. Only summaries are kept in memory, and a message is read on demand.
import io
import zone { Zone }
import extra/mbox
import extra/mime
import ./separators
import ./summary { Summary }

// Nearly every header fits in the first of these, so the rest of a message isn't read.
const usual_header_bytes = 16 << 10
const max_header_bytes = 1 << 20

const byte_order_mark = "\u{feff}"

// A message that's at `start..end` in the file, with its separator line.
pub data Entry { start: Size, end: Size, summary: Summary }

pub type Index {
  pub readonly entries: List<Entry>,  // the newest first, and those with no date last
  edges: List<Size>,  // where each message begins, in the file's order, and then the file's size
  stat: io.Stat,  // the file as it was when it was indexed
}

// The offsets from `first` to `last`, both included.
pub data Span { first: Size, last: Size }

// A message as it was delivered. Within `doubt`, some of its bytes may be missing or not its own.
pub data Source { bytes: List<u8>, doubt: Span? = none }

pub data NotAMailbox {}

pub fn Index.new(file: io.File, local: Zone) -> Index {
  stat = file.stat()
  size = file.size()
  var starts = separators.find_all(file, size)
  first = starts.first() else size
  if has_text_before(file, first) {
    if starts.is_empty() { fail NotAMailbox {} }

    // This is a message that has lost its separator.
    starts.insert(0, 0)
  }

  var entries = List<Entry>()
  for at, start in starts {
    end = starts.get(at + 1) else size
    entries.push(Entry { start, end, summary: summarize(file, start, end, local) })
  }

  entries.sort_by(entry => newest_first(entry))
  Index { entries, edges: starts + [size], stat }
}

fn newest_first(entry: Entry) -> (Bool, Int, Int) {
  sent_at = entry.summary.sent_at else return (true, 0, -entry.start)
  (false, -sent_at.ms(), -entry.start)
}

fn read_range(file: io.File, start: Size, end: Size) -> List<u8> {
  file.read_exact(start, end - start) else fail file.error(:changed)
}

fn has_text_before(file: io.File, end: Size) -> Bool {
  if end > usual_header_bytes { return true }
  lead = read_range(file, 0, end)
  not (lead.strip_prefix(byte_order_mark) else lead).trim().is_empty()
}

// Returns the separator line, which is empty if it was lost, and what follows it.
fn split_separator(stored: [u8]) -> ([u8], [u8]) {
  if stored.starts_with("From ") and stored.find('\n') is some(end) {
    return (stored[..end + 1], stored[end + 1..])
  }

  ([], stored)
}

fn summarize(file: io.File, start: Size, end: Size, local: Zone) -> Summary {
  var head = read_range(file, start, min(start + usual_header_bytes, end))
  if not (head.contains("\n\n") or head.contains("\n\r\n")) {
    head = read_range(file, start, min(start + max_header_bytes, end))
  }

  (separator, message) = split_separator(head)
  Summary.new(mime.Headers.parse(message), delivery_time(separator), local)
}

fn delivery_time(separator: [u8]) -> Moment? {
  messages = mbox.parse(separator) catch mbox.FormatError {} { return none }
  messages.first()?.received_at
}

// Reads one message in full. It fails if the file has changed, since the index would be wrong.
pub fn Index.load(self, file: io.File, entry: Entry) -> Source {
  stored = read_range(file, entry.start, entry.end)
  (separator, message) = split_separator(stored)
  start = entry.start + separator.size
  source = if @counted_end(file, start, mime.Headers.parse(message)) is some(end) {
    Source { bytes: read_range(file, start, end) }
  } else if stored.ends_with("\n") {
    Source { bytes: unquote(without_last_blank_line(message)) }
  } else {
    @read_past_cut(file, unquote(message), entry.end)
  }

  if file.stat() != @stat { fail file.error(:changed) }
  source
}

fn Index.edge_after(self, at: Size) -> Size? {
  @edges.get(@edges.partition_point(edge => edge <= at))
}

// `bytes` stop in the middle of a line, at `cut` in the file. Either the message was cut off there,
// or it only mentions a separator. So this reads on, unless the message's parts never close anyway.
fn Index.read_past_cut(self, file: io.File, take bytes: List<u8>, cut: Size) -> Source {
  first = bytes.size
  var last = first, at = cut
  while not bytes.ends_with("\n") {
    last = bytes.size
    next = @edge_after(at) else break
    bytes.append(unquote(without_last_blank_line(read_range(file, at, next))))
    at = next
  }

  (_, problems) = mime.parse(bytes, mime.Limits {})
  if problems.has(:missing_final_boundary) { bytes.truncate(first) }
  Source { bytes, doubt: Span { first, last } }
}

// Dovecot and mutt store a body as it is, even if it has separator lines in it, and give its
// length. Returns where such a message ends, if its length leads exactly to the blank line before
// an edge. Whatever looked like a message inside it is listed as well, so a false length hides
// nothing.
fn Index.counted_end(self, file: io.File, start: Size, headers: mime.Headers) -> Size? {
  length = try (try headers.get("content-length")).parse_digits(10)
  body_start = start + headers.raw.size
  if length > @stat.size - body_start { return none }

  end = body_start + Int(length)
  edge = try @edge_after(end)
  if edge - end > 2 { return none }
  gap = read_range(file, end, edge)
  if gap == "\n" or gap == "\r\n" { end } else { none }
}

// The blank line before a separator belongs to the file, and not to the message.
fn without_last_blank_line(message: [u8]) -> [u8] {
  if message.ends_with("\n\n") { return message[..message.size - 1] }
  if message.ends_with("\n\r\n") { return message[..message.size - 2] }
  message
}

// A line that begins with "From ", after any number of > marks, was stored with one mark more.
fn unquote(stored: [u8]) -> List<u8> {
  var bytes = List<u8>(), rest = stored
  bytes.reserve(stored.size)
  while not rest.is_empty() {
    size = min(rest.find_or_end('\n') + 1, rest.size)
    marks = rest.skip(0, ">")
    is_quoted = marks > 0 and rest[marks..].starts_with("From ")
    bytes.extend(rest[Int(is_quoted)..size])
    rest = rest[size..]
  }

  bytes
}
