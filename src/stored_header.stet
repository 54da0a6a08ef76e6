// Reads a message's header from the mailbox, and guesses where it ends if there's a separator in
// it. That may be where the message was cut off, or the header may only mention one.
import io
import zone { Zone }
import extra/mbox
import extra/mime
import ./blank_lines { ends_with_blank_line }
import ./framing { is_quoted_edge, read_range, split_separator }
import ./from_quoting { unquote }
import ./separators { is_quoted_after }
import ./summary { Summary }

// Nearly every header fits in the first of these, so the rest of a message isn't read.
const usual_header_bytes = 16 << 10
const max_header_bytes = 1 << 20

// Each mention of a separator gets an entry, whose header is the rest of this one. So without a
// limit, many would take quadratic time.
const max_header_mentions = 8

// Summarizes the message from the first of `edges` to the second.
pub fn summarize(file: io.File, edges: [Size], local: Zone) -> Summary {
  require edges.size >= 2

  head = read_range(file, edges[0], min(edges[0] + usual_header_bytes, edges[1]))
  (separator, message) = split_separator(head)
  var headers = mime.Headers.parse(message)
  if not is_ordinary(headers.raw) { headers = read_unusual_header(file, edges) }
  Summary.new(headers, delivery_time(separator), local)
}

fn delivery_time(separator: [u8]) -> Moment? {
  messages = mbox.parse(separator) catch mbox.FormatError {} { return none }
  if messages.first()?.received_at is some(moment) { return moment }

  // extra/mbox doesn't read a date that has a zone's name or lacks its seconds.
  (line, _) = separator.utf8_lossy().cut_text(" remote from ")
  words = line.words().list()
  start = try words.find_last_where(word => separators.weekdays.any(name => word.starts_with(name)))
  summary.parse_date(words[start..].join(" "))
}

// Whether a header, just as it's stored, reads the same as it does in the opened message.
fn is_ordinary(header: [u8]) -> Bool {
  // Otherwise it may go on past the bytes that were read.
  if not ends_with_blank_line(header) { return false }

  // An older charset, such as ISO-2022-JP with its escapes, may be left for a part to name.
  if header.utf8() is none or header.has(0x1b) { return false }

  // Opening a message takes the > off such a line, which can make it a field or a second separator.
  not header.contains(">From ")
}

// Reads a header as `Index.load` and then an opened message do, which is slower.
fn read_unusual_header(file: io.File, edges: [Size]) -> mime.Headers {
  var head = List<u8>(), mentions = 0
  for at in 1..edges.size {
    end = min(edges[at], edges[0] + max_header_bytes)
    head.append(read_range(file, edges[at - 1], end))

    // Only an edge in the middle of a line may be a mention, with more of the header after it.
    is_too_long = end < edges[at]
    if is_too_long or head.ends_with("\n") { break }
    if counts_toward_limit(file, edges[0], head) { mentions += 1 }
    if mentions > max_header_mentions { break }
  }

  // With a From field in `head`, the search ends by the next one, so indexing stays linear.
  if head.size > edges[1] - edges[0]
      and has_from_field(head)
      and find_cut_in_header(file, edges) is some(cut) {
    head.truncate(cut - edges[0])
  }

  message = unquote(split_separator(head).1)
  (root, _) = mime.parse(message, mime.Limits {})
  root.headers
}

// Whether the mention that follows `head` counts, for the message that begins at `start`. A plain
// one always does. A quoted one only counts if that message begins at a quoted separator too, so a
// real message's header may quote any number, while the extra entries that those make stop early.
fn counts_toward_limit(file: io.File, start: Size, head: [u8]) -> Bool {
  not is_quoted_after(head) or is_quoted_edge(file, start)
}

// Returns the separator at which the message at the first of `edges` stops, if its header has a
// From field on both sides of one. Before `counted_end`, even one that begins a line is in the
// message.
pub fn find_cut_in_header(file: io.File, edges: [Size], counted_end: Size = 0) -> Size? {
  claim every mail: List<u8> {
    if succeeds and io.holds(file.name, mail) and result is not none {
      has_two_senders(mail, edges)
    }
  }

  var cut: Size? = none
  for at in 1..edges.size {
    invariant every mail: List<u8> {
      if io.holds(file.name, mail) {
        (cut is none or any first in 1..at { has_from_field(piece_before(mail, edges, first)) })
          and every done in 1..at {
            header_size(piece_before(mail, edges, done)) == piece_before(mail, edges, done).size
          }
      }
    }

    piece = read_range(file, edges[at - 1], edges[at])
    if has_from_field(piece) {
      if cut is not none { return cut }
      cut = edges[at]
    }

    if header_size(piece) < piece.size { break }
    if piece.ends_with("\n") and edges[at] >= counted_end { break }
  }

  none
}

// This goes by the first blank line alone. extra/mime may also end a header at a line that isn't a
// field, and a cut often leaves one of those.
fn header_size(stored: [u8]) -> Size {
  size = stored.find_bytes("\n\n") else stored.size
  stored[..size].find_bytes("\n\r\n") else size
}

fn has_from_field(stored: [u8]) -> Bool {
  split_separator(stored[..header_size(stored)]).1.split('\n').any(line => {
    line.cut(':') is (name, some(_)) and name.trim_end().equals_no_case_ascii("from")
  })
}

// Whether the header at the first of `edges` has a From field on both sides of another.
pub spec fn has_two_senders(mail: [u8], edges: [Size]) -> Bool {
  require mail.size <= 1 << 48

  any second in 1..edges.size {
    has_from_field(piece_before(mail, edges, second))
      and (any first in 1..second { has_from_field(piece_before(mail, edges, first)) })
      and every at in 1..second {
        header_size(piece_before(mail, edges, at)) == piece_before(mail, edges, at).size
      }
  }
}

spec fn piece_before(mail: [u8], edges: [Size], at: Int) -> [u8] {
  claim result.size <= mail.size

  mail.slice(edges.get(at - 1) else 0, edges.get(at) else 0) else []
}
