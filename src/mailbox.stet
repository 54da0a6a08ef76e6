// The index of an mbox file. Only the headers' summaries are kept in memory.
import io
import zone { Zone }
import extra/mbox
import extra/mime
import ./separators
import ./summary { Summary }

// Nearly every header fits in the first of these, so the rest of a message isn't read.
const usual_header_bytes = 16 << 10
const max_header_bytes = 1 << 20

const byte_order_mark = "\u{feff}"

// A message that's at `start..end` in the file, with its separator line.
pub data Entry { start: Size, end: Size, summary: Summary }

pub type Index {
  pub readonly entries: List<Entry>,  // the newest first, and those with no date last
}

pub data NotAMailbox {}

pub fn Index.new(file: io.File, local: Zone) -> Index {
  size = file.size()
  var starts = separators.find_all(file)
  first = starts.first() else size
  if has_text_before(file, first) {
    if starts.is_empty() { fail NotAMailbox {} }

    // This is a message that has lost its separator.
    starts.insert(0, 0)
  }

  var entries = List<Entry>()
  for at, start in starts {
    end = starts.get(at + 1) else size
    entries.push(Entry { start, end, summary: summarize(file, start, end, local) })
  }

  entries.sort_by(entry => newest_first(entry))
  Index { entries }
}

fn newest_first(entry: Entry) -> (Bool, Int, Int) {
  sent_at = entry.summary.sent_at else return (true, 0, -entry.start)
  (false, -sent_at.ms(), -entry.start)
}

fn read_range(file: io.File, start: Size, end: Size) -> List<u8> {
  file.read_exact(start, end - start) else fail file.error(:changed)
}

fn has_text_before(file: io.File, end: Size) -> Bool {
  if end > usual_header_bytes { return true }
  lead = read_range(file, 0, end)
  not (lead.strip_prefix(byte_order_mark) else lead).trim().is_empty()
}

// Returns the separator line, which is empty if it was lost, and what follows it.
fn split_separator(stored: [u8]) -> ([u8], [u8]) {
  if stored.starts_with("From ") and stored.find('\n') is some(end) {
    return (stored[..end + 1], stored[end + 1..])
  }

  ([], stored)
}

fn summarize(file: io.File, start: Size, end: Size, local: Zone) -> Summary {
  var head = read_range(file, start, min(start + usual_header_bytes, end))
  if not (head.contains("\n\n") or head.contains("\n\r\n")) {
    head = read_range(file, start, min(start + max_header_bytes, end))
  }

  (separator, message) = split_separator(head)
  Summary.new(mime.Headers.parse(message), delivery_time(separator), local)
}

fn delivery_time(separator: [u8]) -> Moment? {
  messages = mbox.parse(separator) catch mbox.FormatError {} { return none }
  messages.first()?.received_at
}
