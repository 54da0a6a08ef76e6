// The index of an mbox file. Only summaries are kept in memory, and `loading` reads a message back.
import io
import zone { Zone }
import ./framing { read_range }
import ./ordering { is_rising }
import ./separators { is_separator_at }
import ./stored_header
import ./summary { Summary }

const byte_order_mark = "\u{feff}"

// More than this before the first separator is taken for text without being read, since a file
// that isn't a mailbox may be huge. If it's really blank, that gives an extra row, or a file with
// no separator is refused.
const max_padding_bytes = 16 << 10

// A message that's at `start..end` in the file, with its separator line. If the separator at `end`
// is in the middle of a line, the message may go on past it.
pub data Entry { start: Size, end: Size, summary: Summary }

pub type Index {
  pub readonly entries: List<Entry>,  // the newest first, and those with no date last
  // where each message begins, in the file's order, and then the file's size
  pub readonly edges: List<Size>,
  stat: io.Stat,  // the file as it was when it was indexed
}
  claim @edges.size == @entries.size + 1 and is_rising(@edges)
  claim every entry in @entries { entry.start < entry.end <= @edges[@entries.size] }

  // The entries neither overlap nor leave a gap.
  claim every at in @edges[0]..@edges[@entries.size] { count_holding(@entries, at) == 1 }

pub data NotAMailbox {}

pub fn Index.new(file: io.File, local: Zone) -> Index {
  claim never uses files except [files.read]

  // Each separator begins one entry. Only the start of the file can begin one without a separator.
  claim every mail: List<u8> {
    if succeeds and io.holds(file.name, mail) {
      every at in 0..mail.size {
        if is_separator_at(mail, at) {
          count_starting(result.entries, at) == 1
        } else {
          at == 0 or count_starting(result.entries, at) == 0
        }
      }
    }
  }

  // Every byte is in exactly one entry, apart from padding before the first.
  claim every mail: List<u8> {
    if succeeds and io.holds(file.name, mail) {
      result.edges[result.entries.size] == mail.size and every at in 0..mail.size {
        count_holding(result.entries, at) == 1 or (at < result.edges[0] and is_padding(mail, at))
      }
    }
  }

  stat = file.stat()
  edges = find_edges(file)
  var entries = List<Entry>()
  for at in 0..edges.size - 1 {
    invariant entries.size == at and lie_between(entries, edges)

    (start, end) = (edges[at], edges[at + 1])
    entries.push(Entry { start, end, summary: stored_header.summarize(file, edges[at..], local) })
  }

  spec in_order = entries
  entries.sort_by(entry => newest_first(entry))
  proof cover_once(in_order, entries, edges)
  Index { entries, edges, stat }
}

pub fn Index.check_unchanged(self, file: io.File) {
  if file.stat() != @stat { fail file.error(:changed) }
}

pub fn Index.file_size(self) -> Int { @stat.size }

pub fn Index.edges_from(self, at: Size) -> [Size] {
  @edges[@edges.partition_point(edge => edge < at)..]
}

pub fn Index.edge_after(self, at: Size) -> Size? {
  @edges.get(@edges.partition_point(edge => edge <= at))
}

// Returns where each message begins, and then the file's size.
fn find_edges(file: io.File) -> List<Size> {
  claim if succeeds { result.size > 0 and is_rising(result) }
  claim every mail: List<u8> {
    if succeeds and io.holds(file.name, mail) {
      result[result.size - 1] == mail.size
        and (every at in 0..result[0] { is_padding(mail, at) })
        and every at in 0..mail.size {
          if is_separator_at(mail, at) { result.has(at) } else { at == 0 or not result.has(at) }
        }
    }
  }

  size = file.size()
  var starts = separators.find_all(file, size)
  first = starts.first() else size
  if has_text_before(file, first) {
    if starts.is_empty() { fail NotAMailbox {} }

    // This is a message that has lost its separator.
    starts.insert(0, 0)
  }

  starts + [size]
}

fn newest_first(entry: Entry) -> (Bool, Int, Int) {
  sent_at = entry.summary.sent_at else return (true, 0, -entry.start)
  (false, -sent_at.ms(), -entry.start)
}

fn has_text_before(file: io.File, end: Size) -> Bool {
  claim if succeeds and result { end > 0 }
  claim every mail: List<u8> {
    if succeeds and io.holds(file.name, mail) and not result {
      every at in 0..end { is_padding(mail, at) }
    }
  }

  if end > max_padding_bytes { return true }
  lead = read_range(file, 0, end)
  not (lead.strip_prefix(byte_order_mark) else lead).trim().is_empty()
}

spec fn count_holding(entries: [Entry], at: Int) -> Int {
  entries.count(entry => entry.start <= at < entry.end)
}

spec fn count_starting(entries: [Entry], at: Int) -> Int {
  entries.count(entry => entry.start == at)
}

// Whether this is white space, or a byte of the mark that some editors put at the start of a file.
spec fn is_padding(mail: [u8], at: Int) -> Bool {
  0 <= at < mail.size
    and (mail[at] is ' ' | '\t' | '\n' | '\r' | 0x0c
      or (at < 3 and mail.starts_with(byte_order_mark)))
}

// Whether each entry runs from the edge at its own position to the next.
spec fn lie_between(entries: [Entry], edges: [Size]) -> Bool {
  entries.size < edges.size
    and every at, entry in entries { entry.start == edges[at] and entry.end == edges[at + 1] }
}

// Entries that lie between the edges cover the file once, in whatever order they're then put.
proof fn cover_once(in_order: [Entry], sorted: [Entry], edges: [Size]) {
  require is_rising(edges), lie_between(in_order, edges), is_permutation(sorted, in_order)
  claim every at in edges[0]..edges[in_order.size] { count_holding(sorted, at) == 1 }
  claim every at in 0..edges[in_order.size] { count_starting(sorted, at) == Int(edges.has(at)) }

  prove every at in 0..edges[in_order.size] {
    count_holding(sorted, at) == Int(edges[0] <= at)
      and count_starting(sorted, at) == Int(edges.has(at))
  } by {
    counts_in_order(in_order, edges, at)
  }
}

proof fn counts_in_order(entries: [Entry], edges: [Size], at: Int) {
  require is_rising(edges), lie_between(entries, edges)
  claim count_holding(entries, at) == Int(edges[0] <= at < edges[entries.size])
  claim count_starting(entries, at) == Int(any k in 0..entries.size { edges[k] == at })

  if entries.size > 0 { counts_in_order(entries[..entries.size - 1], edges, at) }
}
