// The index of an mbox file. Only summaries are kept in memory, and a message is read on demand.
import io
import zone { Zone }
import extra/mime
import ./blank_lines { ends_with_blank_line, without_last_blank_line }
import ./framing { has_stray_separator, is_quoted_edge, read_range, split_separator }
import ./from_quoting { first_line_size, quoted, unquote }
import ./ordering { is_rising }
import ./separators { is_quoted_after, is_separator_at }
import ./source { Cuts, Source }
import ./stored_header { find_cut_in_header, has_two_senders }
import ./summary { Summary }

const byte_order_mark = "\u{feff}"

// More than this before the first separator is taken for text without being read, since a file
// that isn't a mailbox may be huge. If it's really blank, that gives an extra row, or a file with
// no separator is refused.
const max_padding_bytes = 16 << 10

// A message that's at `start..end` in the file, with its separator line. If the separator at `end`
// is in the middle of a line, the message may go on past it.
pub data Entry { start: Size, end: Size, summary: Summary }

pub type Index {
  pub readonly entries: List<Entry>,  // the newest first, and those with no date last
  edges: List<Size>,  // where each message begins, in the file's order, and then the file's size
  stat: io.Stat,  // the file as it was when it was indexed
}
  claim @edges.size == @entries.size + 1 and is_rising(@edges)
  claim every entry in @entries { entry.start < entry.end <= @edges[@entries.size] }

  // The entries neither overlap nor leave a gap.
  claim every at in @edges[0]..@edges[@entries.size] { count_holding(@entries, at) == 1 }

spec fn count_holding(entries: [Entry], at: Int) -> Int {
  entries.count(entry => entry.start <= at < entry.end)
}

spec fn count_starting(entries: [Entry], at: Int) -> Int {
  entries.count(entry => entry.start == at)
}

// Whether this is white space, or a byte of the mark that some editors put at the start of a file.
spec fn is_padding(mail: [u8], at: Int) -> Bool {
  0 <= at < mail.size
    and (mail[at] is ' ' | '\t' | '\n' | '\r' | 0x0c
      or (at < 3 and mail.starts_with(byte_order_mark)))
}

pub data NotAMailbox {}

pub fn Index.new(file: io.File, local: Zone) -> Index {
  claim never uses files except [files.read]

  // Each separator begins one entry. Only the start of the file can begin one without a separator.
  claim every mail: List<u8> {
    if succeeds and io.holds(file.name, mail) {
      every at in 0..mail.size {
        if is_separator_at(mail, at) {
          count_starting(result.entries, at) == 1
        } else {
          at == 0 or count_starting(result.entries, at) == 0
        }
      }
    }
  }

  // Every byte is in exactly one entry, apart from padding before the first.
  claim every mail: List<u8> {
    if succeeds and io.holds(file.name, mail) {
      result.edges[result.entries.size] == mail.size and every at in 0..mail.size {
        count_holding(result.entries, at) == 1 or (at < result.edges[0] and is_padding(mail, at))
      }
    }
  }

  stat = file.stat()
  edges = find_edges(file)
  var entries = List<Entry>()
  for at in 0..edges.size - 1 {
    invariant entries.size == at and lie_between(entries, edges)

    (start, end) = (edges[at], edges[at + 1])
    entries.push(Entry { start, end, summary: stored_header.summarize(file, edges[at..], local) })
  }

  spec in_order = entries
  entries.sort_by(entry => newest_first(entry))
  proof cover_once(in_order, entries, edges)
  Index { entries, edges, stat }
}

// Whether each entry runs from the edge at its own position to the next.
spec fn lie_between(entries: [Entry], edges: [Size]) -> Bool {
  entries.size < edges.size
    and every at, entry in entries { entry.start == edges[at] and entry.end == edges[at + 1] }
}

// Entries that lie between the edges cover the file once, in whatever order they're then put.
proof fn cover_once(in_order: [Entry], sorted: [Entry], edges: [Size]) {
  require is_rising(edges), lie_between(in_order, edges), is_permutation(sorted, in_order)
  claim every at in edges[0]..edges[in_order.size] { count_holding(sorted, at) == 1 }
  claim every at in 0..edges[in_order.size] { count_starting(sorted, at) == Int(edges.has(at)) }

  prove every at in 0..edges[in_order.size] {
    count_holding(sorted, at) == Int(edges[0] <= at)
      and count_starting(sorted, at) == Int(edges.has(at))
  } by {
    counts_in_order(in_order, edges, at)
  }
}

proof fn counts_in_order(entries: [Entry], edges: [Size], at: Int) {
  require is_rising(edges), lie_between(entries, edges)
  claim count_holding(entries, at) == Int(edges[0] <= at < edges[entries.size])
  claim count_starting(entries, at) == Int(any k in 0..entries.size { edges[k] == at })

  if entries.size > 0 { counts_in_order(entries[..entries.size - 1], edges, at) }
}

// Returns where each message begins, and then the file's size.
fn find_edges(file: io.File) -> List<Size> {
  claim if succeeds { result.size > 0 and is_rising(result) }
  claim every mail: List<u8> {
    if succeeds and io.holds(file.name, mail) {
      result[result.size - 1] == mail.size
        and (every at in 0..result[0] { is_padding(mail, at) })
        and every at in 0..mail.size {
          if is_separator_at(mail, at) { result.has(at) } else { at == 0 or not result.has(at) }
        }
    }
  }

  size = file.size()
  var starts = separators.find_all(file, size)
  first = starts.first() else size
  if has_text_before(file, first) {
    if starts.is_empty() { fail NotAMailbox {} }

    // This is a message that has lost its separator.
    starts.insert(0, 0)
  }

  starts + [size]
}

fn newest_first(entry: Entry) -> (Bool, Int, Int) {
  sent_at = entry.summary.sent_at else return (true, 0, -entry.start)
  (false, -sent_at.ms(), -entry.start)
}

fn has_text_before(file: io.File, end: Size) -> Bool {
  claim if succeeds and result { end > 0 }
  claim every mail: List<u8> {
    if succeeds and io.holds(file.name, mail) and not result {
      every at in 0..end { is_padding(mail, at) }
    }
  }

  if end > max_padding_bytes { return true }
  lead = read_range(file, 0, end)
  not (lead.strip_prefix(byte_order_mark) else lead).trim().is_empty()
}

// Whether `stored` is how a mailbox keeps this message: a separator line, the message with its
// From lines quoted, and a blank line.
spec fn stores(stored: [u8], message: [u8]) -> Bool {
  rest = stored[first_line_size(stored)..]
  stored.starts_with("From ")
    and message.ends_with("\n")
    and (rest == quoted(message) + ['\n'] or rest == quoted(message) + ['\r', '\n'])
}

// Whether a message that reaches `first` goes on to `end`, since the edges before that are quoted.
spec fn Index.goes_on(self, mail: [u8], first: Size, end: Size) -> Bool {
  require mail.size <= 1 << 48

  first <= end <= mail.size
    and (end == first or (@edges.has(end) and is_quoted_after(mail[..first])))
    and every edge in @edges {
      if first <= edge < end { is_quoted_after(mail[..edge]) }
    }
}

// Whether `bytes` are the file's own from the header of the message at `entry.start..stored_end`
// on, with as long a body as that header says, and only a blank line between them and an edge.
spec fn Index.is_counted(self, mail: [u8], entry: Entry, stored_end: Size, bytes: [u8]) -> Bool {
  require entry.start <= stored_end <= mail.size <= 1 << 48

  (separator, message) = split_separator(mail[entry.start..stored_end])
  headers = mime.Headers.parse(message)
  start = entry.start + separator.size
  end = start + bytes.size
  appears_at(mail, bytes, start)
    and headers.get("content-length")?.parse_digits(10) is some(length)
    and length == bytes.size - headers.raw.size
    and any edge in @edges { end < edge <= mail.size and is_blank_line(mail[end..edge]) }
}

spec fn is_blank_line(bytes: [u8]) -> Bool { bytes == "\n" or bytes == "\r\n" }

// Reads one message in full. It fails if the file has changed, since the index would be wrong.
pub fn Index.load(self, file: io.File, entry: Entry) -> Source {
  require entry.start < entry.end
  claim never uses files except [files.read]

  // A message is read back exactly as it was before it was put in the mailbox, however many
  // separators it quotes.
  claim every mail: List<u8> {
    if succeeds and io.holds(file.name, mail) {
      entry.end <= mail.size and every end in entry.end..=mail.size {
        every sent: List<u8> {
          if @goes_on(mail, entry.end, end)
              and stores(mail[entry.start..end], sent)
              and not has_stray_separator(mail[entry.start..end])
              and not has_two_senders(mail, @edges_from(entry.start)) {
            result.doubt is none
              and (result.bytes == sent or @is_counted(mail, entry, end, result.bytes))
          }
        }
      }
    }
  }

  // One that lacks the mailbox's blank line after it is never passed off as whole.
  claim every mail: List<u8> {
    if succeeds and io.holds(file.name, mail) and result.doubt is none {
      any end in entry.end..=mail.size {
        @goes_on(mail, entry.end, end)
          and (mail[..end].ends_with("\n\n")
            or mail[..end].ends_with("\n\r\n")
            or @is_counted(mail, entry, end, result.bytes))
      }
    }
  }

  stored_end = @skip_quoted(file, entry.end)
  stored = read_range(file, entry.start, stored_end)
  (separator, message) = split_separator(stored)
  start = entry.start + separator.size
  counted_end = @counted_end(file, start, mime.Headers.parse(message))
  cut = find_cut_in_header(file, @edges_from(entry.start), counted_end else 0)
  var source = if cut is some(end) {
    cut_off(split_separator(read_range(file, entry.start, end)).1)
  } else if counted_end is some(end) {
    Source { bytes: read_range(file, start, end) }
  } else if ends_with_blank_line(stored) {
    Source { bytes: unquote(without_last_blank_line(message)) }
  } else if stored.ends_with("\n") {
    // No blank line follows it, so it may have been cut off at the end of a line.
    cut_off(message)
  } else {
    @read_past_cut(file, unquote(message), stored_end)
  }

  source.is_open_ended = is_quoted_edge(file, entry.start)
    or @has_quoted_in_body(file, start, cut else counted_end else stored_end, source.bytes)
  @check_unchanged(file)
  source
}

pub fn Index.check_unchanged(self, file: io.File) {
  if file.stat() != @stat { fail file.error(:changed) }
}

pub fn Index.file_size(self) -> Int { @stat.size }

fn cut_off(message: [u8]) -> Source {
  bytes = unquote(message)
  Source { bytes, doubt: Cuts { first: bytes.size, last: bytes.size } }
}

fn Index.edges_from(self, at: Size) -> [Size] {
  @edges[@edges.partition_point(edge => edge < at)..]
}

fn Index.edge_after(self, at: Size) -> Size? {
  @edges.get(@edges.partition_point(edge => edge <= at))
}

// A message is read straight past a quoted separator, so this returns the first edge from `edge` on
// that isn't one.
fn Index.skip_quoted(self, file: io.File, edge: Size) -> Size {
  require edge > 0
  claim if succeeds { result >= edge }
  claim every mail: List<u8> {
    if succeeds and io.holds(file.name, mail) {
      @goes_on(mail, edge, result) and every end in edge..=mail.size {
        if @goes_on(mail, edge, end) and mail[end - 1] == '\n' { result == end }
      }
    }
  }

  var at = edge
  while is_quoted_edge(file, at) {
    invariant at >= edge
    invariant every mail: List<u8> {
      if io.holds(file.name, mail) and at <= mail.size { @goes_on(mail, edge, at) }
    }

    at = @edge_after(at) else break
  }

  at
}

// Whether the message that's at `start..end`, and reads as `bytes`, quotes a separator in its body.
fn Index.has_quoted_in_body(self, file: io.File, start: Size, end: Size, bytes: [u8]) -> Bool {
  for edge in reverse @edges[..@edges.partition_point(edge => edge < end)] {
    if edge <= start { break }
    if is_quoted_edge(file, edge) {
      return unquote(read_range(file, start, edge)).size >= mime.Headers.parse(bytes).raw.size
    }
  }

  false
}

// `bytes` stop in the middle of a line, at `cut` in the file. Either the message was cut off there,
// or it only mentions a separator. So this reads on, unless the message's parts never close anyway.
fn Index.read_past_cut(self, file: io.File, take bytes: List<u8>, cut: Size) -> Source {
  first = bytes.size
  var last = first, at = cut
  while not bytes.ends_with("\n") {
    last = bytes.size
    next = @skip_quoted(file, @edge_after(at) else break)
    bytes.append(unquote(without_last_blank_line(read_range(file, at, next))))
    at = next
  }

  (_, problems) = mime.parse(bytes, mime.Limits {})
  if problems.has(:missing_final_boundary) { bytes.truncate(first) }
  Source { bytes, doubt: Cuts { first, last } }
}

// Dovecot and mutt store a body as it is, even if it has separator lines in it, and give its
// length. Returns where such a message ends, if its length leads exactly to the blank line before
// an edge. Whatever looked like a message inside it is listed as well, so a false length hides
// nothing.
fn Index.counted_end(self, file: io.File, start: Size, headers: mime.Headers) -> Size? {
  length = try (try headers.get("content-length")).parse_digits(10)
  body_start = start + headers.raw.size
  if length > @stat.size - body_start { return none }

  end = body_start + Int(length)
  edge = try @edge_after(end)
  if edge - end > 2 { return none }
  gap = read_range(file, end, edge)
  if gap == "\n" or gap == "\r\n" { end } else { none }
}
