// Reads a message back from the mailbox, and works out where it ends.
import io
import extra/mime
import ./blank_lines { ends_with_blank_line, without_last_blank_line }
import ./framing { has_stray_separator, is_quoted_edge, read_range, split_separator }
import ./from_quoting { first_line_size, quoted, unquote }
import ./mailbox { Entry, Index }
import ./separators { is_quoted_after }
import ./source { Cuts, Source }
import ./stored_header { find_cut_in_header, has_two_senders }

// Reads one message in full. It fails if the file has changed, since the index would be wrong.
pub fn load(index: Index, file: io.File, entry: Entry) -> Source {
  require entry.start < entry.end
  claim never uses files except [files.read]

  // A message is read back exactly as it was before it was put in the mailbox, however many
  // separators it quotes.
  claim every mail: List<u8> {
    if succeeds and io.holds(file.name, mail) {
      entry.end <= mail.size and every end in entry.end..=mail.size {
        every sent: List<u8> {
          if goes_on(index, mail, entry.end, end)
              and stores(mail[entry.start..end], sent)
              and not has_stray_separator(mail[entry.start..end])
              and not has_two_senders(mail, index.edges_from(entry.start)) {
            result.damage is :intact | :open_ended
              and (result.bytes == sent or is_counted(index, mail, entry, end, result.bytes))
          }
        }
      }
    }
  }

  // One that lacks the mailbox's blank line after it is never passed off as whole.
  claim every mail: List<u8> {
    if succeeds and io.holds(file.name, mail) and result.damage is :intact | :open_ended {
      any end in entry.end..=mail.size {
        goes_on(index, mail, entry.end, end)
          and (mail[..end].ends_with("\n\n")
            or mail[..end].ends_with("\n\r\n")
            or is_counted(index, mail, entry, end, result.bytes))
      }
    }
  }

  stored_end = skip_quoted(index, file, entry.end)
  stored = read_range(file, entry.start, stored_end)
  (separator, message) = split_separator(stored)
  start = entry.start + separator.size
  counted_end = end_by_length(index, file, start, mime.Headers.parse(message))
  cut = find_cut_in_header(file, index.edges_from(entry.start), counted_end else 0)
  var source = if cut is some(end) {
    // It was cut off in its header, and what follows is another sender's, whatever its length says.
    cut_off(split_separator(read_range(file, entry.start, end)).1)
  } else if counted_end is some(end) {
    // Its Content-Length is right, so it was stored as it is, with no > marks added.
    Source { bytes: read_range(file, start, end) }
  } else if ends_with_blank_line(stored) {
    // This is the usual ending. The blank line and the added > marks are the mailbox's.
    Source { bytes: unquote(without_last_blank_line(message)) }
  } else if stored.ends_with("\n") {
    // No blank line follows it, so it may have been cut off at the end of a line.
    cut_off(message)
  } else {
    // It stops in the middle of a line, at a separator or at the end of the file.
    read_past_cut(index, file, unquote(message), stored_end)
  }

  if source.damage is :intact
      and (is_quoted_edge(file, entry.start)
        or has_quoted_in_body(index, file, start, counted_end else stored_end, source.bytes)) {
    source.damage = :open_ended
  }

  index.check_unchanged(file)
  source
}

fn cut_off(message: [u8]) -> Source {
  bytes = unquote(message)
  Source { bytes, damage: :cut(Cuts { first: bytes.size, last: bytes.size }) }
}

// A message is read straight past a quoted separator, so this returns the first edge from `edge` on
// that isn't one.
fn skip_quoted(index: Index, file: io.File, edge: Size) -> Size {
  require edge > 0
  claim if succeeds { result >= edge }
  claim every mail: List<u8> {
    if succeeds and io.holds(file.name, mail) {
      goes_on(index, mail, edge, result) and every end in edge..=mail.size {
        if goes_on(index, mail, edge, end) and mail[end - 1] == '\n' { result == end }
      }
    }
  }

  var at = edge
  while is_quoted_edge(file, at) {
    invariant at >= edge
    invariant every mail: List<u8> {
      if io.holds(file.name, mail) and at <= mail.size { goes_on(index, mail, edge, at) }
    }

    at = index.edge_after(at) else break
  }

  at
}

// Dovecot and mutt store a body as it is, even if it has separator lines in it, and give its
// length. Returns where such a message ends, if its length leads exactly to the blank line before
// an edge. Whatever looked like a message inside it is listed as well, so a false length hides
// nothing.
fn end_by_length(index: Index, file: io.File, start: Size, headers: mime.Headers) -> Size? {
  length = try (try headers.get("content-length")).parse_digits(10)
  body_start = start + headers.raw.size
  if length > index.file_size() - body_start { return none }

  end = body_start + Int(length)
  edge = try index.edge_after(end)
  if edge - end > 2 { return none }
  gap = read_range(file, end, edge)
  if gap == "\n" or gap == "\r\n" { end } else { none }
}

// `bytes` stop in the middle of a line, at `cut` in the file. Either the message was cut off there,
// or it only mentions a separator. So this reads on, unless the message's parts never close anyway.
fn read_past_cut(index: Index, file: io.File, take bytes: List<u8>, cut: Size) -> Source {
  first = bytes.size
  var last = first, at = cut
  while not bytes.ends_with("\n") {
    last = bytes.size
    next = skip_quoted(index, file, index.edge_after(at) else break)
    bytes.append(unquote(without_last_blank_line(read_range(file, at, next))))
    at = next
  }

  (_, problems) = mime.parse(bytes, mime.Limits {})
  if problems.has(:missing_final_boundary) { bytes.truncate(first) }
  Source { bytes, damage: :cut(Cuts { first, last }) }
}

// Whether the message that's at `start..end`, and reads as `bytes`, quotes a separator in its body.
fn has_quoted_in_body(index: Index, file: io.File, start: Size, end: Size, bytes: [u8]) -> Bool {
  for edge in reverse index.edges[..index.edges.partition_point(edge => edge < end)] {
    if edge <= start { break }
    if is_quoted_edge(file, edge) {
      return unquote(read_range(file, start, edge)).size >= mime.Headers.parse(bytes).raw.size
    }
  }

  false
}

// Whether `stored` is how a mailbox keeps this message: a separator line, the message with its
// From lines quoted, and a blank line.
spec fn stores(stored: [u8], message: [u8]) -> Bool {
  rest = stored[first_line_size(stored)..]
  stored.starts_with("From ")
    and message.ends_with("\n")
    and (rest == quoted(message) + ['\n'] or rest == quoted(message) + ['\r', '\n'])
}

// Whether a message that reaches `first` goes on to `end`, since the edges before that are quoted.
spec fn goes_on(index: Index, mail: [u8], first: Size, end: Size) -> Bool {
  require mail.size <= 1 << 48

  first <= end <= mail.size
    and (end == first or (index.edges.has(end) and is_quoted_after(mail[..first])))
    and every edge in index.edges {
      if first <= edge < end { is_quoted_after(mail[..edge]) }
    }
}

// Whether `bytes` are the file's own from the header of the message at `entry.start..stored_end`
// on, with as long a body as that header says, and only a blank line between them and an edge.
spec fn is_counted(index: Index, mail: [u8], entry: Entry, stored_end: Size, bytes: [u8]) -> Bool {
  require entry.start <= stored_end <= mail.size <= 1 << 48

  (separator, message) = split_separator(mail[entry.start..stored_end])
  headers = mime.Headers.parse(message)
  start = entry.start + separator.size
  end = start + bytes.size
  appears_at(mail, bytes, start)
    and headers.get("content-length")?.parse_digits(10) is some(length)
    and length == bytes.size - headers.raw.size
    and any edge in index.edges { end < edge <= mail.size and is_blank_line(mail[end..edge]) }
}

spec fn is_blank_line(bytes: [u8]) -> Bool { bytes == "\n" or bytes == "\r\n" }
