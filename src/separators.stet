// Finds the "From " lines at which the messages of an mbox file begin.
//
// Each place is judged only by the bytes around it, and nothing that an earlier message says, such
// as a Content-Length or an unclosed part, has a say. That's why this doesn't use extra/mbox's
// reader, which gives up on a file with a damaged start and misses a message after a cut-off line.
import io
import ./ordering { is_rising }

// How many bytes on each side decide whether there's a separator: room for its line and the next
// field's name, or for the line above.
const reach = 1024

pub const weekdays = ["Mon", "Tue", "Wed", "Thu", "Fri", "Sat", "Sun"]
const months = ["Jan", "Feb", "Mar", "Apr", "May", "Jun", "Jul", "Aug", "Sep", "Oct", "Nov", "Dec"]
const field_name_bytes = ascii_set_where(c => c is '!'..='~' and c != ':')
const mail_fields = ["From", "To", "Cc", "Date", "Subject", "Received", "Sender", "Status"]
const name_joiners = ascii_set("-_.")
const quote_marks = ascii_set("> `'\"")

fn is_number(word: [u8]) -> Bool { not word.is_empty() and word.all(byte => byte.is_digit()) }

fn is_time(word: [u8]) -> Bool {
  word.has(':') and word.split(':').all(part => is_number(part))
}

// Whether the words include a date such as "Thu Mar 14 10:00:00 2019". A zone may precede the year.
fn has_date(words: [[u8]]) -> Bool {
  for at in 0..words.size {
    [weekday, month, day, time, ..] = words[at..] else break
    if weekdays.any(name => weekday == name.bytes)
        and months.any(name => month == name.bytes)
        and is_number(day)
        and is_time(time)
        and words[at + 4..].any(year => year.size == 4 and is_number(year)) {
      return true
    }
  }

  false
}

// Returns the name of the field that the line begins with, if any.
fn field_name(line: [u8]) -> [u8]? {
  size = line.skip(0, field_name_bytes)
  if (try line.first()).is_letter() and line.get(size) == ':' { line[..size] } else { none }
}

// Prose may begin with "Where:" or "Note:", but seldom with one of these.
fn is_mail_field(name: [u8]) -> Bool {
  name.find_in(name_joiners) is not none
    or mail_fields.any(known => name.equals_no_case_ascii(known))
}

// How much some text looks like a separator line.
type Likeness = unlike | odd_before_header | dated | dated_before_header

// `ahead` is what follows the word "From ".
fn likeness(ahead: [u8]) -> Likeness {
  (line, some(next_line)) = ahead.cut('\n') else return :unlike
  words = line.words().list()
  field = field_name(next_line)
  if has_date(words) {
    return if field is none { :dated } else { :dated_before_header }
  }

  if field is some(name) and (words.size <= 1 or is_mail_field(name)) { return :odd_before_header }
  :unlike
}

// Whether "From " that comes after these bytes may be quoted, in a message or in source code. It
// may also follow a message that was cut off just there.
table is_quoted(three_back: u8, two_back: u8, previous: u8) -> Bool {
  _    | '\n' | '>' or ' ' => true
  _    | '>'  | '>'        => true
  '\n' | '>'  | ' '        => true
  '\'' | '\'' | '\''       => true
  '"'  | '"'  | '"'        => true
  _    | _    | '`'        => true
  _    | _    | _          => false
}

// The start of the file counts as the start of a line.
fn byte_back(behind: [u8], distance: Int) -> u8 { behind.get(behind.size - distance) else '\n' }

// Whether a separator that came after these bytes would count as quoted. The last three decide.
pub fn is_quoted_after(behind: [u8]) -> Bool {
  is_quoted(byte_back(behind, 3), byte_back(behind, 2), byte_back(behind, 1))
}

// Whether these bytes end with a separator line, and then the marks that would quote a second one.
fn opens_second_separator(behind: [u8]) -> Bool {
  end = behind.find_last('\n') else return false
  start = (behind[..end].find_last('\n') else -1) + 1
  is_quoted_after(behind)
    and behind[end + 1..].all(byte => quote_marks.has(byte))
    and (start > 0 or behind.size < reach)  // Otherwise that line may have begun out of reach.
    and behind[start..].starts_with("From ")
    and likeness(behind[start..][5..]) is :dated
}

fn is_separator(behind: [u8], ahead: [u8]) -> Bool {
  if not ahead.starts_with("From ") { return false }
  found = likeness(ahead[5..])
  if byte_back(behind, 1) == '\n' { return found is not :unlike }

  // The message before may have been cut off in the middle of a line.
  found is :dated_before_header and not opens_second_separator(behind)
}

pub fn is_separator_at(bytes: [u8], at: Size) -> Bool {
  require at <= bytes.size

  is_separator(bytes[max(at - reach, 0)..at], bytes[at..min(at + reach, bytes.size)])
}

// Returns the marks before a message's second separator line, if it has one under its first.
pub fn second_separator_marks(stored: [u8]) -> [u8]? {
  start = (try stored.find('\n')) + 1
  at = stored.skip(start, quote_marks)
  ahead = try stored[at..].first_items(reach).strip_prefix("From ")
  is_second = likeness(ahead) is :dated_before_header and opens_second_separator(stored[..at])
  if is_second { stored[start..at] } else { none }
}

// Whatever comes before a line, and however malformed it is, the separators from there on stand.
// Only a quoted one on that line may turn out to be the second of a message that's already begun.
pub proof fn damage_hides_nothing(mail: [u8], line_start: Size, at: Size) {
  require 1 <= line_start <= at <= mail.size, mail[line_start - 1] == '\n'
  claim is_separator_at(mail, at) == is_separator_at(mail[line_start..], at - line_start)
    or (is_quoted_after(mail[..at]) and not mail[line_start..at].has('\n'))
}

// A message that has a dated separator and a header is found after any bytes at all. If those end
// with a separator line and a few quote marks, it's found at that line.
pub proof fn a_cut_hides_nothing(mail: [u8], cut: Size) {
  require cut <= mail.size, mail[cut..].starts_with("From ")
  require likeness(mail[cut..min(cut + reach, mail.size)][5..]) is :dated_before_header
  claim is_separator_at(mail, cut) or any above in 0..cut {
    is_separator_at(mail, above) and is_line_and_marks(mail[above..cut])
  }

  if is_separator_at(mail, cut) { return }
  first = max(cut - reach, 0)
  behind = mail[first..cut]
  prove opens_second_separator(behind)
  end = behind.find_last('\n') else return
  above = first + (behind[..end].find_last('\n') else -1) + 1
  prove is_line_and_marks(mail[above..cut])
  prove mail[above..cut][5..].cut('\n').0
    == mail[above..min(above + reach, mail.size)][5..].cut('\n').0
}

spec fn is_line_and_marks(bytes: [u8]) -> Bool {
  bytes.find('\n') is some(end)
    and every at in end + 1..bytes.size { bytes[at] is '>' | ' ' | '`' | '\'' | '"' }
}

// Returns the offsets of the separators that begin in `window[first..end]`.
fn find_in(window: [u8], first: Size, end: Size) -> List<Size> {
  require first <= end <= window.size
  claim is_rising(result) and every offset in result { first <= offset < end }
  claim every offset in first..end { result.has(offset) == is_separator_at(window, offset) }

  var found = List<Size>(), at = first
  while at < end {
    at += window[at..end].find_or_end('F')
    if at == end { break }
    if is_separator_at(window, at) { found.push(at) }
    at += 1
  }

  found
}

// Where a block's window begins and ends. It has all the bytes that its separators are judged by.
fn window_start(first: Size) -> Size { max(first - reach, 0) }
fn window_end(end: Size, file_size: Size) -> Size { min(end + reach, file_size) }

// Returns the offsets of the separators that begin at `first..end` in a file of this size.
fn find_in_block(file: io.File, size: Size, first: Size, end: Size) -> List<Size> {
  require first <= end <= size
  claim if succeeds {
    is_rising(result) and every at in result { first <= at < end }
  }

  claim every mail: List<u8> {
    if succeeds and io.holds(file.name, mail) and mail.size == size {
      every at in first..end { result.has(at) == is_separator_at(mail, at) }
    }
  }

  offset = window_start(first)
  window = file.read_exact(offset, window_end(end, size) - offset) else fail file.error(:changed)
  found = find_in(window, first - offset, end - offset)
  prove every mail: List<u8> {
    if io.holds(file.name, mail) and mail.size == size {
      every at in first..end { found.has(at - offset) == is_separator_at(mail, at) }
    }
  }

  found.map(at => offset + at)
}

pub type BlockSize = Int where 1 <= it <= 1 << 30

// Returns the offset of every separator in a file of this size, reading a block at a time. Mail
// that has been added since the size was taken is left out.
pub fn find_all(file: io.File, size: Size, block_size: BlockSize = 1 << 20) -> List<Size> {
  claim never uses files except [files.read]
  claim if succeeds {
    is_rising(result) and every at in result { at < size }
  }

  claim every mail: List<u8> {
    if succeeds and io.holds(file.name, mail) and mail.size == size {
      every at in 0..mail.size { result.has(at) == is_separator_at(mail, at) }
    }
  }

  var found = List<Size>(), first: Size = 0
  while first < size {
    invariant first <= size and is_rising(found) and every at in found { at < first }
    invariant every mail: List<u8> {
      if io.holds(file.name, mail) and mail.size == size {
        every at in 0..first { found.has(at) == is_separator_at(mail, at) }
      }
    }

    end = min(first + block_size, size)
    found.append(find_in_block(file, size, first, end))
    first = end
  }

  found
}
