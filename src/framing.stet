// Reads pieces of the mailbox, and tells a message there from its separator. An edge is an offset
// at which a message begins, or else the file's size.
import io
import ./separators { is_quoted_after }

pub fn read_range(file: io.File, start: Size, end: Size) -> List<u8> {
  file.read_exact(start, end - start) else fail file.error(:changed)
}

// Returns the separator line, which is empty if it was lost, and what follows it.
pub fn split_separator(stored: [u8]) -> ([u8], [u8]) {
  if not stored.starts_with("From ") { return ([], stored) }
  var size = (stored.find('\n') else return ([], stored)) + 1
  if has_stray_separator(stored) {
    size += min(stored[size..].find_or_end('\n') + 1, stored.size - size)
  }

  (stored[..size], stored[size..])
}

// Whether a second separator line would be read as the body, and the header along with it. One with
// a single > doesn't count, since it loses that mark, and extra/mime then reads past it.
pub fn has_stray_separator(stored: [u8]) -> Bool {
  separators.second_separator_marks(stored) is some(marks) and marks != ">"
}

pub fn is_quoted_edge(file: io.File, edge: Size) -> Bool {
  claim every mail: List<u8> {
    if succeeds and io.holds(file.name, mail) and edge > 0 {
      edge <= mail.size and result == is_quoted_after(mail[..edge])
    }
  }

  is_quoted_after(read_range(file, max(edge - 3, 0), edge))
}
