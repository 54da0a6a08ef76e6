// A line that begins with "From ", after any number of > marks, is stored with one mark more.

pub spec fn first_line_size(bytes: [u8]) -> Int { min(bytes.find_or_end('\n') + 1, bytes.size) }

spec fn is_from_line(line: [u8]) -> Bool { line[line.skip(0, ">")..].starts_with("From ") }

// What a mail program writes in the mailbox for this message.
pub spec fn quoted(message: [u8]) -> [u8] {
  decreases message.size
  claim result.size >= message.size and result.last() == message.last()

  if message.size == 0 { return [] }
  line = message[..first_line_size(message)]
  (if is_from_line(line) { ['>'] + line } else { line }) + quoted(message[line.size..])
}

spec fn unquoted(stored: [u8]) -> [u8] {
  decreases stored.size

  if stored.size == 0 { return [] }
  line = stored[..first_line_size(stored)]
  (if line[0] == '>' and is_from_line(line) { line[1..] } else { line })
    + unquoted(stored[line.size..])
}

pub fn unquote(stored: [u8]) -> List<u8> {
  claim result == unquoted(stored)

  // Whatever was sent comes back, byte for byte.
  claim every sent: List<u8> {
    if stored == quoted(sent) { result == sent }
  }

  var bytes = List<u8>(), rest = stored
  bytes.reserve(stored.size)
  while not rest.is_empty() {
    invariant bytes + unquoted(rest) == unquoted(stored)

    line = rest[..min(rest.find_or_end('\n') + 1, rest.size)]
    marks = line.skip(0, ">")
    is_quoted = marks > 0 and line[marks..].starts_with("From ")
    bytes.extend(line[Int(is_quoted)..])
    rest = rest[line.size..]
  }

  prove every sent: List<u8> { unquoted(quoted(sent)) == sent } by { reads_back(sent) }
  bytes
}

proof fn reads_back(message: [u8]) {
  decreases message.size
  claim unquoted(quoted(message)) == message

  if message.size == 0 { return }
  line = message[..first_line_size(message)]
  rest = message[line.size..]
  written = if is_from_line(line) { ['>'] + line } else { line }
  reads_back(rest)
  prove first_line_size(quoted(message)) == written.size
}

test unquote {
  ">From a\n>>From b\nFrom c"              => "From a\n>From b\nFrom c"
  ">From\n> From a\na >From b\n>from c\n>" => ">From\n> From a\na >From b\n>from c\n>"
}
