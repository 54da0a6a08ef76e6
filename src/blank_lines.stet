// The blank line that ends a header, or a message in a mailbox. It may end in LF or in CR LF.

pub fn ends_with_blank_line(bytes: [u8]) -> Bool {
  bytes.ends_with("\n\n") or bytes.ends_with("\n\r\n")
}

// The blank line before a separator belongs to the file, and not to the message.
pub fn without_last_blank_line(message: [u8]) -> [u8] {
  if message.ends_with("\n\n") { return message[..message.size - 1] }
  if message.ends_with("\n\r\n") { return message[..message.size - 2] }
  message
}
