// A message's bytes, and what may be wrong with them.

// The first and the last place in a message where it may have been cut off. Each is between two
// bytes, and they're the same if there's only one.
pub data Cuts { first: Size, last: Size }

// A message as it was delivered. Within `doubt`, some of its bytes may be missing or not its own.
// It's open-ended if it begins at a quoted separator or has one in its body, since that may be
// where a message really begins, or may not.
pub data Source {
  bytes: List<u8>,
  doubt: Cuts? = none,
  is_open_ended: Bool = false,
  has_broken_encoding: Bool = false,  // whether it's a forward that couldn't be decoded exactly
}
