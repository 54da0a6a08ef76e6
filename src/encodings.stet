// Tells whether a part's transfer encoding can be undone exactly.
import extra/mime

// Returns the part's body decoded, or none if its encoding is broken or unknown.
pub fn decode(part: mime.Part) -> List<u8>? {
  // extra/mime would decode whatever follows the padding as more of the body.
  if part.headers.transfer_encoding() is :base64 and goes_on_after_padding(part.body) {
    return none
  }

  part.decoded_body_strict() catch _ { none }
}

// The padding is one or two = signs, and a line may end between them.
fn goes_on_after_padding(base64: [u8]) -> Bool {
  (_, some(rest)) = base64.cut('=') else return false
  not (rest.trim().is_empty() or rest.trim() == "=")
}
