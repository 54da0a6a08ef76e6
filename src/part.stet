// One part of a message, as it's listed and saved.
import codec
import extra/mime
import ./blank_lines { ends_with_blank_line }
import ./body
import ./encodings
import ./source { Damage, PartDamage, Source, at_least_in_doubt }
import ./summary

// A `group` only holds other parts.
pub type Kind = group | text | forwarded | file

pub type Part {
  pub readonly depth: Size,  // how many groups it's in
  pub readonly kind: Kind,
  pub readonly headers: mime.Headers,
  pub readonly title: Text,          // its file name, a forwarded message's subject, or empty
  pub readonly size: Size,           // once it's decoded
  pub readonly is_attachment: Bool,  // whether it was sent along with the message's own text
  pub readonly damage: PartDamage,
  encoded: List<u8>,
}

pub fn Part.group(found: mime.Part, depth: Size) -> Part {
  Part {
    depth,
    kind: :group,
    headers: found.headers,
    title: "",
    size: 0,
    is_attachment: body.is_marked_as_attachment(found.headers),
    damage: :intact,
    encoded: [],
  }
}

// `known_damage` is what its place in the message shows. Its own header and body may show worse.
pub fn Part.leaf(found: mime.Part, depth: Size, known_damage: PartDamage) -> Part {
  claim result.encoded == found.body and identical(result.headers, found.headers)
  claim result.damage == known_damage or result.damage is :in_doubt | :broken_encoding
  claim if encodings.decode(found) is none { result.damage is :broken_encoding }

  exact = encodings.decode(found)
  is_exact = exact is not none
  decoded = exact else found.decoded_body_lossy()
  kind = kind_of(found.headers)
  title = found.headers.file_name()
    else if kind is :forwarded {
      summary.field_text(mime.Headers.parse(decoded), "subject")
    } else {
      ""
    }

  is_attachment = kind is :file | :forwarded
    or not title.is_empty()
    or body.is_marked_as_attachment(found.headers)
  damage: PartDamage = if not is_exact {
    :broken_encoding
  } else if is_attachment and stops_at_stray_line(found) {
    at_least_in_doubt(known_damage)
  } else {
    known_damage
  }

  Part {
    depth,
    kind,
    headers: found.headers,
    title,
    size: decoded.size,
    is_attachment,
    damage,
    encoded: copy found.body,
  }
}

// Whether its header stops at a line that isn't a field, rather than at a blank one. extra/mime
// begins the body with that line, though it may be the rest of a field.
fn stops_at_stray_line(found: mime.Part) -> Bool {
  header = found.headers.raw
  has_blank_line = header == "\n" or header == "\r\n" or ends_with_blank_line(header)
  not has_blank_line and not found.body.is_empty()
}

fn kind_of(headers: mime.Headers) -> Kind {
  content_type = headers.content_type()
  if content_type == "message/rfc822" or content_type == "message/global" { return :forwarded }
  if (headers.file_name() else "").lower_ascii().ends_with(".eml") { return :forwarded }
  if body.format_of(content_type) is none { :file } else { :text }
}

pub fn Part.is_damaged(self) -> Bool { @damage is not :intact }

// A group may be an attachment too, but it isn't saved. Its parts are each judged by themselves.
pub fn Part.is_savable_attachment(self) -> Bool { @kind is not :group and @is_attachment }

// Whether it's text that's neither plain nor HTML, such as an invitation.
pub fn Part.is_other_text(self) -> Bool {
  content_type = @headers.content_type()
  body.format_of(content_type) is some(:other) and not content_type.starts_with("multipart/")
}

// Returns a part that isn't a group, in the form that extra/mime decodes.
pub fn Part.as_mime(self) -> mime.Part {
  mime.Part {
    headers: @headers,
    body: @encoded,
    start: 0,
    body_start: 0,
    end: @encoded.size,
    is_multipart: false,
    parts: [],
  }
}

// Whether this part's body is what a sender writes for these bytes: the bytes themselves, or their
// Base64 in lines of any length. It says nothing of the other encodings.
pub spec fn Part.carries(self, sent: [u8]) -> Bool {
  match @headers.transfer_encoding() {
    :identity => @encoded == sent
    :base64 =>
      codec.without_whitespace(@encoded) == codec.base64_encoded(sent, codec.base64_standard)
    :quoted_printable | :uuencode | :unknown => false
  }
}

// Returns the bytes that were sent, or none if the part is damaged.
pub fn Part.exact_bytes(self) -> List<u8>? {
  claim if @is_damaged() { result is none }
  claim every sent: List<u8> {
    if @carries(sent) and not @is_damaged() { result is some(bytes) and bytes == sent }
  }

  // No byte comes from outside its Base64: the whole body has to be one text that decodes to them.
  claim if result is some(bytes) and @headers.transfer_encoding() is :base64 {
    codec.base64_decoded_across_spaces(@encoded) == some(bytes)
  }

  if @is_damaged() { return none }

  // std's decoder is proved, and extra/mime's isn't, though it's the stricter judge of damage.
  if @headers.transfer_encoding() is :base64 {
    prove every sent: List<u8> {
      if @carries(sent) { codec.base64_decoded_across_spaces(@encoded) == some(sent) }
    } by {
      codec.base64_round_trip(sent, codec.base64_standard)
    }

    return codec.from_base64_wrapped(@encoded)
  }

  encodings.decode(@as_mime())
}

// Returns the message in a forwarded part, which has that part's damage.
pub fn Part.forwarded_source(self) -> Source {
  claim if @is_damaged() { result.damage == @damage }
  claim every sent: List<u8> {
    if @carries(sent) and not @is_damaged() { result.bytes == sent and result.damage is :intact }
  }

  if @exact_bytes() is some(bytes) { return Source { bytes } }

  // An intact part only gets here if std's decoder refuses Base64 that extra/mime's took.
  damage: Damage = if @is_damaged() { @damage } else { :in_doubt }
  Source { bytes: @as_mime().decoded_body_lossy(), damage }
}
