// Finds a message's readable text among its nested parts, and picks between versions of it.
import extra/mime
import ./html_text
import ./line { Line }
import ./plain_text

// `other` is text that's shown as its source, such as an invitation.
pub type Format = plain | html | other

// The text of one part.
pub data Section { format: Format, lines: List<Line> }

// Returns the text to show for a part and all that's in it, apart from forwarded messages.
pub fn readable(part: mime.Part) -> List<Section> {
  if not has_parts(part) {
    if is_attached(part.headers) { return [] }
    section = read_section(part) else return []
    return if section.lines.is_empty() { [] } else { [section] }
  }

  if part.headers.content_type() != "multipart/alternative" {
    return part.parts.flat_map(inner => readable(inner))
  }

  best_version(part.parts.map(inner => readable(inner)))
}

pub fn has_parts(part: mime.Part) -> Bool { part.is_multipart and not part.parts.is_empty() }

pub fn is_attached(headers: mime.Headers) -> Bool {
  (headers.get("content-disposition") else []).lower_ascii().starts_with("attachment")
}

// Mail from before MIME has its attachments uuencoded in the middle of its text.
pub fn files_within_text(part: mime.Part) -> List<mime.Part> {
  if part.headers.content_type() != "text/plain" { return [] }
  part.attachments().filter(file => file.headers.content_type() != "text/plain")
}

// Returns the text of a part that has no others in it, or none if it isn't text.
pub fn read_section(part: mime.Part) -> Section? {
  format = try format_of(part.headers.content_type())
  text = if files_within_text(part).is_empty() {
    part.text_lossy()
  } else {
    part.body_parts("text/plain").map(piece => piece.text_lossy()).join("")
  }

  lines = if format is :html {
    html_text.read(text)
  } else {
    plain_text.read(text, flow_of(part.headers))
  }

  Section { format, lines }
}

// Returns none for a type that isn't text.
pub fn format_of(content_type: Str) -> Format? {
  if content_type == "text/plain" { return :plain }
  if content_type == "text/html" { return :html }

  // A multipart gets here if its parts can't be found, and its source is better than nothing.
  is_text = content_type.starts_with("text/")
    or content_type.starts_with("multipart/")
    or content_type == "message/delivery-status"
  if is_text { :other } else { none }
}

fn flow_of(headers: mime.Headers) -> plain_text.Format {
  if not has_param(headers, "format", "flowed") { return :fixed }
  if has_param(headers, "delsp", "yes") { :flowed_deleting_spaces } else { :flowed }
}

fn has_param(headers: mime.Headers, name: Str, value: Str) -> Bool {
  (headers.param_lossy("content-type", name) else "").lower_ascii() == value
}

spec fn has_text(version: [Section]) -> Bool { version.size > 0 }

pub spec fn has_format(version: [Section], format: Format) -> Bool {
  any section in version { section.format == format }
}

spec fn is_all_plain(version: [Section]) -> Bool {
  every section in version { section.format is :plain }
}

// Each version is its sections that have text, so an empty version has none. Among versions of one
// kind, the sender puts the best last.
fn best_version(versions: [List<Section>]) -> List<Section> {
  // The plain version is shown unless it's empty.
  claim if any version in versions { has_text(version) and is_all_plain(version) } {
    has_text(result) and is_all_plain(result)
  }

  // That's so whatever comes with it, such as an invitation.
  claim has_format(result, :plain) == any version in versions { has_format(version, :plain) }
  claim if has_format(result, :html) {
    every version in versions {
      has_format(version, :html) or not has_format(version, :plain)
    }
  }

  // The reader never gets a blank page while some version has text, or a mix of versions.
  claim has_text(result) == any version in versions { has_text(version) }
  claim if has_text(result) {
    any version in versions { result == version }
  }

  at = versions.find_last_where(version => is_plain(version))
    else versions.find_last_where(version => has(version, :plain) and not has(version, :html))
    else versions.find_last_where(version => has(version, :plain))
    else versions.find_last_where(version => has(version, :html))
    else versions.find_last_where(version => not version.is_empty())
    else return []
  versions[at]
}

fn is_plain(version: [Section]) -> Bool {
  not version.is_empty() and version.all(section => section.format is :plain)
}

fn has(version: [Section], format: Format) -> Bool {
  version.any(section => section.format == format)
}
