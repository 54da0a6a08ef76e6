// Finds a message's readable text among its nested parts, and picks between versions of it.
import extra/mime
import ./encodings
import ./html_text
import ./line { Line }
import ./plain_text

// `other` is text that's shown as its source, such as an invitation.
pub type Format = plain | html | other

// The text of one part.
pub data Section {
  format: Format,
  lines: List<Line>,
  has_broken_encoding: Bool = false,
  // where that part begins, so that claims can tell two with one text apart
  start: ProofOnly<Size>,
}

// Whether `part`, or a part in it, is body text of this type that isn't empty.
pub spec fn offers(part: mime.Part, content_type: [u8]) -> Bool {
  if has_parts(part) {
    return any inner in part.parts { offers(inner, content_type) }
  }

  part.headers.content_type() == content_type and body_text(part) is not none
}

// Whether it has HTML that the sender gave no plain version of.
pub spec fn needs_html(part: mime.Part) -> Bool {
  if not has_parts(part) { return offers(part, "text/html") }
  has_plain_version = part.headers.content_type() == "multipart/alternative"
    and any inner in part.parts { offers(inner, "text/plain") and not needs_html(inner) }
  not has_plain_version and any inner in part.parts { needs_html(inner) }
}

// Whether `section` is the body text of `part`, or of a part in it, and is marked if that part
// can't be decoded.
pub spec fn comes_from(section: Section, part: mime.Part) -> Bool {
  if has_parts(part) {
    return any inner in part.parts { comes_from(section, inner) }
  }

  body_text(part) is some(text)
    and text.start == section.start
    and text.format == section.format
    and text.lines == section.lines
    and (section.has_broken_encoding or encodings.decode(part) is not none)
}

// However the parts nest, plain text is shown if there's any, and HTML only where there's none.
pub spec fn is_text_of(shown: [Section], part: mime.Part) -> Bool {
  has_format(shown, :plain) == offers(part, "text/plain")
    and (if has_format(shown, :html) { needs_html(part) })
    and (if offers(part, "text/html") { has_text(shown) })
    and every section in shown { section.lines.size > 0 and comes_from(section, part) }
}

// Returns the text to show for a part that has no others in it.
pub fn text_of_leaf(part: mime.Part, has_broken_encoding: Bool) -> List<Section> {
  proved require not has_parts(part)
  proved require has_broken_encoding or encodings.decode(part) is not none
  claim is_text_of(result, part)

  section = body_text(part) else return []
  [Section { ..section, has_broken_encoding }]
}

// Returns the text to show for a group, given the text of each of its parts.
pub fn text_of_group(group: mime.Part, take texts: List<List<Section>>) -> List<Section> {
  proved require has_parts(group) and texts.size == group.parts.size
  proved require every at, text in texts { is_text_of(text, group.parts[at]) }
  claim is_text_of(result, group)

  if group.headers.content_type() == "multipart/alternative" { return best_version(texts) }
  one_after_another(texts)
}

fn one_after_another(take texts: List<List<Section>>) -> List<Section> {
  claim every text in texts {
    every section in text { result.has(section) }
  }

  claim every section in result {
    any text in texts { text.has(section) }
  }

  var sections = List<Section>()
  for text in take texts { sections.append(text) }
  sections
}

// Returns none if the part isn't text, is attached or is empty.
fn body_text(part: mime.Part) -> Section? {
  claim (result is not none)
    == (not is_marked_as_attachment(part.headers)
      and read_section(part) is some(section)
      and section.lines.size > 0)
  claim if result is some(section) { read_section(part) is some(whole) and section == whole }

  if is_marked_as_attachment(part.headers) { return none }
  section = try read_section(part)
  if section.lines.is_empty() { none } else { section }
}

pub fn has_parts(part: mime.Part) -> Bool { part.is_multipart and not part.parts.is_empty() }

// This goes by the sender's word alone. A file is an attachment even without it.
pub fn is_marked_as_attachment(headers: mime.Headers) -> Bool {
  (headers.get("content-disposition") else []).lower_ascii().starts_with("attachment")
}

// Mail from before MIME has its attachments uuencoded in the middle of its text.
pub fn files_within_text(part: mime.Part) -> List<mime.Part> {
  if part.headers.content_type() != "text/plain" { return [] }
  part.attachments().filter(file => file.headers.content_type() != "text/plain")
}

// Returns the text of a part that has no others in it, or none if it isn't text.
pub fn read_section(part: mime.Part) -> Section? {
  claim if part.headers.content_type() is "text/plain" | "text/html" { result is not none }
  claim if result is some(section) {
    (section.format is :plain) == (part.headers.content_type() == "text/plain")
      and (section.format is :html) == (part.headers.content_type() == "text/html")
      and section.start == part.start
  }

  format = try format_of(part.headers.content_type())
  text = if files_within_text(part).is_empty() {
    part.text_lossy()
  } else {
    part.body_parts("text/plain").map(piece => piece.text_lossy()).join("")
  }

  lines = if format is :html {
    html_text.read(text)
  } else {
    plain_text.read(text, flow_of(part.headers))
  }

  Section { format, lines, start: proof_only(part.start) }
}

// Returns none for a type that isn't text.
pub fn format_of(content_type: Str) -> Format? {
  if content_type == "text/plain" { return :plain }
  if content_type == "text/html" { return :html }

  // A multipart gets here if its parts can't be found, and its source is better than nothing.
  is_text = content_type.starts_with("text/")
    or content_type.starts_with("multipart/")
    or content_type == "message/delivery-status"
  if is_text { :other } else { none }
}

fn flow_of(headers: mime.Headers) -> plain_text.Format {
  if not has_param(headers, "format", "flowed") { return :fixed }
  if has_param(headers, "delsp", "yes") { :flowed_deleting_spaces } else { :flowed }
}

fn has_param(headers: mime.Headers, name: Str, value: Str) -> Bool {
  (headers.param_lossy("content-type", name) else "").lower_ascii() == value
}

spec fn has_text(version: [Section]) -> Bool { version.size > 0 }

pub spec fn has_format(version: [Section], format: Format) -> Bool {
  any section in version { section.format == format }
}

spec fn is_all_plain(version: [Section]) -> Bool {
  every section in version { section.format is :plain }
}

// Each version is its sections that have text, so an empty version has none. Among versions of one
// kind, the sender puts the best last.
fn best_version(versions: [List<Section>]) -> List<Section> {
  // The plain version is shown unless it's empty.
  claim if any version in versions { has_text(version) and is_all_plain(version) } {
    has_text(result) and is_all_plain(result)
  }

  // That's so whatever comes with it, such as an invitation.
  claim has_format(result, :plain) == any version in versions { has_format(version, :plain) }
  claim if has_format(result, :html) {
    every version in versions {
      has_format(version, :html) or not has_format(version, :plain)
    }
  }

  // The reader never gets a blank page while some version has text, or a mix of versions.
  claim has_text(result) == any version in versions { has_text(version) }
  claim if has_text(result) {
    any version in versions { result == version }
  }

  at = versions.find_last_where(version => is_plain(version))
    else versions.find_last_where(version => has(version, :plain) and not has(version, :html))
    else versions.find_last_where(version => has(version, :plain))
    else versions.find_last_where(version => has(version, :html))
    else versions.find_last_where(version => not version.is_empty())
    else return []
  versions[at]
}

fn is_plain(version: [Section]) -> Bool {
  not version.is_empty() and version.all(section => section.format is :plain)
}

fn has(version: [Section], format: Format) -> Bool {
  version.any(section => section.format == format)
}
