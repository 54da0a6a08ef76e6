// An opened message, with everything decoded.
import extra/mime
import ./body { Section }
import ./folding { Role }
import ./line { Line }
import ./outline { Outline }
import ./part { Part }
import ./source { Source }
import ./summary { field_text }

const shown_fields = ["From", "To", "Cc", "Bcc", "Reply-To", "Date"]

pub data Field { name: Text, value: Text }

pub type Message {
  pub readonly subject: Text,
  pub readonly fields: List<Field>,
  pub readonly problems: List<Text>,  // the ways in which it's malformed
  pub readonly lines: List<Line>,
  pub readonly roles: List<Role>,  // one for each line
  pub readonly parts: List<Part>,
  pub readonly sections: List<Section>,  // the parts' texts that the lines came from
  pub readonly first_lines: List<Size>,  // where each section begins among the lines
  pub readonly has_damaged_text: Bool,   // whether it came through a broken or unknown encoding
}
  claim @lines == lines_of(@sections)
  claim @first_lines.size == @sections.size
  claim @roles.size == @lines.size and are_roles_in(@roles, @sections)

// The sections' lines, with a blank one between each two.
spec fn lines_of(sections: [Section]) -> [Line] {
  last = sections.last() else return []
  if sections.size == 1 { return last.lines }
  lines_of(sections[..sections.size - 1]) + [Line { text: "" }] + last.lines
}

// Each section's lines have their roles by that section alone.
spec fn are_roles_in(roles: [Role], sections: [Section]) -> Bool {
  last = sections.last() else return roles.size == 0
  start = roles.size - last.lines.size
  if sections.size == 1 { return folding.are_roles_of(roles, last.lines) }
  start > 0
    and folding.are_roles_of(roles[start..], last.lines)
    and roles[start - 1] is :own
    and are_roles_in(roles[..start - 1], sections[..sections.size - 1])
}

pub fn Message.new(source: Source) -> Message {
  claim body.is_text_of(result.sections, mime.parse(source.bytes, mime.Limits {}).0)

  // By the claim above, text from a broken encoding is marked. It's never shown without a warning.
  claim if any section in result.sections { section.has_broken_encoding } {
    result.has_damaged_text
  }

  (root, errors) = mime.parse(source.bytes, mime.Limits {})
  var problems = errors.map(error => "{error}")

  // A missing boundary is among the problems already.
  if may_be_cut_off(source, root) and not errors.has(:missing_final_boundary) {
    problems.push("it may have been cut off")
  }

  Outline { parts, sections } = Outline.new(root, source)
  (lines, roles, first_lines) = join_sections(sections)
  has_damaged_text = source.damage is :broken_encoding
    or sections.any(section => section.has_broken_encoding)
    or has_lost_its_text(parts, sections)
  Message {
    subject: field_text(root.headers, "subject"),
    fields: fields_of(root.headers),
    problems,
    lines,
    roles,
    parts,
    sections,
    first_lines,
    has_damaged_text,
  }
}

fn may_be_cut_off(source: Source, root: mime.Part) -> Bool {
  match source.damage {
    :intact | :open_ended => false

    // If it has parts, its closing boundary tells whether its very end is missing.
    :cut(cuts) => cuts.first < source.bytes.size or not body.has_parts(root)
    :in_doubt | :broken_encoding => true
  }
}

// A broken encoding may leave nothing of the text, and then there's no section to tell of it.
fn has_lost_its_text(parts: [Part], sections: [Section]) -> Bool {
  sections.is_empty()
    and parts.any(inner => inner.damage is :broken_encoding and not inner.is_attachment)
}

// Opens a forwarded message, or a text part by itself. Returns none for a part that can't be read.
pub fn Message.from_part(inner: Part) -> Message? {
  if inner.kind is :forwarded { return Message.new(inner.forwarded_source()) }
  if inner.kind is not :text { return none }

  has_broken_encoding = inner.damage is :broken_encoding
  section = try body.read_section(inner.as_mime())
  sections: List<Section> = [Section { ..section, has_broken_encoding }]
  (lines, roles, first_lines) = join_sections(sections)
  Message {
    subject: if inner.title.is_empty() { inner.headers.content_type() } else { inner.title },
    fields: [],
    problems: if inner.is_damaged() { ["this part is damaged"] } else { [] },
    lines,
    roles,
    parts: [],
    sections,
    first_lines,
    has_damaged_text: has_broken_encoding,
  }
}

// Whether there's more to it than the text that's shown, or that text is worth saving.
pub fn Message.has_other_parts(self) -> Bool {
  @parts.size > 1 or @parts.any(inner => inner.is_attachment or inner.is_other_text())
}

// The values that its header shows, in their order on the screen.
pub fn Message.header_values(self) -> List<Text> { @fields.map(field => field.value) + [@subject] }

fn fields_of(headers: mime.Headers) -> List<Field> {
  shown_fields
    .map(name => Field { name, value: field_text(headers, name) })
    .filter(field => not field.value.is_empty())
}

// Returns the lines, their roles and each section's first line. Each section is looked at by
// itself, so that a signature in one doesn't fold the next away.
fn join_sections(sections: [Section]) -> (List<Line>, List<Role>, List<Size>) {
  claim result.0 == lines_of(sections)
  claim result.1.size == result.0.size and are_roles_in(result.1, sections)
  claim result.2.size == sections.size

  var lines = List<Line>(), roles = List<Role>(), first_lines = List<Size>()
  for at, section in sections {
    if at > 0 {
      lines.push(Line { text: "" })
      roles.push(:own)
    }

    first_lines.push(lines.size)
    lines.extend(section.lines)
    roles.append(folding.roles_of(section.lines))
  }

  (lines, roles, first_lines)
}
