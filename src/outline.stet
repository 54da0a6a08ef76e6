// Goes through a message's nested parts once, listing each and reading the text to show.
import extra/mime
import ./blank_lines { ends_with_blank_line }
import ./body { Section }
import ./part { Part }
import ./source { PartDamage, Source, at_least_in_doubt }

// Each group comes before its own parts. A forwarded message is one part, and has no sections,
// until it's opened.
pub data Outline { parts: List<Part>, sections: List<Section> }

// `root` was parsed from `source`.
pub fn Outline.new(root: mime.Part, source: Source) -> Outline {
  claim body.is_text_of(result.sections, root)

  var parts = List<Part>()
  sections = visit(edit parts, root, 0, source.bytes.size, source)
  Outline { parts, sections }
}

// Lists `found` and all that's in it, and returns the text to show for them. `group_end` is where
// the group that holds `found` ends.
fn visit(
  edit parts: List<Part>,
  found: mime.Part,
  depth: Size,
  group_end: Size,
  source: Source,
) -> List<Section> {
  claim body.is_text_of(result, found)

  if not body.has_parts(found) {
    return visit_leaf(edit parts, found, depth, group_end, source)
  }

  parts.push(Part.group(found, depth))
  var texts = List<List<Section>>()
  for inner in found.parts {
    texts.push(visit(edit parts, inner, depth + 1, found.end, source))
  }

  body.text_of_group(found, texts)
}

fn visit_leaf(
  edit parts: List<Part>,
  found: mime.Part,
  depth: Size,
  group_end: Size,
  source: Source,
) -> List<Section> {
  proved require not body.has_parts(found)
  claim body.is_text_of(result, found)

  leaf = Part.leaf(found, depth, damage_by_place(found, depth, group_end, source))

  // Finding this out again as the text is read would slow a search by a fifth.
  var has_broken_encoding = leaf.damage is :broken_encoding
  parts.push(leaf)
  for file in body.files_within_text(found) {
    inner = Part.leaf(file, depth + 1, source.damage_to(file.start, file.end, is_whole_body: false))

    // Text that opens with a broken file, with no header above it, is warned of too.
    if inner.damage is :broken_encoding and file.start == found.start { has_broken_encoding = true }
    parts.push(inner)
  }

  body.text_of_leaf(found, has_broken_encoding)
}

// Returns the damage that shows in where a part begins and ends, without decoding it.
fn damage_by_place(found: mime.Part, depth: Size, group_end: Size, source: Source) -> PartDamage {
  is_cut_off = if depth > 0 {
    // A part of a group is only known to be whole if that group's own boundary follows it.
    source.bytes[found.end..group_end].trim_start().is_empty()
  } else {
    // After a cut just below the header, its blank line is taken for the mailbox's.
    found.body.is_empty() and not ends_with_blank_line(found.headers.raw)
  }

  // The field that names its encoding may be past the limit on a header.
  is_header_unread = found.headers.raw.size < found.body_start - found.start
  damage = source.damage_to(found.start, found.end, is_whole_body: depth == 0)
  if is_cut_off or is_header_unread { at_least_in_doubt(damage) } else { damage }
}
