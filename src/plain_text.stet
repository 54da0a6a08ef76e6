// Reads a text/plain body into lines.
import ./line { Line }

// With format=flowed (RFC 3676), a line that ends in a space goes on in the next. With DelSp=yes
// as well, that space isn't part of the text.
pub type Format = fixed | flowed | flowed_deleting_spaces

pub fn read(text: Str, format: Format) -> List<Line> {
  // Unless lines are being joined, each one that has no mark is the writer's own, just as it was.
  claim if format is :fixed {
    every raw in text.lines() {
      raw.starts_with(">") or line.is_blank(raw) or result.has(Line { text: raw })
    }
  }

  lines = if format is :fixed {
    text.lines().map(raw => fixed_line(raw))
  } else {
    reflow(text, format)
  }

  line.trim(lines)
}

// Programs write a second level of quoting as either ">>" or "> >".
fn fixed_line(raw: Str) -> Line {
  claim if raw.starts_with(">") { result.depth > 0 } else { result == Line { text: raw } }

  var rest = raw, depth = 0
  while rest.strip_prefix(">") is some(after) {
    rest = after.trim_prefix(" ")
    depth += 1
  }

  Line { text: rest, depth }
}

fn reflow(text: Str, format: Format) -> List<Line> {
  var lines = List<Line>(), is_open = false
  for raw in text.lines() {
    unquoted = raw.trim_start_chars(">")
    depth = raw.size - unquoted.size
    content = unquoted.trim_prefix(" ")
    starts_signature = content == "-- "
    goes_on = content.ends_with(" ") and not starts_signature
    piece = if goes_on and format is :flowed_deleting_spaces {
      content.trim_suffix(" ")
    } else {
      content
    }

    if is_open and not starts_signature and lines[lines.size - 1].depth == depth {
      lines[lines.size - 1].text.add(piece)
    } else {
      lines.push(Line { text: piece, depth })
    }

    is_open = goes_on
  }

  lines
}
