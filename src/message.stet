// An opened message, with everything decoded.
import extra/mime
import ./body
import ./line { Line }
import ./mailbox { Source }
import ./summary { field_text }

const shown_fields = ["From", "To", "Cc", "Bcc", "Reply-To", "Date"]

pub data Field { name: Text, value: Text }

pub type Message {
  pub readonly subject: Text,
  pub readonly fields: List<Field>,
  pub readonly problems: List<Text>,  // the ways in which it's malformed
  pub readonly lines: List<Line>,
}

pub fn Message.new(source: Source) -> Message {
  (root, errors) = mime.parse(source.bytes, mime.Limits {})
  var problems = errors.map(error => "{error}")
  if source.doubt is not none and not errors.has(:missing_final_boundary) {
    problems.push("it may have been cut off")
  }

  Message {
    subject: field_text(root.headers, "subject"),
    fields: fields_of(root.headers),
    problems,
    lines: lines_of(body.readable(root)),
  }
}

fn fields_of(headers: mime.Headers) -> List<Field> {
  shown_fields
    .map(name => Field { name, value: field_text(headers, name) })
    .filter(field => not field.value.is_empty())
}

fn lines_of(sections: [body.Section]) -> List<Line> {
  var lines = List<Line>()
  for section in sections {
    if not lines.is_empty() { lines.push(Line { text: "" }) }
    lines.extend(section.lines)
  }

  lines
}
