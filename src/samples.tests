// Builds the parts of messages for tests.

pub fn part(content_type: Str, body: Str) -> Text { "Content-Type: {content_type}\n\n{body}" }

// The boundary is named after `subtype`, so a multipart can hold those of other subtypes.
pub fn multipart(subtype: Str, parts: [Text]) -> Text {
  inside = parts.map(inner => "--{subtype}-edge\n{inner}\n").join("")
  part("multipart/{subtype}; boundary={subtype}-edge", "{inside}--{subtype}-edge--\n")
}

pub fn attachment(name: Str, encoding: Str, encoded: Str) -> Text {
  "Content-Disposition: attachment; filename=\"{name}\"\nContent-Transfer-Encoding: {encoding}\n"
    + part("application/octet-stream", encoded)
}
