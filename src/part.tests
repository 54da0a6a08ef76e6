import ./outline { Outline }
import ./samples { attachment, multipart, part }
import ./source { Cuts }

fn parts_of(source: Source) -> List<Part> {
  (root, _) = mime.parse(source.bytes, mime.Limits {})
  Outline.new(root, source).parts
}

fn parts_in(message: Str, damage: Damage = :intact) -> List<Part> {
  parts_of(Source { bytes: copy message.bytes, damage })
}

fn damaged_titles(parts: [Part]) -> List<Text> {
  parts.filter(found => found.is_damaged()).map(found => found.title)
}

fn two_files() -> Text {
  multipart("mixed", [attachment("a", "base64", "QUJD"), attachment("b", "7bit", "one\ntwo")])
}

test "the outline has every part at its depth, and stops at a forwarded message" {
  versions = multipart("alternative", [part("text/plain", "Hi"), part("text/html", "Hi")])
  forwarded =
    part("message/rfc822", "Subject: Inner\n" + multipart("related", [part("image/png", "")]))
  parts = parts_in(multipart("mixed", [versions, attachment("a.bin", "base64", "QUJD"), forwarded]))
  expect parts.map(found => (found.depth, found.kind, found.title, found.is_attachment)) == [
    (0, :group, "", false),
    (1, :group, "", false),
    (2, :text, "", false),
    (2, :text, "", false),
    (1, :file, "a.bin", true),
    (1, :forwarded, "Inner", true),
  ]
  expect parts[4].size == 3 and damaged_titles(parts) == []
}

test "a digest's parts and attached .eml files are forwarded messages" {
  expect parts_in(multipart("digest", ["\nSubject: One\n\nHi"]))[1].kind is :forwarded
  encoded = parts_in(attachment("a.EML", "base64", "U3ViamVjdDogSGkK"))[0]
  expect encoded.kind is :forwarded and encoded.forwarded_source().bytes == "Subject: Hi\n"
}

test "a uuencoded file is listed under its text" {
  parts = parts_in("\nBefore\nbegin 644 cat.txt\n#0V%T\n`\nend\n")
  expect parts.map(found => (found.depth, found.title, found.is_damaged()))
    == [(0, "", false), (1, "cat.txt", false)]
  expect parts[1].size == 3
}

type Line = opening(Bool) | boundary(Bool) | closing(Bool) | blank | text | forward

test "parts are outlined however their boundaries are arranged" (lines: List<Line>) {
  message = lines.map(line => match line {
    :opening(name) => "Content-Type: multipart/mixed; boundary={name}\n\n--{name}"
    :boundary(name) => "--{name}"
    :closing(name) => "--{name}--"
    :blank => ""
    :text => "text"
    :forward => "Content-Type: message/rfc822\n"
  })

  source = Source { bytes: message.join(each("\n", "\r\n")).into_bytes() }
  (root, _) =
    mime.parse(source.bytes, mime.Limits { max_depth: each(1, 100), max_parts: each(3, 100) })
  expect Outline.new(root, source).parts[0].depth == 0
}

test "a part that can't be decoded is damaged" {
  (encoding, encoded) = each(("base64", "QU!D"), ("base64", "QUJDR"), ("x-unknown", "abc"))
  expect damaged_titles(parts_in(attachment("a", encoding, encoded))) == ["a"]
}

table Trailer | text: Str {
  space       | " "
  tab         | "\t"
  newline     | "\n"
  crlf        | "\r\n"
  word        | "home"
  padded      | "RUY="
  equals      | "=="
  stop        | "."
}

test "Base64 is whole just if only white space follows its padding" (after: List<Trailer>) {
  (encoded, sent) = each(("QQ==", "A"), ("QUI=", "AB"), ("QUJD\nRA=\n=", "ABCD"))
  rest = after.map(piece => piece.text).join("")
  found = parts_in(attachment("a", "base64", encoded + rest))[0]
  expect found.is_damaged() == not rest.is_blank()
  if rest.is_blank() { expect found.exact_bytes() == sent.bytes }
}

test "Base64 that isn't listed as damaged can be saved, and has the size that's listed" {
  var encoded = ""
  for _ in 0..5 { encoded.add(each("", "R", "QUJ", "=", "\n", "-")) }
  found = parts_in(attachment("a", "base64", encoded))[0]
  expect found.is_damaged() or found.exact_bytes()?.size == found.size
}

test "a part with no boundary after it is damaged, and those before it aren't" {
  (cut_off, _) = two_files().cut_text(each("two", "\ntwo", "edge--"))
  expect damaged_titles(parts_in(cut_off)) == ["b"]
}

test "a part that's in doubt is damaged" {
  at = try two_files().bytes.find_bytes("JD")
  expect damaged_titles(parts_in(two_files(), :cut(Cuts { first: at, last: at }))) == ["a"]
}

test "the parts of a damaged forwarded message are damaged too" {
  forwarded = parts_in(part("message/rfc822", two_files()), :cut(Cuts { first: 0, last: 0 }))[0]
  expect damaged_titles(parts_of(forwarded.forwarded_source())) == ["a", "b"]
}

test "a part that was cut off and then wrapped in another message is damaged" {
  (cut_off, _) = two_files().cut_text("\ntwo")
  with_footer = multipart("related", [cut_off, part("text/plain", "To leave this list, write.")])
  expect damaged_titles(parts_in(with_footer)) == ["b"]
}

test "a stray line in a header doesn't damage the letter's text, or the parts of a group" {
  text = "Content-Type: text/plain\nstray\n\nHi\nbegin 644 cat.txt\n#0V%T\n`\nend\n"
  group = two_files().replace("mixed-edge\n\n", "mixed-edge\nstray\n\n")
  expect damaged_titles(parts_in(each(text, group))) == []
}

test "an attachment is whole if it has no header, or nothing under its header" {
  empty = multipart("mixed", ["Content-Type: image/png" + each("", "\n", "\n\n")])
  digest = multipart("digest", ["\nSubject: One\n\nHi"])
  expect damaged_titles(parts_in(each(empty, digest).replace("\n", each("\n", "\r\n")))) == []
}

test "a part whose header is too long to read is damaged, since its encoding may be lost" {
  long = "X-Long: {"x".repeat(1000)}\n".repeat(1100) + attachment("a", "base64", "QUJD")
  parts = parts_in(each(long, multipart("mixed", [attachment("b", "base64", "QUJD"), long])))
  expect parts.count(found => found.is_damaged()) == 1 and parts[parts.size - 1].is_damaged()
}
