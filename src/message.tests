import codec
import ./samples { multipart, part }
import ./source { Cuts }

fn opened(text: Str) -> Message { Message.new(Source { bytes: copy text.bytes }) }

test "the fields that a message has are decoded" {
  message =
    opened("To: =?utf-8?Q?Zo=C3=AB?= <z@x>,\n b@x\nX-Spam: no\nFrom: a@x\nSubject: Hi\n\nText")
  expect message.subject == "Hi" and message.problems == []
  expect message.fields
    == [Field { name: "From", value: "a@x" }, Field { name: "To", value: "Zoë <z@x>, b@x" }]
}

test "a blank line separates the text of two parts" {
  message = opened(multipart("mixed", [part("text/plain", "a"), part("text/html", "b")]))
  expect message.lines.map(shown => shown.text) == ["a", "", "b"] and message.first_lines == [0, 2]
}

test "a malformed message shows what it can, and says what's wrong" {
  message = opened(part("multipart/mixed; boundary=b", "--b\n\nHello"))
  expect message.lines == [Line { text: "Hello" }]
  expect message.problems.size == 1 and message.problems[0].contains("closing boundary")
}

test "a signature ends with its part" {
  message = opened(multipart("mixed", [part("text/plain", "-- \nAnn"), part("text/plain", "More")]))
  expect message.roles == [:signature, :signature, :own, :own]
}

test "one visible character is enough for the plain version" (before: Text, after: Text) {
  text = before + each("x", ".", "é", "中", "🙂") + after
  plain = "Content-Transfer-Encoding: base64\n"
    + part("text/plain; charset=utf-8; format={each("fixed", "flowed")}", codec.base64(text))
  with_html = opened(multipart("alternative", [plain, part("text/html", "formatted")]))
  expect not with_html.lines.is_empty() and with_html.lines == opened(plain).lines
}

test "a message whose end is in doubt says so, unless its parts close" {
  (text, problem_count) =
    each((part("text/plain", "Hi\n"), 1), (multipart("mixed", [part("text/plain", "Hi")]), 0))
  source = Source {
    bytes: copy text.bytes,
    damage: :cut(Cuts { first: text.size, last: text.size }),
  }

  expect Message.new(source).problems.size == problem_count
}
