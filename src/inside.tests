import ./prefixes
import ./samples { attachment, forward, multipart, part }

fn finds(query: Str, sent: [u8]) -> Bool {
  fits(Source { bytes: copy sent }, prefixes.parse(query).inside_terms)
}

fn forwarded(message: Str, times: Int) -> Text {
  var outer = Text(message)
  for _ in 0..times { outer = forward(outer) }
  outer
}

test "a file is found by its name, however it was sent, and damaged or not" {
  file = each(
    attachment("Old  Résumé.doc", "7bit", "x"),
    attachment("old resume.doc", "base64", "*!"),
    attachment("old resume.doc", "unheard-of", "x"),
    part("image/png; name*=utf-8''old%20r%C3%A9sum%C3%A9", "x"),
    part("text/plain; name=\"=?utf-8?Q?old_r=C3=A9sum=C3=A9?=\"", "x"),
    part("message/rfc822; name=\"old resume.eml\"", "\nx"),
    part("text/plain", "Hi\nbegin 644 old resume.doc\n#86)C\n`\nend\n"),
  )
  sent = forwarded(each(file, multipart("mixed", [part("text/plain", "Hi"), file])), each(0, 1))
  expect finds(each("file:", `file:"old resume"`, "-file:other"), sent)
}

test "a part that was given no name has none, whatever it would be saved as" {
  sent = multipart("mixed", [part("image/png", "x"), forward("Subject: Visit\n\nHi")])
  expect not finds(each("file:", "file:visit", "file:attachment"), sent)
}

test "forwards are searched 20 deep" {
  depth = each(19, 20, 21)
  expect finds("file:map", forwarded(attachment("map.png", "7bit", "x"), depth)) == (depth <= 20)
}

test "to: doesn't look in forwards" { expect not finds("to:ann", forward("To: Ann\n\nHi")) }
