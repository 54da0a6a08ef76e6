fn text_of(source: Str) -> Text {
  read(source).map(each_line => ">".repeat(each_line.depth) + each_line.text).join("\n")
}

test "white space collapses, and inline tags don't part words" {
  expect text_of("  One\n  <b>tw</b>o <i> three</i>&nbsp;&amp; caf&eacute; ")
    == "One two three & café"
}

test "blocks have their own lines, and paragraphs have one blank line between them" {
  expect text_of("<h1>A</h1><p>B<br>C</p><p>&nbsp;</p><div>D</div><div><br></div><div>E</div>")
    == "A\n\nB\nC\n\nD\n\nE"
}

test "styles, scripts, titles and comments aren't text" {
  expect text_of(`<title>T</title><style>p {}</style><script>x("<p>")</script><!-- c -->Hi`) == "Hi"
}

test "a table has a line for each row" {
  expect text_of("<table><tr><td>Soup<td>6<tr><td>Tart<td>7</table>") == "Soup 6\nTart 7"
}

test "lists have bullets or numbers" {
  expect text_of("<ol start=3><li>A<ul><li><p>B</ul><li>C</ol>") == "  3. A\n\n    • B\n  4. C"
  expect text_of("<ol start=9223372036854775807><li>A<li>B</ol>") == "  1. A\n  2. B"
}

test "a blockquote is a quotation" {
  expect text_of("A<blockquote>B<blockquote>C</blockquote></blockquote>D</blockquote>E")
    == "A\n>B\n>>C\nD\nE"
}

test "preformatted text keeps its spaces and lines" {
  expect text_of("<pre>a   b\r\n  c</pre>d   e") == "a   b\n  c\n\nd e"
}

test "a link shows where it leads, unless its label does" {
  expect text_of(`<a href="https://a.example/x">the rota</a>.`) == "the rota <https://a.example/x>."
  expect text_of(`<a href="https://a.example/">a.example</a>`) == "a.example"
}

test "a picture shows its description, and a tracker shows nothing" {
  expect text_of(`<img alt="Logo"> Hi<a href="https://t.example"><img src="t.gif"></a>`)
    == "[Logo] Hi"
}

test "deep nesting is read like any other" {
  expect text_of("<ul><div>".repeat(20_000) + "<li>Hi").ends_with("• Hi")
}

test "an empty title doesn't hide the message" {
  expect text_of("<html><head><title/></head><body>Hello</body></html>") == "Hello"
}

test "no element that closes itself hides the text after it, or shows its tags" {
  names = "title style script textarea xmp iframe noembed noframes noscript plaintext svg a pre div"
  name = each(names.words().list())
  expect text_of("<{name}{each("/", " /", ` id="a"/`)}>One <b>two</b><style>three</style>")
    == "One two"
}

test "a line break reads the same if it closes itself" (after: Text) {
  expect text_of("a<br/>{after}") == text_of("a<br>{after}")
}

expect text_of("<br/>\u{feff}a") == "\u{feff}a"
