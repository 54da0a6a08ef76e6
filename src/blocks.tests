type Words = Int where 1 <= it <= 30
type Columns = Int where 20 <= it <= 80

test "a block is drawn in as many rows as it measures" (words: Words, columns: Columns) {
  text = each("hay ", "干草").repeat(words) + "end"
  all: List<Block> = [
    Block.line(text, each(0, 1, 9), []),
    :paragraph(Paragraph { margin: :field_name("To"), text }),
    :fold("signature"),
    :rule,
    :no_text,
  ]
  var session = ui.Session.new((columns, 100))
  frame = session.render((edit provider) => with ui.View = edit provider {
    for block in all { block.draw() }
    ui.label("Below")
  })

  expect frame.text().lines()[all.sum(block => block.height(columns))].starts_with("Below")
}
