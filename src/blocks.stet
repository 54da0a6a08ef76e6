// The pieces that an open message is made of. Each is both drawn and measured here, since scrolling
// to a match needs the heights of rows that aren't on the screen.
import text_search { Span }
import extra/term_ui as ui
import extra/tui { Style }
import ./looks { max_levels }

const quote_style = Style { color: :magenta }
const fold_style = Style { color: :magenta, italic: true }
const match_style = Style { color: :yellow, reverse: true }

const field_name_columns = 9

// Only a paragraph wraps, and each of the others takes one row.
pub type Block = paragraph(Paragraph) | fold(Text) | rule | no_text

pub data Paragraph {
  margin: Margin,
  text: Str,
  style: Style = Style {},
  matches: [Span] = [],
  placeholder: Str = "",  // drawn if there's no text, though it isn't measured
}

// What's to the left of a paragraph.
pub type Margin = no_margin | field_name(Str) | quote_bars(Size)

fn Margin.columns(self) -> Size {
  match self {
    :no_margin => 0
    :field_name(_) => field_name_columns + 1
    :quote_bars(depth) => tui.display_width(bars(depth))
  }
}

fn bars(depth: Size) -> Text { "│ ".repeat(min(depth, max_levels)) }

// A line of a message's text that has been quoted `depth` times.
pub fn Block.line(text: Str, depth: Size, matches: [Span]) -> Block {
  if depth == 0 {
    return :paragraph(Paragraph { margin: :no_margin, text, matches })
  }

  :paragraph(Paragraph { margin: :quote_bars(depth), text, style: quote_style, matches })
}

pub fn Block.draw(self) {
  match self {
    :paragraph(paragraph) => paragraph.draw()
    :fold(what) => ui.label("▸ {what}", style: fold_style)
    :rule => ui.separator()
    :no_text => ui.label("There's no text to show.", style: ui.theme().muted)
  }
}

fn Paragraph.draw(self) {
  match @margin {
    :no_margin => @draw_text(:auto)
    :field_name(name) => ui.row(gap: 1, () => {
      style = Style { color: :cyan }
      ui.label("{name}:", style: style, align: :right, width: :fixed(field_name_columns))
      @draw_text(:fill)
    })
    :quote_bars(depth) => ui.row(() => {
      ui.label(bars(depth), style: quote_style)
      @draw_text(:fill)
    })
  }
}

fn Paragraph.draw_text(self, width: ui.Length) {
  text = if @text.is_empty() { @placeholder } else { @text }
  if @matches.is_empty() { return ui.text(text, style: @style, width: width) }
  var ranges: List<tui.StyledRange> = [tui.StyledRange { start: 0, end: text.size, style: @style }]
  for span in @matches {
    ranges.push(tui.StyledRange { start: span.start, end: span.end, style: match_style })
  }

  ui.styled_text(tui.styled_runs(text, ranges), width: width)
}

pub fn Block.height(self, columns: Int) -> Int {
  :paragraph(paragraph) = self else return 1
  @rows_above(paragraph.text.size - 1, columns) + 1
}

// Returns how many of its rows come before the one that has the byte at `offset` in its text.
pub fn Block.rows_above(self, offset: Int, columns: Int) -> Int {
  :paragraph(paragraph) = self else return 0
  text_columns = max(columns - paragraph.margin.columns(), 1)
  var end = 0
  for at, row in tui.wrap([tui.Run { text: paragraph.text }], text_columns) {
    end += row.sum(run => run.text.size)
    if end > offset { return at }
  }

  0
}
