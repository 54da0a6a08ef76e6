// An open message.
import printf
import text_search { Span }
import unicode
import extra/term_ui as ui
import extra/tui { Style }
import ./app { App }
import ./folding { Row }
import ./highlights { Place }
import ./line { Line }
import ./message { Message }
import ./part { Part }
import ./reading { Reading }

const quote_style = Style { color: :magenta }
const fold_style = Style { color: :magenta, italic: true }
const warning_style = Style { color: :yellow }
const match_style = Style { color: :yellow, reverse: true }

// A deeper quotation or part isn't indented any further, so that there's still room for its text.
const max_levels = 8

const scrollbar_columns = 1
const field_indent = 10  // for a field's name, and a space
const max_title_columns = 60
const max_part_rows = 7

pub fn help(reading: Reading) -> Text {
  // It has to fit in 80 columns, beside a search's progress.
  is_crowded = reading.can_fold and reading.can_save_all
  var keys: List<Text> = [if is_crowded { "↑↓" } else { "↑↓ scroll" }]
  if reading.can_fold {
    keys.push(if reading.is_folded { "f unfold" } else { "f fold" })
  }

  if reading.part() is some(selected) {
    keys.push("tab part")
    if selected.kind is :text | :forwarded { keys.push("enter open") }
    if selected.kind is not :group { keys.push("s save") }
  }

  if reading.can_save_all { keys.push("a save all") }
  keys.push("esc back")
  keys.join("  ")
}

// `reading` is a copy of the last in the app's trail, so handlers change that one.
pub fn show(edit app: App, reading: Reading, save_folder: Path) {
  title_bar(app.trail)

  // This doesn't scroll with the other problems, since a result may open far below its header.
  if reading.message.has_damaged_text {
    header_row("Problem", "some of this text is damaged", warning_style, [])
  }

  // Unlike the text's own size, this one doesn't lag behind when another message opens.
  ui.with_size((columns, height) => {
    // The first item is the header, which scrolls with the text.
    rows = reading.rows.value
    ui.scroll_list("text", rows.size + 1, item => {
      if item == 0 { header(reading) } else { text_row(reading, rows[item - 1]) }
    })

    edit open = app.trail.last() else return
    var text_height: Int = height
    if reading.message.has_other_parts() {
      part_list(edit open, reading.message.parts)
      text_height -= min(reading.message.parts.size, max_part_rows) + 1
    }

    // This can't be done as the message opens, since only a list that's been drawn can scroll.
    if open.scroll_target.take() is some(target) {
      scroll_to_match(reading, target, columns - scrollbar_columns, max(text_height, 0) / 2)
    }

    if ui.is_pressed(:char('f')) { toggle_folds(edit open) }
  })

  if ui.is_pressed(:enter) { descend(edit app) }
  if ui.is_pressed(:escape) or ui.is_pressed(:char('q')) { go_back(edit app) }
  if ui.is_pressed(:char('s')) { app.save_part(save_folder) }
  if ui.is_pressed(:char('a')) { app.save_all(save_folder) }
  if app.is_asking_to_salvage { salvage_dialog(edit app, save_folder) }
}

fn salvage_dialog(edit app: App, save_folder: Path) {
  ui.dialog("salvage", "This attachment is damaged", gap: 1, () => {
    ui.text(
      "It can't be saved exactly as it was sent. Save what's left, with .damaged after its name?"
    )
    ui.label("y save what's left  n cancel", style: ui.theme().muted)
    if ui.is_pressed(:char('y')) { app.salvage_part(save_folder) }
    if ui.is_pressed(:char('n')) or ui.is_pressed(:escape) { app.is_asking_to_salvage = false }
  })
}

fn descend(edit app: App) {
  if edit app.trail.last() is some(open) { open.top_item = ui.visible_items("text").0 }
  if app.descend() { ui.scroll_to("text", 0) }
}

fn go_back(edit app: App) {
  app.go_back()
  if app.trail.last() is some(outer) { ui.scroll_to("text", outer.top_item) }
}

// Shows the way down to the open message. If that doesn't fit, its start is what's left out.
fn title_bar(trail: [Reading]) {
  subjects = trail.map(reading => tui.truncate(subject_of(reading.message), max_title_columns))
  ui.with_size(height: :fixed(1), (columns, _) => {
    title = unicode.truncate_start(" " + subjects.join(" › "), columns)
    ui.label(unicode.pad_end(title, columns), style: Style { reverse: true, bold: true })
  })
}

// The text keeps the focus and the arrows, so Tab moves through the parts.
fn part_list(edit open: Reading, parts: [Part]) {
  ui.separator()
  height = ui.Length.fixed(min(parts.size, max_part_rows))
  open.selected_part = ui.list(
    "parts",
    parts.size,
    open.selected_part,
    takes_focus: false,
    height: height,
    at => { part_row(parts[at]) },
  )

  if ui.is_pressed(:tab) { open.step_part(1) }
  if ui.is_pressed(:tab, mods: :shift) { open.step_part(-1) }
}

fn part_row(shown: Part) {
  what = if shown.kind is :forwarded { "forwarded message" } else { shown.headers.content_type() }
  label = if shown.title.is_empty() { what } else { "{shown.title} ({what})" }
  ui.row(gap: 1, () => {
    style = Style {
      color: if shown.is_attachment { :green } else { :usual },
      dim: shown.kind is :group,
    }

    ui.label("  ".repeat(min(shown.depth, max_levels)) + label, style: style, width: :fill)
    if shown.is_damaged() { ui.label("damaged", style: warning_style) }
    if shown.kind is not :group { ui.label(printf.format_size(shown.size, :decimal)) }
  })
}

// The line at the top of the screen stays there.
fn toggle_folds(edit reading: Reading) {
  (top, _) = ui.visible_items("text")
  row = reading.toggle_folds(max(top - 1, 0))
  if top > 0 { ui.scroll_to("text", row + 1) }
}

fn subject_of(open: Message) -> Str {
  if open.subject.is_empty() { "(no subject)" } else { open.subject }
}

fn header(reading: Reading) {
  open = reading.message.value
  for at, field in open.fields {
    header_row(field.name, field.value, Style {}, reading.highlights.in_header(at))
  }

  in_subject = reading.highlights.in_header(open.fields.size)
  header_row("Subject", subject_of(open), Style { bold: true }, in_subject)
  for problem in open.problems { header_row("Problem", problem, warning_style, []) }
  ui.separator()
  if open.lines.is_empty() {
    ui.label("There's no text to show.", style: ui.theme().muted)
  }
}

fn header_row(name: Str, value: Str, style: Style, matches: [Span]) {
  ui.row(gap: 1, () => {
    ui.label(
      "{name}:",
      style: Style { color: :cyan },
      align: :right,
      width: :fixed(field_indent - 1),
    )
    paragraph(value, style, matches, :fill)
  })
}

fn text_row(reading: Reading, row: Row) {
  open = reading.message.value
  if not row.is_fold {
    return text_line(open.lines[row.start], reading.highlights.in_line(row.start))
  }

  count = row.end - row.start
  what = if open.roles[row.start] is :signature {
    "signature"
  } else {
    count.with_noun("quoted line", "quoted lines")
  }

  ui.label("▸ {what}", style: fold_style)
}

fn quote_bars(shown: Line) -> Text { "│ ".repeat(min(shown.depth, max_levels)) }

fn text_line(shown: Line, matches: [Span]) {
  if shown.depth == 0 { return paragraph(shown.text, Style {}, matches, :auto) }
  ui.row(() => {
    ui.label(quote_bars(shown), style: quote_style)
    paragraph(shown.text, quote_style, matches, :fill)
  })
}

fn paragraph(text: Str, style: Style, matches: [Span], width: ui.Length) {
  if matches.is_empty() { return ui.text(text, style: style, width: width) }
  var ranges: List<tui.StyledRange> = [tui.StyledRange { start: 0, end: text.size, style }]
  for span in matches {
    ranges.push(tui.StyledRange { start: span.start, end: span.end, style: match_style })
  }

  ui.styled_text(tui.styled_runs(text, ranges), width: width)
}

// Scrolls so that at most `margin` rows are above the match. Scrolling back up could lose one
// that's near the end, so this goes to an earlier item and then only down.
fn scroll_to_match(reading: Reading, target: Place, columns: Int, margin: Size) {
  var (item, above) = locate(reading, target, columns)
  while item > 0 and above < margin {
    item -= 1
    above += item_height(reading, item, columns)
  }

  ui.scroll_to("text", item)
  ui.scroll_by("text", max(above - margin, 0))
}

// Returns the item that a match begins in, and how many of that item's rows are above it.
fn locate(reading: Reading, target: Place, columns: Int) -> (Size, Int) {
  match target {
    :in_header(found) => {
      (values, at) = (reading.message.header_values(), found.start.line)
      above = values[..at].sum(value => height_of(value, columns - field_indent))
      (0, above + rows_above(values[at], found.start.offset, columns - field_indent))
    }
    :in_text(found) => {
      shown = reading.message.lines[found.start.line]
      width = columns - tui.display_width(quote_bars(shown))
      (reading.row_of(found.start.line) + 1, rows_above(shown.text, found.start.offset, width))
    }
  }
}

fn item_height(reading: Reading, item: Size, columns: Int) -> Int {
  open = reading.message.value
  if item == 0 {
    return (open.header_values() + open.problems).sum(
      value => height_of(value, columns - field_indent)
    ) + 1
  }

  row = reading.rows.value[item - 1]
  shown = open.lines[row.start]
  if row.is_fold {
    1
  } else {
    height_of(shown.text, columns - tui.display_width(quote_bars(shown)))
  }
}

fn height_of(text: Str, columns: Int) -> Int { rows_above(text, text.size - 1, columns) + 1 }

// Returns how many rows of a paragraph come before the one that has the byte at `offset`.
fn rows_above(text: Str, offset: Int, columns: Int) -> Int {
  var end = 0
  for at, row in tui.wrap([tui.Run { text }], max(columns, 1)) {
    end += row.sum(run => run.text.size)
    if end > offset { return at }
  }

  0
}
