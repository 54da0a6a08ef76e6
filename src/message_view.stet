// An open message.
import printf
import unicode
import extra/term_ui as ui
import extra/tui { Style }
import ./app { App }
import ./highlights { Place }
import ./looks { max_levels, no_subject, warning_style }
import ./message_layout { Item, blocks_of, item_at, item_count }
import ./part { Part }
import ./reading { Reading }

const scrollbar_columns = 1
const max_title_columns = 60
const max_part_rows = 7

pub fn help(reading: Reading) -> Text {
  // It has to fit in 80 columns, beside a search's progress.
  is_crowded = reading.can_fold and reading.can_save_all
  var keys: List<Text> = [if is_crowded { "↑↓" } else { "↑↓ scroll" }]
  if reading.can_fold {
    keys.push(if reading.is_folded { "f unfold" } else { "f fold" })
  }

  if reading.part() is some(selected) {
    keys.push("tab part")
    if selected.kind is :text | :forwarded { keys.push("enter open") }
    if selected.kind is not :group { keys.push("s save") }
  }

  if reading.can_save_all { keys.push("a save all") }
  keys.push("esc back")
  keys.join("  ")
}

// Shows the last message in the app's trail.
pub fn show(edit app: App, save_folder: Path) {
  title_bar(app.trail)
  if edit app.trail.last() is some(reading) { contents(edit reading) }
  handle_keys(edit app, save_folder)
  if app.is_asking_to_salvage { salvage_dialog(edit app, save_folder) }
}

// Shows the way down to the open message. If that doesn't fit, its start is what's left out.
fn title_bar(trail: [Reading]) {
  subjects = trail.map(reading => {
    subject = reading.message.subject
    tui.truncate(if subject.is_empty() { no_subject } else { subject }, max_title_columns)
  })

  ui.with_size(height: :fixed(1), (columns, _) => {
    title = unicode.truncate_start(" " + subjects.join(" › "), columns)
    ui.label(unicode.pad_end(title, columns), style: Style { reverse: true, bold: true })
  })
}

fn contents(edit reading: Reading) {
  // This doesn't scroll with the other problems, since a result may open far below its header.
  if reading.message.has_damaged_text {
    message_layout.problem_block("some of this text is damaged").draw()
  }

  // Unlike the text's own size, this one doesn't lag behind when another message opens.
  ui.with_size((columns, height) => {
    text_list(reading)
    parts_height = if reading.message.has_other_parts() { part_list(edit reading) } else { 0 }

    // This can't be done as the message opens, since only a list that's been drawn can scroll.
    if reading.scroll_target.take() is some(target) {
      margin = max(height - parts_height, 0) / 2
      scroll_to_match(reading, target, columns - scrollbar_columns, margin)
    }
  })
}

fn text_list(reading: Reading) {
  ui.scroll_list("text", item_count(reading), position => {
    for block in blocks_of(reading, item_at(position)) { block.draw() }
  })
}

fn scroll_to_match(reading: Reading, target: Place, columns: Int, margin: Size) {
  (position, rows_down) = message_layout.way_to(reading, target, columns, margin)
  ui.scroll_to("text", position)
  ui.scroll_by("text", rows_down)
}

// Returns how many rows it takes. The text keeps the focus and the arrows, so Tab moves through the
// parts.
fn part_list(edit reading: Reading) -> Size {
  ui.separator()
  rows = min(reading.message.parts.size, max_part_rows)
  reading.selected_part = ui.list(
    "parts",
    reading.message.parts.size,
    reading.selected_part,
    takes_focus: false,
    height: :fixed(rows),
    at => { part_row(reading.message.parts[at]) },
  )

  if ui.is_pressed(:tab) { reading.step_part(1) }
  if ui.is_pressed(:tab, mods: :shift) { reading.step_part(-1) }
  rows + 1
}

fn part_row(shown: Part) {
  what = if shown.kind is :forwarded { "forwarded message" } else { shown.headers.content_type() }
  label = if shown.title.is_empty() { what } else { "{shown.title} ({what})" }
  ui.row(gap: 1, () => {
    style = Style {
      color: if shown.is_attachment { :green } else { :usual },
      dim: shown.kind is :group,
    }

    ui.label("  ".repeat(min(shown.depth, max_levels)) + label, style: style, width: :fill)
    if shown.is_damaged() { ui.label("damaged", style: warning_style) }
    if shown.kind is not :group { ui.label(printf.format_size(shown.size, :decimal)) }
  })
}

fn handle_keys(edit app: App, save_folder: Path) {
  if ui.is_pressed(:char('f')) { toggle_folds(edit app) }
  if ui.is_pressed(:enter) { descend(edit app) }
  if ui.is_pressed(:escape) or ui.is_pressed(:char('q')) { go_back(edit app) }
  if ui.is_pressed(:char('s')) { app.save_part(save_folder) }
  if ui.is_pressed(:char('a')) { app.save_all(save_folder) }
}

// The line at the top of the screen stays there.
fn toggle_folds(edit app: App) {
  edit reading = app.trail.last() else return
  match item_at(ui.visible_items("text").0) {
    :header => _ = reading.toggle_folds(0)
    :row(top) => ui.scroll_to("text", Item.row(reading.toggle_folds(top)).position())
  }
}

fn descend(edit app: App) {
  if edit app.trail.last() is some(reading) { reading.top_item = ui.visible_items("text").0 }
  if app.descend() { ui.scroll_to("text", 0) }
}

fn go_back(edit app: App) {
  app.go_back()
  if app.trail.last() is some(outer) { ui.scroll_to("text", outer.top_item) }
}

fn salvage_dialog(edit app: App, save_folder: Path) {
  ui.dialog("salvage", "This attachment is damaged", gap: 1, () => {
    ui.text(
      "It can't be saved exactly as it was sent. Save what's left, with .damaged after its name?"
    )
    ui.label("y save what's left  n cancel", style: ui.theme().muted)
    if ui.is_pressed(:char('y')) { app.salvage_part(save_folder) }
    if ui.is_pressed(:char('n')) or ui.is_pressed(:escape) { app.is_asking_to_salvage = false }
  })
}
