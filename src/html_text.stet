// Reads a text/html body into lines. Nothing that it refers to is fetched.
import html
import html/appearance
import ./line { Line }

type Layout = inline | cell | block | paragraph | unseen

table layout_of(tag: Str) -> Layout {
  "td" or "th"                   => :cell
  "div" or "tr" or "table" or "li" or "ul" or "ol" or "dt" or "dd" => :block
  "blockquote" or "center" or "address" or "caption" or "form" => :block
  "section" or "article" or "header" or "footer" or "figure" => :block
  "p" or "pre" or "h1" or "h2" or "h3" or "h4" or "h5" or "h6" => :paragraph
  "script" or "style" or "title" => :unseen
  else                           => :inline
}

fn holds_raw_text(tag: Str) -> Bool {
  layout_of(tag) is :unseen
    or tag is "textarea" | "xmp" | "iframe" | "noembed" | "noframes" | "plaintext"
}

// A list that's deeper than this isn't indented any further.
const max_indent_levels = 8

type Link { address: Text, label: Text = "" }

// Mail is often badly nested, so this counts the open elements of each kind and builds no tree.
type Writer {
  lines: List<Line> = [],
  current: Text = "",
  bullet: Text = "",  // what the next line begins with
  wants_space: Bool = false,
  quote_depth: Size = 0,
  is_preformatted: Bool = false,
  is_unseen: Bool = false,
  lists: List<Int?> = [],  // for each open list, the number of its next item if it has numbers
  link: Link? = none,
}

pub fn read(source: Str) -> List<Line> {
  var writer = Writer {}, rest = source, tokens = html.tokenizer(source)
  while tokens.next() is some(token) {
    match token {
      :start(tag) => {
        writer.open(tag)

        // After <title/> or <style/>, the tokenizer would take all the rest for their contents.
        if tag.is_self_closing and not tag.foreign and holds_raw_text(tag.name) {
          rest = rest[tokens.position..]
          tokens = html.tokenizer(rest)
        }
      }
      :end(name) => writer.close(name)
      :text(text) => writer.add_text(text)
      :comment(_) => {}
    }
  }

  writer.close_link()
  writer.end_line()
  line.trim(writer.lines)
}

fn Writer.open(edit self, tag: html.Tag) {
  @separate(tag.name)
  @is_unseen = layout_of(tag.name) is :unseen and not tag.is_self_closing
  match tag.name {
    "br" => @break_line()
    "hr" => @add_rule()
    "blockquote" => @quote_depth += 1
    "pre" => @is_preformatted = true
    "ul" => @lists.push(none)
    "ol" => @lists.push(first_number(tag))
    "li" => @begin_item()
    "a" => @open_link(tag.get("href") else "")
    "img" => if tag.get("alt") is some(alt) and not line.is_blank(alt) {
      @add_words("[{alt.trim()}]")
    }
    else => {}
  }
}

fn Writer.close(edit self, name: Str) {
  @separate(name)
  @is_unseen = false
  match name {
    "blockquote" => if @quote_depth > 0 { @quote_depth -= 1 }
    "pre" => @is_preformatted = false
    "ul" | "ol" => _ = @lists.pop()
    "li" => @bullet = ""
    "a" => @close_link()
    else => {}
  }
}

// Parts an element from the text on one side of it.
fn Writer.separate(edit self, name: Str) {
  match layout_of(name) {
    :cell => @wants_space = true
    :block => @end_line()
    :paragraph => {
      @end_line()
      @add_blank_line()
    }
    :inline | :unseen => {}
  }
}

fn Writer.add_text(edit self, text: Str) {
  if @is_unseen { return }
  if not @is_preformatted { return @add_words(text) }
  for at, piece in text.split_text("\n") {
    if at > 0 { @break_line() }
    @write(piece)
  }
}

// Any run of white space counts as one space.
fn Writer.add_words(edit self, text: Str) {
  if text.trim_start().size < text.size { @wants_space = true }
  for word in text.words() {
    @write(word)
    @wants_space = true
  }

  if not text.is_empty() and text.trim_end().size == text.size { @wants_space = false }
}

fn Writer.write(edit self, text: Str) {
  if @current.is_empty() {
    @current = replace(edit @bullet, "")
  } else if @wants_space {
    @current.push(' ')
  }

  @wants_space = false
  @current.add(text)
  if edit @link is some(link) { link.label.add(text) }
}

fn Writer.end_line(edit self) {
  if not @current.is_empty() { @break_line() }
}

fn Writer.break_line(edit self) {
  text = replace(edit @current, "")
  if line.is_blank(text) { return @add_blank_line() }
  @lines.push(Line { text: text.replace("\u{a0}", " "), depth: @quote_depth })
}

// Layouts are full of empty spacers, so one blank line stands for any number.
fn Writer.add_blank_line(edit self) {
  if @lines.last() is some(last) and not last.text.is_empty() {
    @lines.push(Line { text: "", depth: @quote_depth })
  }
}

fn Writer.add_rule(edit self) {
  @end_line()
  @write("_".repeat(32))
  @end_line()
}

fn first_number(list: html.Tag) -> Int {
  if appearance.parse_integer(list.get("start") else "") is some(number)
      and i32.of(number) is not none {
    return number
  }

  1
}

fn Writer.begin_item(edit self) {
  indent = "  ".repeat(min(@lists.size, max_indent_levels))
  if @lists.last() is some(some(number)) {
    @bullet = "{indent}{number}. "
    @lists[@lists.size - 1] = number + 1
  } else {
    @bullet = "{indent}• "
  }
}

fn Writer.open_link(edit self, address: Str) {
  @close_link()
  if address.trim().lower_ascii().starts_with("http") { @link = Link { address: address.trim() } }
}

// A link's address follows its label, unless the label already says it or there's nothing to see.
fn Writer.close_link(edit self) {
  link = @link.take() else return
  if line.is_blank(link.label) or bare_address(link.label) == bare_address(link.address) { return }
  @add_words(" <{link.address}>")
}

fn bare_address(address: Str) -> Str {
  address.trim_prefix("https://").trim_prefix("http://").trim_suffix("/")
}
