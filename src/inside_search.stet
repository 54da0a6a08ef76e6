// Judges the prefixed terms for which a message has to be read.
import ./message { Message }
import ./phrases
import ./source { Source }

const max_forward_depth = 20

pub type Scope = recipients | text | file_names
pub data InsideTerm { scope: Scope, phrase: Text, is_negated: Bool }

// The message is opened just as it is for the screen, so the two can't disagree.
pub fn fits(source: Source, terms: [InsideTerm]) -> Bool {
  opened = Message.new(source)
  terms.all(term => has(opened, 0, term) != term.is_negated)
}

// Here and below, `depth` is how many forwards deep the message is.
fn has(opened: Message, depth: Size, term: InsideTerm) -> Bool {
  // A message's lines are those of its sections. None of them is passed over, folded or not.
  spec is_shown = any section in opened.sections { phrases.is_in_lines(section.lines, term.phrase) }
  claim if term.scope is :text and is_shown { result }

  // Nothing else of a message in the list counts, unless it's in a forward.
  claim if term.scope is :text and depth == 0 and result {
    is_shown or any inner in opened.parts { inner.kind is :forwarded }
  }

  match term.scope {
    :recipients => opened.fields.any(field => {
      field.name is "To" | "Cc" | "Bcc" and phrases.is_in(field.value, term.phrase)
    })
    :text => shows(opened, depth, term.phrase) or find_forward(opened, depth, term) is not none
    :file_names =>
      find_file(opened, term.phrase) is not none or find_forward(opened, depth, term) is not none
  }
}

// Whether the phrase is in the text of one of the message's own parts, or in its searched header.
fn shows(opened: Message, depth: Size, phrase: Str) -> Bool {
  searched_header(opened, depth).any(value => phrases.is_in(value, phrase))
    or opened.sections.any(section => phrases.is_in_lines(section.lines, phrase))
}

// Returns the values in its header that text: looks at. Only a forward has any.
pub fn searched_header(opened: Message, depth: Size) -> List<Text> {
  if depth > 0 { opened.header_values() } else { [] }
}

// Returns the first of the message's own parts that has the phrase in its file name.
fn find_file(opened: Message, phrase: Str) -> Size? {
  opened.parts.find_where(
    inner => inner.headers.file_name() is some(name) and phrases.is_in(name, phrase)
  )
}

// Returns the first part that's a forwarded message with a match in it, or in its own forwards.
fn find_forward(opened: Message, depth: Size, term: InsideTerm) -> Size? {
  if depth >= max_forward_depth { return none }
  opened.parts.find_where(inner => {
    inner.kind is :forwarded and has(Message.new(inner.forwarded_source()), depth + 1, term)
  })
}

// Returns the terms that opening a message leads to, in the order in which they were typed.
pub fn sought(terms: [InsideTerm], scope: Scope, depth: Size) -> List<InsideTerm> {
  if depth > max_forward_depth { return [] }
  terms.filter(term => term.scope == scope and not term.is_negated)
}

// Returns the file that was sought, or else the forward that leads to it or to the text.
pub fn part_to_choose(opened: Message, depth: Size, terms: [InsideTerm]) -> Size? {
  if sought(terms, :file_names, depth).first() is some(term)
      and (find_file(opened, term.phrase) else find_forward(opened, depth, term)) is some(at) {
    return at
  }

  text_terms = sought(terms, :text, depth)
  first = try text_terms.first()
  if shows(opened, depth, first.phrase) { none } else { find_forward(opened, depth, first) }
}
