// Where the phrases that were sought are in an open message.
import text_search { Span }
import ./line { Line }
import ./message { Message }
import ./phrases { Match }

// These are keyed by a position in the message's `header_values`, and in its lines.
pub data Highlights { header: Map<Size, List<Span>> = Map(), text: Map<Size, List<Span>> = Map() }

// Here and below, `header` is the message's `searched_header`.
pub fn Highlights.new(opened: Message, header: [Text], sought: [Text]) -> Highlights {
  var all = Highlights {}
  for phrase in sought {
    for found in find_in_header(header, phrase) {
      all.header.get_or_insert(found.start.line, [])
        .push(Span { start: found.start.offset, end: found.end.offset })
    }

    for found in find_in_text(opened, phrase) {
      for at in found.start.line..=found.end.line {
        start = if at == found.start.line { found.start.offset } else { 0 }
        end = if at == found.end.line { found.end.offset } else { opened.lines[at].text.size }
        all.text.get_or_insert(at, []).push(Span { start, end })
      }
    }
  }

  all
}

pub type Place = in_header(Match) | in_text(Match)

pub fn first_match(opened: Message, header: [Text], phrase: Str) -> Place? {
  if find_in_header(header, phrase).first() is some(found) { return :in_header(found) }
  :in_text(try find_in_text(opened, phrase).first())
}

pub fn Highlights.in_header(self, at: Size) -> [Span] { @header.get(at) else [] }

pub fn Highlights.in_line(self, at: Size) -> [Span] { @text.get(at) else [] }

fn find_in_header(header: [Text], phrase: Str) -> List<Match> {
  var found = List<Match>()
  for at, text in header { found.append(phrases.find_all([Line { text }], phrase, at)) }

  found
}

fn find_in_text(opened: Message, phrase: Str) -> List<Match> {
  var found = List<Match>()
  for at, section in opened.sections {
    found.append(phrases.find_all(section.lines, phrase, opened.first_lines[at]))
  }

  found
}
