// Finds quotations and signatures, and folds each into one row.
import ./line { Line }

pub type Role = own | quotation | signature

// Two dashes with more than this after them are taken for a divider in the writer's own text.
const max_signature_lines = 20

// "-----Original Message-----", or a "From: " line above a "Sent: " line.
spec fn is_outlook_heading(lines: [Line], at: Int) -> Bool {
  0 <= at < lines.size
    and lines[at].depth == 0
    and (is_original_message_rule(lines[at].text)
      or (at + 1 < lines.size
        and lines[at].text.starts_with("From: ")
        and lines[at + 1].text.starts_with("Sent: ")))
}

spec fn is_quoted(lines: [Line], at: Int) -> Bool {
  0 <= at < lines.size
    and (lines[at].depth > 0 or any heading in 0..=at { is_outlook_heading(lines, heading) })
}

spec fn ends_signature(lines: [Line], at: Int) -> Bool {
  is_quoted(lines, at)
    or (0 <= at < lines.size and lines[at].text.lower_ascii().contains("forwarded message"))
}

// Whether the line is at or below two dashes, after which the writer has at most 20 lines before
// the text ends, or a quotation or a forward begins.
spec fn is_signed_off(lines: [Line], at: Int) -> Bool {
  0 <= at < lines.size and any start in 0..=at {
    lines[start].text.trim_end() == "--" and any end in at + 1..=min(start + 21, lines.size) {
      (end == lines.size or ends_signature(lines, end))
        and every k in start..end { not ends_signature(lines, k) }
    }
  }
}

// Every quoted line is a quotation, and none of the writer's own words are, unless they sign off.
pub spec fn are_roles_of(roles: [Role], lines: [Line]) -> Bool {
  roles.size == lines.size and every at, role in roles {
    match role {
      :own => not is_quoted(lines, at)
      :quotation => is_quoted(lines, at) or line.is_blank(lines[at].text)
      :signature => is_signed_off(lines, at)
    }
  }
}

// Returns the role of each line of one part's text.
pub fn roles_of(lines: [Line]) -> List<Role> {
  claim are_roles_of(result, lines)

  original = start_of_original(lines)
  var roles = List.filled_by(lines.size, at => {
    if lines[at].depth > 0 or at >= original { Role.quotation } else { Role.own }
  })

  join_quotations(lines, edit roles)
  spec joined = roles

  for at in 0..lines.size {
    invariant every k in 0..lines.size { (roles[k] is :quotation) == (joined[k] is :quotation) }
    invariant every k in at + 1..lines.size {
      if roles[k] is :signature { roles[k - 1] is :signature }
    }

    if roles[at] is :own and lines[at].text.trim_end() == "--" {
      end = signature_end(lines, roles, at)
      roles[at..end].fill(:signature)
    }
  }

  roles
}

// Outlook doesn't mark quoted lines. It puts the whole earlier message last, under a heading.
fn start_of_original(lines: [Line]) -> Size {
  claim result == lines.size or is_outlook_heading(lines, result)
  claim every at in 0..result { not is_outlook_heading(lines, at) }

  for at, heading in lines {
    if heading.depth > 0 { continue }
    if is_original_message_rule(heading.text) { return at }

    if heading.text.starts_with("From: ")
        and lines.get(at + 1) is some(next)
        and next.text.starts_with("Sent: ") {
      return at
    }
  }

  lines.size
}

fn is_original_message_rule(text: Str) -> Bool {
  text.trim_chars(dashes).lower_ascii() == "original message" and text.contains("---")
}

const dashes = ascii_set("- ")

// Blank lines between two quotations become part of them, so that there's one fold.
fn join_quotations(lines: [Line], edit roles: [Role]) {
  require roles.size == lines.size
  claim every at, role in roles {
    role == (old roles)[at]
      or (role is :quotation
        and line.is_blank(lines[at].text)
        and at > 0
        and roles[at - 1] is :quotation)
  }

  var gap_start: Size? = none
  for at, next in lines {
    invariant if gap_start is some(start) {
      0 < start <= at
        and roles[start - 1] is :quotation
        and every k in start..at { line.is_blank(lines[k].text) }
    }

    if roles[at] is :quotation {
      if gap_start is some(start) { roles[start..at].fill(:quotation) }
      gap_start = at + 1
    } else if not line.is_blank(next.text) {
      gap_start = none
    }
  }
}

// Returns where a signature that begins at `start` ends, which is `start` if it's too long to be
// one.
fn signature_end(lines: [Line], roles: [Role], start: Size) -> Size {
  require start < lines.size, roles.size == lines.size
  claim start <= result <= lines.size
  claim result == start or any stop in result..=min(start + 21, lines.size) {
    (stop == lines.size or roles[stop] is not :own or announces_forward(lines[stop].text))
      and every k in start..stop { roles[k] is :own and not announces_forward(lines[k].text) }
  }

  var end = start
  while end < lines.size and roles[end] is :own and not announces_forward(lines[end].text) {
    if end - start > max_signature_lines { return start }
    end += 1
  }

  if end == lines.size { return end }

  // The paragraph just before a quotation or a forward may introduce that, so it's left out.
  start + (lines[start..end].find_last_where(blank => line.is_blank(blank.text)) else end - start)
}

fn announces_forward(text: Str) -> Bool { text.lower_ascii().contains("forwarded message") }

// A row of the screen. It shows the line at `start`, or is a fold that stands for `start..end`.
pub data Row { start: Size, end: Size, is_fold: Bool }

spec fn are_in_order(rows: [Row], line_count: Int) -> Bool {
  (if rows.size == 0 {
    line_count == 0
  } else {
    rows[0].start == 0 and rows[rows.size - 1].end == line_count
  }) and every at in 1..rows.size { rows[at].start == rows[at - 1].end }
}

pub fn rows_of(roles: [Role], is_folded: Bool) -> List<Row> {
  // Each line is in exactly one row, in order.
  claim are_in_order(result, roles.size)
  claim every row in result { row.start < row.end <= roles.size }

  // A row that isn't a fold shows its one line, and a fold never holds the writer's own words.
  claim every row in result { row.is_fold or row.end == row.start + 1 }
  claim every row in result { row.is_fold == (is_folded and roles[row.start] is not :own) }
  claim every row in result {
    every at in row.start..row.end { roles[at] == roles[row.start] }
  }

  claim is_folded or (result.size == roles.size and every at, row in result { row.start == at })

  var rows = List<Row>(), start = 0
  while start < roles.size {
    is_fold = is_folded and roles[start] is not :own
    var end = start + 1
    while is_fold and end < roles.size and roles[end] == roles[start] { end += 1 }
    rows.push(Row { start, end, is_fold })
    start = end
  }

  rows
}
