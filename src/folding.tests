import ./plain_text

// Returns a letter for each line: o for own, q for quotation and s for signature.
fn letters(text: Str) -> Text {
  roles_of(plain_text.read(text, :fixed)).map(role => role.name.first_bytes(1)).join("")
}

test "answers between quotations are the writer's own" {
  expect letters("Ann wrote:\n> a\n>> b\n\nYes\n\n> c\n\n> d\nNo") == "oqqoooqqqo"
}

test "a signature runs from its dashes to the end" {
  expect letters("Bye\n{each("-- ", "--")}\nAnn\n\nHarbour Books") == "ossss"
}

test "a signature above a quotation leaves out the line that introduces it" {
  expect letters("Yes\n-- \nAnn\n\nBob wrote:\n> Lunch?\nPS") == "ossooqo"
}

test "other dashes don't begin a signature" {
  expect letters("a\n---\nb\n-- c\n --\nd") == "oooooo"
  expect letters("> -- \n> Ann\nMine") == "qqo"
}

test "a signature has at most twenty lines after its dashes" {
  expect letters("--" + "\nx".repeat(20)) == "s".repeat(21)
  expect letters("--" + "\nx".repeat(21)) == "o".repeat(22)
}

test "the message under Outlook's heading is a quotation" {
  expect letters("Yes\n-----Original Message-----\nFrom: Bob\n\nLunch?") == "oqqqq"
  expect letters("Yes\nFrom: Bob\nSent: Monday\n\nLunch?") == "oqqqq"
  expect letters("Train\nFrom: Leeds\nTo: York\nOriginal message") == "oooo"
}

test "each quotation and signature folds into one row" {
  roles = [Role.own, :own, :quotation, :quotation, :signature]
  expect rows_of(roles, true).map(row => (row.start, row.is_fold))
    == [(0, false), (1, false), (2, true), (4, true)]
  expect rows_of(roles, false).size == 5
}

type Few = Int where 0 <= it <= 25

test "a signature ends before a forward just where it would before a quotation" (
  signed: List<Bool>,
  below: Few,
) {
  above = "Bye\n-- \n" + signed.map(is_blank => if is_blank { "\n" } else { "Ann\n" }).join("")
  heading = each("-- Forwarded Message --", "Begin forwarded message:", "FORWARDED MESSAGE")
  expect letters("{above}{heading}{"\nx".repeat(below)}")
    == letters("{above}> Lunch?").replace("q", "o") + "o".repeat(below)
}
