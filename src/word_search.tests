fn key(sender: Str, address: Str, subject: Str, date: Str) -> Key {
  Key.new(Summary { sender, address, subject, sent_at: none, date: time.Date.parse(date) })
}

fn found(query: Str) -> List<Size> {
  keys = [
    key("Renée Dubois", "rd@example.fr", "Café booking", "2021-07-20"),
    key("May Chen", "chen@example.com", "Party on 14 March", "2020-02-01"),
    key("Ann Lee", "ann@example.com", "Lunch", "2019-03-14"),
    key("Ann Lee", "ann@example.com", "Invoice 2021", "2014-03-02"),
    key("Bob", "bob@example.com", "Lunch again", "2014-05-14"),
    key("", "", "", "no date"),
  ]
  find(keys, parse(query))
}

expect found(each("", "  ", ",")) == [0, 1, 2, 3, 4, 5]

test "names, addresses and subjects match in part, whatever their case and accents" {
  expect found(each("renee", "RENÉE", "dub", "cafe", "example.fr")) == [0]
}

test "every word has to match, in any order" {
  expect found("lunch") == [2, 4]
  expect found(each("lunch ann", "Lee, Ann lunch")) == [2]
  expect found("lunch renee") == []
}

test "a word doesn't match across two fields" { expect found("leeann") == [] }

test "a date narrows as it's typed" {
  expect found("201") == [2, 3, 4]
  expect found("2014") == [3, 4]
  expect found(each("2014-03", "2014-03-02", "mar 2014")) == [3]
}

test "a day goes with the month beside it" {
  expect found(each("14 March", "mar 14")) == [1, 2]
  expect found(each("March 14, 2019", "14 mar 2019")) == [2]
  expect found(each("2 march", "02 march")) == [3]
}

test "a word that could be a date is looked for as text too" {
  expect found("may") == [1, 4]
  expect found("2021") == [0, 3]
}

test "a number in the subject still matches when a month is typed next to it" {
  keys = [key("Ann Lee", "ann@example.com", "Invoice 14", "2019-03-02")]
  expect find(keys, parse(each("march invoice 14", "invoice 14 march", "march 14"))) == [0]
  expect find(keys, parse("invoice 14 april")) == []
}

test "each month is found by three or more letters of its name, and by no other's" {
  names = "January February March April May June July August September October November December"
  keys = List.filled_by(12, at => key("", "", "", "2019-{(at + 1).zero_pad(2)}-15"))
  for at, name in names.words() {
    for size in 1..=name.size {
      expected: List<Size> = if size < 3 { [] } else { [at] }
      expect find(keys, parse(name[..size])) == expected
      expect find(keys, parse("15 {name[..size]}")) == expected
    }

    expect find(keys, parse("{name}s")) == []
  }
}

test "every day of a month is found, on either side of its name" {
  keys = List.filled_by(31, at => key("", "", "", "2019-03-{(at + 1).zero_pad(2)}"))
  day = each(1..=31)
  expect find(keys, parse(each("{day} mar", "March {day},", "{day.zero_pad(2)} march")))
    == [day - 1]
}

test "only a day's number goes with a month, and only when it's next to it" {
  keys = [key("Ann", "", "", "2019-03-14"), key("Ann", "", "Room 32", "1999-03-01")]
  expect find(keys, parse(each("14", "14 ann march", "march 20"))) == []
  expect find(keys, parse("32 march")) == [1] and find(keys, parse("march 199")) == [1]
}

test "any kind of space parts two words" {
  expect found("lunch{each("\t", "\n", "\u{a0}", "\u{2028}", "\u{3000}", " , ")}ann") == [2]
}

test "a message is found by whatever its row shows" (sender: Text, subject: Text) {
  keys = [key(sender, "", subject, "2019-03-14")]
  expect find(keys, parse(each(sender, subject, "{subject} {sender} 2019-03-14"))) == [0]
}

test "a day goes with its month, whatever is typed on its other side" {
  keys = [key("Marc Roy", "", "Invoice 7", "2019-06-14")]
  expect find(keys, parse(each("14 june marc", "marc 14 june", "invoice 7 june 14"))) == [0]
}

test "a message stays listed while its year is typed after its day and month" {
  keys = [key("Ann", "", "", "2019-03-14")]
  expect find(keys, parse("14 march " + "2019"[..each(1..=4)])) == [0]
}
