fn lines_of(text: Str, format: Format) -> List<(Size, Text)> {
  read(text, format).map(each_line => (each_line.depth, each_line.text))
}

test "quote marks become a depth" {
  expect lines_of("a\r\n> b\r\n>> c\r\n> > d\r\n>   e > f\r\n", :fixed)
    == [(0, "a"), (1, "b"), (2, "c"), (2, "d"), (1, "  e > f")]
}

test "blank lines are dropped at the ends, and kept in between" {
  expect lines_of("\n \na\n\nb\n\n", :fixed) == [(0, "a"), (0, ""), (0, "b")]
  expect lines_of(" \r\n\u{a0}\n", each(Format.all)) == []
}

test "flowed lines are joined, and fixed ones aren't" {
  expect lines_of("one \ntwo\nthree", :flowed) == [(0, "one two"), (0, "three")]
  expect lines_of("un \nbroken", :flowed_deleting_spaces) == [(0, "unbroken")]
  expect lines_of("one \ntwo", :fixed) == [(0, "one "), (0, "two")]
}

test "a flowed paragraph ends where the depth changes or a signature begins" {
  expect lines_of("> one \n> two \nmine \n-- \nAnn", :flowed)
    == [(1, "one two "), (0, "mine "), (0, "-- "), (0, "Ann")]
}

test "a flowed line that's stuffed with a space isn't a quotation" {
  expect lines_of(" > 3 is enough", :flowed) == [(0, "> 3 is enough")]
}
