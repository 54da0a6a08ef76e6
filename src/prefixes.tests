fn sender(phrase: Str, is_negated: Bool = false) -> RowTerm {
  RowTerm { condition: :sender(phrase), is_negated }
}

test "a prefix may be in any case, and have a minus before it" {
  expect parse("FROM:Renée -From:a:b,").row_terms == [sender("renee"), sender("a:b,", true)]
}

test "other words are kept as they were typed, in their order" {
  expect parse(`14 from:ann March`).words == "14 March "
  word = each("re:", "-news", "--from:a", "xfrom:a", "from", `"from:a"`, ":", "-")
  expect parse(word) == Query { words: "{word} " }
}

test "a phrase runs to its closing quote or the end, and the spaces at its ends don't count" {
  typed = each(`from:"ann lee"`, `from:" ann   lee "`, `from:"ann lee`, "from:\"ann\u{a0}lee ")
  expect parse(typed) == Query { row_terms: [sender("ann lee")] }
  expect parse(`from:"a from:b"c`) == Query { words: "c ", row_terms: [sender("a from:b")] }
}

test "quotes only make a phrase straight after a prefix" {
  expect parse(`from:a"b c"`) == Query { words: `c" `, row_terms: [sender(`a"b`)] }
  expect parse(`from: "a b"`) == Query { words: `"a b" ` }
}

test "a prefix alone is ignored, unless it's file:" {
  expect parse(
    each("", "-")
      + each("from:", "to:", "subject:", "text:", "since:", "until:")
      + each("", " ", `"`, `""`, `" "`)
  ) == Query {}
}

test "a search with no prefix keeps all of its words, in their order" (typed: Text) {
  plain = typed.replace(":", "")
  expect unicode.words(parse(plain).words) == unicode.words(plain)
}
