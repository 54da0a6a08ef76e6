fn summarize(header: [u8], received_at: Moment? = none) -> Summary {
  Summary.new(mime.Headers.parse(header), received_at, Zone.new_utc())
}

test "encoded and folded fields are decoded" {
  summary = summarize(
    "From: =?iso-8859-1?Q?Ren=E9e?= <renee@example.com>\nSubject: =?utf-8?B?Q2Fmw6k=?=\n\tat  ten\n\n"
  )
  expect summary.sender == "Renée" and summary.address == "renee@example.com"
  expect summary.subject == "Café at ten"
}

test "a sender with no name goes by their address, or by whatever was written" {
  expect summarize("From: ann@example.com\n\n").sender == "ann@example.com"
  expect summarize("From: <ann@exam\n\n").sender == "<ann@exam"
  expect summarize("\n").sender == ""
}

test "the date is the reader's own" {
  headers = mime.Headers.parse("Date: Thu, 14 Mar 2019 23:30:00 +0000\n\n")
  tokyo = try zone.parse_posix("JST-9")
  expect Summary.new(headers, none, tokyo).date == time.Date.of(2019, 3, 15)
}

test "a date in an unknown zone is read as UTC" {
  expect summarize("Date: 14 Mar 2019 10:00 XYZT\n\n").sent_at == time.parse("2019-03-14T10:00:00Z")
}

test "without a readable date, the time of delivery is used" {
  expect summarize("Date: soon\n\n", Moment.epoch()).date == time.Date.of(1970, 1, 1)
  expect summarize("Date: soon\n\n").date is none
}

test "dates at the ends of the calendar can be summarized in any zone" {
  date =
    each("31 Dec 9999 23:59:59 -2359", "1 Jan 0000 00:00:00 +2359", "31 Dec 9999 23:59:59 +0000")
  local = try zone.parse_posix(each("AAA-14", "BBB12"))
  expect Summary.new(mime.Headers.parse("Date: {date}\n\n"), none, local).subject == ""
}

test "a sender's name may be in parentheses after their address" {
  summary = summarize("From: al@example.com (Ann Lee)\n\n")
  expect summary.sender == "Ann Lee" and summary.address == "al@example.com"
}

type Piece =
  | name
  | encoded_name
  | quoted_name
  | comment
  | address
  | bracketed_address
  | comma
  | colon
  | semicolon

test "every name and address in a From field is in the summary" (pieces: List<Piece>) {
  var field = "From:", names = List<Text>()
  for at, piece in pieces {
    name = "ann{at}é"
    field.add(match piece {
      :name => " {name}"
      :encoded_name => " =?utf-8?Q?ann{at}=C3=A9?="
      :quoted_name => " \"Lee, {name}\""
      :comment => " ({name})"
      :address => " {name}@example.com"
      :bracketed_address => " <{name}@example.com>"
      :comma => ","
      :colon => ":"
      :semicolon => ";"
    })

    if piece is not :comma | :colon | :semicolon { names.push(name) }
  }

  summary = summarize("{field}\n\n")
  for name in names {
    expect summary.sender.contains(name) or summary.address.contains(name)
  }
}

test "a sender is listed by name alone, unless the field says more" {
  (field, sender) = each(
    (`"Lee, Ann (Sales)" <al@example.com>`, "Lee, Ann (Sales)"),
    (`"Ann \"Annie\" Lee" <al@example.com>`, `Ann "Annie" Lee`),
    ("<al@example.com>", "al@example.com"),
    ("Acme: News <news@example.com>", "Acme: News <news@example.com>"),
  )
  expect summarize("From: {field}\n\n").sender == sender
}
