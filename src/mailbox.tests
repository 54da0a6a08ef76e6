import system { FakeDisk }
import ./fake_mail { FakeMail, sources, subjects }
import ./samples { Piece, joined }

with Fs, Disk, FileInfo, FileControl = FakeDisk.new()

const separator = samples.zoneless_separator

test "the newest message comes first, and one with no date comes last" {
  mail = "From x\nSubject: undated\n\n"
    + "{separator}Date: 1 Jan 2020 10:00 +0000\nSubject: newest\n\n"
    + "{separator}Date: 1 Jan 2020 11:00 +0200\nSubject: earlier that day\n\n"
    + "{separator}Subject: delivered in 2019\n\n"
    + "{separator}Subject: delivered just after\n\n"
  expect subjects(mail)
    == ["newest", "earlier that day", "delivered just after", "delivered in 2019", "undated"]
}

test "each entry has its own message's summary, and the newest comes first" (years: List<u8>) {
  var mail = ""
  for at, year in years {
    mail.add("{separator}Date: 1 Jan {2000 + Int(year) % 4} 10:00 +0000\nSubject: {at}\n\nText\n\n")
  }

  indexed = FakeMail(mail)
  entries = indexed.index.entries
  expect entries.all(entry => {
    mail[entry.start..entry.end].ends_with("Subject: {entry.summary.subject}\n\nText\n\n")
  })

  // Of two that were sent at the same time, the later in the file comes first.
  expected = List.filled_by(years.size, at => at).sorted_by(at => years[at] % 4).reversed()
  expect entries.map(entry => entry.summary.subject) == expected.map(at => "{at}")
}

test "an empty file is an empty mailbox, and other files are refused" {
  expect subjects(each("", "\n")) == []
  expect subjects("shopping list\n") fails NotAMailbox {}
}

test "a first message that has lost its separator is still listed" {
  expect subjects("Subject: lost\n\n{separator}Subject: kept\n") == ["kept", "lost"]
  expect subjects("{each("\n", byte_order_mark)}{separator}Subject: kept\n") == ["kept"]
}

test "a malformed message doesn't hide the one after it" {
  next = "{separator}Subject: next\n\nHello\n"
  malformed = each(
    "",
    "Subject: no end to the header\n",
    "Subject: cut in the middle of a li",
    "Content-Type: multipart/mixed; boundary=b\n\n--b\n\nnever closed\n",
    "Content-Length: {next.size}\n\n",
    "Content-Length: 99999999999999999999\n\n",
    "\x00\x00\x00\x00",
    "X-Long: {"x".repeat(40_000)}\n",
  )
  found = subjects(separator + malformed + next)
  expect found.size == 2 and found[0] == "next"
}

test "no bytes hide the messages after them" (damage: List<u8>) {
  found = subjects(concat([damage, "\n{separator}Subject: one\n\n{separator}Subject: two\n\n"]))
  expect found.has("one") and found.has("two")
}

test "no value in a field stops the index, or hides the next message" (value: List<u8>) {
  field = each(
    "From: ",
    "From: \"Ann\" <",
    "Date: ",
    "Date: 14 Mar 2019 10:00 ",
    "Subject: =?utf-8?Q?",
    "Content-Length: ",
    "Content-Type: text/plain; charset=",
  )
  next = "Subject: next\n\nHello\n"
  mail = concat([separator, field, value, "\n\n", separator, next, "\n"])
  expect subjects(mail).has("next")
  expect sources(mail).last()?.bytes == next
}

// Whether Bob's message has a row, and opens whole, after these bytes. It quotes a separator too.
// `opening` is what's stored above its From field.
fn is_read_after(cut_off: [u8], opening: Str = separator) -> Bool {
  sent = "From: Bob <bob@ex.org>\nSubject: Invoice\n\n{separator}To: Cy\n\nThe end\n"
  mail = FakeMail(concat([cut_off, opening, sent.replace("\nFrom ", "\n>From "), "\n"]))
  mail.index.entries.any(entry => {
    source = mail.source(entry.start)
    entry.summary.sender == "Bob"
      and entry.summary.subject == "Invoice"
      and source.damage is :intact | :open_ended
      and source.bytes.ends_with(sent)
  })
}

test "wherever a message is cut off, the next is listed and opens whole" {
  whole = "{separator}{each("", ">", ">>", "> ")}{separator}From: <ann@ex.org>\nTo: `Al`,\n Di\n\n"
    + "> Lunch?\n>>> Yes\n>From me\n ''' \"\"\" ```\n>{separator}To: Al\n\n"
  expect is_read_after(whole[..each(0..=whole.size)])
}

test "no bytes hide the message that comes straight after them" (pieces: List<Piece>) {
  expect is_read_after(concat([each("", separator), joined(pieces)]))
}

test "no lines hide a message, whatever its separator says" (pieces: List<Piece>, words: Text) {
  said = each("Bob Stone", "bob@x.org Fri Mar 15 2019", words.first_bytes(320).replace("\n", ""))
  expect is_read_after(concat([each("", separator), joined(pieces), "\n"]), "From {said}\n")
}

test "a message opens whole after a cut, whatever its first field is called" {
  mark = Char(u8(each(33..=126)))
  expect is_read_after("{separator}From: Ann\n\nSee you at", "{separator}X{mark}Spam: no\n")
}
