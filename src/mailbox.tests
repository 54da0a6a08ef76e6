import system { FakeDisk }

with Fs, Disk, FileInfo, FileControl = FakeDisk.new()

const separator = "From ann@example.com Thu Mar 14 10:00:00 2019\n"

fn index_of(contents: [u8]) -> Index {
  Fs.files["mail"] = copy contents
  Index.new(io.open("mail"), Zone.new_utc())
}

fn subjects(contents: [u8]) -> List<Text> {
  index_of(contents).entries.map(entry => entry.summary.subject)
}

test "the newest message comes first, and one with no date comes last" {
  mail = "From x\nSubject: undated\n\n"
    + "{separator}Date: 1 Jan 2020 10:00 +0000\nSubject: newest\n\n"
    + "{separator}Date: 1 Jan 2020 11:00 +0200\nSubject: earlier that day\n\n"
    + "{separator}Subject: delivered in 2019\n\n"
    + "{separator}Subject: delivered just after\n\n"
  expect subjects(mail)
    == ["newest", "earlier that day", "delivered just after", "delivered in 2019", "undated"]
}

test "an empty file is an empty mailbox, and other files are refused" {
  expect subjects(each("", "\n")) == []
  expect subjects("shopping list\n") fails NotAMailbox {}
}

test "a first message that has lost its separator is still listed" {
  expect subjects("Subject: lost\n\n{separator}Subject: kept\n") == ["kept", "lost"]
  expect subjects("{each("\n", byte_order_mark)}{separator}Subject: kept\n") == ["kept"]
}

test "a subject is found at the end of a long header" {
  expect subjects(separator + "Received: by a relay\n".repeat(2000) + "Subject: late\n\n")
    == ["late"]
}

test "a malformed message doesn't hide the one after it" {
  next = "{separator}Subject: next\n\nHello\n"
  malformed = each(
    "",
    "Subject: no end to the header\n",
    "Subject: cut in the middle of a li",
    "Content-Type: multipart/mixed; boundary=b\n\n--b\n\nnever closed\n",
    "Content-Length: {next.size}\n\n",
    "Content-Length: 99999999999999999999\n\n",
    "\x00\x00\x00\x00",
    "X-Long: {"x".repeat(40_000)}\n",
  )
  found = subjects(separator + malformed + next)
  expect found.size == 2 and found[0] == "next"
}

test "no bytes hide the messages after them" (damage: List<u8>) {
  found = subjects(concat([damage, "\n{separator}Subject: one\n\n{separator}Subject: two\n\n"]))
  expect found.has("one") and found.has("two")
}
