import system { FakeDisk }
import ./fake_mail { FakeMail, sources }
import ./samples { Piece, joined, mailbox_of }

with Fs, Disk, FileInfo, FileControl = FakeDisk.new()

const separator = samples.zoneless_separator

test "messages that extra/mbox writes are read back exactly" (bodies: List<List<Piece>>) {
  messages = bodies.map(body => concat(["Subject: Hi\n\n", joined(body), "\n"]))
  mail = messages.flat_map(message => mailbox_of(message))

  // A separator in the middle of a line gets an entry too, in case the message was cut off there.
  indexed = FakeMail(mail)
  starts = indexed.index.entries.map(entry => entry.start).sorted()
  written = starts.filter(start => start == 0 or mail[start - 1] == '\n')
  expect written.map(start => indexed.source(start).bytes) == messages
}

test "a file with CR LF line endings keeps them" {
  mail = "{separator}Subject: Hi\n\n>From me\n\n".replace("\n", "\r\n")
  expect sources(mail)[0].bytes == "Subject: Hi\r\n\r\nFrom me\r\n"
}

test "a body that's stored with its length is read as it is" {
  body = ">From me\n\n{separator}Subject: a patch\n\n"
  message = "Content-Length: {body.size}\n\n{body}"
  after = each("", "{separator}Subject: next\n\n")
  expect sources("{separator}{message}\n{after}")[0].bytes == message
}

test "a length that leads nowhere is ignored" {
  header = "Content-Length: {each("0", "8", "11", "30", "-1", "18446744073709551615")}\n\n"
  expect sources("{separator}{header}>From me\n\n{separator}\n")[0].bytes == "{header}From me\n"
}

test "a message that mentions a separator in the middle of a line is read whole" {
  message = "Subject: Hi\n\nFrom From Thu Mar 0 0:0 0000\na:\n"
  expect sources("{separator}{message.replace("\nFrom", "\n>From")}\n")[0]
    == Source { bytes: copy message.bytes, damage: :cut(Cuts { first: 18, last: 18 }) }
}

test "a message that's cut off inside a part ends there" {
  message = "Content-Type: multipart/mixed; boundary=b\n\n--b\n\nQUJD"
  mail = separator + message + each("", "{separator}Subject: next\n\n")
  expect sources(mail)[0] == Source {
    bytes: copy message.bytes,
    damage: :cut(Cuts { first: message.size, last: message.size }),
  }
}

test "a message that's cut off at the end of a line ends there" {
  message = each("", "Subject: Hi\n", "Subject: Hi\n\nText\n")
  mail = separator + message + each("", "{separator}Subject: next\n\n")
  expect sources(mail)[0] == Source {
    bytes: copy message.bytes,
    damage: :cut(Cuts { first: message.size, last: message.size }),
  }
}

test "nothing is read from a file that has changed since it was indexed" {
  mail = FakeMail("{separator}Subject: Hi\n\n")
  io.open_to_write("mail").add("more\n")
  expect mail.source(0) fails io.Error { reason: :changed, .. }
}
