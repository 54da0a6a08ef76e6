// Folding hides only quotations and signatures, and f brings them back.
import system { FakeDisk }
import ../samples { from_ann }
import ./reader { Reader, page_down }

with Fs, Disk, FileInfo, FileControl = FakeDisk.new()

test "quotations and signatures start folded, and f shows them" {
  var reader = Reader.new()
  folded = reader.press("ann\r")
  expect folded.contains("▸ 4 quoted lines") and folded.contains("▸ signature")
  expect folded.contains("From the station") and not folded.contains("Harbour Books")

  unfolded = reader.press("f")
  expect unfolded.contains("│ │ We should catch up soon!") and unfolded.contains("Harbour Books")
  expect reader.press("f") == folded
}

test "folding and unfolding keep the reader's place" {
  own = List.filled_by(60, number => "line {number}\n").join("")
  var reader = Reader.new("From a\nSubject: Hi\n\n{"> quoted\n".repeat(200)}{own}")
  top = reader.press("\r{page_down}").lines()[1].words().list().join(" ")
  expect top.starts_with("line")
  expect reader.press("f").lines()[1].starts_with(top)
  expect reader.press("f").lines()[1].starts_with(top)
}

test "the help offers folding only if there's something to fold" {
  var reader = Reader.new()
  expect not reader.press("\r").contains("fold")
  expect reader.press("qann\r").contains("f unfold") and reader.press("f").contains("f fold")
}

test "a message that's only a quotation opens unfolded" {
  var reader = Reader.new("From a\nSubject: Hi\n\n> All quoted\n")
  expect reader.press("\r").contains("│ All quoted")
}

test "a message that's only a quotation and a signature opens unfolded" {
  var reader = Reader.new("From a\nSubject: Hi\n\n> All quoted\n\n-- \nAnn\n\n")
  expect reader.press("\r").contains("│ All quoted")
}

test "a forward in the text isn't folded away with the signature above it" {
  heading = each("---------- Forwarded message ---------", "Begin forwarded message:")
  forwarded = "{heading}\nFrom: Bob\nSubject: Keys\n\nThe code is 4711.\n"
  var reader = Reader.new("{from_ann}Subject: Fwd\n\nFYI\n\n-- \nAnn\n\n{forwarded}\n")
  expect reader.press("\r").contains("FYI\n\n▸ signature\n\n{forwarded}")
}

type Written = own | blank | quoted | quoted_twice | quoted_dashes
type Writing = List<Written> where it.size <= 12

test "the screen has all the writer's own lines, and f brings back the rest" (writing: Writing) {
  var text = "Hello\n"
  for at, written in writing {
    text.add(match written {
      :own => "mine {at}.\n"
      :blank => "\n"
      :quoted => "> theirs {at}.\n"
      :quoted_twice => "> > theirs {at}.\n"
      :quoted_dashes => "> -- \n"
    })
  }

  var reader = Reader.new("From a\nSubject: Hi\n\n{text}-- \nAnn\n")
  folded = reader.press("\r")
  unfolded = reader.press("f")
  expect not folded.contains("theirs") and not folded.contains("Ann") and unfolded.contains("Ann")
  for at, written in writing {
    if written is :own {
      expect folded.contains("mine {at}.") and unfolded.contains("mine {at}.")
    }

    if written is :quoted | :quoted_twice { expect unfolded.contains("theirs {at}.") }
  }
}
