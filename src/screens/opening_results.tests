// A result opens at what was sought, with its matches highlighted.
import io
import system { FakeDisk }
import ../samples { attachment, encoded_as, forward, four_letters, from_ann, multipart, part }
import ./reader { Reader, chosen_part, down, home, matches_on }

with Fs, Disk, FileInfo, FileControl = FakeDisk.new()

test "after file:, s saves the file that was sought, even in a forward" {
  var reader = Reader.new(four_letters())
  expect reader.press("file:\"tax ret\"\rs").contains("Saved Tax Return.pdf")
  expect reader.press("q\x15file:quote\r\rs").contains("Saved quote.pdf")
  expect io.read("out/Tax Return.pdf") == "1234" and io.read("out/quote.pdf") == "5678"
}

test "if the text is only in a forward, that's chosen" {
  var reader = Reader.new(four_letters())
  expect chosen_part(reader.frame_after("text:boiler\r")).contains("Visit (forwarded message)")
}

// A message that has a map, a forward with a horse, and one that leads to a zebra and a plan.
fn nested_letter() -> Text {
  (map, plan) = (attachment("map.png", "7bit", "x"), attachment("plan.pdf", "7bit", "x"))
  deep =
    multipart("related", [part("text/plain", "zebra"), attachment("key.png", "7bit", "x"), plan])
  second =
    multipart("parallel", [attachment("old.png", "7bit", "x"), forward("Subject: Deep\n{deep}")])
  parts = [
    part("text/plain", "Hello"),
    map,
    forward("Subject: First\n\nHello horse"),
    forward("Subject: Second\n{second}"),
    attachment("last.png", "7bit", "x"),
  ]
  "{from_ann}{multipart("mixed", parts)}\n"
}

test "the first term of each kind chooses the part, and file: comes before text:" {
  (query, chosen) = each(
    ("text:horse text:zebra", "First"),
    ("text:zebra text:horse", "Second"),
    ("text:hello text:zebra", "map.png"),
    ("text:second", "Second"),
    ("text:horse file:last", "last.png"),
    ("text:horse file:plan", "Second"),
    ("file:l file:plan", "last.png"),
    ("-file:zzz -text:zzz text: text:horse", "First"),
    ("-text:zzz to: from:ann", "map.png"),
  )
  var reader = Reader.new(nested_letter())
  expect chosen_part(reader.frame_after("{query}\r")).contains(chosen)
}

test "the same happens in each forward on the way down" {
  (query, last) = each(("text:zebra", "key.png"), ("file:plan", "plan.pdf"))
  var reader = Reader.new(nested_letter())
  expect chosen_part(reader.frame_after("{query}\r\r")).contains("Deep")
  expect chosen_part(reader.frame_after("\r")).contains(last)
}

test "a match is highlighted, and the message still opens folded" {
  var reader = Reader.new(four_letters())
  frame = reader.frame_after("text:boiler{down}\r")
  expect matches_on(frame) == ["boiler"] and frame.text().contains("▸ 2 quoted lines")
}

test "every match of every text: term is highlighted, in each part and in the folds" {
  parts = [
    part("text/plain", "Café, cafe. The new\n\nboiler\n> CAFE"),
    part("text/html", "<b>Ca</b>fe"),
  ]
  var reader = Reader.new("{from_ann}Subject: Cafe\n{multipart("mixed", parts)}\n")
  frame = reader.frame_after("text:cafe text:\"new boiler\" text:oil -text:zzz lee\r")
  expect matches_on(frame) == ["Café", "cafe", "new", "boiler", "Cafe"]
  expect matches_on(reader.frame_after("f")) == ["Café", "cafe", "new", "boiler", "CAFE", "Cafe"]
}

test "a forward's matches are highlighted when it's opened, in its header too" {
  var reader = Reader.new(four_letters())
  expect matches_on(reader.frame_after("text:boiler text:heat text:visit\r")) == []
  expect matches_on(reader.frame_after("\r")) == ["Heat", "heat", "Visit", "boiler"]
}

test "nothing is highlighted in an attached file, or after a plain word" {
  var reader = Reader.new(four_letters())
  frame = reader.frame_after(each("text:bo file:notes\r\r", "boiler\r"))
  expect matches_on(frame) == [] and frame.text().contains("oiler")
}

test "a match in a fold opens unfolded, and f folds it" {
  var reader = Reader.new(four_letters())
  frame = reader.frame_after(each("text:leak", "text:leak text:boiler", `text:"cafe. does"`) + "\r")
  expect frame.text().contains("│ tank leak?") and matches_on(frame).last() is some("leak" | "Does")
  expect reader.press("f").contains("▸ 2 quoted lines")
}

test "only the first term's first match can unfold a message" {
  var reader = Reader.new(four_letters())
  expect reader.press(each("text:boiler text:leak", "text:the") + "\r").contains("▸ 2 quoted lines")
}

test "a long message opens at its match, and Home goes to its header" {
  text = List.filled_by(400, at => if at == 299 { "a zebra\n" } else { "line {at + 1}\n" }).join("")
  var reader = Reader.new("{from_ann}Subject: Long\n\n{text}\n")
  frame = reader.frame_after("text:zebra\r")
  expect matches_on(frame) == ["zebra"] and frame.text().contains("line 299\n")
  expect reader.press(home).contains("Subject: Long")
  expect reader.press("q\x15text:line\r").contains("Subject: Long")
}

test "a match is in the middle of the screen, with or without a warning above the text" {
  text =
    List.filled_by(400, at => "line {at + 1}{if at == 299 { " zebra" } else { "" }}\n").join("")
  (encoding, second, third) = each(
    ("7bit", "line 289", "line 290"),
    ("x-unknown", "Problem: some of this text is damaged", "line 290"),
  )
  var reader = Reader.new("{from_ann}{encoded_as(encoding, part("text/plain", text))}\n")

  // The scrollbar is at the end of each row.
  rows = reader.lines_after("text:zebra\r")
  expect rows[1].starts_with(second) and rows[2].starts_with(third)
  expect rows[12].starts_with("line 300 zebra")
}

type Filler = word | words | tab | wide | line_break | lines | quote
type Fillers = List<Filler> where it.size <= 6

fn filled(fillers: [Filler]) -> Text {
  fillers
    .map(filler => match filler {
      :word => Text("hay ")
      :words => "hay and straw ".repeat(150)
      :tab => "a\tb ".repeat(90)
      :wide => "干草".repeat(200) + " "
      :line_break => Text("\n")
      :lines => "hay\n".repeat(30)
      :quote => Text("\n> > ")
    })
    .join("")
}

test "the first match is in view, however the text wraps" (before: Fillers, after: Fillers) {
  set_time_limit(120s)
  text = part("text/plain; charset=utf-8", "{filled(before)}zebra {filled(after)}\n")
  files = List.filled(8, attachment("map.png", "7bit", "x"))
  (message, keys) = each((text, "\r"), (forward(multipart("mixed", [text] + files)), "\r\r"))
  var reader = Reader.new("{from_ann}{message}\n", each((80, 24), (33, 13)))
  expect matches_on(reader.frame_after("text:zebra{keys}")).has("zebra")
}

test "a match far down a forward's header is in view" {
  others = "ann@ex.org, ".repeat(300)
  inner = "To: {others}\nCc: {others}zebra, {others}\n\n{"hay\n".repeat(50)}zebra too"
  var reader = Reader.new("{from_ann}{forward(inner)}\n\n")
  frame = reader.frame_after("text:zebra\r\r")
  expect matches_on(frame) == ["zebra"] and frame.text().contains("zebra,")
}
