// A search that reads the mailbox lists only matches, and has them all or says so.
import io
import system { FakeDisk }
import extra/term_ui as ui
import ../samples { four_letters, letters_on, many_letters }
import ./reader { Reader, down, escape }

with Fs, Disk, FileInfo, FileControl = FakeDisk.new()

test "matches appear as they're found, and one can be opened meanwhile" {
  var reader = Reader.new(many_letters())
  expect reader.press("to:zebra").contains("Searching 0%")
  expect not reader.press("").contains("No message matches.")
  screen = reader.wait()
  expect screen.contains("Searching 41%") and screen.contains("1 of 1,200")
  expect reader.press("\r").contains("Subject: Letter 1199.")
  expect reader.wait().contains("Searching 83%")
  expect reader.press(escape).contains("Searching 83%")
  expect not reader.wait().contains("Searching") and reader.rows_after("").size == 2
  expect ui.highlighted_text(reader.frame_after("")).contains("Letter 1199.")
  expect reader.session.next_timeout() is none
}

test "the chosen message stays chosen, and one that doesn't match is never listed on the way" {
  var reader = Reader.new(many_letters())
  _ = reader.press("-to:zebra")
  expect not reader.wait().contains("Letter 1199.")
  _ = reader.press(down + down)
  expect reader.wait().contains("999 of 1,200") and reader.wait().contains("1,198 of 1,200")
  expect ui.highlighted_text(reader.frame_after("")).contains("Letter 1196.")
}

test "changing the search drops the old one, and Esc lists everything at once" {
  var reader = Reader.new(many_letters())
  _ = reader.press("to:zebra")
  expect reader.wait().contains("1 of 1,200")
  expect reader.press("s").contains("Searching 0%") and reader.rows_after("") == []
  screen = reader.press(escape)
  expect screen.contains("1,200 of 1,200") and not screen.contains("Searching")
  expect reader.wait() == screen
}

test "if the mailbox has changed, a search that reads it says that it's incomplete" {
  var reader = Reader.new(four_letters())
  _ = reader.press("")
  io.open_to_write("mail").add("more\n")
  screen = reader.press(each("to:maya", "text:boiler", "-file:", "from:nobody text:boiler"))
  expect screen.contains("The search is incomplete, because the file has changed.")
  expect not screen.contains("No message matches.") and letters_on(screen) == ""
  expect letters_on(reader.press("\x15from:ann")) == "A"
}

test "if the mailbox can't be read, the search stops and keeps what it has found" {
  var reader = Reader.new(many_letters())
  _ = reader.press("to:zebra")
  _ = reader.wait()
  Disk.read_at.answer_next(:failed(:denied))
  screen = reader.wait()
  expect screen.contains("The search is incomplete, because the file can't be read")
  expect screen.contains("Letter 1199.") and not screen.contains("Searching")
  expect reader.wait() == screen
}

type Typed = nothing | zebra | no_zebra | horse_in_subject | bad_date

type Move = retype(Typed) | pause | go_down | open_and_close | append_to_mailbox
type Moves = List<Move> where it.size <= 8

// Returns the search, and the subjects that it should list in `many_letters`.
fn expected_for(typed: Typed) -> (Text, List<Text>) {
  (query, keeps_ends, keeps_middle) = match typed {
    :nothing => ("", true, true)
    :zebra => ("text:zebra", true, false)
    :no_zebra => ("-text:zebra", false, true)
    :horse_in_subject => ("subject:horse -file:", false, false)
    :bad_date => ("text:zebra -since:1", false, false)
  }

  numbers = List
    .filled_by(1200, at => 1199 - at)
    .filter(at => if at is 0 | 1199 { keeps_ends } else { keeps_middle })
  (Text(query), numbers.map(at => "Letter {at}."))
}

test "whatever happens meanwhile, the list has only matches, and has all or says so" (
  moves: Moves,
) {
  set_time_limit(120s)
  var reader = Reader.new(many_letters()), expected = expected_for(:nothing).1
  for move in moves {
    match move {
      :retype(typed) => {
        _ = reader.press(escape + expected_for(typed).0)
        expected = expected_for(typed).1
      }
      :pause => _ = reader.wait()
      :go_down => _ = reader.press(down)
      :open_and_close => if reader.press("\r").contains("esc back") {
        _ = reader.wait()
        _ = reader.press("q")
      }
      :append_to_mailbox => io.open_to_write("mail").add("more\n")
    }

    screen = reader.press("")
    subjects =
      List.filled_by(reader.app.match_count(), row => reader.app.entry_at(row).summary.subject)
    expect expected.starts_with(subjects)
    expect subjects == expected or screen.contains("Searching") or screen.contains("incomplete")
  }
}
