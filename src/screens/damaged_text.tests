// Text that came through a broken or unknown encoding is shown under a warning.
import codec
import io
import system { FakeDisk }
import ../samples {
  encoded_as, forward, from_ann, letter, multipart, part, separator, visit_with_quote,
}
import ./reader { Reader, home, matches_on, page_down, shift_tab }

with Fs, Disk, FileInfo, FileControl = FakeDisk.new()

const damage_warning = "some of this text is damaged"
const spoiled_payment = "UGF5ICQx!!!!MDAgbm93"
const whole_payment = "UGF5ICQxMDAwMDAgbm93"

test "damaged text is shown and searched, under a warning" {
  (encoded, shown) = each((spoiled_payment, "Pay $100 now"), (whole_payment, "Pay $100000 now"))
  text = encoded_as("base64", part("text/plain", encoded))
  (message, keys) = each(
    (text, "\r"),
    (multipart("alternative", [text, part("text/html", "<p>Pay</p>")]), "\r"),
    (multipart("mixed", [forward("Subject: Bill\n{text}")]), "\r\r"),
  )
  var reader = Reader.new("{from_ann}{message}\n\n")
  expect reader.press("text:pay").contains("1 of 1")
  (above, below) = reader.press(keys).cut_text(shown)
  expect below is not none and above.contains(damage_warning) == (encoded == spoiled_payment)
}

test "there's no warning if only a version that isn't shown is damaged" {
  formatted = encoded_as("base64", part("text/html", spoiled_payment))
  var reader =
    Reader.new("{from_ann}{multipart("alternative", [part("text/plain", "Pay"), formatted])}\n")
  expect not reader.press("\r").contains(damage_warning)
  expect reader.press("{shift_tab}\r").contains(damage_warning)
}

type Sending = whole | spoiled_base64 | after_padding | spoiled_quoted_printable | unknown

// Returns a part whose body is `text`. However it's sent, all of that can still be read.
fn sent_as(sending: Sending, content_type: Str, text: Str) -> Text {
  (encoding, encoded) = match sending {
    :whole => ("base64", codec.base64(text))
    :spoiled_base64 => ("base64", "!" + codec.base64(text))
    :after_padding => ("base64", codec.base64(text[..1]) + codec.base64(text[1..]))
    :spoiled_quoted_printable => ("quoted-printable", text.replace("=", "=3D") + "\n=ZZ")
    :unknown => ("x-unknown", Text(text))
  }

  encoded_as(encoding, part(content_type, encoded))
}

type Setting = alone | beside_html | among_texts | attached
type Forwards = List<Sending> where it.size <= 2

test "there's a warning above text just if an encoding on the way to it is broken" (
  sending: Sending,
  setting: Setting,
  forwards: Forwards,
) {
  set_time_limit(120s)
  text = sent_as(sending, each("text/plain", "text/html", "text/calendar"), "Pay now")
  hello = part("text/plain", "Hello")
  var message = match setting {
    :alone => text
    :beside_html => multipart("alternative", [sent_as(:unknown, "text/html", ""), text])
    :among_texts => multipart("mixed", [hello, text, hello])
    :attached => multipart("mixed", [hello, "Content-Disposition: attachment\n{text}"])
  }

  for wrapping in forwards { message = sent_as(wrapping, "message/rfc822", "{message}\n") }
  var reader = Reader.new("{from_ann}{message}\n\n")
  screen = reader.press("\r".repeat(1 + forwards.size + Int(setting is :attached)))
  (above, below) = screen.cut_text("Pay now")
  is_whole = sending is :whole and forwards.all(wrapping => wrapping is :whole)
  expect below is not none and above.contains(damage_warning) == not is_whole
}

test "the warning is in view wherever damaged text is scrolled to, even by a search" {
  text = sent_as(:spoiled_base64, "text/plain", "{"hay\n".repeat(100)}zebra\n{"hay\n".repeat(100)}")
  var reader = Reader.new("{from_ann}{text}\n\n")
  frame = reader.frame_after("text:zebra\r")
  expect matches_on(frame) == ["zebra"] and frame.text().contains(damage_warning)
  expect reader.press(each(page_down, home)).contains(damage_warning)
}

test "there's a warning if damage has left nothing of a letter, but not for a lone file" {
  content_type = each("text/plain", "text/html", "image/png", "text/plain; name=a.txt")
  var reader = Reader.new("{from_ann}{encoded_as("base64", part(content_type, "!!!!"))}\n\n")
  screen = reader.press("\r")
  expect screen.contains("There's no text to show.")
  expect screen.contains(damage_warning) == (content_type is "text/plain" | "text/html")
}

test "a text part that's opened by itself is damaged, but its text only if its encoding is" {
  notes = "Content-Disposition: attachment; filename=notes.txt\n"
  with_notes = letter("Notes", [part("text/plain", "Hi"), notes + part("text/plain", "Pay now")])
  var reader = Reader.new(with_notes.cut_text("--mixed-edge--").0)
  (above_cut, below_cut) = reader.press("\r\r").cut_text("Pay now")
  expect above_cut.contains("this part is damaged") and not above_cut.contains(damage_warning)
  expect not (try below_cut).contains(damage_warning)

  spoiled = notes + encoded_as("base64", part("text/plain", spoiled_payment))
  reader = Reader.new(letter("Notes", [part("text/plain", "Hi"), spoiled]))
  (above, below) = reader.press("\r\r").cut_text("Pay $100 now")
  expect below is not none
  expect above.contains("this part is damaged") and above.contains(damage_warning)
}

test "nothing is saved from a damaged forward, but only a broken encoding damages its text" {
  (hi, visit) = (part("text/plain", "Hi"), forward(visit_with_quote()))
  (mail, is_encoding_broken) = each(
    (Text(letter("Fwd", [hi, visit]).cut_text("--mixed-edge--").0), false),
    (letter("Fwd", [hi, encoded_as("x-unknown", visit)]), true),
  )
  var reader = Reader.new(mail)
  reader.folder = "attachments"
  screen = reader.press("\r\r")
  expect screen.contains("Hello") and screen.contains("it may have been cut off")
  expect screen.contains(damage_warning) == is_encoding_broken
  expect reader.status_after("a") == "1 not saved, in attachments" and not io.exists("attachments")
}

test "a broken file that's uuencoded in text only brings the warning if nothing is above it" {
  above = each("", "\n", "Subject: Hi\n\n")
  var reader = Reader.new("{separator}{above}begin 644 a\n#86)C\n#86~~\n`\nend\nAfter\n\n")
  screen = reader.press("\r")
  expect screen.contains("After") and screen.contains(damage_warning) == above.is_empty()
}
