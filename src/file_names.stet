// Makes a safe file name from the one that a sender chose.
import ./part { Part }

// Most disks allow 255 bytes in a name, and some of those are needed for a number and a suffix.
const max_stem_bytes = 160
const max_extension_bytes = 20

// `extension` includes its dot.
pub type Name { stem: Text, extension: Text }

pub fn for_part(attachment: Part) -> Name {
  if attachment.headers.file_name() is some(given) { return from_text(given) }
  stem = if attachment.title.is_empty() { "attachment" } else { attachment.title }
  from_text(stem + extension_for(attachment.headers.content_type()))
}

// The first copy has the name itself, and the second is "name (2).txt".
pub fn Name.numbered(self, copy_number: Int) -> Text {
  if copy_number == 1 { @stem + @extension } else { "{@stem} ({copy_number}){@extension}" }
}

// Returns those of the sorted `names` that are this one with a copy's number.
pub fn Name.numbered_among(self, names: [Text]) -> List<Text> {
  start = "{@stem} ("
  var found = List<Text>()
  for name in names[names.partition_point(other => other < start)..] {
    rest = name.strip_prefix(start) else break
    if rest.cut(')').0.to_int() is some(number) and number > 1 and name == @numbered(number) {
      found.push(name)
    }
  }

  found
}

table extension_for(content_type: Str) -> Str {
  "message/rfc822" or "message/global" => ".eml"
  "text/plain"                         => ".txt"
  "text/html"                          => ".html"
  "text/calendar"                      => ".ics"
  "image/jpeg"                         => ".jpg"
  "image/png"                          => ".png"
  "image/gif"                          => ".gif"
  "application/pdf"                    => ".pdf"
  else                                 => ".bin"
}

fn from_text(given: Str) -> Name {
  var safe = ""
  for char in given.chars {
    // A dot at the start would hide the file, and a dash would make it look like an option.
    is_unsafe = char.is_unsafe_to_print()
      or char is '/' | '\\' | ':' | '*' | '?' | '"' | '<' | '>' | '|'
      or (safe.is_empty() and char is '.' | '-')
    safe.push_char(if is_unsafe { '_' } else { char })
  }

  if safe.cut_last('.') is (stem, some(extension)) and extension.size <= max_extension_bytes {
    return Name { stem: stem.first_bytes(max_stem_bytes), extension: ".{extension}" }
  }

  Name { stem: safe.first_bytes(max_stem_bytes), extension: "" }
}

expect from_text("report.v2.pdf").numbered(3) == "report.v2 (3).pdf"
expect from_text(".profile").numbered(1) == "_profile"
expect from_text("Re: a/b\u{202e}.eml").numbered(1) == "Re_ a_b_.eml"
expect from_text("é".repeat(300) + ".pdf").numbered(1) == "é".repeat(80) + ".pdf"

test "a copy's name has just the stem, a number from 2 up and the extension" {
  others: List<Text> = [
    "a.b", "a (1).b", "a (02).b", "a (-2).b", "a (2).c", "a (2) (2).b", "b (2).b",
  ]
  copies: List<Text> = ["a (10).b", "a (2).b"]
  expect from_text("a.b").numbered_among((others + copies).sorted()) == copies
}
