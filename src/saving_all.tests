// `saving.save_all` saves just the attachments that aren't in the folder yet.
import codec
import file_details
import io
import sim
import system { FakeDisk }
import ./file_names
import ./message { Message }
import ./part { Part }
import ./samples { attachment, multipart }
import ./saving { Tally, save, save_all }
import ./source { Source }

with Fs, Disk, FileInfo, FileControl = FakeDisk.new()

// Returns the parts of a message that has files with these names and contents.
fn parts_with(files: [(Str, Str)]) -> List<Part> {
  sent = files.map(((name, text)) => attachment(name, "7bit", text))
  Message.new(Source { bytes: multipart("mixed", sent).into_bytes() }).parts
}

test "a file with an attachment's name and other bytes isn't that attachment" {
  Fs.files["out/a.txt"] = copy each("0", "", "10").bytes
  parts = parts_with([("a.txt", "1"), ("a.txt", "2"), ("b.txt", "1")])
  expect save_all("out", parts) == Tally { saved: 3 }
  expect io.read("out/a (2).txt") == "1" and io.read("out/a (3).txt") == "2"
  expect save_all("out", parts) == Tally { already_there: 3 } and io.list_names("out").size == 4
}

test "a numbered copy is found, even if the earlier ones are gone" {
  Fs.files["out/a ({each(2, 37)}).txt"] = copy "1".bytes
  expect save_all("out", parts_with([("a.txt", "1")])) == Tally { already_there: 1 }
}

test "a copy is found on a disk that ignores case" {
  Fs.ignores_case = true
  io.make_folders("out")
  io.save("out/A.TXT", "1")
  expect save_all("out", parts_with([("a.txt", "1")])) == Tally { already_there: 1 }
}

test "a folder or a link that has an attachment's name is passed over" {
  io.make_folders("out/a")
  Fs.files["elsewhere"] = copy "1".bytes
  file_details.make_symlink(each("../elsewhere", "missing"), "out/a (2)")
  parts = parts_with([("a", "1")])
  expect save_all("out", parts) == Tally { saved: 1 } and io.read("out/a (3)") == "1"
  expect save_all("out", parts) == Tally { already_there: 1 }
}

test "whatever a sender calls a file, it's found again" (given: Text) {
  name = "=?utf-8?B?{codec.base64(each("a (2)", "a)", "a.", "é".repeat(200) + ".pdf", given))}?="
  parts = parts_with([(name, "1"), (name, "2")])
  expect save_all("out", parts) == Tally { saved: 2 }
  io.remove("out/{file_names.for_part(parts[1]).numbered(1)}")
  expect save_all("out", parts[2..]) == Tally { already_there: 1 }
}

test "an attachment isn't saved if a file that can't be read may be its only copy" {
  Fs.files["out/a"] = copy "1".bytes
  file_details.chmod("out/a", 0)
  parts = parts_with([("a", "1"), ("a", "longer")])
  expect save_all("out", parts) == Tally { saved: 1, not_saved: [1] }
  _ = save("out", parts[1])
  expect save_all("out", parts) == Tally { already_there: 2 }
}

test "nothing is saved in a folder that can't be listed" {
  io.make_folders("out")
  file_details.chmod("out", 0o300)
  expect save_all("out", parts_with([("a", "1"), ("b", "2")])) == Tally { not_saved: [1, 2] }
}

test "after a failing disk or a crash, saving all again leaves one copy of each attachment" {
  parts = parts_with([("a", "1"), ("a", "2"), ("a", "1"), ("b", "3")])
  io.make_folders("out")
  io.save("out/a", "0")
  simulate(() => sim.with_crashes(() => {
    tally = save_all("out", parts)
    expect tally.saved + tally.already_there + tally.not_saved.size == 4
  }))

  Disk.restart(Sim.below(9))
  expect save_all("out", parts).not_saved == []
  names = io.list_names("out").filter(name => not name.starts_with("."))
  expect names.map(name => io.read_text("out/{name}")).sorted() == ["0", "1", "2", "3"]
}

type Few = Int where 1 <= it <= 3
type Sent { stem: Few, contents: Few }
type Several = List<Sent> where it.size <= 5
type Action = save_every(Several) | save_one(Sent) | remove(Few, Few)
type Actions = List<Action> where it.size <= 8

fn model_name(stem: Int, number: Int) -> Text {
  if number == 1 { "{stem}.txt" } else { "{stem} ({number}).txt" }
}

fn model_save(edit folder: Map<Text, Text>, sent: Sent) {
  var number = 1
  while folder.has(model_name(sent.stem, number)) { number += 1 }
  folder[model_name(sent.stem, number)] = "{sent.contents}"
}

fn parts_for(files: [Sent]) -> List<Part> {
  texts = files.map(sent => (model_name(sent.stem, 1), "{sent.contents}"))
  parts_with(texts.map(text => (text.0[..], text.1[..])))
}

test "whatever was saved or removed before, just the missing attachments are saved" (
  actions: Actions,
) {
  io.make_folders("out")
  var model = Map<Text, Text>()
  for action in actions {
    match action {
      :save_every(files) => {
        var expected = Tally {}
        for sent in files {
          if model.any(
            (name, text) => name.starts_with("{sent.stem}") and text == "{sent.contents}"
          ) {
            expected.already_there += 1
          } else {
            model_save(edit model, sent)
            expected.saved += 1
          }
        }

        expect save_all("out", parts_for(files)) == expected
        expect save_all("out", parts_for(files)) == Tally { already_there: files.size }
      }
      :save_one(sent) => {
        _ = save("out", parts_for([sent])[1])
        model_save(edit model, sent)
      }
      :remove(stem, number) => {
        io.remove("out/{model_name(stem, number)}")
        _ = model.swap_remove(model_name(stem, number))
      }
    }

    expect Map.of(io.list_names("out"), name => (name, io.read_text("out/{name}"))) == model
  }
}
