// Saves attachments. This is the only module that writes files.
import io
import ./copies { Copies }
import ./file_names { Name }
import ./part { Part }

pub data Damaged {}

type Outcome = saved | already_there | not_saved

// How saving all of a message's attachments went.
pub data Tally {
  saved: Size = 0,
  already_there: Size = 0,
  not_saved: List<Size> = [],  // their positions among the parts
}

// Saves the bytes that were sent, and returns the file's name. The search for a free name begins at
// the copy with `first_number`.
pub fn save(folder: Path, attachment: Part, first_number: Int = 1) -> Text {
  // What's written is this part decoded, and it's never a damaged one.
  claim before io.save_new(_, bytes, _) {
    not attachment.is_damaged() and attachment.exact_bytes() is some(decoded) and bytes == decoded
  }

  // That's what the sender encoded, and such a part isn't refused unless it was found to be
  // damaged.
  claim before io.save_new(_, bytes, _) {
    every sent: List<u8> {
      if attachment.carries(sent) { bytes == sent }
    }
  }

  claim every sent: List<u8> {
    if attachment.carries(sent) and not attachment.is_damaged() { succeeds or fails io.Error }
  }

  // It only reports success once a file has been written.
  claim if succeeds { io.save_new returned _ }

  bytes = attachment.exact_bytes() else fail Damaged {}
  save_under_free_name(folder, file_names.for_part(attachment), first_number, "", bytes)
}

// Saves what's left of a damaged attachment, under a name that says so, and returns that name.
pub fn salvage(folder: Path, attachment: Part) -> Text {
  claim if succeeds { result.ends_with(".damaged") }

  bytes = attachment.as_mime().decoded_body_lossy()
  save_under_free_name(folder, file_names.for_part(attachment), 1, ".damaged", bytes)
}

// Saves each attachment among `parts` that isn't in the folder yet, and goes on past any that can't
// be saved.
pub fn save_all(folder: Path, parts: [Part]) -> Tally {
  // Each attachment is counted once, and nothing else is.
  claim result.saved + result.already_there + result.not_saved.size
    == parts.count(inner => inner.is_savable_attachment())
  claim every at in result.not_saved { at < parts.size and parts[at].is_savable_attachment() }

  // It only writes by an ordinary save of an attachment, so with none it makes no folder.
  claim never uses files except [files.read, save]
  claim before save(_, attachment, _) { attachment.is_savable_attachment() }
  claim if not parts.any(inner => inner.is_savable_attachment()) { save never called }

  // If the folder can't be listed, nothing is saved, since any attachment may be there already.
  listed: List<Text>? = io.list_names(folder) catch e {
    if e.reason is :missing { List<Text>() } else { none }
  }

  var tally = Tally {}, seen = Map<Name, Copies>()
  for at, attachment in parts {
    if not attachment.is_savable_attachment() { continue }
    match save_if_new(folder, attachment, listed, edit seen) {
      :saved => tally.saved += 1
      :already_there => tally.already_there += 1
      :not_saved => tally.not_saved.push(at)
    }
  }

  tally
}

fn save_if_new(
  folder: Path,
  attachment: Part,
  listed: List<Text>?,
  edit seen: Map<Name, Copies>,
) -> Outcome {
  claim if result is :saved { io.save_new returned _ }

  // An attachment is never skipped because some other file has its name.
  claim if result is :already_there {
    save never called
      and attachment.exact_bytes() is some(sent)
      and any io.read(_, _) returned contents { contents == sent }
  }

  names = listed else return :not_saved
  bytes = attachment.exact_bytes() else return :not_saved
  wanted = file_names.for_part(attachment)
  {
    edit namesakes = seen.get_or_insert_by(wanted, () => Copies.new(folder, names, wanted))
    if namesakes.has(bytes) { return :already_there }
    _ = save(folder, attachment, namesakes.free_number)
  } catch _ {
    return :not_saved
  }

  :saved
}

fn save_under_free_name(
  folder: Path,
  wanted: Name,
  first_number: Int,
  suffix: Str,
  bytes: [u8],
) -> Text {
  io.make_folders(folder)
  var copy_number = first_number
  loop {
    name = wanted.numbered(copy_number) + suffix
    io.save_new("{folder}/{name}", bytes) catch io.Error { reason: :exists, .. } {
      copy_number += 1
      continue
    }

    return name
  }
}
