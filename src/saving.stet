// Saves attachments. This is the only module that writes files.
import io
import ./file_names
import ./part { Part }

pub data Damaged {}

// How saving all of a message's attachments went.
pub data Tally {
  saved: Size = 0,
  not_saved: List<Size> = [],  // their positions among the parts
}

// Saves the bytes that were sent, and returns the file's name.
pub fn save(folder: Path, attachment: Part) -> Text {
  // What's written is this part decoded, and it's never a damaged one.
  claim before io.save_new(_, bytes, _) {
    not attachment.is_damaged and attachment.exact_bytes() is some(decoded) and bytes == decoded
  }

  // That's what the sender encoded, and such a part isn't refused unless it was found to be
  // damaged.
  claim before io.save_new(_, bytes, _) {
    every sent: List<u8> {
      if attachment.carries(sent) { bytes == sent }
    }
  }

  claim every sent: List<u8> {
    if attachment.carries(sent) and not attachment.is_damaged { succeeds or fails io.Error }
  }

  // It only reports success once a file has been written.
  claim if succeeds { io.save_new returned _ }

  bytes = attachment.exact_bytes() else fail Damaged {}
  save_under_free_name(folder, file_names.for_part(attachment), "", bytes)
}

// Saves what's left of a damaged attachment, under a name that says so, and returns that name.
pub fn salvage(folder: Path, attachment: Part) -> Text {
  claim if succeeds { result.ends_with(".damaged") }

  bytes = attachment.as_mime().decoded_body_lossy()
  save_under_free_name(folder, file_names.for_part(attachment), ".damaged", bytes)
}

// Saves each attachment among `parts`, and goes on past any that can't be saved.
pub fn save_all(folder: Path, parts: [Part]) -> Tally {
  var tally = Tally {}
  for at, attachment in parts {
    if not attachment.is_attached_file() { continue }
    _ = save(folder, attachment) catch _ {
      tally.not_saved.push(at)
      continue
    }

    tally.saved += 1
  }

  tally
}

fn save_under_free_name(folder: Path, wanted: file_names.Name, suffix: Str, bytes: [u8]) -> Text {
  io.make_folders(folder)
  var copy_number = 1
  loop {
    name = wanted.numbered(copy_number) + suffix
    io.save_new("{folder}/{name}", bytes) catch io.Error { reason: :exists, .. } {
      copy_number += 1
      continue
    }

    return name
  }
}
