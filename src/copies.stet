// Tells whether an attachment is already in the folder. It only reads.
import io
import sha256
import ./file_names { Name }

// A file has a digest once it's been read. That saves reading it again for each of a message's
// attachments, if thousands have one name and size.
type File { size: Int, digest: [u8; 32]? = none }

// The folder's files that have one name, with or without a copy's number.
pub type Copies {
  folder: Path,
  wanted: Name,
  files: Map<Text, File> = Map(),
  pub readonly free_number: Int = 1,  // Every copy's number below this is taken.
}

// `listed` is the sorted names in the folder.
pub fn Copies.new(folder: Path, listed: [Text], wanted: Name) -> Copies {
  var copies = Copies { folder, wanted }

  // Counting up from 1 would miss a copy if an earlier one had been removed.
  for name in wanted.numbered_among(listed) { _ = copies.look_up(name) }

  copies
}

// Whether one of the files has just these bytes. It fails if it can't tell.
pub fn Copies.has(edit self, bytes: [u8]) -> Bool {
  // This finds what was saved since the listing, and what the disk spells in its own way.
  while @look_up(@wanted.numbered(@free_number)) { @free_number += 1 }

  digest = sha256.sha256(bytes)
  var problem: io.Error? = none
  for name, edit file in @files {
    if file.size != bytes.size or (file.digest is some(known) and known != digest) { continue }
    contents = io.read("{@folder}/{name}") catch e {
      problem = e
      continue
    }

    if contents == bytes { return true }
    file.digest = sha256.sha256(contents)
  }

  if problem is some(e) { fail e }
  false
}

// Returns whether the name is taken. If it's an ordinary file's, this adds that file.
fn Copies.look_up(edit self, name: Str) -> Bool {
  found = io.stat_no_follow("{@folder}/{name}") else return false
  if found.kind is :file { _ = @files.get_or_insert(name, File { size: found.size }) }
  true
}
