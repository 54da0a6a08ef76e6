// Puts a mailbox on the fake disk, as the file "mail", and reads it as the program does.
import io
import system { FakeDisk }
import zone { Zone }
import ./loading
import ./mailbox { Entry, Index }
import ./message { Message }
import ./source { Source }

with Fs, Disk, FileInfo, FileControl = FakeDisk.new()

pub fn file_of(contents: [u8]) -> io.File {
  Fs.files["mail"] = copy contents
  io.open("mail")
}

pub data FakeMail { file: io.File, index: Index }

pub fn FakeMail.new(contents: [u8], local: Zone = Zone.new_utc()) -> FakeMail {
  file = file_of(contents)
  index = Index.new(file, local)
  FakeMail { file, index }
}

// Here and below, `start` is where a message begins in the file.
pub fn FakeMail.entry(self, start: Size) -> Entry {
  @index.entries.first_where(entry => entry.start == start) else panic("there's no message")
}

pub fn FakeMail.source(self, start: Size) -> Source { loading.load(@index, @file, @entry(start)) }

pub fn FakeMail.message(self, start: Size) -> Message { Message.new(@source(start)) }

// The subjects in the list, in its order.
pub fn subjects(contents: [u8]) -> List<Text> {
  FakeMail(contents).index.entries.map(entry => entry.summary.subject)
}

// Each message as it's read back, in the file's order.
pub fn sources(contents: [u8]) -> List<Source> {
  mail = FakeMail(contents)
  mail.index.entries.map(entry => entry.start).sorted().map(start => mail.source(start))
}
