# Notes

## Open questions
- **What should saving a damaged attachment do?** SPEC.md says that any attachment can be saved, and
  that it has exactly the bytes that were sent. Both can't hold if it's cut off or its encoding is
  broken. The reader says so, and asks before it saves what's left, as NAME.damaged.
- **What were the bytes, where the mbox format has lost them?** An attachment that isn't in Base64
  keeps the line endings that the mailbox has, which may be LF where CR LF was sent. A line that
  begins ">From ", with any number of marks, loses one. That's right for Gmail's format (mboxrd),
  but an older program (mboxo) doesn't add a mark to a line that already had one. And a message
  with no parts looks whole if it was cut off just after a blank line in its body, or if it was cut
  off and then forwarded. A CR at the very end of an unencoded part is lost, if the mailbox's lines
  end in LF. In each case the file is saved with no warning.
- **Is a missing blank line or closing boundary a cut, or a careless mail program?** The reader
  assumes a cut, so a whole attachment from such a program may only be saved as NAME.damaged. The
  alternative is to save some cut-off files with no warning.
- **Is it a quotation of a separator, or a message after one that was cut off?** ">From ann Thu …"
  is how a mailbox stores a line of text, and also what's left if a message stops just after a ">".
  The reader takes it for text, so after a cut at one of the places that count as quoting (see The
  mailbox), the next message has no row. Nor does one with an odd separator, after a cut in the
  middle of any line. Either is then read as the end of the message before, and if that one is just
  an unencoded attachment, it's saved with it. The alternative is an extra row, and a damaged part,
  wherever a message quotes a separator.
- **Should a message that's cut off in the middle of a line show the next one too?** The separator
  there may only be a mention, so the reader warns and reads on. If the message has no parts, or the
  next uses the same boundary, it then shows the next one's text and attachments as well. Stopping
  there would cut short any message that mentions a separator.
- **Should these be saved as one file?** An attachment that has parts of its own, such as a web page
  sent as multipart/related, is shown in the text and saved a part at a time. A message that's only
  an unnamed invitation is shown, and can't be saved.
- **Is a plain version still a version if it's marked as an attachment?** The reader says no, so it
  shows the formatted one, and lists the plain one with the parts.
- **Does "words" include a message's text?** The reader follows "names, dates or subject words", and
  searches the sender, the date and the subject. It doesn't search recipients.

## Rules that must always hold
1. One malformed message never hides the messages after it.
2. A saved attachment has exactly the bytes that were sent.
3. When a message offers both plain and formatted versions, I see the plain one unless it's empty.
4. Nothing of mine is overwritten: not the mailbox, and not a file that has an attachment's name.
5. The list shows every message that matches what I typed, and no others.
6. Folding only hides quotations and signatures, and I can always get them back.

## Other rules
### The mailbox
- A message begins at a "From " line that has a date. An odd one, such as "From root", counts if a
  header field follows it.
- A dated separator in the middle of a line counts too, if a header field follows and it isn't being
  quoted, since the message before may have been cut off. That message is still read on past it,
  unless its parts never close, and a part that spans the place counts as damaged.
- A separator is being quoted if its line has only ">", "> " or one space before it, or if it comes
  straight after ">>", a backtick or three quote marks of one kind.
- A message with no blank line after it may have been cut off. Unless it has parts and they close,
  it says so, and a file that's its whole body counts as damaged.
- Text before the first separator is listed as a message. A file with text and no separator is
  refused, and an empty file is an empty mailbox.
- Content-Length never affects the list. If it leads exactly to the end of a message, the body is
  read as it's stored, with no ">From " changed.
- If the file changes while the reader is running, no more messages open until it's started again.

### The list
- A row has the header that its message opens with, read on past up to 8 separators in the middle of
  its lines. So a message that was cut off in its header may borrow the next one's subject.
- The newest message is first. One with no readable Date goes by its separator's date, or else last.
- A sender is listed by name, or else by address. If the From field says more than those two, as
  with a second sender, all of it is listed and searched.
- Dates are listed and searched in the machine's time zone. An open message shows the sender's own.
- A word matches a date if it begins that date's YYYY-MM-DD form, or is three or more letters that
  begin its month's English name. A day's number only counts next to a month.
- A number from 1 to 31 that's next to a month is that day, or else has to be in the sender or the
  subject. The month may be on either side, as in "marc 14 june". The number isn't the start of a
  year, so "march 20" doesn't list all of March 2019, unless it follows both a day and a month.

### A message
- A version is empty if it has only white space, invisible characters and the > marks of quoting.
- The best version is all plain text. Then come plain text with something other than HTML, such as
  an invitation, plain text with HTML, and HTML. If there are several of the best kind, the last is
  shown.
- HTML is shown as text, including any that its styles would hide. A link's address follows its
  label, and nothing is fetched.
- A quotation is a run of lines that begin with >, a blockquote, or all that follows Outlook's
  heading for an earlier message. A signature is a line of two dashes and at most 20 more, up to a
  quotation or the end of the part. A message that has nothing else opens unfolded.
- Parts beyond the first 10,000 are left out, nesting is followed for 100 levels, and a header is
  read for 1 MiB. The message says so if it passes one of those.

### Saving
- A part is damaged if its encoding is broken or unknown, if its header is too long to read, if its
  own group's boundary doesn't follow it, or if it's in a forwarded message that's damaged.
- A file keeps its sender's name for it, without any folders. A leading dot or dash and unsafe
  characters become _, and a very long name is shortened. A name that's taken gets " (2)" and so on.
- A forwarded message with no file name is saved as SUBJECT.eml, and another unnamed part as
  "attachment" with an extension for its type.
