# Notes

## Open questions
None.

## Rules that must always hold
1. One malformed message never hides the messages after it. Each that has a separator is listed and
   opens whole. With a dated separator and a header, that's wherever the one before was cut off.
2. An attachment is saved with exactly the bytes that were sent, or counts as damaged. A whole one
   among a message's parts saves with no question, even if it quotes a separator.
3. When a message offers both plain and formatted versions, I see the plain one unless it's empty.
4. Nothing of mine is overwritten: not the mailbox, and not a file that has an attachment's name.
5. The list shows every message that matches what I typed, or else says that it may still be
   missing some. It never has a message that doesn't match what's typed now.
6. Folding only hides quotations and signatures, and I can always get them back.
7. A header that's cut off after its From field never gets the next sender's subject, words or
   attachments.
8. text: searches the very text that a message and its forwards show me when they're unfolded,
   however it was encoded.
9. The three counts that a gives add up to the number of the message's attachments.
10. Pressing a again, with nothing else changed, adds no file to the folder.
11. I'm never shown text with a broken transfer encoding without being told.

README.md gives the limits of these, and of the rules below.

## Other rules
### The mailbox
- A field's name has only visible ASCII characters. The mail fields are From, To, Cc, Date, Subject,
  Received, Sender and Status, in any case, and any with -, _ or . in its name.
- A message is read on past a separator in the middle of a line, with a warning, unless its parts
  never close. A part that spans the place counts as damaged, and the message may show the next
  one's text and attachments as well.
- Such a separator is quoted if its line has only ">", "> " or one space before it, or if it comes
  straight after ">>", a backtick or three quote marks of one kind. The message around it is read on
  with no warning. If it's directly under a separator line, the header below is that one message's.
- If a header has a From field both before and after a separator, even a quoted one, the message
  stops at the first such separator, and says that it may have been cut off. For this, a header goes
  on to the first blank line.
- A message with no blank line after it gives no warning if it has parts and they close. A file
  that's the whole body of such a message counts as damaged.
- Text before the first separator is listed as a message. A file with text and no separator is
  refused, and an empty file is an empty mailbox.
- Content-Length never affects the list.
- If the file changes while the reader is running, no more messages open until it's started again,
  and a search that reads it stops.

### The list
- A row has the header that its message opens with, read on past up to 8 separators in the middle of
  its lines. Quoted ones count toward that only if the message begins at a quoted one. A message
  that was cut off in its header may borrow the next one's subject if either has no From field.
- A message with no readable Date goes by its separator's date, or else comes last.
- A sender is listed by name, or else by address. If the From field says more than those two, as
  with a second sender, all of it is listed and searched.
- Dates are listed and searched in the machine's time zone. An open message shows the sender's own.
- A number from 1 to 31 that's next to a month is that day, or else has to be in the sender or the
  subject. It isn't the start of a year, so "march 20" doesn't list all of March 2019, unless it
  follows both a day and a month. A day's number only counts next to a month.

### Prefixes
- What follows a prefix is taken as it's typed, even a comma at its end. A phrase may follow any
  prefix, an empty one is like none, and whatever follows its closing quote is another word.
- Invisible characters, such as a space with no width, are ignored after a prefix and in what it
  names.
- from: looks in the sender's name and in their address, one at a time. to: looks in the To, Cc and
  Bcc that the open message shows.
- A forwarded message's subject isn't a file name. In its header, text: looks at the values of From,
  To, Cc, Bcc, Reply-To, Date and Subject.
- Where a line is shown with > at its start, as in HTML, a phrase may either skip such marks or
  have them. Any other > is ordinary text.
- A search goes on while a message is open, and one that has stopped keeps what it had found.
- "Searching" is followed by the share that's been read of the messages that fit the other terms.
- text: is suggested whenever a search that has a plain word is complete and lists nothing.

### Opening a result
- A message stays at its top if the match is in the upper half of the screen, and otherwise scrolls
  to bring it as near the middle as it can. It's unfolded if any of that match is in a fold.
- A forward's header comes before its text, and matches in it are highlighted too. The message's own
  header isn't searched by text:, so nothing is highlighted there.
- A text part that's opened by itself, or a forward more than 20 deep, opens as if nothing were
  sought.

### A message
- A version is empty if it has only white space, invisible characters and the > marks of quoting.
- The best version is all plain text. Then come plain text with something other than HTML, such as
  an invitation, plain text with HTML, and HTML. If there are several of the best kind, the last is
  shown. A plain part that's marked as an attachment isn't a version.
- A message whose whole body is text that's neither plain nor HTML, such as an invitation, is shown
  and is also listed as a part. A multipart whose parts can't be found is only shown.
- The warning of damaged text doesn't scroll. It's there too in a forward whose own encoding is
  broken or unknown, and if such damage has left a message with no text. Damaged text is searched as
  far as it can be decoded.
- HTML is shown as text, including any that its styles would hide. A link's address follows its
  label, and nothing is fetched.
- A quotation is a run of lines that begin with >, a blockquote, or all that follows Outlook's
  heading for an earlier message.
- "forwarded message" ends a signature in any case. A signature's last paragraph before such a line
  or a quotation isn't folded, unless that's its only one.
- Parts beyond the first 10,000 are left out, nesting is followed for 100 levels, and a header is
  read for 1 MiB. The message says so if it passes one of those.

### Saving
- A part is damaged if its encoding is broken or unknown, if its header is too long to read, if its
  own group's boundary doesn't follow it, or if it's in a forwarded message that's damaged. It's
  saved only after asking, as NAME.damaged.
- Base64 is broken if anything but white space follows its padding of one or two = signs, even more
  Base64.
- An attachment is damaged if its own header stops at a line that isn't a field, rather than at a
  blank one, even if it's the message's whole body. One that's only a header is an empty file. Such
  a line doesn't damage a group's parts, or text that has no name and isn't marked as attached.
- A file that's a message's whole body is also damaged if it holds a quoted separator, or if the
  message begins at one, whatever its Content-Length. If that file is a forwarded message, the parts
  in it that a boundary closes still save exactly.
- An attachment that has parts of its own is shown in the text, and saved a part at a time.
- A file keeps its sender's name for it, without any folders. A leading dot or dash and unsafe
  characters become _, and a very long name is shortened. A name that's taken gets " (2)" and so on.
- A forwarded message with no file name is saved as SUBJECT.eml, and another unnamed part as
  "attachment" with an extension for its type.

### Saving all
- a saves every listed part, in order, apart from one that only holds others, even if it's marked as
  an attachment, and text that has neither a file name nor that mark. So it leaves out an unnamed
  invitation, which s saves. A text part that's opened by itself has no attachments.
- A numbered copy counts as already there even if the earlier copies are gone. A link doesn't count.
  If a message has the same name and bytes twice, the second is already there.
- A damaged attachment always counts as not saved, even if what's left of it is in the folder. If
  every attachment is damaged, no folder is made.
- If a can't tell whether an attachment is there, it isn't saved. That's so if the folder can't be
  listed, or if a file of that name and size can't be read and no other copy matches.
