# Saved Mail Reader

Browses an exported mbox file in the terminal. Type to narrow the list, open a message to read it,
descend into forwarded messages, and save attachments. The mailbox is only ever read.

    stet build
    tmp/main sample.mbox
    tmp/main sample.mbox --save-to tmp/saved

Attachments go in ./attachments, unless `--save-to` names another folder. The file is indexed each
time the reader starts. For 400,000 messages in 6 GB, that took 7 seconds and 170 MB of memory.

## Keys
| Where | Key | What it does |
|-|-|-|
| The list | any text | Narrows the list |
| | ↑ ↓ PgUp PgDn, Enter | Chooses a message, and opens it |
| | Esc | Clears the search |
| A message | ↑ ↓ PgUp PgDn Home End | Scrolls |
| | f | Unfolds or folds quotations and signatures |
| | Tab, Shift-Tab | Chooses a part |
| | Enter | Opens that part, if it's a forwarded message or text |
| | s | Saves that part |
| | a | Saves all of the message's attachments that aren't in the folder yet |
| | Esc or q | Goes back |
| Anywhere | Ctrl-Q | Quits |

A message is listed if every word that you type is in its sender's name, their address or its
subject, or describes its date. Case and accents don't matter. In the sample, try `renee`,
`lunch ann`, `2020`, `2020-06`, `june` or `14 march 2019`.

a never asks anything, and says how it went, as in "2 saved, 1 already there, 1 not saved, in
attachments". An attachment is already there if a file has its bytes and its name, or that name with
a number such as " (2)". The first that wasn't saved becomes the chosen part, so that you can try it
with s, which makes a copy even if there is one.

If a message's text has a broken or unknown transfer encoding, it's shown as far as it can be read,
under the warning "some of this text is damaged".

## Prefixes
A word may have a prefix. What follows it may be anywhere inside the thing named, and every term has
to match.

| Prefix | Where it looks |
|-|-|
| `from:` | The sender's name or address |
| `to:` | The To, Cc or Bcc field |
| `subject:` | The subject |
| `text:` | The text that the message shows when it's unfolded, but not what's in attached files |
| `file:` | The file name of any listed part. Alone, it finds every message that has one |
| `since:`, `until:` | The list's date. They take YYYY, YYYY-MM or YYYY-MM-DD, and include all of it |

Double quotes make a phrase, as in `text:"new boiler"`, which may go on over line breaks and quote
marks. A minus, as in `-from:news`, lists the messages that the term doesn't. `text:` and `file:`
also look in forwarded messages, up to 20 deep, and there `text:` includes the header.

`to:`, `text:` and `file:` read the mailbox, so their matches appear as they're found, and the
screen says "Searching" until that's done. For 100,000 messages in 900 MB, it took 6 seconds and
47 MB of memory. The keys work meanwhile.

A result opens with each match of `text:` highlighted and the first in view, and with the file that
you sought chosen, so that s saves it. If the match is in a forward, that's chosen, and Enter leads
on to it. In the sample, try `text:"catch up"` or `file:menu`.

## Limits
Each message in an mbox file begins at a separator, which is a line such as
`From ann Thu Mar 14 10:00:00 2019`. Without such a date that's a guess: a "From " line of several
more words counts just above a mail field, such as Subject or X-Spam, and a shorter one above any
field.

- **There can be an extra row** wherever a message quotes or mentions a dated separator with a
  header field under it, as an attached patch does. A message after a cut looks just the same.
- **A message can be split in two** at a line that only looks like a separator, if the mailbox
  didn't quote it. That's so for "From 9:00 to 17:00" above "Date: Friday" or "Check-in: 8:30", for
  "From Ann" above "Note: hi" or a web address, and for "From : Ann" in a header. After a blank
  line, a first half that has no parts looks whole, even if it's a file.
- **A message can still be missed,** and read as the end of the one before. That's so if its
  separator has several words and no usual date, and its first field isn't a mail field, as Bcc and
  X+Spam aren't. After a cut in the middle of a line, it's so unless the separator has both the
  usual date and a field under it. A field's name has to begin with a letter, have no space before
  its colon, and end within 1,024 bytes of the separator's start. Straight after a byte order mark,
  an undated separator isn't found either, so a file with no other is refused.
- **A saved file can differ with no warning.**
  - Words after Base64 that needs no padding may pass for part of the file.
  - A file that isn't in Base64 may have LF where CR LF was sent, or lose a final CR. It may lose
    the > of a ">From " line that an older (mboxo) program stored, or gain one if the mailbox
    counted those marks in Content-Length. With no blank line under its header, it loses its first
    lines if they pass for more of that header, though the message does warn of an odd header.
  - A file that's a message's whole body looks whole if it was cut off just after a blank line, or
    before it was forwarded.
  - A file that was cut off can take in the next message if that one is missed, or if the cut was
    just after a quote mark and both messages use the same boundary.
  - A forward that uses its parent's boundary is saved cut short. A placeholder for a file that was
    never downloaded is saved as if it were the file.
- **An attachment can be overlooked.** a leaves out one whose own parts are unnamed text, such as a
  saved web page. A file that's uuencoded in quoted-printable text isn't listed. A name is lost, to
  `file:` too, if the part also has an empty one or it has a control character, and
  "Invoice 03/2019.pdf" becomes 2019.pdf.
- **a can make a needless copy** if two readers save at once, or if one message has the same bytes
  as both "photo (3).jpg" and photo.jpg.
- **HTML can change its meaning.** A raised or struck-out word looks like any other, so
  `$19<sup>99</sup>` shows as "$1999". Some blocks run together, as do lines parted by `</br>`. A
  table loses its empty cells, so a debit can look like a credit, and a list may be numbered
  differently. A link's address is only shown or searched if it begins with http. A title that's
  never closed hides the whole letter.
- **The writer's own words can be hidden.** An answer is folded as a quotation if it's below
  Outlook's heading, after a blockquote with no end tag of its own, or after a bare CR on a quoted
  line, and f shows it. A named text file among a letter's versions can be shown in its place.
- **A search can miss a message.** Only the first To or Cc field is shown or searched. A header with
  lines that were wrapped with no indent may lose its sender and subject. A Date such as
  2019-03-15T10:00:00Z isn't read, so the list has the separator's date, if any. A plain word misses
  a subject that has a space with no width inside that word.
- **A search reads one whole message at a time,** and a key waits for that. It took 0.1 seconds for
  a 25 MB attachment, and 1.3 seconds and 760 MB for the same inside 20 forwards. Each extra row is
  read to the end of the message around it, so one that quotes 50,000 separators takes a minute or
  two to search, though the keys still work.
- **A key waits until a has finished.** That took 0.1 seconds for 200 small attachments, and up to
  11 seconds for 9,999.

## What's proved
The proofs are about calls that finish, and a mailbox that doesn't change while it's read. That the
reader doesn't panic on odd mail, and that it notices a changed file, are only tested.

- **Finding messages.** Each separator begins exactly one row, and every byte of the file belongs to
  exactly one, apart from blank space at its start. However malformed a message is, the separators
  on later lines are still found, except perhaps a quoted one on the very next line. A dated
  separator above a header is found even in the middle of a line, unless it's directly under another
  with only quote marks before it. Only tested: which lines look like a separator or count as
  quoted, each row's sender, date and subject, and that the newest is first.
- **Searching.** Without `to:`, `text:` or `file:`, the list has exactly the messages that match
  what's typed now, once each and in their usual order. A plain word matches if it's inside the
  sender's name, their address or the subject, or begins the date, or is three or more letters that
  begin the month's name. A day goes with a month on either side of it. A date that's refused lists
  nothing, and a message with no date fits neither `since:` nor `until:`. Only tested: splitting the
  search into words, prefixes and phrases, which dates are refused, what else `from:`, `subject:`,
  `since:`, `until:` and a minus match, ignoring case and accents, and which words are days or
  months.
- **Looking inside.** With `to:`, `text:` or `file:`, the list has just the messages that have been
  read and judged to match what's typed now, once each and in their usual order. It only grows at
  its end, and isn't marked complete until every message that fits the other terms has been read.
  `text:` looks in all of a message's own text, folded or not, and if there are no forwards it looks
  nowhere else. The rest of the judging is only tested: reading the right message, that every term
  has to match, a minus, comparing a phrase with text, `to:`, `file:` and following forwards. So are
  where a result opens and what's highlighted.
- **Versions.** However its parts nest, an opened message shows plain text if its body has any that
  isn't empty. It shows HTML only if it has some with no plain version, and it isn't blank if it has
  either. Any part that it shows is its own, and is shown whole. Only tested: splitting a message
  into parts, telling its body from attachments, decoding a part into lines, which characters are
  blank, choosing among several plain versions, and that all the text outside the versions is shown,
  in order.
- **Folding.** A line is only folded if it's quoted, is at or below Outlook's heading for an earlier
  message, is blank, or is in a signature. That's a line of two dashes and at most 20 more, before
  the next quotation, a line that says "forwarded message", or the end of the part. Unfolding brings
  back every line, and a message opens unfolded if folding would leave only blank lines. In plain
  text, a line with no > before it is read as unquoted, unless the text is marked for rewrapping
  (format=flowed). Only tested: what's quoted in such text and in HTML, the words of Outlook's
  "Original Message" line, and that signatures are found at all.
- **Damaged text.** A message or a forward is marked for the warning if any text that it shows is
  from a part that couldn't be decoded. Only tested: which encodings count as broken, a forward
  whose own encoding is broken, a text part that's opened by itself, drawing the warning, and that
  whole text has none.
- **Reading a message back.** A mailbox usually stores a message as a separator, its lines with a >
  added to each From line, and a blank line. Such a message is read back byte for byte, if any
  separators inside it are quoted. But if its Content-Length leads exactly to the end of a message,
  it's read as it's stored, with any added >. Without such a length, a message with no blank line
  after it is marked as perhaps cut off, unless the cut was just after a quote mark. That one runs
  on into the next message with no warning. Only tested: showing the warning, reading on past a cut
  in the middle of a line, and reading a message whose first line is a quoted separator or whose
  header has a From field on both sides of one.
- **Saving.** A part that was sent unencoded or in Base64 is saved with exactly the bytes that its
  body holds. That fails only if the disk does, or if the part was found to be damaged, and an
  ordinary save never writes a damaged one. Nor does it write a Base64 part unless the whole body,
  white space aside, is one Base64 text of just those bytes. Only tested: where a part begins and
  ends, opening a forwarded message, quoted-printable, uuencode, finding damage, saving what's left
  of a damaged part, and the file's name. The tests use generated bytes in each encoding, messages
  cut off at each byte of an attachment, a failing disk, and mail that Python wrote.
- **Saving all.** The three counts add up to the number of attachments. Only attachments are
  written, each by an ordinary save, and with none no folder is made. One is only skipped as already
  there if a file was read that has exactly its bytes. Only tested: which parts are attachments,
  that each new and undamaged one does get saved, which count each goes in, which files are
  compared, and that pressing a again adds no file.
- **Your files.** The program writes only by making a folder, or a file whose name is free. That it
  stays inside the folder for attachments is checked at run time.

The screens and the keys are only tested, and that includes which message or part a key acts on.
NOTES.md has the finer rules.
