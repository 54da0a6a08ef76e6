# Saved Mail Reader

Saved Mail Reader lets you read old mail in the terminal, after you've exported it from your email
provider as one mbox file. You can search the messages, read them, open the ones that were forwarded
inside them, and save their attachments. It never changes the mailbox.

## Try it
In this folder, build the program and start it on the sample mailbox.

    stet build
    tmp/main sample.mbox

1. The screen lists four messages, with the newest first. Type `renee`, which leaves only
   "Fwd: Café booking".
2. Press Enter to open it. Its parts are listed below its text, and a forwarded message is chosen.
3. Press Enter again to open that forward. Its attachment, menu.csv, is chosen.
4. Press s. The last line says "Saved menu.csv in attachments".
5. Press Ctrl-Q to quit. The file is now at attachments/menu.csv.

To read your own mail, give its file in place of sample.mbox. To save attachments in another folder,
add `--save-to FOLDER`.

## Keys
| Where | Key | What it does |
|-|-|-|
| The list | any text | Narrows the list |
| | ↑ ↓ PgUp PgDn, Enter | Chooses a message, and opens it |
| | Esc | Clears the search |
| A message | ↑ ↓ PgUp PgDn Home End | Scrolls |
| | f | Unfolds or folds quotations and signatures |
| | Tab, Shift-Tab | Chooses a part |
| | Enter | Opens that part, if it's a forwarded message or text |
| | s | Saves that part |
| | a | Saves all of the message's attachments that aren't in the folder yet |
| | Esc or q | Goes back |
| Anywhere | Ctrl-Q | Quits |

## Searching
A message is listed if every word that you type is in its sender's name, their address or its
subject, or describes its date. A word describes a date if it begins its YYYY-MM-DD form, or is
three or more letters that begin the month's English name. A day's number may go on either side of a
month. Case and accents don't matter. In the sample, try `lunch ann`, `2020`, `2020-06`, `june` or
`14 march 2019`.

A word may have a prefix, which says where to look. What follows it may be anywhere inside the thing
named, and every term has to match.

| Prefix | Where it looks |
|-|-|
| `from:` | The sender's name or address |
| `to:` | The To, Cc or Bcc field |
| `subject:` | The subject |
| `text:` | The text that the message shows when it's unfolded, but not what's in attached files |
| `file:` | The file name of any listed part. Alone, it finds every message that has one |
| `since:`, `until:` | The list's date. They take YYYY, YYYY-MM or YYYY-MM-DD, and include all of it |

Double quotes make a phrase, as in `text:"new boiler"`, which may go on over line breaks and quote
marks. A minus, as in `-from:news`, lists the messages that the term doesn't. `text:` and `file:`
also look in forwarded messages, up to 20 deep, and there `text:` includes the header.

`to:`, `text:` and `file:` read the mailbox, so their matches appear as they're found, and the
screen says "Searching" until that's done. The keys work meanwhile.

A result opens with each match of `text:` highlighted and the first in view, and with the file that
you sought chosen, so that s saves it. If the match is in a forward, that's chosen, and Enter leads
on to it. In the sample, try `text:"catch up"` or `file:menu`.

## Reading and saving
A message opens with its quotations and signatures folded, unless it has nothing else. If its text
has a broken or unknown transfer encoding, it's shown as far as it can be read, under the warning
"some of this text is damaged".

Pressing a saves all of a message's attachments without asking anything. It then says how that went,
as in "2 saved, 1 already there, 1 not saved, in attachments". An attachment is already there if a
file has its bytes and its name, or that name with a number such as " (2)". The first that wasn't
saved becomes the chosen part, so that you can try it with s, which makes a copy even if there is
one.

## Speed
The file is indexed each time the reader starts. These timings are for made-up mail, on one machine.
A search takes longer if the messages have HTML, even when it's their plain version that's shown.

| Job | The mail | Time | Memory |
|-|-|-|-|
| Starting | 400,000 plain messages of 15 KB, 6 GB in all | 5 seconds | 140 MB |
| `text:` | 100,000 plain messages of 9 KB, 900 MB in all | 4 seconds | 44 MB |
| `text:` | As many of that size, in Base64 | 6 seconds | 44 MB |
| `text:` | As many of that size, each with a plain and an HTML version | 11 seconds | 44 MB |
| `text:` | One message with a 25 MB attachment in Base64 | 0.1 seconds | 71 MB |
| `text:` | That message inside 20 forwards | 1.1 seconds | 760 MB |
| `text:` | One message whose text is 5,000 quoted separators, each above one field | 26 seconds | 10 MB |
| a | One message with 200 tiny attachments that have one name | 0.2 seconds | 10 MB |
| a | One message with 9,999 of those | 16 seconds | 11 MB |

## Limits
You may meet these in ordinary mail.

- **HTML can change its meaning.** A raised or struck-out word looks like any other, so
  `$19<sup>99</sup>` shows as "$1999". Some blocks run together, as do lines parted by `</br>`. A
  table loses its empty cells, so a debit can look like a credit, and a list may be numbered
  differently. A link's address is only shown or searched if it begins with http. A title that's
  never closed hides the whole letter.
- **The writer's own words can be hidden.** An answer is folded as a quotation if it's below
  Outlook's heading, after a blockquote with no end tag of its own, or after a bare CR on a quoted
  line, and f shows it. A named text file among a letter's versions can be shown in its place.
- **A search can miss a message.** Only the first To or Cc field is shown or searched. A header with
  lines that were wrapped with no indent may lose its sender and subject. A Date such as
  2019-03-15T10:00:00Z isn't read, so the list has the separator's date, if any. A plain word misses
  a subject that has a space with no width inside that word.
- **An attachment can be overlooked.** a leaves out one whose own parts are unnamed text, such as a
  saved web page. A file that's uuencoded in quoted-printable text isn't listed. A name is lost, to
  `file:` too, if the part also has an empty one or it has a control character, and
  "Invoice 03/2019.pdf" becomes 2019.pdf.
- **A saved file can differ with no warning.**
  - Words after Base64 that needs no padding may pass for part of the file.
  - A file that isn't in Base64 may have LF where CR LF was sent, or lose a final CR. It may lose
    the > of a ">From " line that an older (mboxo) program stored, or gain one if the mailbox
    counted those marks in Content-Length. With no blank line under its header, it loses its first
    lines if they pass for more of that header, though the message does warn of an odd header.
  - A file that's a message's whole body looks whole if it was cut off just after a blank line, or
    before it was forwarded.
  - A file that was cut off can take in the next message if that one is missed, or if the cut was
    just after a quote mark and both messages use the same boundary.
  - A forward that uses its parent's boundary is saved cut short. A placeholder for a file that was
    never downloaded is saved as if it were the file.
- **A key sometimes has to wait.** A search reads one whole message at a time, and a key waits for
  that. It also waits until a has finished. The table above gives the times.
- **a can make a needless copy** if two readers save at once, or if one message has the same bytes
  as both "photo (3).jpg" and photo.jpg.

The rest come from how an mbox file divides its messages. Each begins at a separator, which is a
line such as `From ann Thu Mar 14 10:00:00 2019`. Without such a date, the reader has to guess. A
line of "From " and several more words then counts only just above a mail field, such as Subject or
X-Spam. With at most one more word, it counts above any field.

- **There can be an extra row** wherever a message quotes or mentions a dated separator with a
  header field under it, as an attached patch does. A message after a cut looks just the same. Each
  extra row is read to the end of the message around it, so thousands in one message make a search
  slow, though the keys still work. Twice as many take four times as long, so 50,000 could take most
  of an hour.
- **A message can be split in two** at a line that only looks like a separator, if the mailbox
  didn't quote it. That's so for "From 9:00 to 17:00" above "Date: Friday" or "Check-in: 8:30", for
  "From Ann" above "Note: hi" or a web address, and for "From : Ann" in a header. After a blank
  line, a first half that has no parts looks whole, even if it's a file.
- **A message can still be missed,** and read as the end of the one before. That's so if its
  separator has several words and no usual date, and its first field isn't a mail field, as Bcc and
  X+Spam aren't. After a cut in the middle of a line, it's so unless the separator has both the
  usual date and a field under it. A field's name has to begin with a letter, have no space before
  its colon, and end within 1,024 bytes of the separator's start. Straight after a byte order mark,
  an undated separator isn't found either, so a file with no other is refused.

## What's proved and what's only tested
A proof covers every input, while a test covers the cases that it tries. The proofs here are about
calls that finish, and about a mailbox that doesn't change while it's read. To check both, run
`stet prove --thorough` and `stet test --thorough --scripts`.

The screens and the keys are only tested, and that includes which message or part a key acts on.
It's also only tested that the reader doesn't panic on odd mail, and that it notices a changed file.
Under each heading below, the list is what's proved.

### Your files
- The program writes only by making a folder, or a file whose name is free.

That it stays inside the folder for attachments is checked as it runs.

### Finding messages
- Each separator begins exactly one row. Every byte of the file belongs to exactly one row, apart
  from blank space at its start.
- However malformed a message is, the separators on later lines are still found. The one possible
  exception is a quoted separator on the very next line.
- A dated separator above a header is found even in the middle of a line, unless it's directly under
  another with only quote marks before it.

Telling which lines look like a separator, or count as quoted, is only tested. So are the order of
the rows, and each row's sender, date and subject.

### Searching the list
- Without `to:`, `text:` or `file:`, the list has exactly the messages that match what's typed now,
  once each and in their usual order.
- A plain word matches the sender, the subject or the date as "Searching" above says.
- A date that's refused lists nothing, and a message with no date fits neither `since:` nor
  `until:`.

Splitting a search into words, prefixes and phrases is only tested. So are ignoring case and
accents, telling which words are days or months, and refusing a date. The rest of what `from:`,
`subject:`, `since:`, `until:` and a minus match is only tested too.

### Searching inside messages
- With `to:`, `text:` or `file:`, the list has just the messages that have been read and judged to
  match what's typed now, once each and in their usual order.
- That list only grows at its end. It isn't marked complete until every message that fits the other
  terms has been read.
- `text:` looks in all of a message's own text, folded or not. If the message has no forwards, it
  looks nowhere else.

The rest of the judging is only tested. That covers reading the right message, comparing a phrase
with text, following forwards, `to:`, `file:`, a minus, and that every term has to match. Where a
result opens and what's highlighted are only tested too.

### Reading a message back
A mailbox usually stores a message as a separator, its lines with a > added to each From line, and a
blank line.

- Such a message is read back byte for byte, if any separators inside it are quoted. But if its
  Content-Length leads exactly to the end of a message, it's read as it's stored, with any added >.
- Without such a length, a message with no blank line after it is marked as perhaps cut off. The
  exception is a cut just after a quote mark, which runs on into the next message with no warning.

The first of those leaves out two kinds of message, which are only tested. One has a quoted
separator as its first line, and the other has a From field on both sides of one in its header.
Showing the warning, and reading on past a cut in the middle of a line, are only tested too.

### Choosing a version
- However its parts nest, a message shows plain text if its body has any that isn't empty.
- It shows HTML only if it has some with no plain version, and it isn't blank if it has either kind.
- Any part that it shows is its own, and is shown whole.

Splitting a message into parts, telling its body from its attachments and decoding a part into lines
are only tested. So are which characters are blank, the choice among several plain versions, and
that all the text outside the versions is shown in order.

### Folding
- A line is only folded if it's quoted, is at or below Outlook's heading for an earlier message, is
  blank, or is in a signature. A signature is a line of two dashes and at most 20 more, before the
  next quotation, a line that says "forwarded message", or the end of the part.
- Unfolding brings back every line. A message opens unfolded if folding would leave only blank
  lines.
- In plain text, a line with no > before it is read as unquoted, unless the text is marked for
  rewrapping (format=flowed).

What counts as quoted in such text and in HTML is only tested. So are the words of Outlook's
"Original Message" line, and that signatures are found at all.

### Damaged text
- A message or a forward is marked for the warning if any text that it shows is from a part that
  couldn't be decoded.

Which encodings count as broken is only tested, as are drawing the warning and leaving it off whole
text. So is the warning for a forward whose own encoding is broken, and for a text part that's
opened by itself.

### Saving a part
- A part that was sent unencoded or in Base64 is saved with exactly the bytes that its body holds.
  That fails only if the disk does, or if the part was found to be damaged.
- An ordinary save never writes a part that was found to be damaged.
- Nor does it write a Base64 part unless the whole body, white space aside, is one Base64 text of
  just those bytes.

Finding where a part begins and ends, finding damage and opening a forward are only tested. So are
quoted-printable, uuencode, the file's name and saving what's left of a damaged part. Those tests
use generated bytes in each encoding, messages cut off at each byte of an attachment, a failing
disk, and mail that Python wrote.

### Saving all
- The three counts add up to the number of attachments.
- Only attachments are written, each by an ordinary save. If there are none, no folder is made.
- One is only skipped as already there if a file was read that has exactly its bytes.

Which parts are attachments, which files are compared and which count each goes in are only tested.
It's also only tested that each new and undamaged one does get saved, and that pressing a again adds
no file.

## More
NOTES.md has the finer rules, and AGENTS.md has a map of the code and its tests.
