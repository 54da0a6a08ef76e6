# Saved Mail Reader

Browses an exported mbox file in the terminal. Type to narrow the list, open a message to read it,
descend into forwarded messages, and save attachments. The mailbox is only ever read.

    stet build
    tmp/main sample.mbox
    tmp/main sample.mbox --save-to tmp/saved

Attachments go in ./attachments, unless `--save-to` names another folder. The file is indexed each
time the reader starts. For 400,000 messages in 6 GB, that took 7 seconds and 170 MB of memory.

## Keys
| Where | Key | What it does |
|-|-|-|
| The list | any text | Narrows the list |
| | ↑ ↓ PgUp PgDn, Enter | Chooses a message, and opens it |
| | Esc | Clears the search |
| A message | ↑ ↓ PgUp PgDn Home End | Scrolls |
| | f | Unfolds or folds quotations and signatures |
| | Tab, Shift-Tab | Chooses a part |
| | Enter | Opens that part, if it's a forwarded message or text |
| | s | Saves that part |
| | Esc or q | Goes back |
| Anywhere | Ctrl-Q | Quits |

A message is listed if every word that you type is in its sender's name, their address or its
subject, or describes its date. Case and accents don't matter. In the sample, try `renee`,
`lunch ann`, `2020`, `2020-06`, `june` or `14 march 2019`.

## What's proved
The proofs are about calls that finish, and a mailbox that doesn't change while it's read. That the
reader doesn't panic on odd mail, and that it notices a changed file, are only tested.

- **Finding messages.** Each separator in the file begins exactly one entry of the index. Every byte
  is in exactly one entry, apart from blank space before the first. Nothing that comes before a
  line, however malformed, changes which separators are found from there on. A dated separator above
  a header is found in the middle of a line too, unless it follows one of the quote marks that
  NOTES.md lists. Only tested: which lines look like a separator, each entry's sender, date and
  subject, and the order of the entries.
- **Searching.** The list has exactly the messages that match the search as it's typed now, once
  each and in the index's order. A word matches if it's inside the sender's name, their address or
  the subject, or begins the date or its month's name, and a day goes with a month on either side of
  it. Only tested: splitting the search into words, ignoring case and accents, the months' names,
  and which words can be a day or a month. That a word has no line break in it is checked at run
  time.
- **Versions.** However its parts nest, an opened message shows plain text if its body has any that
  isn't empty. It shows HTML only if it has some with no plain version, and it isn't blank if it has
  either. Its lines are the whole texts of some of its own parts. Only tested: splitting a message
  into parts, telling its body from attachments, decoding a part into lines, which characters are
  blank, and that all the text outside the versions is shown, in order.
- **Folding.** In an opened message, a folded line is quoted, is at or below Outlook's heading, is
  blank, or is in a signature: a line of two dashes and at most 20 more, before the next quotation
  or the end of the part. Every line is in exactly one row, and unfolding gives each line a row of
  its own. A message opens unfolded if folding would leave only blank lines. In plain text that
  isn't format=flowed, a line with no > before it is read as unquoted. Only tested: what's quoted in
  HTML and flowed text, the words of Outlook's "Original Message" line, and that signatures are
  found at all.
- **Reading a message back.** A message that ends in a line break, and was stored with a separator,
  a mark added to each From line and a blank line after it, is read back byte for byte. The
  exception is one whose Content-Length leads exactly to the end of a message, which is read as it's
  stored. Any other that has no blank line after it is marked as in doubt. Only tested: warning
  of that doubt, and reading on past a cut in the middle of a line.
- **Saving.** If a part's body is some bytes as they are, or their Base64 in lines of any length, an
  ordinary save writes exactly those bytes, and fails only if the disk does or the part was found to
  be damaged. It never writes a part that was. Only tested: where a part begins and ends, opening a
  forwarded message, quoted-printable, uuencode, finding damage, and saving what's left of a damaged
  part. The tests use generated bytes in each encoding, messages cut off at each byte of an
  attachment, a failing disk, and mail that Python wrote.
- **Your files.** The program writes only by making a folder, or a file whose name is free. That it
  stays inside the folder for attachments is checked at run time.

The screens and the keys are only tested, and that includes which message or part a key acts on.
NOTES.md has the finer rules.
