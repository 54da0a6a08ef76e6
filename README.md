# Saved Mail Reader

Browses an exported mbox file in the terminal. Type to narrow the list, open a message to read it,
descend into forwarded messages, and save attachments. The mailbox is only ever read.

    stet build
    tmp/main sample.mbox
    tmp/main sample.mbox --save-to tmp/saved

Attachments go in ./attachments, unless `--save-to` names another folder. The file is indexed each
time the reader starts. For 400,000 messages in 6 GB, that took 7 seconds and 170 MB of memory.

## Keys
| Where | Key | What it does |
|-|-|-|
| The list | any text | Narrows the list |
| | ↑ ↓ PgUp PgDn, Enter | Chooses a message, and opens it |
| | Esc | Clears the search |
| A message | ↑ ↓ PgUp PgDn Home End | Scrolls |
| | f | Unfolds or folds quotations and signatures |
| | Tab, Shift-Tab | Chooses a part |
| | Enter | Opens that part, if it's a forwarded message or text |
| | s | Saves that part |
| | Esc or q | Goes back |
| Anywhere | Ctrl-Q | Quits |

A message is listed if every word that you type is in its sender's name, their address or its
subject, or describes its date. Case and accents don't matter. In the sample, try `renee`,
`lunch ann`, `2020`, `2020-06`, `june` or `14 march 2019`.

## What's proved
- **Finding messages.** The search for separator lines misses none in the file, and nothing that
  comes before a line, however malformed, changes which are found from there on. What counts as a
  separator, and making a row of the list for each, are only tested.
- **Searching.** The list has exactly the messages that match the search as it's typed now, once
  each and in order. What it takes for a word to match is only tested.
- **Versions.** Of a body's versions, a plain one is chosen if one has text, and an empty one is
  never chosen over one that has text. Reading each version's text is only tested.
- **Folding.** Every line is in exactly one row. A fold only has lines that were found to be a
  quotation or a signature, and unfolding leaves no fold. Finding those lines is only tested.
- **Saving.** An ordinary save writes the decoded bytes unchanged, and never writes a part that was
  found to be damaged. Decoding and finding damage are only tested, with generated bytes, with a
  message cut off at each byte of its attachment, and with mail that Python wrote.
- **Your files.** The program writes only by making a folder, or a file whose name is free. That it
  stays inside the folder for attachments is checked at run time.

The screens, the keys and the reading of HTML are only tested. NOTES.md has the finer rules.
