# Notes

## Open questions
- **What should saving a damaged attachment do?** SPEC.md says that any attachment can be saved, and
  that it has exactly the bytes that were sent. Both can't hold if it's cut off or its encoding is
  broken. The reader says so, and asks before it saves what's left, as NAME.damaged.
- **Does "words" include a message's text?** The reader follows "names, dates or subject words", and
  searches the sender, the date and the subject.

## Rules that must always hold
1. One malformed message never hides the messages after it.
2. A saved attachment has exactly the bytes that were sent.
3. When a message offers both plain and formatted versions, I see the plain one unless it's empty.
4. Nothing of mine is overwritten: not the mailbox, and not a file that has an attachment's name.
5. The list shows every message that matches what I typed, and no others.
6. Folding only hides quotations and signatures, and I can always get them back.
