# Reviews

## 2027-01-06, at a5551df

I ran the built program in a terminal, on synthetic mail. These showed no fault:
- Saving all: odd, long and clashing names; a folder that's a link, or that holds links, a pipe or a
  name that isn't UTF-8; a kill partway through 2,000 files, and then a again; and 363 attachments
  that Python wrote, in LF and CR LF mailboxes, compared byte for byte.
- Reading: digests, bounces, ten charsets, control characters, dates in the years 1 and 9999, a
  mailbox that grows or is replaced while in use, and a window as small as one cell.
- Size: a 5 MB line, 500,000 lines with a match in each, and 10,000 recipients.
- Searching 50,000 generated messages, many of them damaged, and opening 3,000 of them. Nothing
  panicked. In 60 others, with long and wide lines, the first match was always in view.

### Bugs, worst first

**1. A whole message vanishes if its separator is odd, has several words and has no time as a word.**
The mailbox has Ann's whole multipart message, a blank line, and then this:

    From bob@x.org 2019-03-15T10:00:00Z
    From: Bob <bob@x.org>
    Date: Fri, 15 Mar 2019 10:00:00 +0000
    Subject: Invoice
    (and so on, with the text "Bob's words" and the attachment bill.pdf)

- Right: two rows. NOTES.md says that an odd separator "counts if it begins a line and a header
  field follows it", and README.md only allows for a missed message after a cut.
- Seen: "1 of 1". `invoice`, `text:words` and `file:bill` each say "No message matches." Ann's
  message opens with no warning and nothing of Bob's, so his can't be reached at all.
- `From bob@x.org Fri Mar 15 2019` and `From Bob Stone` also get no row. `From root` gets one.

**2. An attachment loses its name if it also has an empty one.** Its header has
`Content-Type: application/msword; name="report.doc"` and
`Content-Disposition: attachment; filename=""`.
- Right: it's listed, found and saved as report.doc, since "a file keeps its sender's name for it".
- Seen: it's listed with no name, `file:report` says "No message matches.", and s saves
  attachment.bin.
- So does a name with a control character, `filename="=?utf-8?q?long=0A_name.pdf?="`. NOTES.md says
  that unsafe characters become _, but it's listed with no name and saved as attachment.bin.

**3. a saves an attachment that's already there, if the same press put it there.** With no folder,
press a in a message that has photo.jpg ("A"), "photo (3).jpg" ("B") and photo.jpg ("B").
- Right: "2 saved, 1 already there". When the third is reached, a file has its bytes under "that
  name with any copy's number, even if the earlier copies are gone" (NOTES.md).
- Seen: "3 saved", and both "photo (2).jpg" and "photo (3).jpg" hold "B".

**4. Ctrl-Q doesn't quit at the question about a damaged attachment.** Press s on a part whose Base64
is `QUJ*D!Q`, and then Ctrl-Q.
- Right: it quits, since README.md gives that key for "Anywhere".
- Seen: nothing happens. It works again after n.

### For the owner to decide

Each of these was seen, and either follows a rule or has none. The first six give no warning.
1. **HTML can change its meaning.** `$19<sup>99</sup>` shows as "$1999", `Meet <s>Monday</s> Tuesday`
   as "Meet Monday Tuesday", and `<main>Total 5</main><aside>20 left</aside>` as "Total 520 left".
2. **a leaves out an attachment that has parts,** if those are unnamed text. With an attached
   page.mht that holds HTML and CSS, a says "This message has no attachments." `file:page` finds the
   message, but that name isn't on its screen. If the page has a picture, a saves only that.
3. **A named file can replace the letter.** If a multipart/alternative has a plain version, HTML and
   then `text/plain; name="log.txt"` with no Content-Disposition, the message opens with only the log.
4. **Only the first To or Cc field counts.** With `To: one@x` and `To: two@x`, the second isn't
   shown, and `to:two` lists nothing.
5. **A saved file can gain a >.** If the mailbox's writer both quoted From lines and counted the
   marks in Content-Length, an unencoded "From here on" is saved as ">From here on". README.md's
   limits only tell of losing that mark.
6. **Prose can end a message,** in a mailbox that doesn't quote it. After a blank line, the lines
   "From 10:00 to 12:00" and "Where: Room 4" begin a row with no sender, and the letter stops there.
7. **A forward that uses its parent's boundary is saved cut short,** as only its header, and counts
   as saved. The parent's later attachments aren't listed, though it does warn of that.
8. **Two readers that save at once make copies.** Pressing a in both, on the same 2,000 attachments
   and one folder, left 2,692 files.
9. **A file that's uuencoded in quoted-printable text isn't listed,** so it can't be saved.
10. **Names lose what looks like a folder or a drive.** "Invoice 03/2019.pdf" is saved as 2019.pdf,
    and "A:B test.xlsx" as "B test.xlsx".
11. **Answers that are written below Outlook's heading are folded** as "quoted lines". f is offered.

These can hurt too, but you've settled them, and they behave as README.md and NOTES.md say:
- With no warning, an unencoded file loses mboxo's > or a final CR, and a lone one that's cut off
  after a blank line is saved short.
- A message that's cut off just after ">" runs on into the next with no warning. If both use one
  boundary, a saves the cut file with the next header in it, and the next sender's attachments too.
- A message with an undated separator is missed after a cut in the middle of a line.
