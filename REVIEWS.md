# Reviews

The findings of 2027-01-06 are settled. The first review's bugs 1 and 4, its question 6 and the
second review's bugs 1 to 4 have been dealt with. The owner chose to leave the rest, and README.md's
limits tell of those that can mislead.

## 2027-01-06, at a5551df

I ran the built program in a terminal, on synthetic mail. These showed no fault:
- Saving all: odd, long and clashing names; a folder that's a link, or that holds links, a pipe or a
  name that isn't UTF-8; a kill partway through 2,000 files, and then a again; and 363 attachments
  that Python wrote, in LF and CR LF mailboxes, compared byte for byte.
- Reading: digests, bounces, ten charsets, control characters, dates in the years 1 and 9999, a
  mailbox that grows or is replaced while in use, and a window as small as one cell.
- Size: a 5 MB line, 500,000 lines with a match in each, and 10,000 recipients.
- Searching 50,000 generated messages, many of them damaged, and opening 3,000 of them. Nothing
  panicked. In 60 others, with long and wide lines, the first match was always in view.

### Bugs, worst first

**1. A whole message vanishes if its separator is odd, has several words and has no time as a word.**
The mailbox has Ann's whole multipart message, a blank line, and then this:

    From bob@x.org 2019-03-15T10:00:00Z
    From: Bob <bob@x.org>
    Date: Fri, 15 Mar 2019 10:00:00 +0000
    Subject: Invoice
    (and so on, with the text "Bob's words" and the attachment bill.pdf)

- Right: two rows. NOTES.md says that an odd separator "counts if it begins a line and a header
  field follows it", and README.md only allows for a missed message after a cut.
- Seen: "1 of 1". `invoice`, `text:words` and `file:bill` each say "No message matches." Ann's
  message opens with no warning and nothing of Bob's, so his can't be reached at all.
- `From bob@x.org Fri Mar 15 2019` and `From Bob Stone` also get no row. `From root` gets one.

**2. An attachment loses its name if it also has an empty one.** Its header has
`Content-Type: application/msword; name="report.doc"` and
`Content-Disposition: attachment; filename=""`.
- Right: it's listed, found and saved as report.doc, since "a file keeps its sender's name for it".
- Seen: it's listed with no name, `file:report` says "No message matches.", and s saves
  attachment.bin.
- So does a name with a control character, `filename="=?utf-8?q?long=0A_name.pdf?="`. NOTES.md says
  that unsafe characters become _, but it's listed with no name and saved as attachment.bin.

**3. a saves an attachment that's already there, if the same press put it there.** With no folder,
press a in a message that has photo.jpg ("A"), "photo (3).jpg" ("B") and photo.jpg ("B").
- Right: "2 saved, 1 already there". When the third is reached, a file has its bytes under "that
  name with any copy's number, even if the earlier copies are gone" (NOTES.md).
- Seen: "3 saved", and both "photo (2).jpg" and "photo (3).jpg" hold "B".

**4. Ctrl-Q doesn't quit at the question about a damaged attachment.** Press s on a part whose Base64
is `QUJ*D!Q`, and then Ctrl-Q.
- Right: it quits, since README.md gives that key for "Anywhere".
- Seen: nothing happens. It works again after n.

### For the owner to decide

Each of these was seen, and either follows a rule or has none. The first six give no warning.
1. **HTML can change its meaning.** `$19<sup>99</sup>` shows as "$1999", `Meet <s>Monday</s> Tuesday`
   as "Meet Monday Tuesday", and `<main>Total 5</main><aside>20 left</aside>` as "Total 520 left".
2. **a leaves out an attachment that has parts,** if those are unnamed text. With an attached
   page.mht that holds HTML and CSS, a says "This message has no attachments." `file:page` finds the
   message, but that name isn't on its screen. If the page has a picture, a saves only that.
3. **A named file can replace the letter.** If a multipart/alternative has a plain version, HTML and
   then `text/plain; name="log.txt"` with no Content-Disposition, the message opens with only the log.
4. **Only the first To or Cc field counts.** With `To: one@x` and `To: two@x`, the second isn't
   shown, and `to:two` lists nothing.
5. **A saved file can gain a >.** If the mailbox's writer both quoted From lines and counted the
   marks in Content-Length, an unencoded "From here on" is saved as ">From here on". README.md's
   limits only tell of losing that mark.
6. **Prose can end a message,** in a mailbox that doesn't quote it. After a blank line, the lines
   "From 10:00 to 12:00" and "Where: Room 4" begin a row with no sender, and the letter stops there.
7. **A forward that uses its parent's boundary is saved cut short,** as only its header, and counts
   as saved. The parent's later attachments aren't listed, though it does warn of that.
8. **Two readers that save at once make copies.** Pressing a in both, on the same 2,000 attachments
   and one folder, left 2,692 files.
9. **A file that's uuencoded in quoted-printable text isn't listed,** so it can't be saved.
10. **Names lose what looks like a folder or a drive.** "Invoice 03/2019.pdf" is saved as 2019.pdf,
    and "A:B test.xlsx" as "B test.xlsx".
11. **Answers that are written below Outlook's heading are folded** as "quoted lines". f is offered.

These can hurt too, but you've settled them, and they behave as README.md and NOTES.md say:
- With no warning, an unencoded file loses mboxo's > or a final CR, and a lone one that's cut off
  after a blank line is saved short.
- A message that's cut off just after ">" runs on into the next with no warning. If both use one
  boundary, a saves the cut file with the next header in it, and the next sender's attachments too.
- A message with an undated separator is missed after a cut in the middle of a line.

## 2027-01-06, a second review, at 6244ce2

The code hasn't changed since the review above, so its findings stand and aren't repeated. I ran the
built program in a terminal, on synthetic mail. These showed no fault:
- Searching: 200 random mixes of every prefix and the minus, on 3,000 messages with forwards and
  many time zones, whose counts agreed with a model in Python. Also Greek, Turkish, Arabic and Korean.
- Keys: many sent at once, pasted text, going in and out of forwards, and Ctrl-Z and then fg.
- Files: a mailbox that's a link or a pipe, or has a byte order mark; an attachment with the
  mailbox's own name, saved beside it; and a limit on file size that stops one attachment of three.
- Size: 20,000 uuencoded files, 100,000 `<style/>` tags, a million quote marks and an 18 MB text
  attachment. Each was searched and opened within a second.

I didn't try a disk that's really full, or denied permissions.

### Bugs, worst first

**1. Words after the end of a Base64 file are saved as part of it, with no warning.** This is either
a message's whole body, or a part that its boundary closes:

    Content-Type: application/pdf; name=bill.pdf
    Content-Transfer-Encoding: base64

    QUJDRA==

    Sent from home

- Right: bill.pdf has the 4 bytes "ABCD", as Python reads it, or else it's refused as damaged.
  SPEC.md says that a saved attachment has exactly the bytes that were sent.
- Seen: it isn't marked as damaged, and s and a each save 13 bytes: "ABCD", and then
  49 e9 ed 7e ba 26 86 89 9e. "Thanks Bo" adds 6 bytes. With a line of two dashes above the words and
  a full stop after them, it is refused.

**2. The end of a part's header is saved as the start of its file,** if the header's last field was
wrapped with no indent. In a multipart message that closes properly:

    Content-Type: application/pdf; name=bill.pdf
    Content-Transfer-Encoding: base64
    Content-Description: the annual
    accounts

    QUJDRA==

- Right: bill.pdf has "ABCD", or else it's refused as damaged, by the same rule of SPEC.md.
- Seen: the message warns that where a header ends is in doubt, but no part is marked as damaged.
  s asks nothing, a says "1 saved", and the file has 69 c7 28 ba 7b 6c before "ABCD".
- An unencoded "a,b" whose header ends with the lines `…filename="annual` and `accounts.csv"` is
  saved as "annual", and begins with `accounts.csv"` and a blank line.

**3. A cut hides the next message, if that one's first field has _ or . in its name.** Ann's plain
message is cut off after "See you at":

    See you atFrom bob@x.org Fri Mar 15 10:00:00 2019
    X_Spam: no
    From: Bob <bob@x.org>
    Subject: Invoice
    (and then a blank line, "Bob's words" and a blank line)

- Right: two rows, by rule 7 of NOTES.md. RFC 5322 allows that name, and Bob's message opens with no
  problem in a mailbox of its own. With `X-Spam` there are two rows.
- Seen: "1 of 1", and `invoice` says "No message matches." Ann's message has all of Bob's as its own
  text, with no warning. `X.Spam` does the same, and so does `From root` above such a field with no
  cut at all.

**4. A damaged letter shows wrong words with no warning, if it's the message's only part.** The
Base64 of "Pay $100000 now" has four characters spoiled: `UGF5ICQx!!!!MDAgbm93`.
- Right: the screen says that the text is damaged, since "a part is damaged if its encoding is
  broken" (NOTES.md). Such a text is marked as damaged when it's inside a multipart.
- Seen: "Pay $100 now", and nothing says that anything is wrong.

**5. The writer's own answer is folded as a quotation.** Rule 6 of NOTES.md says that folding only
hides quotations and signatures. In both of these, f does bring the answer back.
- The HTML is `<p>Hi Ann</p><div><blockquote>Can you come?</div><p>No, I am ill.</p>`. Right: "No, I
  am ill." is shown, since in HTML that `</div>` ends the blockquote. Seen: "Hi Ann" and "▸ 3 quoted
  lines". Unfolded, the answer has a quotation's bar, as if Ann had written it.
- Quoted-printable text has the lines `Hi` and `> Can you come?=0DNo, I am ill.` Right: the answer is
  shown, since the reader itself draws it as a separate line, with no bar. Seen: "Hi" and
  "▸ 1 quoted line".

**6. A link loses its address unless that begins with http.** The message has only the HTML
`<a href="mailto:bob@x.org">Write to Bob</a> <a href="ftp://x.org/f.zip">Download</a>`.
- Right: both addresses are shown, since "a link's address follows its label" (NOTES.md).
- Seen: "Write to Bob Download". `text:bob@x.org` lists nothing, and s says "This message has no
  attachments.", so the addresses can't be reached at all. `tel:555` and `www.x.org` are lost too.

### For the owner to decide

Each of these was seen, and either follows a rule or has none. Only 5 and 8 give any warning.
1. **A table loses its empty cells.** Under "Item Debit Credit", a debit shows as "Rent 500" and a
   credit as "Pay 500", so they can't be told apart.
2. **More HTML changes its meaning.** `Flat 1</br>22 High Street` shows as "Flat 122 High Street",
   though browsers break the line there. `<li value=5>` and `<ol type=a>` are numbered from 1.
3. **A title that's never closed hides a whole HTML letter.** A browser does that too. But the reader
   says "There's no text to show.", and lists no part to save.
4. **A placeholder is saved as if it were the file.** An empty part with `X-Apple-Content-Length:
   5000` is saved with 0 bytes, and a message/external-body named big.pdf as a line of header. Both
   count as saved.
5. **A row can lose its sender and subject.** That's so if a Received field above From, and the
   header's last field, are both wrapped with no indent. Searching for the sender then lists nothing.
   Only an open message warns of such a header.
6. **A Date in ISO form isn't read.** With `2019-03-15T10:00:00Z` or `2019-03-15 10:00:00`, the list
   has the separator's date, which may be the day of the export.
7. **A plain word misses a subject that has a space with no width in it.** `zerowidth` doesn't list
   "zero", U+200B, "width", though `subject:zerowidth` does.
8. **Some whole files count as damaged,** so a leaves them out: Base64 that lacks its final = signs,
   an encoding that's written in quotes, and the last file of an inner group that never closes,
   though the outer boundary follows it.
