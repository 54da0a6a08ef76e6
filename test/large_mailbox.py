#!/usr/bin/env python3
"""Saves attachments from a large mailbox that Python's own mail library wrote."""
import fcntl
import mailbox
import os
import pathlib
import pty
import random
import select
import struct
import termios
import time
from email.message import EmailMessage

FILLER_MESSAGES = 100_000
FILLER = (
    b"From someone@example.com Thu Mar 14 10:00:00 2019\n"
    b"From: Someone <someone@example.com>\nSubject: Filler\n\n" + b"Some text.\n" * 50 + b"\n"
)

# Each of these gets a row. They make one long header, which mustn't be read again for each.
QUOTED_SEPARATORS = 50_000
QUOTED = b">From x Thu Mar 14 10:00:00 2019\nTo: y\n"
CUT_OFF = b"From x Thu Mar 14 10:00:00 2019\nContent-Type: multipart/mixed; boundary=b\n\n--b\n\nQUJ"

# Each is a subject, a file's name, its transfer encoding and its bytes.
ATTACHMENTS = [
    ("alpha", "Urlaub in München.mov", "base64", random.Random(1).randbytes(25_000_000)),
    ("bravo", "every byte.bin", "quoted-printable", bytes(range(256)) * 40),
    ("charlie", "empty.bin", "base64", b""),
    ("delta", "letter.txt", "7bit", b"Dear Ann,\n\nFrom here on \nit's easy.\n"),
]

# With the group that holds them, these are as many parts as a message may have. All have one name
# and size, so each has to be told from every other by its bytes.
PHOTOS = [b"%04d" % number for number in range(9_999)]
PHOTO_HEADER = b"--b\nContent-Type: image/jpeg; name=photo.jpg\n\n"
ALBUM = (
    b"From x Thu Mar 14 10:00:00 2019\nSubject: echo\nContent-Type: multipart/mixed; boundary=b\n\n"
    + b"".join(PHOTO_HEADER + photo + b"\n" for photo in PHOTOS)
    + b"--b--\n\n"
)


def write_mailbox():
    box = mailbox.mbox("attachments.mbox")
    for subject, name, encoding, contents in ATTACHMENTS:
        message = EmailMessage()
        message["Subject"] = subject
        message.set_content("See the attachment.")
        message.add_attachment(contents, "application", "octet-stream", filename=name, cte=encoding)
        box.add(message)
    box.close()
    wanted = pathlib.Path("attachments.mbox").read_bytes()
    before = ALBUM + FILLER * FILLER_MESSAGES + QUOTED * QUOTED_SEPARATORS + CUT_OFF
    pathlib.Path("large.mbox").write_bytes(before + wanted)


def wait_until(terminal, what, is_done):
    output, deadline = b"", time.monotonic() + 60
    while not is_done(output):
        assert time.monotonic() < deadline, f"timed out waiting for {what}: {output[-2000:]}"
        if select.select([terminal], [], [], 0.05)[0]:
            output += os.read(terminal, 1 << 16)


def save_album(terminal):
    os.write(terminal, b"\x15echo\ra")
    for number, photo in enumerate(PHOTOS, 1):
        saved = pathlib.Path("saved", "photo.jpg" if number == 1 else f"photo ({number}).jpg")
        wait_until(terminal, saved.name, lambda _: saved.exists())
        assert saved.read_bytes() == photo, f"{saved.name} isn't what was sent"

    # Only the cells that change are sent, so dismiss the first notice to get the second one whole.
    os.write(terminal, b"q")
    wait_until(terminal, "the list", lambda output: b"Search:" in output)
    os.write(terminal, b"\ra")
    wait_until(terminal, "the counts", lambda output: b"9999 already there, in saved" in output)
    assert len(os.listdir("saved")) == len(ATTACHMENTS) + len(PHOTOS)


def main():
    write_mailbox()
    child, terminal = pty.fork()
    if child == 0:
        fcntl.ioctl(0, termios.TIOCSWINSZ, struct.pack("HHHH", 24, 80, 0, 0))
        os.execv(os.environ["PROGRAM"], ["mailreader", "large.mbox", "--save-to", "saved"])

    total = FILLER_MESSAGES + QUOTED_SEPARATORS + 2 + len(ATTACHMENTS)
    wait_until(terminal, "the list", lambda output: f"of {total:,}".encode() in output)
    for subject, name, _, contents in ATTACHMENTS:
        saved = pathlib.Path("saved", name)

        # Clear the search, find the message, open it, save its attachment and go back.
        os.write(terminal, f"\x15{subject}\rsq".encode())
        wait_until(terminal, name, lambda _: saved.exists())
        assert saved.read_bytes() == contents, f"{name} isn't what was sent"

    save_album(terminal)
    os.write(terminal, b"\x11")
    wait_until(terminal, "the screen to close", lambda output: b"\x1b[?1049l" in output)
    assert os.waitpid(child, 0)[1] == 0


main()
