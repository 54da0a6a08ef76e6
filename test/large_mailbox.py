#!/usr/bin/env python3
"""Saves attachments from a large mailbox that Python's own mail library wrote."""
import fcntl
import mailbox
import os
import pathlib
import pty
import random
import select
import struct
import termios
import time
from email.message import EmailMessage

FILLER_MESSAGES = 100_000
FILLER = (
    b"From someone@example.com Thu Mar 14 10:00:00 2019\n"
    b"From: Someone <someone@example.com>\nSubject: Filler\n\n" + b"Some text.\n" * 50 + b"\n"
)

# Each of these gets a row. They make one long header, which mustn't be read again for each.
QUOTED_SEPARATORS = 50_000
QUOTED = b">From x Thu Mar 14 10:00:00 2019\nTo: y\n"
CUT_OFF = b"From x Thu Mar 14 10:00:00 2019\nContent-Type: multipart/mixed; boundary=b\n\n--b\n\nQUJ"

# Each is a subject, a file's name, its transfer encoding and its bytes.
ATTACHMENTS = [
    ("alpha", "Urlaub in München.mov", "base64", random.Random(1).randbytes(25_000_000)),
    ("bravo", "every byte.bin", "quoted-printable", bytes(range(256)) * 40),
    ("charlie", "empty.bin", "base64", b""),
    ("delta", "letter.txt", "7bit", b"Dear Ann,\n\nFrom here on \nit's easy.\n"),
]


def write_mailbox():
    box = mailbox.mbox("attachments.mbox")
    for subject, name, encoding, contents in ATTACHMENTS:
        message = EmailMessage()
        message["Subject"] = subject
        message.set_content("See the attachment.")
        message.add_attachment(contents, "application", "octet-stream", filename=name, cte=encoding)
        box.add(message)
    box.close()
    wanted = pathlib.Path("attachments.mbox").read_bytes()
    before = FILLER * FILLER_MESSAGES + QUOTED * QUOTED_SEPARATORS + CUT_OFF
    pathlib.Path("large.mbox").write_bytes(before + wanted)


def wait_until(terminal, what, is_done):
    output, deadline = b"", time.monotonic() + 60
    while not is_done(output):
        assert time.monotonic() < deadline, f"timed out waiting for {what}: {output[-2000:]}"
        if select.select([terminal], [], [], 0.05)[0]:
            output += os.read(terminal, 1 << 16)


def main():
    write_mailbox()
    child, terminal = pty.fork()
    if child == 0:
        fcntl.ioctl(0, termios.TIOCSWINSZ, struct.pack("HHHH", 24, 80, 0, 0))
        os.execv(os.environ["PROGRAM"], ["mailreader", "large.mbox", "--save-to", "saved"])

    total = FILLER_MESSAGES + QUOTED_SEPARATORS + 1 + len(ATTACHMENTS)
    wait_until(terminal, "the list", lambda output: f"of {total:,}".encode() in output)
    for subject, name, _, contents in ATTACHMENTS:
        saved = pathlib.Path("saved", name)

        # Clear the search, find the message, open it, save its attachment and go back.
        os.write(terminal, f"\x15{subject}\rsq".encode())
        wait_until(terminal, name, lambda _: saved.exists())
        assert saved.read_bytes() == contents, f"{name} isn't what was sent"

    os.write(terminal, b"\x11")
    wait_until(terminal, "the screen to close", lambda output: b"\x1b[?1049l" in output)
    assert os.waitpid(child, 0)[1] == 0


main()
