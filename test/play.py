#!/usr/bin/env python3
"""Plays the built program, $PROGRAM, on a pseudo-terminal, as far as the first summit book."""
import fcntl
import os
import pty
import re
import select
import struct
import subprocess
import termios

RIGHT = "\x1b[C"

keyboard, terminal = pty.openpty()
fcntl.ioctl(terminal, termios.TIOCSWINSZ, struct.pack("4H", 24, 80, 0, 0))
settings = termios.tcgetattr(terminal)
command = [os.environ["PROGRAM"], "--seed", "1", "--no-logbook"]
game = subprocess.Popen(command, stdin=terminal, stdout=terminal)


def type_until(keys, expected):
    """Types the keys, and waits for the text. Blanks don't count, since a redraw may skip them."""
    os.write(keyboard, keys.encode())
    output = b""
    while expected.replace(" ", "").encode() not in re.sub(rb"\x1b\[[0-9;?]*[A-Za-z]| ", b"", output):
        assert select.select([keyboard], [], [], 20)[0], f"it didn't show {expected}: {output}"
        output += os.read(keyboard, 65536)


try:
    type_until("", "H I G H L I N E")
    # Rig a line to the east and lean on nothing. Then climb back, and walk it with one pause.
    type_until("\r" + RIGHT + "\r\rb", "┃")
    type_until(" " + RIGHT * 6 + " " + RIGHT * 2, "9 August 1931")

    # It can't end while the terminal's buffer is full.
    os.write(keyboard, b"q")
    while select.select([keyboard], [], [], 0.5)[0]:
        os.read(keyboard, 65536)
    assert game.wait(20) == 0
    assert termios.tcgetattr(terminal) == settings, "the terminal wasn't put back"
finally:
    game.kill()
