#!/usr/bin/env python3
"""Plays a whole year in the built program, $PROGRAM, on a pseudo-terminal."""
import fcntl
import os
import pty
import re
import select
import struct
import subprocess
import tempfile
import termios

keyboard, terminal = pty.openpty()
fcntl.ioctl(terminal, termios.TIOCSWINSZ, struct.pack("4H", 24, 80, 0, 0))
saves = tempfile.TemporaryDirectory()
command = [os.environ["PROGRAM"], "--seed", "1", "--saves", saves.name]
program = subprocess.Popen(command, stdin=terminal, stdout=terminal)
os.close(terminal)
os.set_blocking(keyboard, False)


def type_and_wait(keys, expected):
    """Keeps reading while it types, since the program stops reading when its output is full."""
    unsent, output = keys.encode(), b""
    while not (found := re.search(expected.encode(), output)):
        readable, writable, _ = select.select([keyboard], [keyboard] if unsent else [], [], 60)
        assert readable or writable, f"it didn't show {expected}: {output}"
        if writable:
            unsent = unsent[os.write(keyboard, unsent[:256]):]
        if readable:
            output = output[-4096:] + os.read(keyboard, 65536)
    return found


try:
    type_and_wait("", "set out")
    type_and_wait("\re", "Ellery the butcher")

    # A quick job every two hours makes the most promises that a year has room for.
    type_and_wait("1\r" + "\r1\r" * 1823, "Rook's country")
    type_and_wait("\t\t\t", "1807 more")
    record = type_and_wait("q", r"Countryside 1, Tue 1 Mar 1831: earned .* Promises: (.*)\.")
    assert record[1] == b"1823 kept, 0 broken, 1 open", record[1]
    assert program.wait(10) == 0
finally:
    program.kill()
