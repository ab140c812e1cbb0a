#!/usr/bin/env python3
"""Plays a whole year in the built program, $PROGRAM, in several sittings on pseudo-terminals."""
import contextlib
import fcntl
import os
import pty
import re
import select
import shutil
import struct
import subprocess
import tempfile
import termios

home = tempfile.TemporaryDirectory()
os.environ["HOME"] = home.name


class Window(contextlib.AbstractContextManager):
    """A sitting, which is killed at the end of its `with` block."""

    def __init__(self, *options):
        keyboard, terminal = pty.openpty()
        fcntl.ioctl(terminal, termios.TIOCSWINSZ, struct.pack("4H", 24, 80, 0, 0))
        self.program = subprocess.Popen(
            [os.environ["PROGRAM"], *options],
            stdin=terminal,
            stdout=terminal,
            start_new_session=True,
            preexec_fn=lambda: fcntl.ioctl(0, termios.TIOCSCTTY, 0),
        )
        os.close(terminal)
        os.set_blocking(keyboard, False)
        self.keyboard = open(keyboard, "r+b", buffering=0)

    def __exit__(self, *_):
        self.program.kill()
        self.program.wait()
        self.keyboard.close()

    def type_and_wait(self, keys, expected):
        """Keeps reading while it types, since the program stops reading when its output is full."""
        unsent, output, keyboard = keys.encode(), b"", self.keyboard
        while not (found := re.search(expected.encode(), output)):
            readable, writable, _ = select.select([keyboard], [keyboard] if unsent else [], [], 60)
            assert readable or writable, f"it didn't show {expected}: {output}"
            if writable:
                unsent = unsent[keyboard.write(unsent[:256]):]
            if readable:
                output = output[-4096:] + keyboard.read(65536)
        return found


def run(*options):
    ended = subprocess.run([os.environ["PROGRAM"], *options], capture_output=True, timeout=60)
    return ended.returncode, ended.stdout, ended.stderr


with Window("--seed", "1") as killed:
    killed.type_and_wait("", "set out")
    killed.type_and_wait("\re", "Ellery the butcher")
    killed.type_and_wait("1\r", "paid")
    assert run() == (1, b"", b"Countryside 1 is open in another window.\n")

with Window() as window:
    window.type_and_wait("", "Countryside 1 stands at Mon 1 Mar 1830, noon")

    # A quick job every two hours makes the most promises that a year has room for.
    window.type_and_wait("\r" + "\r1\r" * 1818 + "f", "Finch the")

with Window() as window:
    window.type_and_wait("", "stands at Mon 28 Feb 1831, noon")
    window.type_and_wait("\ru", "Back to")

with Window() as window:
    window.type_and_wait("", "stands at Mon 28 Feb 1831, 8 am")
    window.type_and_wait("\r" + "\r1\r" * 5, "Rook's country")
    window.type_and_wait("\t\t\t", "1807 more")
    line = window.type_and_wait("q", r"Countryside 1, Tue 1 Mar 1831: earned (.*)\. Promises: (.*)\.")
    assert line[2] == b"1823 kept, 0 broken, 1 open", line[2]
    assert window.program.wait(10) == 0

assert run("--years") == (0, b"%s Finished 1, best %s.\n" % (line[0], line[1]), b"")

# A walk is saved even if the window is closed in the middle of it.
with Window("--seed", "1", "--new") as closed:
    closed.type_and_wait("", "set out")
    closed.type_and_wait("\rf2\r", "paid")
    closed.type_and_wait("\x1b[C", "Tue")
    closed.keyboard.close()
    closed.program.wait(10)

listed = run("--years")[1]
assert re.fullmatch(rb"Countryside 1, (Tue 2|Wed 3) Mar 1830: .* Finished 1, .*\n", listed), listed

# If the folder is replaced with a copy, a second window gets in, and the first leaves its year alone.
saves = os.path.join(home.name, "saves")
with Window("--seed", "1", "--saves", saves) as first:
    first.type_and_wait("", "set out")
    first.type_and_wait("\re2\rf2\r", "Purse 3s 2d")
    os.rename(saves, saves + ".old")
    shutil.copytree(saves + ".old", saves)
    with Window("--saves", saves) as second:
        second.type_and_wait("", "carry on")
        second.type_and_wait("\re2\rqy", "1 kept")
    first.type_and_wait("r", "Not saved")
    first.type_and_wait("qy", "0 kept")
    assert first.program.wait(10) == 1

assert b"Thu 4 Mar 1830: earned 3s 3d. Promises: 1 kept" in run("--years", "--saves", saves)[1]
