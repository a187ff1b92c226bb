"""Runs the built program, $PROGRAM, on a pseudo-terminal."""
import fcntl
import os
import pty
import select
import struct
import subprocess
import termios
import time
from pathlib import Path


class Session:
    def __init__(self, *arguments):
        self.keyboard, terminal = pty.openpty()
        fcntl.ioctl(terminal, termios.TIOCSWINSZ, struct.pack("4H", 24, 80, 0, 0))
        self.program = subprocess.Popen(
            [os.environ["PROGRAM"], *arguments], stdin=terminal, stdout=terminal, stderr=terminal
        )
        os.close(terminal)

    def read(self):
        ready, _, _ = select.select([self.keyboard], [], [], 120)
        assert ready, "the program said nothing"
        try:
            return os.read(self.keyboard, 65536)
        except OSError:
            return b""  # On Linux, this is how a read says that the program has ended.

    def press(self, keys, expected):
        """Types the keys, and waits for the program to write each line of the text."""
        os.write(self.keyboard, keys.encode())
        output = b""
        for line in expected.splitlines():
            while line not in output.decode(errors="replace").replace("\xa0", " "):
                more = self.read()
                assert more, (line, output)
                output += more

    def quit(self, keys):
        os.write(self.keyboard, keys.encode())
        while self.read():
            pass
        return self.program.wait()


def review(out, listed, files, steps, copy_of):
    """Reviews the files, and checks that each one's copy is what `copy_of` makes of its text.

    Each step is the keys to type, and what the program then has to say.
    """
    for name, text in {"list.txt": listed, **files}.items():
        Path(name).write_bytes(text.encode())

    session = Session("--list", "list.txt", "--out", out, *files)
    for keys, expected in steps:
        start = time.monotonic()
        session.press(keys, expected)
        print(f"{time.monotonic() - start:.2f} s until: {expected}")
    assert session.quit("q") == 0

    for number, (name, text) in enumerate(files.items(), 1):
        assert Path(f"{out}/document-{number}.txt").read_bytes().decode() == copy_of(text), name
