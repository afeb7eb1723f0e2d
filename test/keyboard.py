"""Types into the built program, $PROGRAM, on a pseudo-terminal."""
import fcntl
import os
import pty
import struct
import subprocess
import termios

EXPORT, QUIT = b"\x05", b"\x11"
TAB, DOWN, ENTER, PHRASINGS = b"\t", b"\x1b[B", b"\r", b"\x10"


def choosing(rng, count):
    """Returns keys that go down the instructions, and take this many of their offers."""
    return TAB + b"".join(DOWN * rng.randint(0, 2) + PHRASINGS + DOWN * rng.randint(1, 5) + ENTER for _ in range(count))


def export(original, draft=None, keys=b""):
    """Opens a regulation and perhaps a draft, types the keys, and returns what's then exported."""
    for name, text in [("rules.txt", original), ("rules.draft.txt", draft), ("rules.amendments.txt", None)]:
        if text is not None:
            with open(name, "w", encoding="utf-8") as file:
                file.write(text)
        elif os.path.exists(name):
            os.remove(name)

    keyboard, terminal = pty.openpty()
    fcntl.ioctl(terminal, termios.TIOCSWINSZ, struct.pack("4H", 30, 100, 0, 0))
    program = subprocess.Popen([os.environ["PROGRAM"], "rules.txt"], stdin=terminal, stdout=terminal)
    os.close(terminal)
    screen = b""
    while b"Instructions" not in screen:
        screen += os.read(keyboard, 65536)

    os.write(keyboard, keys + EXPORT + QUIT)
    try:
        while output := os.read(keyboard, 65536):
            screen += output
    except OSError:
        pass  # On Linux, this is how a read says that the program has closed the terminal.

    os.close(keyboard)
    assert program.wait() == 0
    assert read("rules.txt") == original
    return read("rules.amendments.txt")


def read(name):
    with open(name, encoding="utf-8") as file:
        return file.read()
