"""Types into the built program, $PROGRAM, on a pseudo-terminal."""
import fcntl
import os
import pty
import struct
import subprocess
import termios

EXPORT, QUIT = b"\x05", b"\x11"
TAB, DOWN, ENTER, PHRASINGS = b"\t", b"\x1b[B", b"\r", b"\x10"


def choosing(rng, count):
    """Returns keys that go down the instructions, and take this many of their offers."""
    return TAB + b"".join(DOWN * rng.randint(0, 2) + PHRASINGS + DOWN * rng.randint(1, 5) + ENTER for _ in range(count))


def export(original, draft=None, keys=b""):
    """Opens a regulation and perhaps a draft, types the keys, and returns what's then exported."""
    program, keyboard = start(original, draft)
    os.write(keyboard, keys + EXPORT + QUIT)
    assert finish(program, keyboard) == 0
    assert read("rules.txt") == original
    return read("rules.amendments.txt")


def start(original, draft):
    """Returns the program, and its terminal's other end, once it has drawn the screen."""
    for name, text in [("rules.txt", original), ("rules.draft.txt", draft), ("rules.amendments.txt", None)]:
        if text is not None:
            with open(name, "w", encoding="utf-8") as file:
                file.write(text)
        elif os.path.exists(name):
            os.remove(name)

    keyboard, terminal = pty.openpty()
    fcntl.ioctl(terminal, termios.TIOCSWINSZ, struct.pack("4H", 30, 100, 0, 0))
    program = subprocess.Popen([os.environ["PROGRAM"], "rules.txt"], stdin=terminal, stdout=terminal)
    os.close(terminal)
    wait_for(keyboard, b"Instructions")
    return program, keyboard


def wait_for(keyboard, shown):
    screen = b""
    while shown not in screen:
        screen += os.read(keyboard, 65536)


def finish(program, keyboard):
    """Waits for the program to end, and returns its exit code."""
    try:
        while os.read(keyboard, 65536):
            pass
    except OSError:
        pass  # On Linux, this is how a read says that the program has closed the terminal.

    os.close(keyboard)
    return program.wait()


def saved_text():
    """Returns what's in the draft's file after its tie."""
    tie, text = read("rules.draft.txt").split("\n\n", 1)
    assert tie.startswith("#tied-to ") and "\n" not in tie
    return text


def read(name):
    with open(name, encoding="utf-8") as file:
        return file.read()
