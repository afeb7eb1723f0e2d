#!/usr/bin/env python3
"""Edits are saved after a signal that comes while a long list of instructions is being composed."""
import os
import random
import signal
import time

import keyboard
import regulations

rng = random.Random(1)
before = [regulations.paragraph(rng) for _ in range(1000)]
draft = regulations.text([regulations.paragraph(rng) for _ in range(2)] + regulations.items_moved(before))
program, terminal = keyboard.start(regulations.text(before), draft)
os.write(terminal, b"@")
keyboard.wait_for(terminal, b"@")

# Composing starts at the pause in typing. Slowing the program stands in for a far longer text.
time.sleep(0.2)
program.send_signal(signal.SIGTERM)
for _ in range(100):
    program.send_signal(signal.SIGSTOP)
    time.sleep(0.1)
    program.send_signal(signal.SIGCONT)
    time.sleep(0.002)

assert keyboard.finish(program, terminal) == -signal.SIGTERM
assert keyboard.saved_text().split() == ("@" + draft).split()
