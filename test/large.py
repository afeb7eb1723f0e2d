#!/usr/bin/env python3
"""Amends a regulation of 1,000 paragraphs, which is about 150 printed pages."""
import random
import time

import clerk
import keyboard
import regulations

rng = random.Random(1)
before = [regulations.paragraph(rng) for _ in range(1000)]
cases = {
    "a word renamed nearly everywhere": regulations.renamed(rng, before, "authority", "council", 0.98),
    "every paragraph renumbered": [regulations.paragraph(rng)] + before,
    "500 scattered edits": regulations.edited(rng, before, 500),
    "everything rewritten": [regulations.paragraph(rng) for _ in range(1000)],
    "items moved between lists": regulations.items_moved(before),
    "those, and two new paragraphs": [regulations.paragraph(rng) for _ in range(2)] + regulations.items_moved(before),
}
for name, after in cases.items():
    started = time.monotonic()
    exported = keyboard.export(regulations.text(before), regulations.text(after))
    print(f"{name}: {time.monotonic() - started:.2f} s, {exported.count(chr(10) * 2) + 1} instructions")
    assert clerk.follow(regulations.text(before), exported) == regulations.lines(after), name
