#!/usr/bin/env python3
"""Amends a regulation of 1,000 paragraphs, which is about 150 printed pages."""
import multiprocessing
import random
import time

import clerk
import keyboard
import regulations

rng = random.Random(1)
before = [regulations.paragraph(rng) for _ in range(1000)]
cases = {
    "a word renamed nearly everywhere": regulations.renamed(rng, before, "authority", "council", 0.98),
    "every paragraph renumbered": [regulations.paragraph(rng)] + before,
    "500 scattered edits": regulations.edited(rng, before, 500),
    "everything rewritten": [regulations.paragraph(rng) for _ in range(1000)],
    "items moved between lists": regulations.items_moved(before),
    "those, and two new paragraphs": [regulations.paragraph(rng) for _ in range(2)] + regulations.items_moved(before),
}
exports = []
for name, after in cases.items():
    started = time.monotonic()
    exported = keyboard.export(regulations.text(before), regulations.text(after))
    print(f"{name}: {time.monotonic() - started:.2f} s, {exported.count(chr(10) * 2) + 1} instructions")
    exports.append((regulations.text(before), exported))

# The clerk reads all the numbers again after each instruction, so the cases share out the cores.
with multiprocessing.get_context("fork").Pool() as pool:
    for (name, after), followed in zip(cases.items(), pool.starmap(clerk.follow, exports, chunksize=1)):
        assert followed == regulations.lines(after), name
