#!/usr/bin/env python3
"""Amends a regulation of 1,000 paragraphs, which is about 150 printed pages."""
import multiprocessing
import random
import time

import clerk
import keyboard
import regulations

rng = random.Random(1)
before = [regulations.paragraph(rng) for _ in range(1000)]
cases = {
    "a word renamed nearly everywhere": regulations.renamed(rng, before, "authority", "council", 0.98),
    "every paragraph renumbered": [regulations.paragraph(rng)] + before,
    "500 scattered edits": regulations.edited(rng, before, 500),
    "everything rewritten": [regulations.paragraph(rng) for _ in range(1000)],
    "items moved between lists": regulations.items_moved(before),
    "those, and two new paragraphs": [regulations.paragraph(rng) for _ in range(2)] + regulations.items_moved(before),
}
texts = {name: (regulations.text(before), regulations.text(after)) for name, after in cases.items()}
ends = [regulations.text(before), "\n".join(regulations.text(before).split("\n\n")[::999])]
texts["all but the first and the last deleted"] = ends
schedules = [before[at:at + 50] for at in range(0, 1000, 50)]
texts |= {
    "one schedule, all renumbered": map(regulations.in_schedules, [[before], [cases["every paragraph renumbered"]]]),
    "20 schedules, edited and renumbered": map(
        regulations.in_schedules, [schedules, [before[:1]] + [regulations.edited(rng, one, 10) for one in schedules]]),
    "1,000 schedules, less the first": map(
        regulations.in_schedules, [[[one] for one in before], [[one] for one in before[1:]]]),
    "500 renumbered into the gaps between 500 that go": [
        regulations.text(before, [*range(1, 501), *range(1001, 2001, 2)]), regulations.text(before[:500], range(1002, 2002, 2))],
    "1,000 definitions, with 500 edits": map(regulations.as_definitions, [before, cases["500 scattered edits"]]),
}
exports, wanted = [], []
for name, (original, edited) in texts.items():
    started = time.monotonic()
    exported = keyboard.export(original, edited)
    print(f"{name}: {time.monotonic() - started:.2f} s, {exported.count(chr(10) * 2) + 1} instructions")
    assert original is not ends[0] or exported == "1. Omit paragraphs 2 to 999.\n", exported
    exports.append((original, exported))
    wanted.append([line.strip() for line in edited.splitlines() if line])

# The clerk reads all the numbers again after each instruction, so the cases share out the cores.
with multiprocessing.get_context("fork").Pool() as pool:
    for name, lines, followed in zip(texts, wanted, pool.starmap(clerk.follow, exports, chunksize=1)):
        assert followed == lines, name
