#!/usr/bin/env python3
"""Has the clerk follow the exports for regulations with deep lists, unnumbered lines and schedules.

Half of them are exported again with other phrasings chosen.
"""
import random

import clerk
import keyboard
import numbering
import statutes

exports = ""
for seed in range(500):
    rng = random.Random(seed)
    before = statutes.statute(rng)
    after = statutes.edited(rng, before, rng.randint(1, 10))
    if seed % 3 == 0:
        after = statutes.shortened(rng, after)
    texts = []
    for lines, meant in map(statutes.written, [before, after]):
        # The clerk must read the numbers as they were meant, or its agreement would show nothing.
        assert [[p.full, p.start, p.end] for p in numbering.paragraphs(lines) if p.full] == meant, seed
        texts.append("\n".join(lines))
    body_rises = not before.second_part and not after.second_part
    for keys in [b"", keyboard.choosing(rng, 6)] if seed % 2 and texts[0] != texts[1] else [b""]:
        exported = keyboard.export(*texts, keys)
        assert clerk.follow(texts[0], exported, body_rises) == texts[1].split("\n"), seed
        exports += exported

# The drawn texts must go on reaching each of these.
for words in [
        "the second paragraph numbered", "the second unnumbered paragraph", "the second definition of",
        "the second heading", ") of the definition of", "Omit the definition of", " of Schedule 2", " in the Schedule",
        "In Schedule 1", "except in Schedule", "Omit Schedule", "For Schedule", "Renumber Schedule", "as the Schedule",
        " of Schedule B", " of Schedule II", "as Schedule B", "as Schedule II",
        "Omit paragraphs", "Delete paragraphs", ") and (", ") to (", "Omit Schedules A and B", "Omit Schedules I to III",
        "(i)(aa)", "(i)(A)", "paragraph 1.1(", "for ““", "the second occurrence", "wherever it occurs",
        "except in", "opening words", "Renumber", "At the beginning", "At the end", "Delete", "Replace", ", add—",
        "Change the number", "Add “", ", replace", ", delete", ", add “", "beginning “Provided", "beginning “Where"]:
    assert words in exports, words
