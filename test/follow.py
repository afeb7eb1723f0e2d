#!/usr/bin/env python3
"""Has an independent clerk follow what the built program exports."""
import random

import clerk
import keyboard
import regulations

# Types an edit: End, Left, and two words.
exported = keyboard.export("4. Give notice.\n", keys=b"\x1b[F\x1b[D in writing")
assert exported == "1. In paragraph 4, after “notice”, insert “in writing”.\n", exported
assert keyboard.saved_text() == "4. Give notice in writing.\n"

for seed in range(150):
    rng = random.Random(seed)
    before = [regulations.paragraph(rng) for _ in range(rng.randint(1, 10))]
    after = regulations.edited(rng, before, rng.randint(0, 12))
    after = regulations.renamed(rng, after, rng.choice(regulations.WORDS), "warden", rng.choice([0, 0.8, 1]))
    exported = keyboard.export(regulations.text(before), regulations.text(after))
    assert clerk.follow(regulations.text(before), exported) == regulations.lines(after), seed
