#!/usr/bin/env python3
"""Has an independent clerk follow what the built program exports."""
import random

import clerk
import keyboard
import regulations

# Types an edit: End, Left, and two words.
exported = keyboard.export("4. Give notice.\n", keys=b"\x1b[F\x1b[D in writing")
assert exported == "1. In paragraph 4, after “notice”, insert “in writing”.\n", exported
assert keyboard.saved_text() == "4. Give notice in writing.\n"

# Exports a run, and then with its third phrasing chosen, which is separate instructions.
rules = "1. Sit.\n2. Stay.\n3. Bring—\n(a) a lead.\n4. Heel.\n"
assert keyboard.export(rules, "1. Sit.\n") == "1. Omit paragraphs 2 to 4.\n"
exported = keyboard.export(rules, "1. Sit.\n", keyboard.PHRASINGS + keyboard.DOWN * 2 + keyboard.ENTER)
assert exported == "1. Omit paragraph 2.\n\n2. Omit paragraph 3.\n\n3. Omit paragraph 4.\n", exported

for seed in range(150):
    rng = random.Random(seed)
    before = [regulations.paragraph(rng) for _ in range(rng.randint(1, 10))]
    after = regulations.edited(rng, before, rng.randint(0, 12))
    after = regulations.renamed(rng, after, rng.choice(regulations.WORDS), "warden", rng.choice([0, 0.8, 1]))
    exported = keyboard.export(regulations.text(before), regulations.text(after))
    assert clerk.follow(regulations.text(before), exported) == regulations.lines(after), seed
