"""Makes up regulations and edits them. A regulation is a list of paragraphs, each a list of lines."""
import itertools
import re

WORDS = """the the the a of to and or must may notice notice keeper dog authority licence fee within days
person who written officer any such order court appeal period register premises inspect""".split()


def sentence(rng):
    return " ".join(rng.choice(WORDS) + rng.choice([""] * 12 + [","]) for _ in range(rng.randint(3, 45))) + " x"


def paragraph(rng):
    items = [sentence(rng) + ";" for _ in range(rng.choice([0, 0, 2, 4]))]
    return [sentence(rng) + ("—" if items else ".")] + items


def edited(rng, regulation, edits):
    result = [list(lines) for lines in regulation]
    for _ in range(edits):
        lines = rng.choice(result)
        at = rng.randrange(len(lines))
        words = lines[at].split(" ")
        start = rng.randrange(len(words))
        kind = rng.random()
        if kind < 0.7:
            words[start:min(start + rng.randint(0, 2), len(words) - 1)] = rng.sample(WORDS, rng.randint(0, 2))
            lines[at] = " ".join(words)
        elif kind < 0.8 and len(lines) < 7:
            lines.insert(at + 1, sentence(rng) + ";")
        elif kind < 0.85 and at > 0:
            del lines[at]
        elif kind < 0.95:
            result.insert(rng.randrange(len(result) + 1), paragraph(rng))
        elif len(result) > 1:
            result.remove(lines)
    return result


def items_moved(regulation):
    """Moves the last item of every other list to the start of the next, under new opening words."""
    result = [list(lines) for lines in regulation]
    for n, (giver, taker) in enumerate(zip(result[::2], result[1::2])):
        if len(giver) > 2 and len(taker) > 1:
            taker[:1] = [f"Rule {n}—", giver.pop()]
    return result


def renamed(rng, regulation, old, new, share):
    def choose(match):
        return new if rng.random() < share else old
    return [[re.sub(rf"\b{old}\b", choose, line) for line in lines] for lines in regulation]


def text(regulation, numbers=None):
    """Numbers the paragraphs, by default from 1, and lays them out as the program does."""
    return "\n".join(
        f"{number}. {lines[0]}\n" + "".join(f"    ({letter}) {item}\n" for letter, item in zip("abcdefg", lines[1:]))
        for number, lines in zip(numbers or itertools.count(1), regulation))


def lines(regulation):
    return [line.strip() for line in text(regulation).splitlines() if line]


def in_schedules(schedules):
    return "\n".join(f"SCHEDULE {number}\n\n{text(one)}" for number, one in enumerate(schedules, 1))


def as_definitions(regulation):
    """Makes each paragraph a definition in paragraph 1, whose term is its first three words."""
    introduced = [[first[:-1] + ("—" if items else ";"), *items] for first, *items in regulation]
    return "1. Here—\n" + re.sub(r"(?m)^\d+\. (\S+ \S+ \S+)", r"“\1” means", text(introduced))
