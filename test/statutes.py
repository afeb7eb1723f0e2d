"""Makes up regulations with five levels, headings, definitions, provisos and schedules, and edits them.

They're kept as trees, so what's written out comes with the full numbers that were meant.
"""
import copy
import string
from dataclasses import dataclass, field

import numbering

WORDS = """the the a of and or notice notice notices Notice notice's dog dog keeper fee 5 £5 1,500 2.5 paragraph 4(1)
licence-holder café insert substitute “dog” “keeper” "dog" (if·any) “the·“old”·fee” may,""".split()
HEADINGS = ["General", "General", "Fees", "Fees and charges", "Fees and charges for dogs", "Note “unclosed"]
HOUSES = [["figure", "letter", "numeral", "doubled"], ["letter", "numeral", "capital"], ["decimal", "letter", "numeral"]]


@dataclass(eq=False)
class Item:
    words: list
    items: list = field(default_factory=list)
    heading: str = None  # These four are unnumbered lines.
    definitions: list = field(default_factory=list)  # Each is an Item, whose first word is its term.
    closing: list = None
    formula: list = None
    is_joined: bool = False  # Its number shares a line with its first item's, as in 4.—(1).
    is_terse: bool = False  # Where its words allow, it's numbered as in "4 Fees", "4.The", "4 (1)" or "(a)the".


@dataclass
class Statute:
    house: list
    body: list
    second_part: list  # Its numbers start again at 1, which doubles the body's.
    schedules: list  # Each is an Item, whose heading is its title.


def words(rng, least=3, most=30):
    return [rng.choice(WORDS) for _ in range(rng.randint(least, most))]


def item(rng, levels_below):
    size = rng.choice([0, 0, 0, 0, 1, 2, 2, 3, 4]) if levels_below else 0
    items = [item(rng, levels_below - 1) for _ in range(size)]
    if items and rng.random() < 0.1:
        items += [Item(words(rng)) for _ in range(8)]  # This reaches (i) as a letter.
    return Item(
        words(rng), items,
        heading=rng.choice(HEADINGS) if rng.random() < 0.3 else None,
        definitions=[definition(rng) for _ in range(rng.choice([0, 0, 0, 0, 0, 2, 3]))],
        closing=words(rng) if rng.random() < 0.15 else None,
        formula=words(rng) if rng.random() < 0.1 else None,
        is_joined=rng.random() < 0.25,
        is_terse=rng.random() < 0.3)


def definition(rng):
    items = [Item(words(rng), is_terse=rng.random() < 0.3) for _ in range(rng.choice([0, 0, 2, 3]))]
    return Item(words(rng), items, closing=words(rng) if rng.random() < 0.4 else None)


def schedule(rng, house):
    items = [item(rng, len(house)) for _ in range(rng.choice([0, 1, 2, 2, 3]))]
    return Item([], items, heading=rng.choice(["", "", "Fees", "Forms of notice"]), is_terse=rng.random() < 0.3)


def statute(rng):
    house = rng.choice(HOUSES)
    body, second_part = ([item(rng, len(house)) for _ in range(size)] for size in [rng.randint(1, 4), rng.choice([0, 0, 2])])
    return Statute(house, body, second_part, [schedule(rng, house) for _ in range(rng.choice([0, 0, 1, 2, 3]))])


def edited(rng, original, edits):
    result = copy.deepcopy(original)
    for _ in range(edits):
        if rng.random() < 0.1:
            rearrange(rng, result.schedules, result.house)
            continue
        divisions = [result.body, result.second_part, *(one.items for one in result.schedules)]
        places = [place for items in divisions for place in everything(items, len(result.house))]
        siblings, one, levels_below = rng.choice(places)
        kind = rng.random()
        if kind < 0.5:
            line = rng.choice([one.words, one.closing or one.words, one.formula or one.words, *defining(one)])
            start = rng.choice([0, rng.randrange(len(line))])  # The first word can decide how a number is read.
            line[start:start + rng.randint(0, min(2, len(line) - 1))] = words(rng, 0, 2)
        elif kind < 0.6:
            old, new, share = rng.choice(WORDS), rng.choice(WORDS), rng.choice([0.8, 1])
            for line in (line for _, other, _ in places for line in [other.words, *defining(other)]):
                line[:] = [new if word == old and rng.random() < share else word for word in line]
        elif kind < 0.64:
            lists = [other.definitions for _, other, _ in places if other.definitions] or [one.definitions]
            definitions = rng.choice(lists)
            items = rng.choice(definitions).items if definitions and rng.random() < 0.5 else definitions
            at = rng.randint(0, len(items))
            added = [definition(rng) if items is definitions else Item(words(rng)) for _ in range(rng.randint(0, 2))]
            items[at:at + rng.randint(0, 1)] = added
        elif kind < 0.72:
            siblings.insert(rng.randint(0, len(siblings)), item(rng, levels_below))
        elif kind < 0.77 and levels_below:
            one.items.append(item(rng, levels_below - 1))
        elif kind < 0.82:
            one.heading = rng.choice(HEADINGS + [None])
        elif kind < 0.85:
            one.words.insert(rng.randrange(len(one.words)), rng.choice("“”"))
        elif len(siblings) > 1 or siblings is not result.body:
            siblings.remove(one)
            peers = [others for others, _, below in places if below == levels_below]
            if rng.random() < 0.4:
                rng.choice(peers).append(one)
    return result


def shortened(rng, original):
    """Deletes a stretch of neighbours from one list, or from the schedules."""
    result = copy.deepcopy(original)
    divisions = [result.body, result.second_part, *(one.items for one in result.schedules)]
    ones = [one for items in divisions for _, one, _ in everything(items, 0)]
    lists = [result.schedules, *divisions, *(one.items for one in ones), *(d.items for one in ones for d in one.definitions)]
    items = rng.choice([items for items in lists[:rng.choice([1, 3, None, None])] if len(items) > 1] or [[]])
    start = rng.randint(items is result.body, max(len(items) - 2, items is result.body))
    del items[start:start + rng.randint(2, 4)]
    return result


def rearrange(rng, schedules, house):
    """Adds a schedule, omits one, splits one or joins two."""
    at = rng.randint(0, len(schedules))
    kind = "add" if at == len(schedules) else rng.choice(["add", "omit", "split", "join"])
    if kind == "add":
        schedules.insert(at, schedule(rng, house))
    elif kind == "split":
        items, cut = schedules[at].items, rng.randint(0, len(schedules[at].items))
        schedules.insert(at + 1, Item([], items[cut:], heading=""))
        del items[cut:]
    else:
        items = schedules.pop(at).items
        if kind == "join" and at > 0:
            schedules[at - 1].items += items


def defining(one):
    """Returns the words of each line of an item's definitions."""
    return [
        line for defined in one.definitions
        for line in [defined.words, defined.closing, *(inner.words for inner in defined.items)] if line]


def everything(items, levels_below):
    for one in items:
        yield items, one, levels_below
        yield from everything(one.items, levels_below - 1)


def written(statute):
    """Returns the lines, and each numbered paragraph's full number, first line and end."""
    lines, meant = [], []

    def write(items, styles, parent, joined):
        for n, one in enumerate(items):
            own, full = number(styles[0], parent, n)
            own = joined + own if n == 0 else own
            if one.heading and (not parent or n > 0 and styles[0] in ["figure", "decimal"]):
                lines.append(one.heading)
            meant.append(record := [full, len(lines), None])
            if one.items and one.is_joined and styles[1] not in ["decimal", "doubled"]:
                first = own if parent else own[:-1] + " " if one.is_terse else own + "—"
                write(one.items, styles[1:], full, first)
            else:
                definitions = one.definitions if len(styles) > len(statute.house) - 1 and not one.items else []
                has_formula = one.formula and not one.items and not definitions
                ending = "—" if one.items or definitions or has_formula else "; and" if parent and n == len(items) - 2 else ";"
                lines.append(numbered(own, said(one.words) + ending, one.is_terse))
                for defined in definitions:
                    define(defined, "numeral" if styles[0] == "letter" else "letter")
                if has_formula:
                    lines.extend(["A × B", f"Where A is {said(one.formula)}."])
                write(one.items, styles[1:], full, "")
            if one.closing and one.items and meant[-1][1] == len(lines) - 1 and meant[-1][0].startswith(full) and not one.items[-1].items:
                lines.append(f"{'Provided that' if len(one.closing) % 2 else 'in each case'} {said(one.closing)}.")
            elif one.closing and not one.items and not parent:
                lines.append(f"Provided that {said(one.closing)}{['.', '; and', '.)'][len(one.closing) % 3]}")
            record[2] = len(lines)

    def define(defined, style):
        term = defined.words[0].replace("“", "").replace("”", "")
        lines.append(f"“{term}” means {said(defined.words)}{'—' if defined.items else ';'}")
        for n, one in enumerate(defined.items):
            own, full = number(style, "", n)
            meant.append([full, len(lines), len(lines) + 1])
            lines.append(numbered(own, said(one.words) + ";", one.is_terse))
        if defined.items and defined.closing:
            lines.append(f"but not {said(defined.closing)};")

    write(statute.body, ["main"] + statute.house, "", "")
    if statute.second_part:
        lines.append("PART 2")
        write(statute.second_part, ["main"] + statute.house, "", "")
    for n, one in enumerate(statute.schedules, 1):
        word = "Schedule" if one.is_terse and not one.heading else "SCHEDULE"
        own = [str(n), string.ascii_uppercase[n - 1], numbering.NUMERALS[n].upper()][HOUSES.index(statute.house)]
        lines.append(" ".join(filter(None, [word, own if len(statute.schedules) > 1 else "", one.heading])))
        write(one.items, ["main"] + statute.house, "", "")
    return lines, meant


def number(style, parent, n):
    """Returns an item's number as its line has it, and in full."""
    if style in ["main", "decimal"]:
        return (f"{n + 1}.", f"{n + 1}") if style == "main" else (f"{parent}.{n + 1}",) * 2
    letter = string.ascii_lowercase[n]
    name = {
        "figure": n + 1, "letter": letter, "numeral": numbering.NUMERALS[n + 1], "capital": letter.upper(),
        "doubled": "abcdefghjklmnopqrstu"[n] * 2}[style]
    return f"({name})", f"{parent}({name})"


def numbered(own, line, is_terse):
    if is_terse and own.endswith(")") and (line[0].isalnum() or line[0] in "£“\""):
        return own + line
    if is_terse and own.endswith(".") and line[0].isalpha() and not line.startswith("may"):  # "1 May" is a date.
        return f"{own[:-1]}{' .'[len(line.split()[0]) % 2]}{line[0].upper()}{line[1:]}"
    return f"{own} {line}"


def said(line):
    return " ".join(line).replace("·", " ")
