"""Reads a regulation's numbers as the clerk does, which is by counting along each list."""
import functools
import itertools
import re
from dataclasses import dataclass

NUMERALS = [tens + units for tens in ["", "x", "xx"] for units in ",i,ii,iii,iv,v,vi,vii,viii,ix".split(",")]
MAIN = r"\d+[A-Z]*(?:\.\d+[A-Z]*)*"
BRACKETED = r"\((?:\d+[A-Z]*|[A-Z]|[a-z]{1,2}|[ivx]+[a-z]?)\)"
MONTHS = "January|February|March|April|May|June|July|August|September|October|November|December"
CLOSERS = (".", ",", ";", "; and", "; or")


@dataclass(slots=True)
class Paragraph:
    """The lines start..end. An unnumbered one has no full number, and no span of its own number."""
    full: str
    span: tuple
    start: int
    end: int
    has_definitions: bool = False


@functools.cache
def label(line):
    """Returns the numbers that a line begins with, each with its span, and where its words begin."""
    m = re.match(rf"(?:{MAIN}\.|\d+(?:\.\d+)+|{BRACKETED})(?:[— ]?{BRACKETED})*(?: +|$|(?<=\))(?=[A-Za-z“‘\"]))", line)
    m = m or re.match(rf"\d+[A-Z]* +(?=[A-Z])(?!(?:{MONTHS})\b)", line)
    found = re.finditer(f"{BRACKETED}|{MAIN}", m[0] if m else "")
    return [(number[0], number.span()) for number in found], m.end() if m else 0


@functools.cache
def readings(number):
    """Returns each kind of list that a number could be in, and how far along it."""
    if not number.startswith("("):
        return {f"main {number.count('.')}": 0}
    name = number[1:-1]
    if not name.islower() or name[0].isdigit():
        return {"figure" if name[0].isdigit() else "capital": 0}
    found = {}
    if name in NUMERALS:
        found["numeral"] = NUMERALS.index(name)
    elif name[:-1] in NUMERALS[1:]:
        found["numeral"] = NUMERALS.index(name[:-1]) + 0.5
    if len(name) == 1 or len(name) == 2 and name not in NUMERALS:
        found["letter"] = ord(name[0]) - ord("a") + 1 + (len(name) - 1) / 2
        if name == name[0] * 2:
            found["doubled"] = ord(name[0]) - ord("a") + 1
    return found


def oddness(number, kind, reached, is_led_in):
    """Counts the items that would be missing before a number, and more for a list that's out of shape."""
    step = readings(number)[kind] - reached.get(kind, 0)
    missing = max(step - 1, 0) if step > 0 else 10
    if kind in reached:
        return missing + 0.5 * is_led_in
    return missing + (0 if is_led_in else 12)


def likeliest(lines, at, position, lists):
    """Picks the kind of list that makes a number, and the one after it, least odd."""
    number = label(lines[at])[0][position][0]
    reached = {kind: count for kind, count, _ in lists}
    kinds = [kind for kind in readings(number) if kind != "doubled"]
    is_first = is_led_in(lines, at, position)
    if "doubled" in readings(number) and ("doubled" in reached or is_first and list(reached)[-1:] == ["numeral"]):
        return "doubled"
    later = [
        (other, is_led_in(lines, line, place))
        for line in range(at, min(at + 40, len(lines))) for place, (other, _) in enumerate(label(lines[line])[0])
        if (line, place) > (at, position) and not {"capital", "doubled"} & set(readings(other))]

    def total(kind):
        then = dict(itertools.takewhile(lambda level: level[0] != kind, reached.items()))
        then[kind] = readings(number)[kind]
        ahead = [
            oddness(other, other_kind, then, leads) for other, leads in later[:1]
            for other_kind in readings(other) if other_kind in ["letter", "numeral"]]
        return oddness(number, kind, reached, is_first) + min(ahead, default=0)
    return min(kinds, key=total)


def is_led_in(lines, at, position):
    return position > 0 or at > 0 and lines[at - 1][-1] in "—:"


def placed(lines, at, position, lists):
    """Returns a number's kind of list, the lists that it's inside, and its full number."""
    number = label(lines[at])[0][position][0]
    kind, *others = readings(number)
    if others:
        kind = likeliest(lines, at, position, lists)
    if kind.startswith("main"):
        return kind, [above for above in lists if number.startswith(above[2].full + ".")], number
    if position == 0:
        lists = lists[:([above[0] for above in lists] + [kind]).index(kind)]
    return kind, lists, (lists[-1][2].full if lists else "") + number


def may_stand_alone(lines, at):
    """Says whether an unnumbered line has a capital, and isn't a proviso or a formula."""
    return lines[at][0].isupper() and lines[at][-1] not in ".,;:—" and not is_led_in(lines, at, 0)


def goes_on(lines, at, lists, found):
    """Says whether the next number after a line with a capital carries on an open paragraph."""
    later = next((n for n in range(at, len(lines)) if label(lines[n])[0]), None)
    if later is None or not lists:
        return False
    kind, inside, full = placed(lines, later, 0, lists)
    if not inside or any(p.full == full and p.start >= inside[-1][2].start for p in found):
        return False
    unnumbered = itertools.takewhile(lambda n: not label(lines[n])[0], range(at, 0, -1))
    first = min(n for n in unnumbered if may_stand_alone(lines, n))
    return kind.startswith("main") or len(inside) < len(lists) or not lines[first - 1].endswith(CLOSERS)


def paragraphs(lines):
    found, lists = [], []  # For each open list: its kind, how far along it is, and its last item.
    for at, line in enumerate(lines):
        numbers = label(line)[0]
        if not numbers:
            found.append(Paragraph(None, None, at, at + 1))
            if may_stand_alone(lines, at) and not goes_on(lines, at, lists, found):
                lists = []
            elif may_stand_alone(lines, at) and lines[at - 1].endswith(CLOSERS) and not line.endswith(CLOSERS):
                continue  # A sub-heading is in no item.
            ends_list = len(lists) > 1 and lists[-1][2].start == at - 1 and lines[at - 1].endswith(CLOSERS)
            kept = len(lists) - ends_list
            if line[0] in "“‘\"" and lists:
                earlier = [n for n, (_, _, item) in enumerate(lists, 1) if item.has_definitions]
                kept = earlier[-1] if earlier and not is_led_in(lines, at, 0) else kept
                lists[kept - 1][2].has_definitions = True
            del lists[kept:]
        for position, (number, span) in enumerate(numbers):
            kind, lists, full = placed(lines, at, position, lists)
            found.append(Paragraph(full, span, at, at + 1))
            lists.append((kind, readings(number)[kind], found[-1]))
        for _, _, item in lists:
            item.end = at + 1
    return found
