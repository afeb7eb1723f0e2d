"""Reads a regulation's numbers as the clerk does, which is by counting along each list."""
import functools
import itertools
import math
import re
from dataclasses import dataclass

NUMERALS = [tens + units for tens in ["", "x", "xx"] for units in ",i,ii,iii,iv,v,vi,vii,viii,ix".split(",")]
MAIN = r"\d+[A-Z]*(?:\.\d+[A-Z]*)*"
BRACKETED = r"\((?:\d+[A-Z]*|[A-Z]|[a-z]{1,2}|[ivx]+[a-z]?)\)"
MONTHS = "January|February|March|April|May|June|July|August|September|October|November|December"
SCHEDULE_NUMBER = r"\d+[A-Z]*|[IVX]+|[A-Z]"
SCHEDULE = re.compile(rf"SCHEDULE\b(?: ({SCHEDULE_NUMBER})\b)? *|Schedule(?: ({SCHEDULE_NUMBER}))?$")
TERM = re.compile(r'“((?:[^“”]|“[^“”]*”)+)”|"([^"]+)"')


@dataclass(slots=True)
class Paragraph:
    """The lines start..end. An unnumbered one has no full number, and no span of its own number.

    `home` is the first line of the schedule or the definition whose numbers it's among, or None for the body.
    """
    full: str
    span: tuple
    start: int
    end: int
    home: int = None
    schedule: str = None  # A schedule's number, which may be empty.
    term: str = None
    has_definitions: bool = False


@functools.cache
def label(line):
    """Returns the numbers that a line begins with, each with its span, and where its words begin."""
    if m := SCHEDULE.match(line):
        return [], m.end()
    first = rf"{MAIN}\.|\d+(?:\.\d+)+|{BRACKETED}|\d+[A-Z]*(?= {BRACKETED})"
    gap = r" +|$|(?<=\))(?=[A-Za-z0-9£“‘\"])|(?<=\.)(?=[A-Z])"
    m = re.match(f"(?:{first})(?:[— ]?{BRACKETED})*(?:{gap})", line)
    m = m or re.match(rf"\d+[A-Z]* +(?=[A-Z])(?!(?:{MONTHS})\b)", line)
    found = re.finditer(f"{BRACKETED}|{MAIN}", m[0] if m else "")
    return [(number[0], number.span()) for number in found], m.end() if m else 0


@functools.cache
def readings(number):
    """Returns each kind of list that a number could be in, and how far along it."""
    if not number.startswith("("):
        return {f"main {number.count('.')}": 0}
    name = number[1:-1]
    if m := re.fullmatch(r"(\d+)([A-Z]*)", name):
        return {"figure": int(m[1]) + 0.5 * bool(m[2])}
    if name.isupper():
        return {"capital": ord(name) - ord("A") + 1}
    found = {}
    if name in NUMERALS:
        found["numeral"] = NUMERALS.index(name)
    elif name[:-1] in NUMERALS[1:]:
        found["numeral"] = NUMERALS.index(name[:-1]) + 0.5
    if len(name) == 1 or len(name) == 2 and name not in NUMERALS:
        found["letter"] = ord(name[0]) - ord("a") + 1 + (len(name) - 1) / 2
        if name == name[0] * 2:
            found["doubled"] = ord(name[0]) - ord("a") + 1
    return found


def oddness(number, kind, reached, is_led_in):
    """Counts the items that would be missing before a number, and more for a list that's out of shape."""
    step = readings(number)[kind] - reached.get(kind, 0)
    missing = max(step - 1, 0) if step > 0 else 10
    if kind in reached:
        return missing + 0.5 * is_led_in
    return missing + (0 if is_led_in else 12)


def likeliest(lines, at, position, lists):
    """Picks the kind of list that makes a number, and the one after it, least odd."""
    number = label(lines[at])[0][position][0]
    follows_term = lists and lists[-1][2].term and lists[-1][2].start == at - 1
    reached = {} if follows_term else {kind: count for kind, count, _ in lists}
    kinds = [kind for kind in readings(number) if kind != "doubled"]
    is_first = is_led_in(lines, at, position)
    if "doubled" in readings(number) and ("doubled" in reached or is_first and list(reached)[-1:] == ["numeral"]):
        return "doubled"
    later = [
        (other, is_led_in(lines, line, place))
        for line in range(at, min(at + 40, len(lines))) for place, (other, _) in enumerate(label(lines[line])[0])
        if (line, place) > (at, position) and not {"capital", "doubled"} & set(readings(other))]

    def total(kind):
        then = dict(itertools.takewhile(lambda level: level[0] != kind, reached.items()))
        then[kind] = readings(number)[kind]
        ahead = [
            oddness(other, other_kind, then, leads) for other, leads in later[:1]
            for other_kind in readings(other) if other_kind in ["letter", "numeral"]]
        return oddness(number, kind, reached, is_first) + min(ahead, default=0)
    return min(kinds, key=total)


@functools.cache
def is_finished(line):
    return line.endswith((",", ";", "; and", "; or")) or line.rstrip("”’\"')]").endswith(".")


def is_led_in(lines, at, position):
    return position > 0 or at > 0 and lines[at - 1][-1] in "—:"


def list_of(lines, at, kind, lists):
    """Picks the open list that an item is in, or a new one. A definition's may be of a kind that it's inside."""
    kinds = [above[0] for above in lists]
    options = [n for n, other in enumerate(kinds) if other == kind]
    if not options or "definition" in kinds[options[-1]:] and not is_finished(lines[at - 1]):
        options.append(len(lists))

    def distance(n):
        step = readings(label(lines[at])[0][0][0])[kind] - (lists[n][1] if n < len(lists) else 0)
        return (math.ceil(step), n if lines[at - 1].endswith(".") else -n) if step > 0 else (math.inf, -n)
    return min(options, key=distance) if "definition" in kinds else options[0]


def placed(lines, at, position, lists):
    """Returns a number's kind of list, the lists that it's inside, and its full number."""
    number = label(lines[at])[0][position][0]
    kind, *others = readings(number)
    if others:
        kind = likeliest(lines, at, position, lists)
    if kind.startswith("main"):
        return kind, [above for above in lists if above[2].full and number.startswith(above[2].full + ".")], number
    if position == 0:
        lists = lists[:list_of(lines, at, kind, lists)]
    return kind, lists, (lists and lists[-1][2].full or "") + number


def may_stand_alone(lines, at):
    """Says whether an unnumbered line has a capital, and isn't a proviso or a formula."""
    line = lines[at]
    return line[0].isupper() and line[-1] not in ":—" and not is_finished(line) and not is_led_in(lines, at, 0)


def goes_on(lines, at, lists, found):
    """Says whether the next number after a line with a capital carries on an open paragraph."""
    later = next((n for n in range(at, len(lines)) if label(lines[n])[0]), None)
    if later is None or not lists:
        return False
    kind, inside, full = placed(lines, later, 0, lists)
    if not inside or any(p.full == full and p.start >= inside[-1][2].start for p in found):
        return False
    unnumbered = itertools.takewhile(lambda n: not label(lines[n])[0], range(at, 0, -1))
    first = min(n for n in unnumbered if may_stand_alone(lines, n))
    return kind.startswith("main") or len(inside) < len(lists) or not is_finished(lines[first - 1])


def follows_item(lines, at, lists):
    return len(lists) > 1 and lists[-1][2].start == at - 1 and is_finished(lines[at - 1])


def around_definition(lines, at, lists):
    """Returns the lists that a definition is inside."""
    if is_led_in(lines, at, 0):
        return lists[:-1] if lists and lists[-1][2].term and lists[-1][2].start == at - 1 else lists
    later = next((n for n in range(at, len(lines)) if label(lines[n])[0]), None)
    resumed = -1
    if later and is_finished(lines[later - 1]):
        kind, inside, _ = placed(lines, later, 0, lists)
        if len(inside) < len(lists) and readings(label(lines[later])[0][0][0])[kind] > lists[len(inside)][1]:
            resumed = len(inside)
    lists = lists[:next((n for n, above in enumerate(lists) if above[2].term and n > resumed), len(lists))]
    earlier = [n for n, (_, _, item) in enumerate(lists, 1) if item.has_definitions or item.term]
    return lists[:earlier[-1] if earlier else len(lists) - follows_item(lines, at, lists)]


def paragraphs(lines):
    """Reads the body and then each schedule, as if it were a regulation by itself."""
    starts = [at for at, line in enumerate(lines) if line[0] == "S" and SCHEDULE.match(line)] + [len(lines)]
    found = undivided(lines[:starts[0]])
    for start, end in zip(starts, starts[1:]):
        m = SCHEDULE.match(lines[start])
        span = m.span(m.lastindex) if m.lastindex else (len("Schedule"),) * 2
        found.append(Paragraph(None, span, start, end, schedule=m[1] or m[2] or ""))
        for inner in undivided(lines[start + 1:end]):
            inner.start, inner.end = inner.start + start + 1, inner.end + start + 1
            inner.home = start if inner.home is None else inner.home + start + 1
            found.append(inner)
    return found


def undivided(lines):
    # For each open list: its kind, how far along it is, and its last item. An open definition is like a list.
    found, lists = [], []
    for at, line in enumerate(lines):
        numbers = label(line)[0]
        if not numbers:
            found.append(Paragraph(None, None, at, at + 1))
            if may_stand_alone(lines, at) and not goes_on(lines, at, lists, found):
                lists = []
            elif may_stand_alone(lines, at) and is_finished(lines[at - 1]):
                continue  # A sub-heading is in no item.
            if line[0] in "“‘\"":
                lists = around_definition(lines, at, lists)
                if lists:
                    lists[-1][2].has_definitions = True
            elif follows_item(lines, at, lists):
                lists.pop()
            if m := TERM.match(line):
                found[-1].term = m[1] or m[2]
                if not is_finished(line):
                    lists.append(("definition", 0, found[-1]))
        for position, (number, span) in enumerate(numbers):
            kind, lists, full = placed(lines, at, position, lists)
            home = next((item.start for above, _, item in reversed(lists) if above == "definition"), None)
            found.append(Paragraph(full, span, at, at + 1, home))
            lists.append((kind, readings(number)[kind], found[-1]))
        for _, _, item in lists:
            item.end = at + 1
    return found
