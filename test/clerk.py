"""A clerk who follows exported instructions to the letter, and stops at any doubt.

It shares nothing with the program. It knows the rules in NOTES.md, and has its own way to read numbers.
"""
import re

import numbering

ORDINALS = "first second third fourth fifth sixth seventh eighth ninth tenth eleventh twelfth".split()

# A sentence is read with its quotations taken out, so that their words can't be taken for its own.
QUOTED = r"<(\d+)>"
TARGET = f"(?:the ([a-z0-9, ]+) occurrences? of )?{QUOTED}(, wherever it occurs)?"
RUN = r"(?:Omit|Delete) (paragraph|Schedule)s (\S+) (and|to) (\S+?)( of .+)?"
OPENING, CLOSING = tuple("([“‘"), tuple(",;:.?!)]”’—")

# What each of the plain phrasings means, in the traditional words.
PLAIN = {
    r"Delete (.+)": r"Omit \1",
    r"Replace (.+) with": r"For \1, substitute",
    r"((?:Before|After) .+), add": r"\1, insert",
    r"Change the number of (.+) to (.+)": r"Renumber \1 as \2",
    r"Add (<\d+>) at (.+)": r"At \2, insert \1",
    r"(.+), replace (.+?),? with (<\d+>)": r"\1, for \2, substitute \3",
    r"(.+), delete (.+)": r"\1, omit \2",
    r"(.+), add (<\d+>) (.+)": r"\1, \3, insert \2",
}


def follow(original, exported, body_rises=True):
    """Returns the amended lines. No number may ever be doubled, unless it's the body's and those don't rise."""
    text = Text([line.strip() for line in original.splitlines() if line.strip()])
    if exported == "No amendments.\n":
        return text.lines
    for number, item in enumerate(exported.rstrip("\n").split("\n\n"), 1):
        sentence, *set_out = item.split("\n    ")
        try:
            assert sentence.startswith(f"{number}. ") and sentence.endswith("—" if set_out else ".")
            unnamed = [] if "Throughout the regulation" in sentence else text.schedules(except_in=sentence)
            text.apply(sentence.split(" ", 1)[1][:-1], set_out)
            assert set(unnamed) <= set(text.schedules()), "it alters a schedule that it doesn't name"
            numbers = [(p.home, p.full) for p in text.paragraphs if p.full and (body_rises or p.home is not None)]
            numbers += [p.schedule for p in text.paragraphs if p.schedule]
            assert len(set(numbers)) == len(numbers), "a number is doubled"
        except AssertionError as doubt:
            raise AssertionError(f"The clerk stopped at {item}") from doubt
    return text.lines


class Text:
    def __init__(self, lines):
        self.lines, self.paragraphs, self.quotations = lines, numbering.paragraphs(lines), []

    def schedules(self, except_in=""):
        """Returns the lines of each schedule, apart from those that a sentence names."""
        named = re.findall(f"Schedule\\b(?: ({numbering.SCHEDULE_NUMBER}))?", without_quotations(except_in)[0])
        if (m := re.search(RUN + r"\.$", except_in)) and m[1] == "Schedule":
            named = [p.schedule for p in self.run(*m.groups())]
        return [
            tuple(self.lines[p.start:p.end]) for p in self.paragraphs if p.schedule is not None and p.schedule not in named]

    def apply(self, sentence, set_out):
        sentence, self.quotations = without_quotations(sentence)
        for plain, traditional in PLAIN.items():
            sentence = re.sub(f"^{plain}$", traditional, sentence)
        # Only the lines start..end are said to go or to have other numbers.
        lines, size, start, end = self.lines, len(self.lines), 0, 0
        if m := re.fullmatch(RUN, sentence):
            run = self.run(*m.groups())
            start, end = run[0].start, run[-1].end
            del lines[start:end]
        elif m := re.fullmatch(r"(?:Omit|For) (the (?:number and )?opening words of )?(.+?)(?:, substitute)?", sentence):
            cited = self.find(m[2])
            start, end = cited.start, cited.start + 1 if m[1] and not set_out else cited.end
            lines[start:start + 1 if m[1] else end] = set_out
        elif m := re.fullmatch(r"(Before|After) (.+), insert", sentence):
            cited = self.find(m[2])
            start = end = cited.end if m[1] == "After" else cited.start
            lines[start:end] = set_out
        elif m := re.fullmatch(r"Renumber (.+) as (Schedule |the Schedule)?(\S*)", sentence):
            cited = self.find(m[1])
            start, end = cited.start, cited.end
            assert bool(m[2]) == (cited.schedule is not None), "only a schedule is renumbered as one"
            head, tail = lines[cited.start][:cited.span[0]], lines[cited.start][cited.span[1]:]
            lines[cited.start] = (f"{head.rstrip()} {m[3]}".rstrip() if m[2] else head + m[3]) + tail
        elif m := re.fullmatch(f"At the (beginning|end) of (.+), insert {QUOTED}", sentence):
            cited, words = self.find(m[2]), self.quotations[int(m[3])]
            if m[1] == "end":
                lines[cited.end - 1] = after(lines[cited.end - 1], words)
            else:
                line = lines[cited.start]
                lines[cited.start] = line[:words_start(line)] + before(line[words_start(line):], words)
        else:
            m = re.fullmatch(
                f"(?:In (.+?)|Throughout the regulation(?:, except in (.+?))?), "
                f"(for|omit|before|after) {TARGET}(?:, (?:substitute|insert) {QUOTED})?", sentence)
            assert m, "it isn't an instruction"
            scope = self.covered(m[1]) if m[1] else set(range(len(lines))) - self.covered(m[2])
            words = m[7] and self.quotations[int(m[7])]
            self.amend_words(sorted(scope), m[3], m[4], self.quotations[int(m[5])], m[6], words)
        others = self.numbers_outside(start, end)
        self.paragraphs = numbering.paragraphs(lines)
        assert self.numbers_outside(start, end + len(lines) - size) == others, "it moves a line that it doesn't set out"

    def numbers_outside(self, start, end):
        return [p.full for p in self.paragraphs if not start <= p.start < end and p.full]

    def amend_words(self, scope, verb, counted, quoted, wherever, words):
        places = [(at, start) for at in scope for start in occurrences(self.lines[at], quoted)]
        for line in (self.lines[at] for at in scope if quoted in self.lines[at]):
            is_heading = numbering.SCHEDULE.match(line)
            assert not is_heading or occurrences(line, quoted, 0) == occurrences(line, quoted), "it's in a heading too"
            if quoted in [",", "."]:
                assert line[words_start(line):].count(quoted) == len(occurrences(line, quoted)), "it's in a figure too"
        assert all(a != b or i + len(quoted) <= j for (a, i), (b, j) in zip(places, places[1:])), "they overlap"
        if counted:
            places = [nth(places, word) for word in re.split(", | and ", counted)]
        assert len(places) == 1 or places and (counted or wherever), f"it occurs at {places}"
        for at, start in reversed(places):
            head, tail = self.lines[at][:start], self.lines[at][start + len(quoted):]
            if verb != "omit":
                head += {"for": words, "before": before(quoted, words), "after": after(quoted, words)}[verb]
            elif head.endswith(" "):
                head = head[:-1]
            elif not head or head.endswith(OPENING):
                tail = tail.removeprefix(" ")
            self.lines[at] = head + tail

    def covered(self, citations):
        cited = re.split(", | and ", citations) if citations else []
        if m := re.fullmatch("paragraphs (.+?)( of .+)?", citations or ""):
            cited = [f"paragraph {number}{m[2] or ''}" for number in re.split(", | and ", m[1])]
        for one, next_one in zip(cited, cited[1:]):
            assert "Schedule" in one or "Schedule" not in next_one, "the next one's schedule could be this one's too"
            assert not could_go_on(one, next_one), f"{next_one} could go on from {one}"
        return {at for paragraph in map(self.find, cited) for at in range(paragraph.start, paragraph.end)}

    def run(self, noun, first, link, last, within):
        """Returns the paragraphs or the schedules of a run, which must all be in one list."""
        assert re.fullmatch(r"[^()]+|\(\w+\)", last), "the last has more than its own number"
        parent = first[:first.rindex("(")] if last[0] == "(" else ""
        first, last = (self.find(f"{noun} {number}{within or ''}") for number in [first, parent + last])
        run, reached = [first], first.end
        for p in self.paragraphs:
            if reached <= p.start <= last.start:
                assert not p.term and p.schedule != "", "it takes in a definition or an unnumbered schedule"
                assert not p.full or re.sub(r"\(\w+\)$|^[^()]+$", "", p.full) == parent, f"{p.full} is in another list"
                run += [p] if p.full or p.schedule else []
                reached = p.end
        assert run[-1] is last, "the last doesn't follow the first"
        assert len(run) > 2 if link == "to" else first.end == last.start, f"“{link}” is the wrong word"
        for p in self.paragraphs if link == "to" else []:
            if p.home == first.home and not first.start <= p.start < last.end:
                assert not is_counted_between(first, p, last), f"by the numbers, it has {p.full or p.schedule} too"
        return run

    def find(self, citation):
        """Returns the one paragraph, schedule, definition or heading that's cited."""
        name, outer = re.fullmatch(r"(.+?)(?: (?:in|of) (?!<)(.+))?", citation).groups()
        if outer:
            around = self.find(outer)
            home, start, end = around.start, around.start + 1, around.end
        else:
            home, start, end = None, 0, next((p.start for p in self.paragraphs if p.schedule is not None), len(self.lines))
        inside = [p for p in self.paragraphs if start <= p.start < end]
        if m := re.fullmatch(r"(?:the (?:(\w+) unnumbered )?)?Schedule(?: (\S+))?", name):
            named = [p for p in self.paragraphs if p.schedule == (m[2] or "")]
        elif m := re.fullmatch(f"the (?:(\\w+) )?definition of {QUOTED}", name):
            named = [p for p in inside if p.term == self.quotations[int(m[2])]]
        elif m := re.fullmatch(f"the (?:(\\w+) )?heading {QUOTED}", name):
            named = [p for p in inside if self.lines[p.start] == self.quotations[int(m[2])]]
        elif m := re.fullmatch(f"the (?:(\\w+) )?unnumbered paragraph(?: beginning {QUOTED})?", name):
            named = [
                p for p in inside
                if not p.full and (not m[2] or 0 in occurrences(self.lines[p.start], self.quotations[int(m[2])]))]
        else:
            m = re.fullmatch(r"(?:paragraph |the (\w+) paragraph numbered )(\S+)", name)
            assert m, f"{citation} isn't a citation"
            named = [
                p for p in inside
                if p.full and p.home == home and (p.full.endswith(m[2]) if m[2][0] == "(" else p.full == m[2])]
        assert len(named) > 1 if m[1] else len(named) == 1, f"{len(named)} paragraphs fit {citation}"
        return nth(named, m[1] or "first")


def without_quotations(sentence):
    """Returns the sentence with <0>, <1> and so on for its quotations, and the quotations."""
    bare, quotations, depth = "", [], 0
    for char in sentence:
        depth -= char == "”"
        if depth > 0:
            quotations[-1] += char
        elif char == "“":
            bare += f"<{len(quotations)}>"
            quotations.append("")
        elif char != "”":
            bare += char
        assert depth >= 0, "a quotation was never opened"
        depth += char == "“"
    assert depth == 0, "a quotation isn't closed"
    return bare, quotations


def could_go_on(one, next_one):
    """Says whether a place in a list could be read as following an "of" or an "in" of the one before."""
    if re.match(r"Schedule|the (\w+ unnumbered )?Schedule", next_one):
        return re.search(" (of|in) (?!<)", one)
    if re.match(r"the (\w+ )?definition", next_one):
        return re.search(r" (of|in) the (\w+ )?definition", one)
    are_items = all(re.search(r"\) of the (\w+ )?definition", place) for place in [one, next_one])
    return re.match(r"paragraph|the \w+ paragraph numbered", next_one) and " in " in one and not are_items


def is_counted_between(*three):
    """Says whether the second of three paragraphs or schedules is in the others' list, and numbered between them."""
    counts = []
    for p in three:
        parent, own = re.fullmatch(r"(.*?)(\(\w+\)|[^()]*)", p.full or p.schedule or "").groups()
        if own[:1].isdigit():
            kinds = {"main": [(int(figure), rest) for figure, rest in re.findall(r"(\d+)([A-Z]*)", own)]}
        else:
            kinds = numbering.readings(f"({own.lower()})" if p.schedule else own) if own else {}
        counts.append({(p.schedule is None, parent, kind): count for kind, count in kinds.items()})
    return any(counts[0][kind] < counts[1][kind] < counts[2][kind] for kind in set(counts[0]).intersection(*counts))


def occurrences(line, quoted, start=None):
    if quoted not in line:
        return []
    inside = {at for word in re.finditer(r"\w(?:\w|(?<=\d)[.,](?=\d))*", line) for at in range(word.start() + 1, word.end())}
    return [
        at for at in range(words_start(line) if start is None else start, len(line))
        if line.startswith(quoted, at) and not {at, at + len(quoted)} & inside]


def words_start(line):
    return numbering.label(line)[1]


def before(existing, words):
    return words + ("" if words.endswith(OPENING) else " ") + existing


def after(existing, words):
    return existing + ("" if words.startswith(CLOSING) else " ") + words


def nth(items, word):
    at = ORDINALS.index(word) if word in ORDINALS else int(word[:-2]) - 1
    assert at < len(items), f"there's no {word}"
    return items[at]
