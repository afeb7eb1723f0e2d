"""A clerk who follows exported instructions to the letter, and stops at any doubt.

It shares nothing with the program. It knows paragraphs such as "4." with items such as "(a)",
and text without quotation marks. The numbers must rise through both texts, so none may be doubled.
"""
import re

ORDINALS = "first second third fourth fifth sixth seventh eighth ninth tenth eleventh twelfth".split()
QUOTED = "“([^“”]+)”"
TARGET = f"(?:the ([a-z0-9, ]+) occurrences? of )?{QUOTED}(, wherever it occurs)?"


def follow(original, exported):
    lines = [line.strip() for line in original.splitlines() if line.strip()]
    if exported == "No amendments.\n":
        return lines
    for number, item in enumerate(exported.rstrip("\n").split("\n\n"), 1):
        sentence, *set_out = item.split("\n    ")
        assert sentence.startswith(f"{number}. "), item
        apply(lines, sentence.split(" ", 1)[1][:-1], set_out)
        assert len(set(numbers(lines))) == len(lines), f"a number is doubled after {item}"
    return lines


def numbers(lines):
    """Yields each line's full number, such as 4 or 4(a)."""
    parent = ""
    for line in lines:
        own = line[:line.index(" ")]
        if own.endswith("."):
            parent, own = own[:-1], ""
        yield parent + own


def apply(lines, sentence, set_out):
    if m := re.fullmatch(r"(?:Omit|For) (the number and opening words of )?(.+?)(?:, substitute)?", sentence):
        start, end = find(lines, m[2])
        lines[start:start + 1 if m[1] else end] = set_out
    elif m := re.fullmatch(r"(Before|After) (.+), insert", sentence):
        at = find(lines, m[2])[m[1] == "After"]
        lines[at:at] = set_out
    elif m := re.fullmatch(r"Renumber (.+) as (\S+)", sentence):
        at = find(lines, m[1])[0]
        lines[at] = re.sub(r"^(\d+[A-Z]*|\(\w\))", m[2], lines[at])
    elif m := re.fullmatch(f"At the (beginning|end) of (.+), insert {QUOTED}", sentence):
        start, end = find(lines, m[2])
        if m[1] == "end":
            lines[end - 1] += spaced(m[3])
        else:
            lines[start] = lines[start].replace(" ", f" {m[3]} ", 1)
    else:
        m = re.fullmatch(
            f"(?:In (.+?)|Throughout the regulation(?:, except in (.+?))?), "
            f"(for|omit|before|after) {TARGET}(?:, (?:substitute|insert) {QUOTED})?", sentence)
        assert m, sentence
        scope = covered(lines, m[1]) if m[1] else set(range(len(lines))) - covered(lines, m[2])
        amend_words(lines, sorted(scope), *m.groups()[2:])


def amend_words(lines, scope, verb, counted, quoted, wherever, words):
    pattern = re.compile(
        (r"(?<!\w)" if quoted[0].isalnum() else "") + f"(?={re.escape(quoted)}"
        + (r"(?!\w))" if quoted[-1].isalnum() else ")"))
    places = [(at, m.start()) for at in scope for m in pattern.finditer(lines[at], lines[at].index(" "))]
    if counted:
        places = [places[position(word)] for word in re.split(", | and ", counted)]
    assert len(places) == 1 or places and (counted or wherever), (quoted, places)
    for at, start in reversed(places):
        before, after = lines[at][:start], lines[at][start + len(quoted):]
        if verb == "omit":
            lines[at] = before.removesuffix(" ") + after
        else:
            new = {"for": words, "before": f"{words} {quoted}", "after": quoted + spaced(words)}[verb]
            lines[at] = before + new + after


def spaced(words):
    return words if words[0] in ",;.—" else " " + words


def position(word):
    return ORDINALS.index(word) if word in ORDINALS else int(word[:-2]) - 1


def covered(lines, citations):
    cited = re.split(", | and ", citations.removeprefix("paragraphs ")) if citations else []
    return {at for citation in cited for at in range(*find(lines, citation))}


def find(lines, citation):
    """Returns the lines start..end of the one paragraph that's cited."""
    number = citation.removeprefix("paragraph ")
    start = list(numbers(lines)).index(number)
    end = start + 1
    while "(" not in number and end < len(lines) and lines[end].startswith("("):
        end += 1
    return start, end
