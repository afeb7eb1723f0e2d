# Amendments From Edits
This is a terminal editor for people who draft amendments to regulations. Those have to be published as formal
instructions, which say exactly what to omit, insert or replace. You edit the regulation itself in the left pane, and the
program composes the instructions in the right one.

It picks short quotations that identify each place, combines repeated changes, omits neighbouring
paragraphs together, renumbers, and replaces a whole paragraph when that's easier to read. You can choose
another phrasing for any instruction before you export the list. Every list is first checked, by code that's proved, to
give exactly your text. That a reader will take its English in the same way is only tested.

## A first amendment
Build the program, and open the example:

    stet build
    tmp/main examples/dogs.txt

1. Change each “local authority” to “council”. Press Ctrl-F, type `local authority` and press Enter. Press Delete 15 times,
   and type `council`. There are three more, and Ctrl-F and then Enter finds each.
2. Add “in writing” after the second “notice” in paragraph 4. Press Ctrl-F, and Ctrl-U to clear the box. Type
   `to the police` and press Enter. Then type `in writing` and a space.
3. The second instruction now says `after “and must give notice”`. Press Ctrl-P to see its other phrasings, and then Down
   and Enter to choose the second.
4. Press Ctrl-E to export the list, and Ctrl-Q to quit.

Now `cat dogs.amendments.txt` prints:

    1. Throughout the regulation, for “local authority”, wherever it occurs, substitute “council”.

    2. In paragraph 4, after the second occurrence of “notice”, insert “in writing”.

Your edits are in `dogs.draft.txt`. Delete that to begin the example again.

## How a regulation is read
The regulation is a UTF-8 text file with a line for each paragraph or sub-paragraph, numbered like
`4.`, `4A.`, `4.2`, `4.—(1)`, `(a)`, `(ii)` or `(iia)`. A bracketed number needs no space before a letter, a
figure, a currency sign or an opening quotation mark, as in `(2)The fee` or `(a)28 days`. A number and a stop
need none before a capital, as in `4.The fee`. A number such as `4` or `4A` needs no stop before a bracketed
number, as in `4 (1)`, or before a space and a capital, as in `4 Fees`, unless the word is a month's name.

Lines with no number are fine too, and belong to the paragraph above. One that begins with a capital is taken
for a heading, unless it ends in a stop, a comma, a semicolon, a colon, a dash, "; and" or "; or", or the line
before it ends in a dash or a colon. Closing quotation marks or brackets may follow the stop. So a proviso or a
formula is part of its paragraph.

| What | How it's known | How it's cited |
|-|-|-|
| A schedule | A line starts with the word `SCHEDULE`, or has only `Schedule` and perhaps a number. It runs to the next one, and what's before the first is the body | Schedule 2, the Schedule, paragraph 3(1) of Schedule 2 |
| A definition | A line begins with a term in quotation marks. It includes any list that it introduces, and the words after that | the definition of “trader” in paragraph 2(1), paragraph (b) of the definition of “trader” in paragraph 2(1) |
| A heading, sub-heading or title | As above | the heading “Fees” in Schedule 1 |
| A proviso or closing words | Any other line in a paragraph or a definition | By that paragraph or definition, for a change of words |

A citation that names no schedule means the body. The body, each schedule and each definition have their own
numbers.

## Omitting and moving paragraphs
Neighbouring numbered paragraphs of one list that you delete are omitted in a *run*, and so are whole schedules:

    Omit paragraphs 3 and 4.
    Omit paragraphs 4(1)(b) to (d).
    Omit paragraphs 2 to 4 of Schedule 1.
    Omit Schedules 1 to 3.

"To" is for three or more, and means the first, the last and everything between them, including any headings.
Ctrl-P offers "Delete paragraphs 3 and 4.", and a separate instruction for each. Any of those offers the run again.

A sub-paragraph or an item that changes parents is set out again, along with the paragraphs around it. So if you
split a list or join two, those paragraphs are substituted whole.

## Your files
The regulation's file is never changed. Your edits are saved in `dogs.draft.txt`, and picked up from there next
time. The instructions go to `dogs.amendments.txt`. Both are in the current folder, unless you name
others with `--draft FILE` and `--out FILE`. If the program is stopped and can't save the draft, it puts
your edits in a new file there, such as `dogs.unsaved-1.draft.txt`, and prints them too.

A saved draft is plain text that you can edit elsewhere. Its first line, which begins `#tied-to`, ties it to
the text that it began from. If the regulation's text has changed since, the draft's instructions could undo
that change, so the program refuses to start, exits with 1 and changes no file. You can then:
- start afresh, by giving `--draft` a new name or deleting the draft, or
- open it anyway with `--keep-draft`. It's tied to the new text when it's next saved.

Layout, line endings and the file's date and folder don't count. A draft always opens if its text is the
same as the regulation's, or if it has no tie yet.

## Keys
| Key | What it does |
|-|-|
| Ctrl-P | Offers other phrasings of the selected instruction, which follows the cursor |
| Ctrl-E | Exports the instructions, and saves the draft |
| Ctrl-S | Saves the draft |
| Tab | Changes pane. Among the instructions, Up and Down select one, and Enter offers its phrasings |
| Page Down, Page Up | Go through the text, the instructions or the phrasings, and every line of a tall one |
| Ctrl-F | Finds the next match |
| Ctrl-Z, Ctrl-R | Undo and redo |
| Ctrl-K, Ctrl-U, Ctrl-W, Ctrl-Y | Cut to the line's end, to its start or one word back, and put back what was cut |
| Ctrl-Q or Ctrl-C | Quits, and asks first if that would lose something |

In the margin, `~` marks a changed line, `+` a new one, and `^` a line that follows an omitted one.

## Limits

### Limits that can cost you work
- The draft's file isn't looked at when you quit. If something else has overwritten or deleted it since you saved,
  your edits are gone. And once a save has been refused, the next overwrites any later change too, with no new warning.
- A draft that's been cut short opens as an edit, so an empty one omits the whole regulation.
- An export replaces the last one without asking, even if that had your chosen phrasings, or was for a regulation of
  the same name in another folder.
- Ctrl-Y puts back only the last cut. Ctrl-Z recovers earlier ones.
- A kill or a power cut loses what you haven't saved.

### Limits that can mislead a reader
- Where paragraphs have identical lines, and you also reword or renumber those that you keep, a different one may be
  taken for the one that you deleted. The list still gives your text, but its run isn't the one that you'd expect,
  and may repeal the paragraph that you kept while another is amended to match it.
- An occurrence is whole words, with the same capitals. "notice" doesn't occur in "notices" or "Notice", but
  does in "notice's" and "notice-board". Nor do two words occur with a no-break space or a line break between them,
  so "wherever it occurs" passes over those.
- A paragraph's own number isn't an occurrence, and the export doesn't say so. "Throughout the regulation, for “3”"
  is meant to leave paragraph 3 its number.
- A schedule with no number is "the Schedule", even while there are numbered ones too. So deleting `SCHEDULE A1`
  beside `SCHEDULE 1` gives just "Omit the Schedule."
- A signature or a note belongs to the paragraph or the schedule above it. Deleting just that paragraph omits its
  "number and opening words", and deleting that schedule inserts the note again.
- When paragraph 4 becomes 5, its 4.1 is renumbered by an instruction of its own. Between the two, their numbers
  don't match.
- A stray (i), (v) or (x) is read from the text as it stands, with no memory of what it was. So a list that's
  rearranged can pass through a state that a person would read otherwise. A lone (i) under 1(b), with no dash
  before it and no (c) after it, is cited as 1(i).

### Lines that are misread
A line that's misread, in any of these ways, gives a wrong citation with no warning.
- Only a line feed ends a line. A file with bare carriage returns or U+2028 is one line, with no warning.
- A heading that ends in a stop, even one inside brackets, is taken for part of the paragraph above.
- `a)`, `(zza)` and `Article 4` aren't read as numbers, and the (ii) after (hh) is taken for a numeral.
  `30 days later`, `1 April 2027` and `4 May be renewed` are unnumbered, but `10 Downing Street` is paragraph 10.
  So a line that begins with a decimal, such as `2.5 per cent` or a table's `25.00`, is a paragraph.
- A schedule's number is like `2`, `2A` or `2.1`, one capital from A to Z, or a Roman numeral made of I, V and X.
  So `SCHEDULE A LIST OF FEES` is Schedule A, and `SCHEDULE A1`, `SCHEDULE IIA` and `SCHEDULE XL` have no number.
  `Schedule 2 Fees` and `ANNEX` aren't schedules. A list of contents that has `SCHEDULE 1` on a line begins a
  schedule there, and `SCHEDULE V.A.T. rates` is Schedule V.
- Text that's quoted from another regulation is read as this one's. A quoted item is taken for a definition, and a
  quoted schedule's paragraph 1 is "the second paragraph numbered 1".
- Any line that begins with quoted words is taken for a definition, and one with two terms is cited by the first.
  A numbered line never is. A term in single marks ends at an apostrophe such as the one in `‘traders’ body’`.
- A definition whose first line ends in a stop, a comma or a semicolon introduces no list. One that does have a
  list takes in a closing proviso that comes next, even if that was meant for the whole paragraph.
- Of the terms that follow "where—" at the end of a definition, only the first is taken to be inside it. And if
  a definition's list is lettered like the list that it's in, an item that could be in either may be misplaced.

### Lists that are longer than they might be
- If the exceptions to a repeated change have no clear order, the instruction can't say "Throughout the regulation", and
  lists every changed place instead. Sparing one schedule's definition and one paragraph of the body can give an
  instruction that cites hundreds of places.
- A line is a paragraph. If a file's paragraphs are wrapped over several lines, those are cited one by one.
- A part is only a heading. If one starts again at 1, its first paragraph is "the second paragraph numbered 1".
  Once a full number is used twice like that, instructions may double others for a while, and count them, but
  only in that body, schedule or definition.
- Only omissions make a run. If you type new lines where you deleted paragraphs, they're substituted for one of
  those, usually the last, and the run has the others.
- A run stops at any line that you keep, even a heading, and where the numbers go back or change their kind. It also
  stops at a definition, an unnumbered schedule, or a paragraph or schedule that has to be cited by count. Those are
  omitted one by one. So are just two paragraphs with a deleted heading or other line between them.
- A run is split if omitting one of its paragraphs has to wait for another change, so as not to double a number.
  It's also split around a number that's elsewhere on the page, as when 2 has just become 4 and 3, 5 and 6 go.
- When you split a schedule or join two, the paragraphs that change schedules are omitted and inserted again.

### What the instructions can't say
- Layout isn't text. No instruction speaks of blank lines or indentation, and the program lays the regulation
  out itself. Everything within a line is exact, down to a doubled space.
- If items such as (i), (v) and (x) are jumbled and in no paragraph, omitting some may change how the others nest in
  every order. Very rarely there's then no list that passes the check below.

### Speed
A key takes about 4 ms at 1,000 paragraphs (370 KB). But the instructions are composed when the program opens, at each
pause in the typing and for each export, and the screen is held up meanwhile. These times were measured in January 2027,
and each is for opening a draft and then exporting it. A pause in the typing takes about half as long.

| The regulation | The edits | Time |
|-|-|-|
| 1,000 paragraphs | One word is changed nearly everywhere | 0.5 s |
| 1,000 paragraphs | There are 500 scattered edits, or every paragraph is renumbered | about 1 s |
| 1,000 paragraphs | Everything is rewritten, or items are moved between lists and all are renumbered | 2 to 3 s |
| 518 KB, with definitions and 20 schedules | There are 300 edits, and one word is changed in 4,300 more places | 6 to 7 s |
| 1,000 paragraphs, wrapped at 72 columns | They're all wrapped at 80 instead | about 145 s |

Much depends on the text and the machine. Another regulation of 515 KB, with edits like the fourth row's, has taken 25 s.

## How sure it is
The check and the proofs are about the instructions as the program means them. They don't show that a reader will
take the English in the same way, and the limits above have the known cases where one may not.

**Checked on every call.** Before a list is shown or exported, its instructions are applied in order to the original.
- Each must have a clear place when its turn comes, and the result must be exactly the edited text.
- None may leave two paragraphs with one number in a body, schedule or definition whose numbers *rise*, or two
  schedules with one number if theirs do. Numbers rise if neither text uses a full number twice there, and no two
  unbracketed numbers change places. A schedule is matched between the texts by its number, and a definition by its term.
- None may leave a line with a bracketed number under another paragraph, unless it sets that line out. New opening
  words take a paragraph's parts along, and omitting the very end of the text may alter how an (i) above it is read.
- No list of places may have one that reads as going on from the one before, by the rule in NOTES.md.

It's proved that the check passes exactly the lists that do all that, and leaves them as they were. That the program
always finds a list that passes is only tested. If it didn't, it would say so and export nothing.

**Proved, of what an instruction does:**
- A citation is looked up in the text as it stands when its turn comes. It's accepted exactly when it fits one
  paragraph, schedule, definition or heading, or picks one by count. No instruction is accepted unless all its
  citations are.
- Whole lines are omitted, replaced or inserted just where the citation says.
- A run omits its two ends and everything between them on the page, and no other line. It's accepted exactly when each
  end fits one paragraph or schedule, the first is above the last, nothing is between two that are joined by "and",
  and "to" has the same paragraphs of its list between its ends by their numbers as on the page. Which numbers are
  between two others is only tested.
- Unless it says "Throughout the regulation", an instruction never changes, omits or counts words in a line of a
  schedule that it doesn't name. A run of schedules names all that lie between its ends.
- Words that are just quoted must occur once in the paragraphs that the instruction covers. Occurrences are counted
  in reading order, and "wherever it occurs" takes them all. Here an occurrence is an exact match within one line, and
  never includes a paragraph's own number.
- An instruction that looks for a comma or a stop alone counts every one in the words that it covers, so it's refused
  if a figure there has that mark. One that covers a schedule's first line is refused if its words match there as
  whole words, and take in the "Schedule" or the number.
- An instruction about quoted words rewrites only lines that it covers, and adds or drops none.

**Proved, of your files:**
- An export is of the list for the text in the editor at that moment, even if the pane hasn't caught up.
  The file gets each instruction of that list once, in order and numbered.
- The program quits only if your edits have been saved, or you answer "d" to discard them. If you ask it to export
  first, the export must have been written too. Saved means that a write of the draft's file succeeded, and not that
  the file is still as you left it.
- If it's interrupted or loses the terminal, it saves any unsaved edits. If that fails, it tries a new file and prints
  every line.
- Before a file is replaced, it's checked not to be the regulation.
- A draft is always saved with a tie to the regulation's text as it was opened. Unless you give `--keep-draft`,
  the editor never starts with a draft that's found to be outdated. Writing the tie, reading it back and
  comparing it are only tested.

**Only tested:**
- The proofs take as given which lines begin schedules, how lines nest into paragraphs, which name a
  paragraph has, where a word begins and ends, and how changed lines are put together and put back. The check
  shares the composer's reading of the numbers, so that's tested on drawn texts whose numbers are known
  beforehand. The limits above, and NOTES.md, have the cases in which it can still differ from yours.
- The English says what the instruction does. The tests read each wording back. And test/clerk.py,
  which shares no code with the program, follows the exported lists, with chosen phrasings too. It's
  given five levels of numbering, definitions with lists, provisos, formulas, sub-headings, quotation marks,
  parts that start again at 1, runs, and schedules that come, go, split and join.
- A schedule which is renumbered doubles no number just because another schedule, which had or takes its
  number, has one doubled.
- "Wherever it occurs" covers only occurrences that you changed.
- New lines go only into a schedule that's named.
- The check can tell when a line changes parents or a list of places has two readings. A decimal such as
  4.1 keeps its parent, and a paragraph isn't taken apart before it's substituted.
- Two paragraphs aren't joined by "and" across a number that stays.
- A run keeps to one list, the numbers in it are in order, and the "(d)" of "4(1)(b) to (d)" is read as 4(1)(d).
- The neighbours that you delete make a run, and you can always choose separate instructions and then
  the run again, with no change to the rest of the list.
- The saved draft reads back as the same text, outlasts a power cut, and isn't overwritten from
  another terminal without a warning.
- The phrasings on offer, the use of those that you chose, and the screen and its keys all work as described.

`stet prove --thorough` runs the proofs, and `stet test --thorough --scripts` runs the tests.

## The code
| In src/ | What it does |
|-|-|
| lines, label, outline, regulation | These read the text and its numbering, and cite its paragraphs. |
| quotation, instruction, wording | These say what an instruction means, and put it into English. |
| align, pairing, edits, plan | These find what changed, and divide it into passages that are amended piecemeal or whole. |
| compose, tangles | These have the list written, and merge any passages that turn out to be tangled before trying again. |
| turns, writer, steps, progress | These decide which passage is next, write its instructions as steps, and keep the text as it then stands. |
| phrasing, repeats, places | These word a change within a line, combine its repeats, and order their places. |
| omissions, runs, insertions | These omit whole lines, gather omissions into runs, and place new lines. |
| trials, parentage | These judge each instruction by the rules, including that a line keeps its parent. |
| offers, choices | These turn the steps into entries, with the phrasings on offer and those that were chosen. |
| checked_list | This is the check that every list must pass. |
| draft, page, pager, app, view | These are the editor and the screen. |
| tie, store, main | These deal with files and the terminal. |

A module's tests are beside it, as runs.tests is beside runs.stet. These files have no module:

| File | What it is |
|-|-|
| src/citing.tests | It tests how each kind of line is read and cited, through whole edits. |
| src/samples.tests, rising.tests, renamings.tests, drafted.tests | They're generators, which draw regulations and edits. |
| src/reader.tests | It's a reader, which turns English back into an instruction. |
| src/composing.tests, fixtures.tests | They have the helpers and the regulations that several modules' tests share. |
| test/regulations.py, statutes.py | They're generators for the scripts. |
| test/clerk.py, numbering.py | They're a reader that follows an exported list, and its own way to read numbers. |
| test/keyboard.py | It types into the built program. |
| test/follow.py, follow_deep.py, large.py, signal_while_composing.py | They're the scripts, which run the built program. |
