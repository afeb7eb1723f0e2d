# Amendments From Edits
A terminal editor for a regulation. You change the text on the left, and the right pane composes the
formal instructions that make those changes:

    1. Throughout the regulation, for “local authority”, wherever it occurs, substitute “council”.

    2. In paragraph 4, after the second occurrence of “notice”, insert “in writing”.

It picks short quotations that identify each place, combines repeated changes, renumbers, and
replaces a whole paragraph when that's easier to read. You can choose another phrasing for any
instruction before you export the list.

## Running it
    stet build
    tmp/main examples/dogs.txt

The regulation is a UTF-8 text file with a line for each paragraph or sub-paragraph, numbered like
`4.`, `4A.`, `4.2`, `4.—(1)`, `(a)` or `(ii)`. Lines with no number are fine too.

That file is never changed. Your edits are saved in `dogs.draft.txt`, and picked up from there next
time. The instructions go to `dogs.amendments.txt`. Both are in the current folder, unless you name
others with `--draft FILE` and `--out FILE`.

| Key | What it does |
|-|-|
| Ctrl-P | Offers other phrasings of the selected instruction, which follows the cursor |
| Ctrl-E | Exports the instructions, and saves the draft |
| Ctrl-S | Saves the draft |
| Tab | Changes pane. Among the instructions, Up and Down select one, and Enter offers its phrasings |
| Ctrl-F | Finds the next match |
| Ctrl-Z, Ctrl-R | Undo and redo |
| Ctrl-K, Ctrl-U, Ctrl-W, Ctrl-Y | Cut to the line's end, to its start or one word back, and put back what was cut |
| Ctrl-Q or Ctrl-C | Quits, and asks first if that would lose something |

In the margin, `~` marks a changed line, `+` a new one, and `^` a line that follows an omitted one.

## How sure it is
**Checked on every call.** Before a list is shown or exported, its instructions are applied in order
to the original. Each must have a clear place when its turn comes, and the result must be exactly the
edited text. If the numbers rise through both texts, with none used twice, no instruction may leave
two paragraphs with the same number. It's proved that no list gets past that check. That the composer
always finds a list that passes is only tested. If it didn't, the program would say so and export
nothing.

**Proved:**
- A citation is accepted exactly when it fits one paragraph, or counts among several that it fits.
- An instruction that just quotes words is accepted only if they occur once in the paragraphs that it
  covers. One that counts occurrences counts them in reading order. "Wherever it occurs" selects them all.
- An instruction about quoted words never adds or drops a line, or touches one that it doesn't cover.
- The check finds a doubled number exactly when two paragraphs have the same full number.
- The list that's exported is for the text as it is at that moment, even if the pane hasn't caught up.
- Before each write, the file is checked not to be the regulation.

**Only tested:**
- What those proofs take as given: how lines nest into paragraphs, which name a paragraph has, where
  a word begins and ends, and how a changed line is put together.
- Telling whether the numbers rise.
- That the English says what the instruction does. The tests read each wording back, and
  test/clerk.py, which shares no code with the program, follows the exported lists.
- That "wherever it occurs" isn't used of a paragraph in which you left an occurrence.
- The choice of phrasings, the screen and its keys, and saving your edits.

At 1,000 paragraphs (370 KB), a key takes 2 to 15 ms. The instructions are composed when typing pauses,
which holds up the screen for about a second if there are more than a thousand of them.

## The code
| In src/ | What it has |
|-|-|
| lines, label, outline, regulation | The text, its numbering, and citations |
| quotation, instruction, wording | What an instruction means, and its English |
| align, pairing, edits, plan | What changed, and whether to say it piecemeal or whole |
| phrasing, repeats, choices, compose, tangles | Finding, combining and ordering the instructions |
| schedule | The check that every list must pass |
| draft, page, app, view | The editor and the screen |
| store, main | Files and the terminal |
