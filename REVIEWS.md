# Reviews

## 2027-01-09, at 28be605
I ran the built program on a pseudo-terminal. A slash separates lines below.

**Tried, with nothing found:** 20,000 drawn edits of oddly numbered texts, with chosen phrasings, for panics and failed
checks. 3,000 deletions among identical sub-paragraphs, whose lists were known beforehand. 1,500 sessions of random keys,
clicks, pastes and window sizes. Control characters, links, hang-ups, failed saves, and a regulation replaced while in use.
Sixteen large edits, of up to 1,000 paragraphs or 2,000 table rows, of which the slowest took 3.4 s.

The bugs came from about 100 edits that I wrote by hand. In each, the list passes the program's check, but its English
can give a reader a different text.

### Bug 1: a paragraph of one schedule and the whole of another read as a paragraph of each
- **Input:** `1. A fee is payable. / SCHEDULE 1 / 1. Pay the clerk. / 2. The clerk keeps a list. / SCHEDULE 2 /
  1. Write to the clerk. / 2. The clerk replies.` Change every “clerk” to “warden”, except in paragraph 2 of Schedule 1.
- **Right answer:** an instruction with one reading, by SPEC.md and rule 2. Ctrl-P offers one: `Throughout the regulation,
  except in paragraph 2 of Schedule 1, …`
- **It exported:** `In paragraph 1 of Schedule 1 and Schedule 2, for “clerk”, wherever it occurs, substitute “warden”.`
  That also reads as paragraph 1 of each schedule, which can be followed with no sign of trouble, and leaves “The clerk
  replies.” unchanged. It gives `In the definition of “stall” in paragraph 2 and paragraph 3, …` in the same way, for one
  definition and the whole of paragraph 3.

### Bug 2: a run's numbers take in a paragraph or a schedule that's kept
- **Input:** `1. A dog. / 2. The fee is £15. / 3. A dog must wear a tag. / 5. A warden may seize a stray. / 6. The council
  keeps a register.` There's no 4, as after an earlier omission. Edit it to `1. A dog. / 2. Dogs are counted yearly. /
  3. Each count is published. / 4. The fee is £15.`
- **Right answer:** a list in which “paragraphs 3 to 6” isn't said while there's a paragraph 4 that has to stay, by
  SPEC.md and rules 1 and 2.
- **It exported:** `1. Renumber paragraph 2 as 4.`, `2. Omit paragraphs 3 to 6.`, and then the insertion. The program means
  what lies between 3 and 6 on the page. Anyone who goes by the numbers omits the new 4 too, and the fee is repealed.
- **Also:** `1. A dog. / SCHEDULE 1 Fees / SCHEDULE 2 Tags / SCHEDULE 4 Forms / SCHEDULE 5 Areas`, edited to `1. A dog. /
  SCHEDULE 3 Fees`, gives `Renumber Schedule 1 as Schedule 3.` and `Omit Schedules 2 to 5.` Items do it too. With no gap in
  the numbers, making 2 into 3A and deleting 3, 4 and 5 gives `Renumber paragraph 2 as 3A.` and `Omit paragraphs 3 to 5.`

### Bug 3: “wherever it occurs” overlooks the “Schedule” that heads a schedule
- **Input:** `1. See Schedule 3. / 2. Fees are in Schedule 3. / 3. Forms are in Schedule 3. / Schedule 3 / 1. Forms are in
  writing.` Change “Schedule” to “Annex” in the first three lines only.
- **Right answer:** an instruction that leaves out the fourth line, by SPEC.md and rule 3. “Schedule” is a whole word there,
  with the same capitals, and NOTES.md excepts only a paragraph's own number.
- **It exported:** `Throughout the regulation, for “Schedule”, wherever it occurs, substitute “Annex”.`
- **Also,** in a likelier edit: `1. See Schedule 3 within 3 days. / 2. Fees are in Schedule 3. / 3. Forms are in Schedule 3. /
  4. Areas are in Schedule 3. / 5. Tags are in Schedule 3, for 3 years. / Schedule 2 / 1. Old rules. / Schedule 3 / 1. Forms
  are in writing.` Delete Schedule 2, and change every “Schedule 3” to “Schedule 2”. The list is `Throughout the regulation,
  for “Schedule 3”, wherever it occurs, substitute “Schedule 2”.`, `Omit Schedule 2.` and `Renumber Schedule 3 as Schedule 2.`
  Followed to the letter, the first leaves two Schedules 2 for the second, and no Schedule 3 for the third.

### For the owner to decide
README.md or NOTES.md allows each of these. I tried them, and they could hurt a user.
1. **A paragraph's own number isn't an occurrence,** but the export doesn't say so. In bug 3's first text, changing the three
   references to “Schedule 4” gives `Throughout the regulation, for “3”, wherever it occurs, substitute “4”.` Paragraph 3 and
   Schedule 3 are meant to keep their numbers.
2. **Nor are words with a no-break space or a line break between them.** Change “local authority” in five paragraphs, and keep
   a sixth that has one of those. It says `Throughout the regulation, for “local authority”, wherever it occurs, …`
3. **Identical sub-paragraphs shift a run in an ordinary edit.** In `1.—(1) Register a dog. / (2) Failure is an offence. /
   2.—(1) A tag must be worn. / (2) Failure is an offence. / 3.—(1) Report every stray. / (2) Failure is an offence.`, delete
   1 and 2, and make 3 into 1. It substitutes 1(1) and says `Omit paragraphs 2 and 3.`, so it repeals the one that was kept.
4. **A signature or a note belongs to what's above it.** Deleting a last paragraph 3 above `Signed by authority of the
   Secretary of State.` gives `Omit the number and opening words of paragraph 3.` Deleting the schedules above an explanatory
   note inserts the note again.
5. **A misread line gives a wrong citation, with no warning.** After a list of contents with `SCHEDULE 1 Fees` and `SCHEDULE 2
   Tags`, the body's paragraph 1 is `paragraph 1 of the first Schedule numbered 2`. `SCHEDULE V.A.T. rates` is `Schedule V`. An
   (i) under `(b) the address of` is `paragraph 1(i)`, and a wrapped line `10 Units applies.` is `paragraph 10`.
6. **The draft's file isn't looked at on quitting.** Save, let something else overwrite or delete the draft, and press Ctrl-Q.
   It quits without asking, and the edits are gone.
7. **One warning covers later changes too.** After a save is refused, go on typing, and let something else change the draft
   again. The next save overwrites that with no new warning.
8. **A draft that's been cut short opens as an edit.** An empty one exports `Omit paragraphs 1 and 2.`, the whole regulation.

## 2027-01-09, at aba86e3
A second review of the same code, which looked where the first didn't. Its bugs and gaps are numbered on from those above.
I ran the built program on a pseudo-terminal and in tmux.

**Tried:** about 80 edits by hand, of `3.—(1)` lines, punctuation, decimals, tables, unnumbered schedules and a regulation
that quotes another. 2,000 drawn pairs of edits that add or delete paragraphs and sub-paragraphs, and renumber the rest.
10,000 choices of a phrasing. Cutting, pasting, finding and undoing. Odd file names, encodings and modes, hard links, missing
folders, and a draft or an export opened as the regulation. Twenty-one more large edits. I found no panic or failed check.

### Bug 4: it cites a sub-paragraph that has never existed
- **Input:** `1. A keeper must register a dog. / 2. The fee is £15. / 3.—(1) A dog must wear a tag. / (2) A warden may seize
  a stray.` Delete 2 and 3(1), and renumber what's left, to get `1. A keeper must register a dog. / 2. A warden may seize a
  stray.`
- **Right answer:** a list that a reader can follow, by SPEC.md and rule 2, such as omitting paragraph 2 and substituting
  paragraph 3. Paragraph 1 is untouched, and has no sub-paragraphs in either text.
- **It exported:** `Omit paragraph 2.`, `Omit paragraph 3(1).` and `For paragraph 1(2), substitute— / 2. A warden may seize a
  stray.` A reader has a 3(2) at that point, and no 1(2). NOTES.md says that "3.—" is part of 3(1), but the export doesn't.
- **With no sign of trouble:** edit the same text to `1. A keeper must register a dog. / 2.—(1) The fee is £15. / (2) A warden
  may seize a stray.` The list substitutes `2.—(1) The fee is £15.` for paragraph 2, says `Omit paragraph 3(1).`, and ends.
  Nothing says that 3(2) becomes 2(2), so a reader leaves it as 3(2).
- **On inserting too:** edit `1. A keeper must register a dog. / 2. The fee is £15.` to `1. A keeper must register a dog. /
  2. Dogs are counted yearly. / 3.—(1) Each tag has a number. / (2) The fee is £15.` It says `For paragraph 2, substitute— /
  (2) The fee is £15.` and then `Before paragraph 1(2), insert— …`
- In 13 of the 2,000 drawn edits, it cited a sub-paragraph of a paragraph that has none in either text. At the top of the
  text it says `the first paragraph numbered (2)` instead.

### Bug 5: a comma or a stop is counted without those in figures
- **Input:** `1. A fine of £1,000 is payable by the keeper, or the owner, of a dog.` Delete the comma after “owner”.
- **Right answer:** an instruction with one reading, by SPEC.md and rule 2, such as `for “owner,”, substitute “owner”`.
- **It exported:** `In paragraph 1, omit the second occurrence of “,”.` The second comma on the page is the one after
  “keeper”, so a reader omits that, and gets another text with no sign of trouble. NOTES.md makes “1,000” one word, but
  someone who is told to count commas isn't counting words.
- **Also,** against rule 3: deleting the first two commas of `1. A dog, or a cat, costs £1,000.` gives `In paragraph 1, omit
  “,”, wherever it occurs.`, though the third stays.
- **Likeliest:** add an item after `(a) £2.50.`, and end that one with a semicolon. It says `In paragraph 1(a), for “.”,
  substitute “;”.` There are two stops, though here a reader would guess which.

### Bug 6: it says “the Schedule” while there are several
- **Input:** `1. A fee is payable. / SCHEDULE Fees / 1. A licence costs £40.` Edit it to `1. A fee is payable. / SCHEDULE 1
  Other Fees / 1. A tag is free. / SCHEDULE 2 Fees and charges / 1. A licence costs £40.`
- **Right answer:** each instruction says which schedule it means when its turn comes, by SPEC.md and rule 2.
- **It exported:** the insertion of Schedule 1, then `In the Schedule, after “Fees”, insert “and charges”.` and `Renumber the
  Schedule as Schedule 2.` By then there are two schedules, and both have “Fees”. The program means the one with no number,
  but doesn't say so.
- **Also:** in `1. A fee is payable. / SCHEDULE A1 Areas / 1. The town. / SCHEDULE 1 Fees / 1. A licence costs £40.`, deleting
  Schedule A1 gives just `Omit the Schedule.` README.md says that A1 isn't read as a number, but a reader can't tell which
  of the two is repealed.

### For the owner to decide
I tried each of these, and they could hurt a user.

9. **An export replaces the last one without asking.** Choose phrasings, export and quit. Open the draft again and press
   Ctrl-E: the file goes back to the usual phrasings, which leaves no record of yours. And after `a/r.txt`, opening `b/r.txt`
   with a new `--draft`, as the program advises, exports over the first regulation's list.
10. **Ctrl-Y puts back only the last cut.** Press Ctrl-K twice to take a paragraph and its line break, move, and press Ctrl-Y.
    Only the line break comes back, and the list is `Omit paragraph 1.` Ctrl-Z still recovers it.
11. **A line that begins with a decimal is a paragraph.** In `1. The rate is— / 1.5 per cent for a dog; / 2.5 per cent for a
    cat.`, raising 2.5 to 3.5 gives `Renumber paragraph 2.5 as 3.5.` A table's cell does it too: `Renumber paragraph 25.00 as
    30.00.`
12. **Text that's quoted from another regulation is read as this one's.** In `1. In regulation 5, after paragraph (b) insert— /
    “(c) a fee of £20;”.`, a change to the fee is `In the definition of “(c) a fee of £20;” in paragraph 1, …` A quoted
    schedule's paragraph 1 is `the second paragraph numbered 1`.
13. **Rewrapping a long file holds up the screen at each pause in the typing.** With 1,000 drawn paragraphs wrapped at 72
    columns, and a draft wrapped at 80, it took 35 s to open and 44 s to answer after one key. With the draft's lines joined,
    it took 19 s to open. Real legal prose of 625 paragraphs took 5.4 s and 1.4 s to open. README.md says a second or two.
14. **Only a line feed ends a line.** A file with bare carriage returns or U+2028 is one line, with no warning, so a change in
    paragraph 2 is `In paragraph 1, after “2. A”, insert “big”.`
