# Reviews

## 2027-01-09, at 28be605
I ran the built program on a pseudo-terminal. A slash separates lines below.

**Tried, with nothing found:** 20,000 drawn edits of oddly numbered texts, with chosen phrasings, for panics and failed
checks. 3,000 deletions among identical sub-paragraphs, whose lists were known beforehand. 1,500 sessions of random keys,
clicks, pastes and window sizes. Control characters, links, hang-ups, failed saves, and a regulation replaced while in use.
Sixteen large edits, of up to 1,000 paragraphs or 2,000 table rows, of which the slowest took 3.4 s.

The bugs came from about 100 edits that I wrote by hand. In each, the list passes the program's check, but its English
can give a reader a different text.

### Bug 1: a paragraph of one schedule and the whole of another read as a paragraph of each
- **Input:** `1. A fee is payable. / SCHEDULE 1 / 1. Pay the clerk. / 2. The clerk keeps a list. / SCHEDULE 2 /
  1. Write to the clerk. / 2. The clerk replies.` Change every “clerk” to “warden”, except in paragraph 2 of Schedule 1.
- **Right answer:** an instruction with one reading, by SPEC.md and rule 2. Ctrl-P offers one: `Throughout the regulation,
  except in paragraph 2 of Schedule 1, …`
- **It exported:** `In paragraph 1 of Schedule 1 and Schedule 2, for “clerk”, wherever it occurs, substitute “warden”.`
  That also reads as paragraph 1 of each schedule, which can be followed with no sign of trouble, and leaves “The clerk
  replies.” unchanged. It gives `In the definition of “stall” in paragraph 2 and paragraph 3, …` in the same way, for one
  definition and the whole of paragraph 3.

### Bug 2: a run's numbers take in a paragraph or a schedule that's kept
- **Input:** `1. A dog. / 2. The fee is £15. / 3. A dog must wear a tag. / 5. A warden may seize a stray. / 6. The council
  keeps a register.` There's no 4, as after an earlier omission. Edit it to `1. A dog. / 2. Dogs are counted yearly. /
  3. Each count is published. / 4. The fee is £15.`
- **Right answer:** a list in which “paragraphs 3 to 6” isn't said while there's a paragraph 4 that has to stay, by
  SPEC.md and rules 1 and 2.
- **It exported:** `1. Renumber paragraph 2 as 4.`, `2. Omit paragraphs 3 to 6.`, and then the insertion. The program means
  what lies between 3 and 6 on the page. Anyone who goes by the numbers omits the new 4 too, and the fee is repealed.
- **Also:** `1. A dog. / SCHEDULE 1 Fees / SCHEDULE 2 Tags / SCHEDULE 4 Forms / SCHEDULE 5 Areas`, edited to `1. A dog. /
  SCHEDULE 3 Fees`, gives `Renumber Schedule 1 as Schedule 3.` and `Omit Schedules 2 to 5.` Items do it too. With no gap in
  the numbers, making 2 into 3A and deleting 3, 4 and 5 gives `Renumber paragraph 2 as 3A.` and `Omit paragraphs 3 to 5.`

### Bug 3: “wherever it occurs” overlooks the “Schedule” that heads a schedule
- **Input:** `1. See Schedule 3. / 2. Fees are in Schedule 3. / 3. Forms are in Schedule 3. / Schedule 3 / 1. Forms are in
  writing.` Change “Schedule” to “Annex” in the first three lines only.
- **Right answer:** an instruction that leaves out the fourth line, by SPEC.md and rule 3. “Schedule” is a whole word there,
  with the same capitals, and NOTES.md excepts only a paragraph's own number.
- **It exported:** `Throughout the regulation, for “Schedule”, wherever it occurs, substitute “Annex”.`
- **Also,** in a likelier edit: `1. See Schedule 3 within 3 days. / 2. Fees are in Schedule 3. / 3. Forms are in Schedule 3. /
  4. Areas are in Schedule 3. / 5. Tags are in Schedule 3, for 3 years. / Schedule 2 / 1. Old rules. / Schedule 3 / 1. Forms
  are in writing.` Delete Schedule 2, and change every “Schedule 3” to “Schedule 2”. The list is `Throughout the regulation,
  for “Schedule 3”, wherever it occurs, substitute “Schedule 2”.`, `Omit Schedule 2.` and `Renumber Schedule 3 as Schedule 2.`
  Followed to the letter, the first leaves two Schedules 2 for the second, and no Schedule 3 for the third.

### For the owner to decide
README.md or NOTES.md allows each of these. I tried them, and they could hurt a user.
1. **A paragraph's own number isn't an occurrence,** but the export doesn't say so. In bug 3's first text, changing the three
   references to “Schedule 4” gives `Throughout the regulation, for “3”, wherever it occurs, substitute “4”.` Paragraph 3 and
   Schedule 3 are meant to keep their numbers.
2. **Nor are words with a no-break space or a line break between them.** Change “local authority” in five paragraphs, and keep
   a sixth that has one of those. It says `Throughout the regulation, for “local authority”, wherever it occurs, …`
3. **Identical sub-paragraphs shift a run in an ordinary edit.** In `1.—(1) Register a dog. / (2) Failure is an offence. /
   2.—(1) A tag must be worn. / (2) Failure is an offence. / 3.—(1) Report every stray. / (2) Failure is an offence.`, delete
   1 and 2, and make 3 into 1. It substitutes 1(1) and says `Omit paragraphs 2 and 3.`, so it repeals the one that was kept.
4. **A signature or a note belongs to what's above it.** Deleting a last paragraph 3 above `Signed by authority of the
   Secretary of State.` gives `Omit the number and opening words of paragraph 3.` Deleting the schedules above an explanatory
   note inserts the note again.
5. **A misread line gives a wrong citation, with no warning.** After a list of contents with `SCHEDULE 1 Fees` and `SCHEDULE 2
   Tags`, the body's paragraph 1 is `paragraph 1 of the first Schedule numbered 2`. `SCHEDULE V.A.T. rates` is `Schedule V`. An
   (i) under `(b) the address of` is `paragraph 1(i)`, and a wrapped line `10 Units applies.` is `paragraph 10`.
6. **The draft's file isn't looked at on quitting.** Save, let something else overwrite or delete the draft, and press Ctrl-Q.
   It quits without asking, and the edits are gone.
7. **One warning covers later changes too.** After a save is refused, go on typing, and let something else change the draft
   again. The next save overwrites that with no new warning.
8. **A draft that's been cut short opens as an edit.** An empty one exports `Omit paragraphs 1 and 2.`, the whole regulation.
