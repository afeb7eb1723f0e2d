# Notes

## Open questions about the spec
- **Does substituting "5.—(1) …" for paragraph 4(1) take 4(2) along?** It's taken not to, since nothing says so.
  Paragraph 4 is renumbered first, or replaced whole.
- **Is a decimal such as 4.1 without its parent after "Renumber paragraph 4 as 5"?** It's taken to have gone along,
  and its own renumbering is still spelled out. Otherwise one new paragraph would have every later one replaced.
- **May "and" join two omissions across a number that stays?** It's taken not to, since two make a run as well.
- **What if some items can't go in any order without an (i) changing between a letter and a numeral?** Rule 1 is taken
  to outrank rule 10, so they're omitted from the end of the text. That's only met in items that are in no paragraph.

## Rules that must always hold
1. Applying my instructions in order to the original gives exactly the text that I edited,
   whichever phrasings I chose.
2. Every instruction identifies its place without ambiguity, in the text as it stands when that
   instruction applies.
3. An instruction says "wherever it occurs" only if I changed every occurrence that it covers.
4. What I export is the list for the text as it is now, and never an out-of-date one.
5. The original regulation is never written to, and my edits aren't lost unless I discard them.
6. Where the numbers rise through both texts, with none used twice, no instruction leaves two schedules
   with one number, or two paragraphs with one number in the same body, schedule or definition. That's
   at any depth and whichever phrasings I chose. A number that I double excuses doubling only there.
7. I'm never shown a list for a draft that's tied to a different text, unless I ask for it, or the
   draft's text is the same as the regulation's.
8. An instruction never alters or counts a line of a schedule that it doesn't name, unless it says
   "Throughout the regulation". A run of schedules names its first, its last and those between them.
9. I can always choose separate instructions in place of a run, and then choose the run again.
10. No instruction moves a numbered line into another paragraph without setting it out, or sets one down before
    its parent is there. Renumbering a paragraph, or replacing its number and opening words, takes its parts along.
11. A paragraph that's to be substituted whole isn't taken apart first. Nor is one omitted once new lines have been
    substituted for a part of it.
12. A run omits the same paragraphs whether I go by its numbers or by the page. When its turn comes, nothing of its
    list that's meant to stay has a number between its ends.
13. No count, and no "wherever it occurs", overlooks a mark in a figure or a schedule's heading. An instruction never
    looks for a comma or a stop alone if a figure in the words that it covers has that mark. It quotes a neighbouring
    word too. Nor does it look for words that would take in the "Schedule" or the number of a heading that it covers.
14. In a list of places or of exceptions, none reads as going on from the "of" or "in" of the one before.

## Other rules
- A paragraph includes its sub-paragraphs, for counting occurrences, omitting, replacing and
  inserting after it. Its first line alone is "the number and opening words of" it. So is a schedule's, and
  a definition's is "the opening words of" it.
- An unnumbered line belongs to the paragraph above, or to that one's parent if it comes straight after a
  finished sub-paragraph: one that ends as a proviso may, but not in a dash or a colon.
- So does a proviso or a formula, which README.md says how to know. Any other line that begins with a capital
  stands alone, as a heading does, unless the paragraph's numbering goes on after it. That's when the next
  number is a new item in an open list, a decimal such as 4.2, or the start of a list in an unfinished
  sentence. A sub-heading, which follows a finished line and has no punctuation at its end, is then beside
  that next item.
- A proviso's own (a) is its paragraph's (a), so it's cited by count if the paragraph has another.
- A term's quotation marks may be single or double, and curly or straight. It's always cited in “ and ”.
- Unless a dash or a colon introduces it, a definition goes with the definitions before it. It's inside the
  last one only if a later line of that one introduces it, or that one's list goes on after it.
- A definition has more lines only if its first is unfinished. They run to the next definition, heading or
  item of a list outside it. An item that could be in a list inside or outside goes with the one that it
  follows more closely. If that's a tie, it's outside only after a stop.
- Things that share a name are cited as "the second paragraph numbered 1", "the second Schedule numbered 2",
  "the second definition of “dog”" or "the second heading “Fees”". A definition is counted through all of the
  paragraph that's cited with it. An (a) that's in no paragraph is counted among all the (a)s of its body,
  schedule or definition, such as 2(a).
- An unnumbered line that's neither a definition nor a heading is cited by its first words when it's omitted,
  replaced or used to place an insertion, or is in no paragraph. So is a heading that can't be quoted.
- A list of citations has the body's last, so that "of Schedule 2" can't be taken to cover them.
- For rule 14, a schedule could go on from any "of" or "in", a numbered paragraph from an "in", and a definition from
  another that's around the place before. One definition's item isn't taken to go on from another's. If the order of
  the text breaks the rule, whole schedules come first, then numbered paragraphs, then unnumbered lines, and then
  definitions' items. If that does too, each of those has its own instructions.
- A schedule can gain or lose its number, as in "Renumber the Schedule as Schedule 1".
- A schedule is replaced only when more than half of its words go, however many changes it has. Lines that are
  deleted outright, with no new line in their place, are left out of that count. Words that are changed in other
  lines too are counted.
- A definition whose first line changes is replaced when more than half of all its words go, deleted items
  included, as well as when a paragraph would be.
- For rule 12, 3ZA and 3A are between 3 and 4, and (za) is before (a). (aa) is between (a) and (b), unless the run's
  ends show that it follows (z).
- "To" names every schedule between its ends, so a run never takes in one that has no number.
- Only paragraphs that I deleted are in a run, and not those that are omitted so as to be replaced together.
- A choice of separate instructions holds for any run that has one of the same lines, until I choose that run.
- Lines are never added to a schedule by "Before" the next one.
- (i), (v) and (x) are letters if (j), (w) or (y) comes next. They're numerals if a later numeral does,
  or if the letters then go on from where they were. Otherwise they're numerals where a dash or a colon
  begins a list under a letter, and (v) and (x) go with the list that they follow on from.
- An item such as (ia) or (iia) is in the same list as the one that it's inserted after. (aa) follows
  (a), unless a numeral introduces it as a sub-paragraph.
- The space in "4 Fees" may be any run of spaces or tabs, and a month's name may be in capitals. The quotation
  mark in "(a)“dog”" may be single or double, and curly or straight.
- A line is replaced whole if its number comes or goes with its words, as when "4 Fees" becomes "4 fees".
- A line such as "4.—(1) …" is all part of paragraph 4(1), including its "4.—".
- A paragraph's own number isn't among its words, and a figure such as "1,500" is one word. A comma or a stop
  that's being inserted or substituted may be quoted alone, since nobody has to find it.
- Inserted words bring one space, unless they're punctuation that takes none, and omitted words take
  one away. Any other spacing is spelled out in a substitution.
- Words with an unpaired “ or ” are never quoted. Their line is replaced, and set out below the
  instruction.
- A paragraph is replaced whole if more than half of its words go, or if it has three or more changes
  and fewer than eight words for each. A repeated change counts once, or not at all if other lines
  have it too.
- Instructions that span several lines of the regulation with "wherever it occurs" come first. The
  rest follow the text, except that an insertion, a substitution or a renumbering waits for its first
  line's number to be free. Where the numbers rise, any instruction waits until it doubles no number.
  A decimal such as 2.2 waits until no other paragraph than its own is numbered 2.
- A change of words comes after the changes just below it, if it drops the dash that introduces them or
  would alter how the next line nests. Items are omitted in an order that leaves the rest their numbers,
  where there is one.
- The numbers of the body, a schedule or a definition rise if neither text uses a full number such as 4(1)(a)
  twice there, and the unbracketed numbers that both have there come in the same order. The schedules' own
  numbers are judged in the same way.
- Where the numbers rise, a change of words that would still double one, by changing how the lines nest, is
  made by replacing its line.
- Where changes would break rule 10 or 11, or the numbers rise and they wait for one another, the paragraphs around
  them are replaced together, whatever was chosen for their parts. That's so when a list is split, two are joined or
  two letters are swapped. If no paragraph is around them, their schedule or the body is, or failing that the whole text.
- New opening words take a paragraph's parts to the last paragraph that they set out, so 4(a) may become 4(1)(a). They
  never take them out of the paragraph around it, or away from one that keeps its number. A definition's items count
  as moved if it is.
- A numbered line for the end of paragraph 3 is never placed "Before paragraph 4(1)" where that line is "4.—(1) …".
- The editor doesn't renumber paragraphs or mend cross-references. It reports what the drafter typed.
- A moved paragraph is omitted and inserted again. So are those that change schedules when one is split or
  two are joined. It counts as deleted, in a run and when a schedule's words are counted.
- A chosen phrasing lasts while it still fits the text, until the program ends. It isn't saved with
  the draft.
- With no changes, the export says "No amendments."
- A file's tie is its first line that begins with "#tied-to ", wherever that is. It isn't text in the
  regulation either, which may be a copy of a draft. A draft whose tie has been deleted has none, and one
  whose fingerprint has been altered is refused.
- A draft is tied to the text that the program opened, even if the regulation changes before it's saved.
  So is a copy such as dogs.unsaved-1.draft.txt.
- If something else has changed the draft's file, a save is refused once, and the next overwrites it.
- After a signal, unsaved edits are saved. If instructions are being composed, that waits until they have
  been, for up to ten minutes.
- Ctrl-Z never suspends the program. In a dialog it does nothing.
