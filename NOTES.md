# Notes

## Rules that must always hold
The points under a rule are ordinary rules, which say how it's applied.

1. Applying my instructions in order to the original gives exactly the text that I edited,
   whichever phrasings I chose.
2. Every instruction identifies its place without ambiguity, in the text as it stands when that
   instruction applies.
3. An instruction says "wherever it occurs" only if I changed every occurrence that it covers.
4. What I export is the list for the text as it is now, and never an out-of-date one.
5. The original regulation is never written to, and my edits aren't lost unless I discard them.
6. Where the numbers rise through both texts, with none used twice, no instruction leaves two schedules
   with one number, or two paragraphs with one number in the same body, schedule or definition. That's
   at any depth and whichever phrasings I chose. A number that I double excuses doubling only there.
   - README.md says when numbers rise. The schedules' own numbers are judged in the same way.
   - An instruction waits until it doubles no such number. A change of words that would still double one, by
     changing how the lines nest, is made by replacing its line.
7. I'm never shown a list for a draft that's tied to a different text, unless I ask for it, or the
   draft's text is the same as the regulation's.
8. An instruction never alters or counts a line of a schedule that it doesn't name, unless it says
   "Throughout the regulation". A run of schedules names its first, its last and those between them.
   - Lines are never added to a schedule by "Before" the next one.
9. I can always choose separate instructions in place of a run, and then choose the run again.
   - A choice of separate instructions holds for any run that has one of the same lines, until I choose that run.
10. No instruction moves a numbered line into another paragraph without setting it out, or sets one down before
    its parent is there. Renumbering a paragraph, or replacing its number and opening words, takes its parts along.
    - New opening words take the parts to the last paragraph that they set out, so 4(a) may become 4(1)(a). They never
      take them out of the paragraph around it, or away from one that keeps its number. A definition's items count
      as moved if it is.
    - Substituting "5.—(1) …" for paragraph 4(1) doesn't take 4(2) along. Paragraph 4 is renumbered first, or
      replaced whole.
    - A decimal such as 4.1 goes along when paragraph 4 is renumbered, though it has its own instruction too. One
      that's to be 2.2 waits until no other paragraph than its own is numbered 2.
    - A numbered line for the end of paragraph 3 is never placed "Before paragraph 4(1)" where that line is "4.—(1) …".
    - Rule 1 outranks this one. If items that are in no paragraph can't go in any order without an (i) changing
      between a letter and a numeral, they're omitted from the end of the text.
11. A paragraph that's to be substituted whole isn't taken apart first. Nor is one omitted once new lines have been
    substituted for a part of it.
12. A run omits the same paragraphs whether I go by its numbers or by the page. When its turn comes, nothing of its
    list that's meant to stay has a number between its ends.
    - Two omissions that are joined by "and" are a run too.
    - 3ZA and 3A are between 3 and 4, and (za) is before (a). (aa) is between (a) and (b), unless the run's ends show
      that it follows (z).
13. No count, and no "wherever it occurs", overlooks a mark in a figure or a schedule's heading. An instruction never
    looks for a comma or a stop alone if a figure in the words that it covers has that mark. It quotes a neighbouring
    word too. Nor does it look for words that would take in the "Schedule" or the number of a heading that it covers.
14. In a list of places or of exceptions, none reads as going on from the "of" or "in" of the one before.
    - A schedule could go on from any "of" or "in", a numbered paragraph from an "in", and a definition from another
      that's around the place before. One definition's item isn't taken to go on from another's.
    - The body's places come last, so that "of Schedule 2" can't be taken to cover them, and the rest follow the text.
      If that order breaks the rule, whole schedules come first, then numbered paragraphs, then unnumbered lines, and
      then definitions' items. If that does too, each of those has its own instructions.

## Other rules

### Reading the text
- A paragraph includes its sub-paragraphs, for counting occurrences, omitting, replacing and
  inserting after it. Its first line alone is "the number and opening words of" it. So is a schedule's, and
  a definition's is "the opening words of" it.
- A line such as "4.—(1) …" is all part of paragraph 4(1), including its "4.—".
- An unnumbered line, a proviso or a formula belongs to the parent of the paragraph above if it comes straight after a
  finished sub-paragraph: one that ends as a proviso may, but not in a dash or a colon.
- A line that looks like a heading stands alone, unless the paragraph's numbering goes on after it. That's when the next
  number is a new item in an open list, a decimal such as 4.2, or the start of a list in an unfinished
  sentence. A sub-heading, which follows a finished line and has no punctuation at its end, is then beside
  that next item.
- Unless a dash or a colon introduces it, a definition goes with the definitions before it. It's inside the
  last one only if a later line of that one introduces it, or that one's list goes on after it.
- A definition has more lines only if its first is unfinished. They run to the next definition, heading or
  item of a list outside it. An item that could be in a list inside or outside goes with the one that it
  follows more closely. If that's a tie, it's outside only after a stop.
- (i), (v) and (x) are letters if (j), (w) or (y) comes next. They're numerals if a later numeral does,
  or if the letters then go on from where they were. Otherwise they're numerals where a dash or a colon
  begins a list under a letter, and (v) and (x) go with the list that they follow on from.
- An item such as (ia) or (iia) is in the same list as the one that it's inserted after. (aa) follows
  (a), unless a numeral introduces it as a sub-paragraph.
- The space in "4 Fees" may be any run of spaces or tabs, and a month's name may be in capitals.
- The quotation marks of a term, or the one in "(a)“dog”", may be single or double, and curly or straight. A term is
  always cited in “ and ”.

### Citing and quoting
- Things that share a name are cited as "the second paragraph numbered 1", "the second Schedule numbered 2",
  "the second definition of “dog”" or "the second heading “Fees”". A definition is counted through all of the
  paragraph that's cited with it. A proviso's own (a) is counted among its paragraph's. An (a) that's in no paragraph
  is counted among all the (a)s of its body, schedule or definition, such as 2(a).
- An unnumbered line that's neither a definition nor a heading is cited by its first words when it's omitted,
  replaced or used to place an insertion, or is in no paragraph. So is a heading that can't be quoted.
- A figure such as "1,500" is one word.
- Inserted words bring one space, unless they're punctuation that takes none, and omitted words take
  one away. Any other spacing is spelled out in a substitution.

### What's replaced whole
- A paragraph is replaced whole if more than half of its words go, or if it has three or more changes
  and fewer than eight words for each. A repeated change counts once, or not at all if other lines
  have it too. A definition whose first line changes is also replaced when more than half of all its words go,
  deleted items included.
- A schedule is replaced only when more than half of its words go, however many changes it has. Lines that are
  deleted outright, with no new line in their place, are left out of that count. Words that are changed in other
  lines too are counted.
- A line is replaced whole if its number comes or goes with its words, as when "4 Fees" becomes "4 fees". So is one
  whose changed words have an unpaired “ or ”, since those are never quoted.
- Where changes would break rule 10 or 11, or wait for one another under rule 6, the paragraphs around them are
  replaced together, whatever was chosen for their parts. That's so when two letters are swapped. If no paragraph is
  around them, their schedule or the body is, or failing that the whole text. Paragraphs that are omitted just for
  this are never in a run.

### The list
- Instructions that span several lines of the regulation with "wherever it occurs" come first. The
  rest follow the text, except that an insertion, a substitution or a renumbering waits for its first
  line's number to be free.
- A change of words comes after the changes just below it, if it drops the dash that introduces them or
  would alter how the next line nests. Items are omitted in an order that leaves the rest their numbers,
  where there is one.
- The editor doesn't renumber paragraphs or mend cross-references. It reports what the drafter typed.
- A schedule can gain or lose its number, as in "Renumber the Schedule as Schedule 1".
- A moved paragraph is omitted and inserted again. It counts as deleted, in a run and when a schedule's words are
  counted, and so does one that changes schedules.
- A chosen phrasing lasts while it still fits the text, until the program ends. It isn't saved with
  the draft.
- With no changes, the export says "No amendments."

### Files and keys
- A file's tie is its first line that begins with "#tied-to ", wherever that is. It isn't text in the
  regulation either, which may be a copy of a draft. A draft whose tie has been deleted has none, and one
  whose fingerprint has been altered is refused. A copy such as dogs.unsaved-1.draft.txt is tied as the draft is.
- If something else has changed the draft's file, a save is refused once, and the next overwrites it.
- If a signal comes while instructions are being composed, unsaved edits are saved once they have been, if that's
  within ten minutes.
- Ctrl-Z never suspends the program. In a dialog it does nothing.
