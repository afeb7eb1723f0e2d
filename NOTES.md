# Notes

## Open questions about the spec
- **Should "(2)£15", "(a)28 days", "4.The fee" and "4 (1) The fee" be read as numbered?** They aren't, since
  the ticket's rules don't reach them. So such a line is taken for part of the paragraph above, and goes with it.
- **Is a closing line such as "Provided that it sits; and" a proviso?** It ends in a word, so it stands alone,
  as does one that ends in a closing quotation mark or bracket. Any proviso after it is then in no paragraph.

## Rules that must always hold
1. Applying my instructions in order to the original gives exactly the text that I edited,
   whichever phrasings I chose.
2. Every instruction identifies its place without ambiguity, in the text as it stands when that
   instruction applies.
3. An instruction says "wherever it occurs" only if I changed every occurrence that it covers.
4. What I export is the list for the text as it is now, and never an out-of-date one.
5. The original regulation is never written to, and my edits aren't lost unless I discard them.
6. If the numbers rise through both texts, with none used twice, no two paragraphs share a number
   after any instruction, at any depth and whichever phrasings I chose.
7. I'm never shown a list for a draft that's tied to a different text, unless I ask for it, or the
   draft's text is the same as the regulation's.

## Other rules
- A paragraph includes its sub-paragraphs, for counting occurrences, omitting, replacing and
  inserting after it. Its first line alone is "the number and opening words of" it.
- An unnumbered line is cited by its first words. It belongs to the paragraph above, or to that one's parent
  if it comes straight after a finished sub-paragraph: one that ends in a stop, a comma, a semicolon,
  "; and" or "; or".
- So does a proviso or a formula, which README.md says how to know. Any other line that begins with a capital
  stands alone, as a heading does, unless the paragraph's numbering goes on after it. That's when the next
  number is a new item in an open list, a decimal such as 4.2, or the start of a list in an unfinished
  sentence. A sub-heading, which follows a finished line and has no punctuation at its end, is then beside
  that next item.
- A proviso's own (a) is its paragraph's (a), so it's cited by count if the paragraph has another.
- A line that begins with a quotation mark is a definition. Unless a dash or a colon introduces it, it goes
  with the definitions before it, and not in the last one's list.
- Paragraphs with the same number, as in a schedule, are cited as "the second paragraph numbered 1".
  An (a) that's in no paragraph is counted among all the (a)s, such as 2(a).
- (i), (v) and (x) are letters if (j), (w) or (y) comes next. They're numerals if a later numeral does,
  or if the letters then go on from where they were. Otherwise they're numerals where a dash or a colon
  begins a list under a letter, and (v) and (x) go with the list that they follow on from.
- An item such as (ia) or (iia) is in the same list as the one that it's inserted after. (aa) follows
  (a), unless a numeral introduces it as a sub-paragraph.
- The space in "4 Fees" may be any run of spaces or tabs, and a month's name may be in capitals. The quotation
  mark in "(a)“dog”" may be single or double, and curly or straight.
- A line is replaced whole if its number comes or goes with its words, as when "4 Fees" becomes "4 fees".
- A line such as "4.—(1) …" is all part of paragraph 4(1), including its "4.—".
- A paragraph's own number isn't among its words, and a figure such as "1,500" is one word.
- Inserted words bring one space, unless they're punctuation that takes none, and omitted words take
  one away. Any other spacing is spelled out in a substitution.
- Words with an unpaired “ or ” are never quoted. Their line is replaced, and set out below the
  instruction.
- A paragraph is replaced whole if more than half of its words go, or if it has three or more changes
  and fewer than eight words for each. A repeated change counts once, or not at all if other lines
  have it too.
- Instructions that span several lines of the regulation with "wherever it occurs" come first. The
  rest follow the text, except that an insertion, a substitution or a renumbering waits for its first
  line's number to be free. Where the numbers rise, any instruction waits until it doubles no number.
- A change of words comes after the changes just below it, if it drops the dash that introduces them or
  would alter how the next line nests. Items are omitted in an order that leaves the rest their numbers,
  where there is one.
- The numbers rise if neither text uses a full number such as 4(1)(a) twice, and the unbracketed numbers that
  both texts have come in the same order.
- Where the numbers rise, a change of words that would still double one, by changing how the lines nest, is
  made by replacing its line.
- Where the numbers rise and changes wait for one another, as when an item moves to the next list or
  two letters are swapped, the paragraphs around them are replaced together, whatever was chosen for
  their parts. If no paragraph is around them, the whole text is.
- The editor doesn't renumber paragraphs or mend cross-references. It reports what the drafter typed.
- A moved paragraph is omitted and inserted again.
- A chosen phrasing lasts while it still fits the text, until the program ends. It isn't saved with
  the draft.
- With no changes, the export says "No amendments."
- A file's tie is its first line that begins with "#tied-to ", wherever that is. It isn't text in the
  regulation either, which may be a copy of a draft. A draft whose tie has been deleted has none, and one
  whose fingerprint has been altered is refused.
- A draft is tied to the text that the program opened, even if the regulation changes before it's saved.
  So is a copy such as dogs.unsaved-1.draft.txt.
- If something else has changed the draft's file, a save is refused once, and the next overwrites it.
- After a signal, unsaved edits are saved. If instructions are being composed, that waits until they have
  been, for up to ten minutes.
- Ctrl-Z never suspends the program. In a dialog it does nothing.
