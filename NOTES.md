# Notes

## Open questions about the spec
- **Is layout part of "exactly the edited text"?** No instruction could sensibly speak of blank
  lines or indentation, so they aren't text here. The program lays the regulation out itself, on
  the screen and in the saved draft. Everything within a line is exact, down to a doubled space.
- **What is a paragraph in a plain text file?** Each line that isn't blank is one. A file whose
  paragraphs are wrapped over several lines still gets right instructions, but they cite those
  lines one by one.
- **What is an occurrence?** Whole words, with the same capitals. "notice" doesn't occur in
  "notices" or "Notice", but does in "notice's" and "notice-board".

## Rules that must always hold
1. Applying my instructions in order to the original gives exactly the text that I edited,
   whichever phrasings I chose.
2. Every instruction identifies its place without ambiguity, in the text as it stands when that
   instruction applies.
3. An instruction says "wherever it occurs" only if I changed every occurrence that it covers.
4. What I export is the list for the text as it is now, and never an out-of-date one.
5. The original regulation is never written to, and my edits aren't lost unless I discard them.
