# Notes

## Open questions about the spec
None.

## Rules that must always hold
1. A span belongs to exactly one text of the registry that issued it, and reads back the characters and label that it was made from, even if it's empty and at the text's end. In a program that makes only one registry, that holds of every span.
2. Any spans that the registry issued can be reported, and adding more texts never changes their report or any other answer about them.
3. Joining two spans of one text gives the smallest span that covers both, in either order. Joining across texts is refused.
4. Following a span's origins passes through just the spans that I gave as origins, and always ends.
5. A span's line and column are what I'd get by counting from the top of its text.
6. If I hand back the lines and columns that the registry gave me for a span, I get that same span, unless it starts or ends between a CR and its LF.
7. The answer for some lines and columns is the same whichever of the text's spans I name it by.
8. Finding a span's text and line takes logarithmic time, and so does going from lines and columns to a span, even on one huge line. A huge line, span, text or chain of origins costs a report nothing beyond such lookups.
9. Adding a text doesn't get slower or take more memory as its chain gets deeper.
10. A program can't copy a registry, by accident or on purpose, and nor can it copy a value that holds one. It can still be moved, returned, stored in a record or a list, and lent for reading or for adding.
11. On a terminal that uses `unicode.display_width`'s widths, a report's marks stand under exactly the quoted characters that belong to the span, apart from the single mark of a line that would have none.
12. Whatever the texts, labels and messages hold, a report has no control character but the LF that ends each row, and no other character on README.md's list of escapes is in it unescaped.

## Other rules
Texts and spans:
- A text is kept exactly as it was given.
- Each `add` makes a new text, even if its characters and label equal an earlier one's.
- An empty span counts in a join, so the result reaches as far as its position. A span covers an empty one at either of its ends, and never one in another text.
- A `slice` or a `join` that's wrong in several ways gets the first error that applies: an unknown span (in a join, the first one), a range that's backward or outside the span, a start inside a character, and then an end inside one.

Lines and columns:
- Each combining mark takes a column, like any other character.
- A line's ending belongs to the line that it ends. The place between a CR and its LF is one column past the CR.
- A text has one more line than it has endings. So an empty text has one line, and the end of a text that finishes with an ending is at column 1 of an empty last line.
- Form feed, vertical tab, U+0085, U+2028 and U+2029 never end a line.

Reports:
- A report has a block for each span in the order given, and then one for each of its origins, outward. A text's origins aren't left out just because an earlier note's chain passed through it. Of more than eight, the first four and the last four are shown.
- A block quotes from the line of its span's start to that of its last character, and has its own width for line numbers. Of more than six lines, the first three and the last three are shown.
- Each line of over 120 code points is quoted from 40 before the span's part of it, if the line allows. An escaped character counts as one.
- What a reader sees as one character is marked whole if the span has any of it. A line that gets no mark that way gets one where the span's part of it starts, and a place in a line's ending counts as just after its last character.
- That single mark goes under the first cell of a character that an empty span is inside. It's under the first dot of `...` if nothing that's quoted from there on takes a cell.
- Characters are told apart in the quoted part of a line alone, as a terminal would, even if the cut splits one. A tab or an escaped character is always one by itself, so an accent after it isn't part of it.
- A made-up emoji that joins five or more people counts as more than two cells.
