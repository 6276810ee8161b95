# Notes

## Open questions about the spec
None.

## Rules that must always hold
1. A span that I was given belongs to exactly one text, and reads back the characters that it was made from, even if it's empty and at the text's end.
2. Adding more texts never changes any answer about a span that I already have.
3. Joining two spans of one text gives the smallest span that covers both, in either order. Joining across texts is refused.
4. Following a span's origins passes through just the spans that I gave as origins, and always ends.
5. A span's line and column are what I'd get by counting from the top of its text.
6. Finding a span's text and line takes logarithmic time. So does going from lines and columns to a span, even on one huge line.
7. In a program that makes only one registry, every span reads back the characters and label that it was made from.
8. A program can't copy a registry, by accident or on purpose, and nor can it copy a value that holds one. It can still be moved, returned, stored in a record or a list, and lent for reading or for adding.
9. On a terminal that uses `unicode.display_width`'s widths, a report's marks stand under exactly the quoted characters that belong to the span, apart from the single mark of a line that would have none.
10. Whatever the texts, labels and messages hold, a report has no control character but the LF that ends each row, and no other character on README.md's list of escapes is in it unescaped.
11. Any spans that the registry issued can be reported, and adding more texts never changes their report.
12. A huge line, span, text or chain of origins costs a report nothing beyond logarithmic lookups.
13. If I hand back the lines and columns that the registry gave me for a span, I get that same span, unless it starts or ends between a CR and its LF.
14. The answer for some lines and columns is the same whichever of the text's spans I name it by.
15. Adding a text doesn't get slower or take more memory as its chain gets deeper.

## Other rules
- Whoever makes a registry chooses how its columns are counted and which line endings it recognises. README.md has the defaults.
- A span is just two integers, so another registry's span is refused only if it isn't a stretch of whole characters in one of this registry's texts. One that is, as most are, is read as this registry's own.
- A text is kept exactly as it was given. Each combining mark takes a column, like any other character.
- A line's ending belongs to the line that it ends. The place between a CR and its LF is one column past the CR.
- A text has one more line than it has endings. So an empty text has one line, and the end of a text that finishes with an ending is at column 1 of an empty last line.
- Form feed, vertical tab, U+0085, U+2028 and U+2029 never end a line.
- Each `add` makes a new text, even if its characters and label equal an earlier one's. Texts can't be changed or removed.
- An empty span counts in a join, so the result reaches as far as its position.
- A call that's wrong in several ways gets the first error that applies: an unknown span (in a join or a report, the first one), a range that's backward or outside the span, a start inside a character, and then an end inside one.
- In going from lines and columns to a span, column N is N − 1 of the registry's units from its line's start. One that's past the line's end, however far, means just before its ending. A line that the text doesn't have, or a column below 1, is refused, naming that line and column.
- A column inside a character is refused too, naming that line and column. That's one between the two UTF-16 units of an emoji, or among the bytes of an "é".
- That call refuses an end that's before its start, naming both. It goes by the numbers as given, even if both columns are past the line's end. Its errors come in this order: an unknown span, a bad start, a bad end, and an end before the start.
- Spans sort by the order in which their texts were added, then by start, and then by end.
- Test code may copy a registry, by writing `copy`. Refusing that would also keep a finished registry from being shared in a `Frozen`.
- A report has a block for each span in the order given, and then one for each of its origins, outward. Those are left out if an earlier span of the list is in the same text, but not because an earlier origin was. Of more than eight, the first four and the last four are shown.
- A block quotes from the line of its span's start to that of its last character. Of more than six lines, the first three and the last three are shown. Of a line over 120 code points, 120 are shown, from 40 before the span's part of it if the line allows.
- No row of a report ends with a space.
- What a reader sees as one character is marked whole if the span has any of it. A line that gets no mark that way gets one where the span's part of it starts, and a place in a line's ending counts as just after its last character.
- That single mark goes under the first cell of a character that an empty span is inside. It's under the first dot of `...` if nothing that's quoted from there on takes a cell.
- Characters are told apart in the quoted part of a line alone, as a terminal would, even if the cut splits one. A tab or an escaped character is always one by itself, so an accent after it isn't part of it.
- A made-up emoji that joins five or more people counts as more than two cells.
