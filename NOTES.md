# Notes

## Open questions about the spec
- Should a caller's tests be kept from copying a registry too? Stet lets test code write `copy` on a `unique` value, and such a copy misreads spans as another registry would. A `cleanup` on `Registry` would refuse it, but then no program could share a registry in a `Frozen`. So it has none.

## Rules that must always hold
1. A span that I was given belongs to exactly one text, and reads back the characters that it was made from, even if it's empty and at the text's end.
2. Adding more texts never changes any answer about a span that I already have.
3. Joining two spans of one text gives the smallest span that covers both, in either order. Joining across texts is refused.
4. Following a span's origins passes through just the spans that I gave as origins, and always ends.
5. A span's line and column are what I'd get by counting from the top of its text.
6. Finding a span's text and line takes logarithmic time.
7. In a program that makes only one registry, every span reads back the characters and label that it was made from.
8. A registry can't be copied, by accident or on purpose, and nor can a value that holds one. It can still be moved, returned, stored in a record or a list, and lent for reading or for adding.

## Other rules
- Whoever makes a registry chooses how its columns are counted and which line endings it recognises. README.md has the defaults.
- A span is just two integers, so another registry's span is refused only if it isn't a stretch of whole characters in one of this registry's texts. One that is, as most are, is read as this registry's own.
- A text is kept exactly as it was given. A byte order mark stays, and takes a column like any other character. So does each combining mark.
- A line's ending belongs to the line that it ends. The place between a CR and its LF is one column past the CR.
- A text has one more line than it has endings. So an empty text has one line, and the end of a text that finishes with an ending is at column 1 of an empty last line.
- Form feed, vertical tab, U+0085, U+2028 and U+2029 never end a line.
- Each `add` makes a new text, even if its characters and label equal an earlier one's. Texts can't be changed or removed.
- An empty span counts in a join, so the result reaches as far as its position.
- A call that's wrong in several ways gets the first error that applies: an unknown span (in a join, the first of the two), a range that's backward or outside the span, a start inside a character, and then an end inside one.
- Spans sort by the order in which their texts were added, then by start, and then by end.
