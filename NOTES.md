# Notes

## Open questions about the spec
- "The builder decides how columns are counted and which line endings are recognised" may mean whoever writes this package, or whoever makes a registry. Both are served: the package has defaults, and `Registry.new` can choose others.
- The spec doesn't say what a registry does with another registry's span, and two integers can't say who issued them. One that isn't a stretch of whole characters in one of this registry's texts is refused. One that is, as most are, is read as this registry's own, and gives the wrong text with no error. Should it be refused? That takes a third number in each span, or a separate range of offsets that the caller gives each registry.
- The spec doesn't say whether a registry can be copied. It can, and Stet copies one unasked when a caller stores it and goes on using it. So a program with a single `Registry.new` can meet the wrong answer above. Should that be a compile error? Declaring `Registry` as a `unique type` does it, and the proofs still pass. But then no caller could copy a registry, or a record that holds one, and a web page couldn't keep one in a var.

## Rules that must always hold
1. A span that I was given belongs to exactly one text, and reads back the characters that it was made from, even if it's empty and at the text's end.
2. Adding more texts never changes any answer about a span that I already have.
3. Joining two spans of one text gives the smallest span that covers both, in either order. Joining across texts is refused.
4. Following a span's origins passes through just the spans that I gave as origins, and always ends.
5. A span's line and column are what I'd get by counting from the top of its text.
6. Finding a span's text and line takes logarithmic time.

## Other rules
- A text is kept exactly as it was given. A byte order mark stays, and takes a column like any other character. So does each combining mark.
- A line's ending belongs to the line that it ends. The place between a CR and its LF is one column past the CR.
- A text has one more line than it has endings. So an empty text has one line, and the end of a text that finishes with an ending is at column 1 of an empty last line.
- Form feed, vertical tab, U+0085, U+2028 and U+2029 never end a line.
- Each `add` makes a new text, even if its characters and label equal an earlier one's. Texts can't be changed or removed.
- An empty span counts in a join, so the result reaches as far as its position.
- A call that's wrong in several ways gets the first error that applies: an unknown span (in a join, the first of the two), a range that's backward or outside the span, a start inside a character, and then an end inside one.
- Spans sort by the order in which their texts were added, then by start, and then by end.
- A copy of a registry accepts every span that was issued before it was made. For later spans, the two are different registries.
