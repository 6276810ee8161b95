# Notes

## Open questions about the spec
- "The builder decides how columns are counted and which line endings are recognised" may mean whoever writes this package, or whoever makes a registry. Both are served: the package has defaults, and `Registry.new` can choose others.
- The spec doesn't say what a registry does with another registry's span, and two integers can't say who issued them. One that isn't a stretch of whole characters in one of this registry's texts is refused. One that happens to be is read as this registry's own.

## Rules that must always hold
1. A span that I was given belongs to exactly one text, and reads back the characters that it was made from, even if it's empty and at the text's end.
2. Adding more texts never changes any answer about a span that I already have.
3. Joining two spans of one text gives the smallest span that covers both, in either order. Joining across texts is refused.
4. Following a span's origins passes through just the spans that I gave as origins, and always ends.
5. A span's line and column are what I'd get by counting from the top of its text.
6. Finding a span's text and line takes logarithmic time.
