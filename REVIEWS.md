# Reviews

## 2027-01-06, at e7e1586
No bug found.

### What I tried
All of it ran from a separate project that added this package as a user would.
- About 270,000 random calls of `add`, `slice`, `join`, `locate`, `line`, `between`, `origins` and `report`, against a model of my own, with every column unit and line ending. The texts had lone CRs, controls, accents, flags, joined emoji, things that look like a report's rows, and lines of around 120 code points. Lines and columns went to both ends of Int. All agreed, apart from made-up emoji of five or more joined people, which get more than two cells.
- The marks after words in several scripts and after each character of Unicode 14, against glibc's widths, and a few in tmux. See question 2.
- Texts of 20 million repeats, of nine kinds. Going from a span to its lines and columns and back, and reporting it, took at most about four times as long as with a thousand.
- Labels that are borrowed, unique, optional, NaN, functions or registries. Only a `must finish` type is refused, by the compiler.
- Twelve more ways to copy a registry, and one to forge a span. None compiles.
- The README's examples and the demo, which print what they should.

### For the owner to decide
README.md or NOTES.md already names each of these gaps, but they could hurt a user.
1. **Should a span from another registry be refused?** Add "port = 80" as old.conf, and keep its span. Then reload: make a new registry, and add "password = hunter2" as new.conf. The old span now has the label new.conf and reads "password ", with no error. Refusing it would take more than two integers in a span, or offsets that registries don't share.
2. **Is it enough that the marks follow `unicode.display_width`?** Rule 9 says that they're exact on a terminal, but terminals differ. In tmux 3.3a, the mark for `X` in `warn("⚠️") + X` is one cell too far right, and likewise after "❤️". It's two cells too far left after "👍🏽", and one after the Arabic sign U+06DD. The README warns only of joined emoji and reordered text.
3. **Should a report walk origins that it doesn't show?** Add 40,000 texts, each with the one before as its origin, and give each a note. The report takes 10 s, and doubling the count makes that four times as long, though no note shows more than eight origins. Rule 12 allows this, and it takes both a very deep chain and many notes.
