# Reviews
The owner has since settled questions 1 to 6 below. README.md and NOTES.md have the rules.

## 2027-01-06, at e7e1586
No bug found.

### What I tried
All of it ran from a separate project that added this package as a user would.
- About 270,000 random calls of `add`, `slice`, `join`, `locate`, `line`, `between`, `origins` and `report`, against a model of my own, with every column unit and line ending. The texts had lone CRs, controls, accents, flags, joined emoji, things that look like a report's rows, and lines of around 120 code points. Lines and columns went to both ends of Int. All agreed, apart from made-up emoji of five or more joined people, which get more than two cells.
- The marks after words in several scripts and after each character of Unicode 14, against glibc's widths, and a few in tmux. See question 2.
- Texts of 20 million repeats, of nine kinds. Going from a span to its lines and columns and back, and reporting it, took at most about four times as long as with a thousand.
- Labels that are borrowed, unique, optional, NaN, functions or registries. Only a `must finish` type is refused, by the compiler.
- Twelve more ways to copy a registry, and one to forge a span. None compiles.
- The README's examples and the demo, which print what they should.

### For the owner to decide
README.md or NOTES.md already names each of these gaps, but they could hurt a user.
1. **Should a span from another registry be refused?** Add "port = 80" as old.conf, and keep its span. Then reload: make a new registry, and add "password = hunter2" as new.conf. The old span now has the label new.conf and reads "password ", with no error. Refusing it would take more than two integers in a span, or offsets that registries don't share.
2. **Is it enough that the marks follow `unicode.display_width`?** Rule 9 says that they're exact on a terminal, but terminals differ. In tmux 3.3a, the mark for `X` in `warn("⚠️") + X` is one cell too far right, and likewise after "❤️". It's two cells too far left after "👍🏽", and one after the Arabic sign U+06DD. The README warns only of joined emoji and reordered text.
3. **Should a report walk origins that it doesn't show?** Add 40,000 texts, each with the one before as its origin, and give each a note. The report takes 10 s, and doubling the count makes that four times as long, though no note shows more than eight origins. Rule 12 allows this, and it takes both a very deep chain and many notes.

## 2027-01-06, second review, at 96d231f
No bug found.

### What I tried
I looked where the first review didn't, again from a separate project.
- Real files and other programs' positions. For 1,779 files of Python's standard library, `between` gave the right characters for 4.4 million tokens (in code points) and 1.2 million syntax nodes (in bytes). I also gave it the places of errors from rustc, gcc and node. See questions 4 and 5.
- One line of 4.6 GB, with another line and another text after it. Offsets and columns past 2^32 were right in `slice`, `line`, `locate`, `between` and `report`. Adding it took 5 s.
- Several callers at once: a million round trips on all cores through one `Frozen` registry, and eight jobs adding to one behind a locked port. Every span read back rightly.
- Builds for JavaScript and Wasm. Each gave the native answers to 37,200 sets of lookups and reports on real files, and neither was three times as slow with 3 million repeats as with a thousand.
- Feeding a registry its own text, label and span, 100,000 times over, which works.
- Adding while a text is borrowed or a report is being written, keeping a label that borrows from the registry or dies before it, and putting a registry or a span into JSON. None compiles.
- A user's `stet release` with a record for a label, and `stet prove deps`. Both pass.
- Reports on characters that take no cell. See question 6.

### For the owner to decide
Each follows a rule in README.md or NOTES.md, but could hurt a user.

4. **Should a leading byte order mark take a column?** Add U+FEFF and then `fn main() { oops; }`. rustc puts its error from 1:13 to 1:17, and `between` reads that as " oop", with no error. gcc and Python skip the mark too, so with columns in bytes their places on line 1 come out three bytes early. node counts it. A caller can remove the mark before `add`, but only NOTES.md says that it counts, and README.md doesn't.
5. **Should README.md warn that some tools' columns fit no option?** It offers `between` for "another tool's warning". By default gcc 12 counts screen cells, with a tab stop every eight. For `int main() { `, a tab and `oops; }`, it says 1:17, and four columns from there read "ps; ", with no error. Wide characters shift it too. With `-fdiagnostics-column-unit=byte` and `:bytes`, it reads "oops". node ends a line at U+2028, which neither choice of endings does.
6. **Should a report show a character that takes no cell?** Add `let a`, U+200B and `b = 1`, and report the U+200B, as a lexer would for a stray character in pasted code. The row looks like `let ab = 1`, and the one mark is under the `b`, so the reader sees nothing wrong and blames that letter. It's the same for U+FEFF and U+200F. Rule 9 allows that single mark, and the ticket's list of escapes left these out.
