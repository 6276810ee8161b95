# spans
This is a Stet package for programs that read many texts and need a cheap way to remember where something came from. A compiler can use it to explain an error in expanded code, and a configuration loader to show which included file set a value.

You add each text to a `Registry`, which gives it its own range of offsets, so a `Span` is just two integers. The registry turns a span back into its characters, its line and column, and its *origins*, which are the inclusions or expansions behind it. It can also write a report that quotes and marks them.

## Getting started
Run `stet add PATH_TO_THIS_FOLDER local/spans` in your project. Save this program as src/main.stet, and run it with `stet run src/main.stet`.

```stet
import local/spans { Note, Registry }

fn main() {
  var sources = Registry<Text>.new()  // Labels are Texts here, but can be of any type.
  file = sources.add("let a = 1\nlet b = twice!(c)\n", "main.src")
  call = sources.slice(file, 18, 27)
  expansion = sources.add("c + c", "twice!", origin: call)
  plus = sources.slice(expansion, 2, 3)

  for span in [plus] + sources.origins(plus) {
    Console.print("{sources.text(span)} is at {sources.label(span)}:{sources.locate(span).start}")
  }

  notes = [Note { span: plus, message: "can't add these" }]
  report = sources.report(notes, name: label => label, phrase: label => "{label} is expanded here")
  Console.print(report.trim_suffix("\n"))  // Every row ends with an LF, and print adds its own.
}
```
```text
+ is at twice!:1:3
twice!(c) is at main.src:2:9
twice!:1:3: can't add these
1 | c + c
  |   ^
main.src:2:9: twice! is expanded here
2 | let b = twice!(c)
  |         ^^^^^^^^^
```
`report` takes a list of notes, each a span with a message, and two ways to put a label into words. `name` gives its text's name, and `phrase` says how that text came in.

demo/main.stet is a longer example, a configuration loader. Run it from this folder with `stet run demo/main.stet`.

## Calls
| Call | What it does |
|-|-|
| `add(text, label, origin)` | Keeps a text, and returns the span of all of it. `origin` is optional, and is the span that included or expanded it. |
| `slice(span, start, end)` | Returns a part of a span. The offsets are bytes from that span's start, and have to be between characters. |
| `join(a, b)` | Returns the smallest span that covers both. It fails if they're in different texts. |
| `text(span)`, `label(span)` | Return the span's characters and its text's label, without copying. |
| `whole(span)` | Returns the span of the whole text, which identifies that text. |
| `locate(span)` | Returns the `start` and `end`, each with a `line`, a `column` and a byte `offset` in the text. The end is just after the last character. |
| `between(span, start, end)` | Returns the span from one line and column of that text up to another. |
| `line(span, number)` | Returns the span of a line of that text, without its ending, or none if there's no such line. |
| `origin(span)`, `origins(span)` | Return the span that included or expanded its text, or the whole chain from there outward. |
| `report(notes, name, phrase)` | Returns a text that quotes and marks each note's span, and its origins. |
| `size()` | Returns the number of texts. |

A span has `size()` and `covers(other)`, and can be compared, sorted and used as a key. A call that's refused fails with a `spans.Error`, and changes nothing.

## Lines and columns
Both start at 1. To choose how they're counted, write for example `Registry<Text>.new(column_unit: :utf16, line_endings: :lf_crlf)`.

| Option | Default | Others |
|-|-|-|
| `column_unit` | `:characters`, which are Unicode code points. A tab is one. | `:utf16` as in language servers, or `:bytes` |
| `line_endings` | `:lf_crlf_cr`, where LF, CR LF and a lone CR each end a line | `:lf_crlf`, where a lone CR doesn't |

A column isn't a cell on the screen, where a tab or a wide character takes several. To underline a span, use `report`.

## Warnings
**Use a span only with the registry that issued it.** Another registry fails with `:unknown_span` only if the span isn't a stretch of whole characters in one of its own texts. Every registry starts at the same offset, so the span usually does fit, and you get the wrong text with no error.

**If you give `between` another tool's places, that tool must count as the registry does.** Otherwise you get the wrong characters with no error. Three kinds of tool fit none of the options:
- Some count columns in screen cells. Ask such a tool for columns in bytes, and use `column_unit: :bytes`.
- Some end a line at another character, such as U+2028. Their lines differ from there on, whatever the column unit.
- Some skip a byte order mark (U+FEFF), which shifts their places on line 1. The registry keeps the mark and gives it a column, or three if columns are bytes, so remove it before you add the text.

**A report's marks are exact only on a terminal that uses `unicode.display_width`'s widths.** An emoji of several code points, as with U+FE0F or a skin tone, counts as two cells, though some terminals draw it narrower or in pieces. Terminals also differ on a few signs such as U+06DD, and some reorder right-to-left text.

**A report doesn't show every invisible character.** It leaves alone those that aren't under "Escapes", so a mark for one may fall on a neighbor. They include U+200C, U+200D, variation selectors and tags, which words and emoji need.

**A registry can't be copied.** A web page can't keep one in a var, and a constant can't hold one. Test code may write `copy sources`, though Stet never makes a copy there unasked. Treat such a copy as another registry.

**`stet release` may refuse a program that uses this package,** though `stet run` and `stet build` accept it. Some of the package's guards are proved here, but a release doesn't yet prove them again in your project.

## Finer points
### From lines and columns to a span
`between` goes the other way from `locate`, as for an editor's selection or another tool's warning. Its first argument is any span of the text, and only says which text is meant. A column past the end of its line means that end, just before the line's ending. So in the first example, with `LineColumn` imported too, this gives the span of `twice!(c)`:

```stet
sources.between(file, LineColumn { line: 2, column: 9 }, LineColumn { line: 2, column: 99 })
```
If both places are the same, the span is empty. A call that's refused gets the first of these errors, which names the span or the places at fault:
1. It fails with `:unknown_span` if the registry doesn't know the span.
2. For the start and then the end, it fails with `:no_such_place` if the text has no such line or the column is below 1, or with `:splits_character` if a column in bytes or UTF-16 units is inside a code point.
3. It fails with `:end_before_start` by the numbers as given, even if both columns are past the line's end.

### What a report shows
- A text's origins are shown only after the first note that's in it.
- Each note and origin gets a block, which quotes at most six lines, and 120 code points of each. At most eight of a note's origins get blocks. `...` shows where something is left out.
- The marks go by terminal cells, whatever the column unit, and cover all of a letter with its accents or a joined emoji.
- An empty list gives an empty text. A list with an unknown span fails with `:unknown_span`, and names the first.

NOTES.md has the rest of the rules.

### Escapes
A report shows a tab as four spaces. It escapes just these characters, like `<U+001B>`, in names, messages and phrases too:
- The other control characters are U+0000 to U+001F, and U+007F to U+009F.
- U+2028 to U+202E break or reorder a line.
- U+00AD, U+061C, U+180E, U+200B, U+200E, U+200F, U+2060 to U+206F and U+FEFF are invisible. U+FEFF is escaped even at a text's start.

### Sharing a registry
`Registry` is a `unique type`, so the compiler refuses to copy one, or any value that holds one. A copy would give the same offsets to other texts, and the two would misread each other's spans. You can still move a registry, return it, and store it in a record or a list. There are three ways to share one, and tests/sharing.tests shows each:
- **Lend it.** A lexer keeps only spans, and takes the registry as `edit sources` where it adds a text, or as plain `sources` where it only reads.
- **Move it.** `Lexer { sources }` gives it to the lexer, and the caller goes on through `lexer.sources`. The demo's loader owns its registry in that way.
- **Freeze it.** Once the last text is in, several readers can keep `Frozen.of(sources)`. Copying that only shares the one registry, and nothing can add to it.

### Speed
A span takes 16 bytes, and memory is the only limit on the texts. `add` takes time and memory in proportion to the text, however deep its chain of origins. The lookups are binary searches, and a column costs no more on a very long line. `origins` also takes a step for each link. `report` takes time for what it writes. A huge line, span or text costs it only lookups, and the origins that it leaves out cost it nothing. In test/scale.stet, a random lookup among a million texts or a million lines takes about half a microsecond, and `between` takes two or three on a line of 10 MB.

## What's proved
Spans and origins:
- Every span that a registry issues is in exactly one of its texts, even an empty span at a text's end. Any stretch of whole characters can be given a span, which reads back those characters and that text's label.
- Later additions never change a span's characters, label, whole text, location, lines or origins, or what slicing it, joining it or passing it to `between` gives. No method of a registry changes or removes a text.
- Two spans of one text can always be joined. The result is the smallest span that covers both, in either order. Spans of different texts are refused.
- `origins` follows exactly the origins that were given to `add`, and always ends.
- Spans sort by the order in which their texts were added, then by start, and then by end.

Lines and columns:
- `locate` gives the line and column that counting from the top of the text would. A column is one more than the number of code points, UTF-16 units or bytes before it on its line.
- `line` returns the line with that number, from its start up to its ending, and returns none only if the text has no such line.
- `line` and `locate` agree. If `locate` gives a line and a column, `line` returns that line, and the place is on it at that column, or else between the CR and LF that end it. Every part of a line is located on that line.
- `between` gives the places that counting from the top of the text would, or the line's end for a column past it. It never cuts a character or a CR LF. It's refused in just the cases under "From lines and columns to a span", in that order.
- Handing `between` the lines and columns that `locate` gave for a span gives that same span, unless it starts or ends between a CR and its LF.
- `between` gives the same span, or the same error, whichever of the text's spans names it.

Reports:
- A report is refused exactly when one of its spans is unknown, and is empty exactly when it has no notes. Later additions never change it.
- Whatever the texts, labels and messages hold, a report has no control character (U+0000 to U+001F, or U+007F to U+009F) but LF. Nor does it have any other character that's listed under "Escapes". That the right escape takes its place, and that nothing else is escaped, is only tested.
- Every row ends with an LF, and has no space just before it.
- The shortcut that a report takes along a chain finds the same origins, and the same number of them, as `origins` does. Which of them get blocks is only tested.
- A long line is cut to the right 120 code points, once the span's place on it has been found. Finding that place, and the rest of a report's layout, are only tested.

Errors and panics:
- A refused call gets the right error, naming the right spans, offsets or places. A refused `add` changes nothing.
- No registry call that takes a span can panic, whatever span or numbers it's given, apart from `add` and `report`. `add` would only if the texts, with one extra byte for each, totaled 2^56 bytes. `report`'s own indexes and sums are proved safe, but not the library code or your functions that it calls.
- No registry call that takes a span allocates memory, apart from `add`, `origins` and `report`. So a lookup never copies a text or builds an index. The compiler checks this one.

Where the proofs stop:
- They're checked for labels of Int. The package never looks inside a label.
- They assume std's own claims, and that memory doesn't run out. They say nothing about how long a call takes.
- They don't tell another registry's span from this one's if it fits one of this one's texts. That it fits is checked on every call.

## What's only tested
- Speed is only timed. test/growth.stet checks that lookups take logarithmic time, and that a huge line, span, text or chain doesn't slow a report. It catches a scan, or even a square root, but can't tell a logarithm from something close to it.
- test/proportion.stet checks that `add` takes time in proportion to its text at any depth, `origins` to its chain, and `report` to its notes. It catches quadratic growth, but may miss slower growth such as a square root for each step. That a deeper text takes no more memory is only measured by hand.
- A report's blocks, headings, quoted lines and marks are compared with a plain model in tests/report_model.tests, which has its own widths for a few kinds of character. tests/escapes.tests goes through all of Unicode to see which characters are escaped.
- The compiler keeps a program from copying a registry, and test/no_copies.sh tries 11 ways of doing so. No proof says it, since each follows one registry as it grows.
- The default options, the wording of each error, the way that a position prints as `line:column`, and the demo have plain tests. test/installs.sh runs this page's first example in a new project.

tests/model.tests also compares all the calls but `report` with a plain model, on generated texts.

To check all of this, run `stet prove --thorough` and then `stet test --thorough --scripts`. tests/ has the tests that use the package as a user would. test/ is where Stet looks for scripts, which can use a real clock or run the compiler, and which only run with `--scripts`.
