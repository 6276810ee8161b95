# spans
A Stet package for programs that read many texts and need a cheap way to remember where something came from. A `Registry` gives each text its own range of offsets, so a `Span` is just two integers. The registry turns a span back into its characters, its line and column, and the chain of inclusions or expansions behind it. It can also explain an error with the lines that it points at.

Add it to your project with `stet add PATH_TO_THIS_FOLDER local/spans`, and then:

```stet
import local/spans { Registry }

fn main() {
  var sources = Registry<Text>.new()  // Labels are Texts here, but can be of any type.
  file = sources.add("let a = 1\nlet b = twice!(c)\n", "main.src")
  call = sources.slice(file, 18, 27)
  expansion = sources.add("c + c", "twice!", origin: call)
  sum = sources.join(sources.slice(expansion, 4, 5), sources.slice(expansion, 0, 1))

  for span in [sum] + sources.origins(sum) {
    Console.print("{sources.label(span)}:{sources.locate(span).start}: {sources.text(span)}")
  }
}
```
```text
twice!:1:1: c + c
main.src:2:9: twice!(c)
```
demo/main.stet is a longer example: a configuration loader that shows which included file set each value, and reports a bad line. Build it with `stet build demo/main.stet -o tmp/demo`, and run tmp/demo.

## Calls
| Call | What it does |
|-|-|
| `add(text, label, origin)` | Keeps a text, and returns the span of all of it. `origin` is optional, and is the span that included or expanded it. |
| `slice(span, start, end)` | Returns a part of a span. The offsets are bytes from that span's start, and have to be between characters. |
| `join(a, b)` | Returns the smallest span that covers both. It fails if they're in different texts. |
| `text(span)`, `label(span)` | Return the span's characters and its text's label, without copying. |
| `whole(span)` | Returns the span of the whole text, which identifies that text. |
| `locate(span)` | Returns the `start` and `end`, each with a `line`, a `column` and a byte `offset` in the text. The end is just after the last character. |
| `between(span, start, end)` | Returns the span from one line and column of that text up to another. |
| `line(span, number)` | Returns the span of a line of that text, without its ending, or none if there's no such line. |
| `origin(span)`, `origins(span)` | Return the span that included or expanded its text, or the whole chain from there outward. |
| `report(notes, name, phrase)` | Returns a text that quotes and marks each note's span, and its origins. |
| `size()` | Returns the number of texts. |

A span has `size()` and `covers(other)`, and can be compared, sorted and used as a key. A call that's refused fails with a `spans.Error`, and changes nothing.

Use a span only with the registry that issued it. Another registry fails with `:unknown_span` if the span doesn't fit any of its texts. But every registry starts at the same offset, so the span usually does fit, and you get the wrong text with no error.

## Reports
Give `report` a list of notes, each a span with a message, and two ways to put a label into words: its text's name, and a phrase for how that text came in.

```stet
import local/spans { Note, Registry }

fn main() {
  var sources = Registry<Text>.new()
  file = sources.add("let a = 1\nlet b = twice!(c)\n", "main.src")
  expansion = sources.add("c + c", "twice!", origin: sources.slice(file, 18, 27))
  notes = [Note { span: sources.slice(expansion, 2, 3), message: "can't add these" }]
  report = sources.report(notes, name: label => label, phrase: label => "{label} is expanded here")
  Console.print(report.trim_suffix("\n"))  // Every row ends with an LF, and print adds its own.
}
```
```text
twice!:1:3: can't add these
1 | c + c
  |   ^
main.src:2:9: twice! is expanded here
2 | let b = twice!(c)
  |         ^^^^^^^^^
```
- A text's origins are shown only after the first note that's in it.
- A block quotes at most six lines, and 120 code points of each. At most eight origins get blocks. `...` shows where something is left out.
- A tab is shown as four spaces. These characters are escaped like `<U+001B>`, in names, messages and phrases too:
  - The other control characters: U+0000 to U+001F, and U+007F to U+009F.
  - U+2028 to U+202E, which break or reorder a line.
  - These invisible ones: U+00AD, U+061C, U+180E, U+200B, U+200E, U+200F, U+2060 to U+206F, and U+FEFF, even at a text's start.
- Nothing else is escaped, so other invisible characters aren't shown, and a mark for one may fall on a neighbor. They include U+200C, U+200D, variation selectors and tags, which words and emoji need.
- The marks go by terminal cells, whatever the column unit, and cover all of a letter with its accents or a joined emoji.
- The marks are exact on a terminal that uses `unicode.display_width`'s widths, and may be off on another. An emoji of several code points, as with U+FE0F or a skin tone, counts as two cells, though some terminals draw it narrower or in pieces. Terminals also differ on a few signs such as U+06DD, and some reorder right-to-left text.
- An empty list gives an empty text. A list with an unknown span fails with `:unknown_span`, and names the first.

NOTES.md has the finer rules.

## Sharing a registry
`Registry` is a `unique type`, so the compiler refuses to copy one, or any value that holds one. A copy would give the same offsets to other texts, and the two would misread each other's spans. You can still move a registry, return it, store it in a record or a list, and lend it for reading or for adding.

So a lexer and its caller share one by lending it. The lexer keeps only spans, and takes the registry as `edit sources` where it adds a text, or as plain `sources` where it only reads:

```stet
import local/spans { Registry, Span }

type Lexer { call: Span }

fn Lexer.expand(self, edit sources: Registry<Text>) -> Span {
  sources.add("c + c", "twice!", origin: @call)
}

fn main() {
  var sources = Registry<Text>.new()
  lexer = Lexer { call: sources.add("twice!(c)", "main.src") }
  expansion = lexer.expand(edit sources)
  _ = sources.add("let b = 2", "other.src")
  Console.print("{sources.label(expansion)}: {sources.text(expansion)}")
}
```
```text
twice!: c + c
```
Or the lexer can own the registry, as the demo's loader does. `Lexer { sources }` then moves it, and the caller goes on through `lexer.sources`. Once the last text is in, several readers can also keep `Frozen.of(sources)`. Copying that only shares the one registry, and nothing can add to it.

Being unique has some limits:
- A web page can't keep a registry in a var, and a constant can't hold one.
- Test code may write `copy sources`, though Stet never makes a copy there unasked. Treat such a copy as another registry.

## Lines and columns
Both start at 1. To choose how they're counted, write for example `Registry<Text>.new(column_unit: :utf16, line_endings: :lf_crlf)`.

| Option | Default | Others |
|-|-|-|
| `column_unit` | `:characters`, which are Unicode code points. A tab is one. | `:utf16` as in language servers, or `:bytes` |
| `line_endings` | `:lf_crlf_cr`, where LF, CR LF and a lone CR each end a line | `:lf_crlf`, where a lone CR doesn't |

A byte order mark (U+FEFF) is kept, and takes a column like any other character, or three if columns are bytes. If another tool skips the mark, remove it before you add the text, or that tool's places on line 1 will be shifted.

A column isn't a cell on the screen, where a tab or a wide character takes several. To underline a span, use `report`.

`between` goes the other way from `locate`, as for an editor's selection or another tool's warning. Its first argument is any span of the text, and only says which text is meant.

**The other tool must count lines and columns as the registry does, or you get the wrong characters with no error.** Two kinds of tool fit none of the options:
- One that counts columns in screen cells, where a tab or a wide character takes several. Ask it for columns in bytes, and use `column_unit: :bytes`.
- One that ends a line at another character, such as U+2028. Its lines differ from there on, whatever the column unit.

```stet
import local/spans { LineColumn, Registry }

fn main() {
  var sources = Registry<Text>.new()
  file = sources.add("let a = 1\nlet b = twice!(c)\n", "main.src")
  start = LineColumn { line: 2, column: 9 }
  selection = sources.between(file, start, LineColumn { line: 2, column: 99 })
  Console.print(sources.text(selection))
}
```
```text
twice!(c)
```
A column past the end of its line means that end, just before the line's ending. If both places are the same, the span is empty. A call that's refused gets the first of these errors:
1. `:unknown_span`.
2. For the start and then the end, `:no_such_place` if the text has no such line or the column is below 1, or `:splits_character` if a column in bytes or UTF-16 units is inside a code point.
3. `:end_before_start`, which goes by the numbers as given, even if both columns are past the line's end.

## Speed
A span takes 16 bytes, and memory is the only limit on the texts. `add` takes time and memory in proportion to the text, however deep its chain of origins. The lookups are binary searches, and a column costs no more on a very long line. `origins` also takes a step for each link. `report` takes time for what it writes. A huge line, span or text costs it only lookups, and the origins that it leaves out cost it nothing. In test/scale.stet, a random lookup among a million texts or a million lines takes about half a microsecond, and `between` takes two or three on a line of 10 MB.

## What's proved
Spans and origins:
- Every span that a registry issues is in exactly one of its texts, even an empty span at a text's end. Any stretch of whole characters can be given a span, which reads back those characters and that text's label.
- Later additions never change a span's characters, label, whole text, location, lines or origins, or what slicing it, joining it or passing it to `between` gives. No method of a registry changes or removes a text.
- Two spans of one text can always be joined. The result is the smallest span that covers both, in either order. Spans of different texts are refused.
- `origins` follows exactly the origins that were given to `add`, and always ends.
- Spans sort by the order in which their texts were added, then by start, and then by end.

Lines and columns:
- `locate` gives the line and column that counting from the top of the text would. A column is one more than the number of code points, UTF-16 units or bytes before it on its line.
- `line` returns the line with that number, from its start up to its ending, and returns none only if the text has no such line.
- `line` and `locate` agree. If `locate` gives a line and a column, `line` returns that line, and the place is on it at that column, or else between the CR and LF that end it. Every part of a line is located on that line.
- `between` gives the places that counting from the top of the text would, or the line's end for a column past it. It never cuts a character or a CR LF. It's refused in just the cases under "Lines and columns" above, in that order.
- Handing `between` the lines and columns that `locate` gave for a span gives that same span, unless it starts or ends between a CR and its LF.
- `between` gives the same span, or the same error, whichever of the text's spans names it.

Reports:
- A report is refused exactly when one of its spans is unknown, and is empty exactly when it has no notes. Later additions never change it.
- Whatever the texts, labels and messages hold, a report has no control character (U+0000 to U+001F, or U+007F to U+009F) but LF. Nor does it have any other character on the list of escapes under "Reports" above. That the right escape takes its place, and that nothing else is escaped, is only tested.
- Every row ends with an LF, and has no space just before it.
- The shortcut that a report takes along a chain finds the same origins, and the same number of them, as `origins` does. Which of them get blocks is only tested.
- A long line is cut to the right 120 code points, once the span's place on it has been found. Finding that place, and the rest of a report's layout, are only tested.

Errors and panics:
- A refused call gets the right error, naming the right spans, offsets or places. A refused `add` changes nothing.
- No registry call that takes a span can panic, whatever span or numbers it's given, apart from `add` and `report`. `add` would only if the texts, with one extra byte for each, totaled 2^56 bytes. `report`'s own indexes and sums are proved safe, but not the library code or your functions that it calls.
- No registry call that takes a span allocates memory, apart from `add`, `origins` and `report`. So a lookup never copies a text or builds an index. The compiler checks this one.

Where the proofs stop:
- They're checked for labels of Int. The package never looks inside a label.
- They assume std's own claims, and that memory doesn't run out. They say nothing about how long a call takes.
- They don't tell another registry's span from this one's if it fits one of this one's texts. That it fits is checked on every call.

## What's only tested
- That lookups take logarithmic time. test/growth.stet times each one, and fails if it's over 12 times as slow among a million texts, lines or repeats on one line as among a thousand. That catches a scan, or even a square root, but can't tell a logarithm from something close to it.
- That a huge line, span, text or chain doesn't slow a report. test/growth.stet times it in the same way, also on a line that's all accents or all flags, and on a chain that branches. test/proportion.stet times it on many notes, and test/scale.stet on a note for each text of a chain of 100,000.
- What a report says: its blocks, headings, quoted lines and escapes, and that the marks are under the span. tests/report_model.tests compares it with a plain model, which has its own widths for a few kinds of character. tests/escapes.tests goes through all of Unicode to see which are escaped.
- That `add` takes time in proportion to its text, however deep its chain, and `origins` to its chain. test/proportion.stet fails if one large input takes over 12 times as long as small ones of the same total size, for each kind of line ending and for long lines. That catches quadratic growth, but may miss slower growth such as a square root for each step. test/scale.stet also runs both at a million. That a deeper text takes no more memory is only measured by hand.
- That a program can't copy a registry. The compiler enforces it, and test/no_copies.sh checks that it refuses 11 ways of copying, on a registry and on values that hold one. No proof says it, since each follows one registry as it grows.
- That the default options are the ones in the table above.
- The demo.
- The wording of each error's message, and that a position prints as `line:column`.

tests/model.tests also compares all the other calls with a plain model, on generated texts.
