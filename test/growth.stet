// Checks that every lookup takes logarithmic time, by timing it on a small registry and on large
// ones. Only the ratio is judged, so the machine's speed doesn't matter.
import spans { ColumnUnit, LineColumn, Registry, Span }
import tasks
import ./timing { note_on, report_of, slowdown_of, timed }

const small_size = 1000

// A scan fails quickly at the first of these, and the second shows slower growth.
const large_sizes = [30_000, 1_000_000]

// From a thousand to a million, a logarithm grows 2 times, a square root 32, and a scan 1000. A
// real binary search measures 2 to 4, since the processor handles a short one better.
const max_slowdown = 12

// A sample has few enough places to stay in the processor's cache. Otherwise a large registry would
// be several times slower for that reason alone.
const place_count = 32
const calls_per_round = 200 * place_count
const rounds = 15

// A report takes hundreds of times as long as another lookup, so it's made once for each place.
const reports_per_round = place_count

// This is CPU time, and is only reached if a lookup or `add` is far too slow.
const time_limit = 40s

// What a registry has many of. The texts are made by repeating `piece`.
table Shape     | piece: Str  | unit: ColumnUnit {
  texts         | "x + y"     | :characters
  chain         | "x + y"     | :characters  // Each text's origin is the one before it.
  branches      | "x + y"     | :characters  // A chain with another text off each link.
  lines         | "é = 1\r\n" | :characters
  columns       | "aé€😀"     | :characters
  columns_utf16 | "aé€😀"     | :utf16
  columns_bytes | "aé€😀"     | :bytes
  columns_ascii | "x + y;"    | :characters
  accents       | "\u{301}"   | :characters  // A reader sees the whole line as one character.
  flags         | "🇫🇷"        | :characters  // Which two make a flag depends on all that come before.
}

type Lookup =
  | slice
  | join
  | refused_join
  | text
  | label
  | whole
  | locate
  | locate_whole
  | between
  | past_line_end
  | line
  | missing_line
  | origin
  | origins
  | unknown_span
  | report
  | report_whole

// One copy of the piece, and what the registry should say about it.
data Place {
  span: Span,
  whole: Span,
  label: Int,
  offset: Int,
  line: Int,
  column: Int,
  origin: Span,
}

// Every origin leads to `root`, which is a text of its own. `foreign` is beyond the last text.
type Sample { registry: Registry<Int>, places: List<Place>, root: Span, foreign: Span }

data WrongAnswer { lookup: Lookup, label: Int, offset: Int }
data GrowsTooFast { lookup: Lookup, shape: Shape, size: Int, slowdown: F64 }

fn Sample.new(shape: Shape, size: Size) -> Sample {
  (text_count, copies) = if shape is :texts | :chain | :branches { (size, 1) } else { (1, size) }
  var registry = Registry<Int>.new(shape.unit), texts = List<(Span, Span)>()
  root = registry.add("", -1)
  var previous = root
  for label in 0..text_count {
    origin = match shape {
      :chain => previous
      :branches => if label % 2 == 0 { previous } else { texts[label - 1].1 }
      else => if label % 2 == 0 { root } else { previous }
    }

    previous = registry.add(shape.piece.repeat(copies), label, origin)
    texts.push((previous, origin))
  }

  // The places run from the first piece to the last, so a scan from either end is slow.
  places = List.filled_by(place_count, i => {
    piece = i * (size - 1) / (place_count - 1)
    label = piece / copies
    (whole, origin) = texts[label]
    offset = piece % copies * shape.piece.size
    span = registry.slice(whole, offset, offset + shape.piece.size)
    line = if shape == :lines { piece + 1 } else { 1 }
    Place { span, whole, label, offset, line, column: registry.locate(span).start.column, origin }
  })

  var other = Registry<Int>.new()
  end = previous.end + 1
  Sample { registry, places, root, foreign: other.slice(other.add("x".repeat(end), 0), end, end) }
}

// Makes one lookup. Checking its answer also stops the compiler from leaving the call out.
fn Sample.is_right(self, lookup: Lookup, place: Place) -> Bool {
  Place { span, whole, label, offset, line, column, origin } = place
  match lookup {
    :slice => @registry.slice(whole, offset, offset + span.size()) == span
    :join => @registry.join(span, whole) == whole
    :refused_join => is_refused(() => @registry.join(span, @root))
    :text => @registry.text(whole).size == whole.size()
    :label => @registry.label(span) == label
    :whole => @registry.whole(span) == whole
    :locate => @registry.locate(span).start.line == line
    :locate_whole => @registry.locate(whole).end.offset == whole.size()
    :between => @cursor(whole, LineColumn { line, column }).start == span.start
    :past_line_end => @cursor(whole, LineColumn { line, column: Int.max_value() }).end > span.start
    :line => @registry.line(span, line)?.start == if line == 1 { whole.start } else { span.start }
    :missing_line => @registry.line(span, whole.size() + 2) is none
    :origin => @registry.origin(span) == origin
    :origins => @registry.origins(span).last() == @root
    :unknown_span => is_refused(() => @registry.whole(@foreign))
    :report => report_of(@registry, [note_on(span)]).starts_with("{label}:{line}:")
    :report_whole => report_of(@registry, [note_on(whole)]).starts_with("{label}:1:1: wrong\n")
  }
}

fn Sample.cursor(self, span: Span, at: LineColumn) -> Span { @registry.between(span, at, at) }

fn is_refused(call: fn() -> Span fails spans.Error) -> Bool {
  _ = call() catch _ { return true }
  false
}

fn Sample.time_round(self, lookup: Lookup) -> Duration {
  calls = if lookup is :report | :report_whole { reports_per_round } else { calls_per_round }
  timed(() => {
    for n in 0..calls {
      place = @places[n % place_count]
      if not @is_right(lookup, place) {
        fail WrongAnswer { lookup, label: place.label, offset: place.offset }
      }
    }
  })
}

fn check_growth(shape: Shape, size: Size) {
  small = Sample.new(shape, small_size)
  large = Sample.new(shape, size)
  for lookup in Lookup.all {
    // Only `origins` may take a step for each link, since it returns them all.
    if lookup == :origins and shape is :chain | :branches { continue }
    slowdown = slowdown_of(rounds, () => small.time_round(lookup), () => large.time_round(lookup))
    Console.print("{lookup} among {size} {shape}: {slowdown.to_fixed(1)} times as long")
    if slowdown > F64(max_slowdown) { fail GrowsTooFast { lookup, shape, size, slowdown } }
  }
}

fn main() {
  tasks.isolated(limits: tasks.Limits { cpu: :total(time_limit) }, () => {
    for size in large_sizes {
      for shape in Shape.all { check_growth(shape, size) }
    }
  })
}
