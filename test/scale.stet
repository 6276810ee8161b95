// Checks and times a million texts, a note on each text of a chain of 100,000, a million lines, and
// millions of characters on one line.
import spans { LineColumn, Note, Registry, Span }
import tasks
import ./timing { note_on, report_of, timed }

const count = 1_000_000

// All of this takes a few seconds. A call that scanned the texts, the lines or a whole line would
// take many minutes. It's CPU time, so a busy machine doesn't use it up.
const time_limit = 40s

data WrongAnswer { number: Int }

// Visits each number below count once, in an order that the processor's cache can't follow.
fn scattered(n: Int) -> Int { n * 618_031 % count }

fn many_texts() {
  var registry = Registry<Int>.new(), wholes = List<Span>()
  print_time("add a million texts, each expanded from the last", () => {
    for n in 0..count { wholes.push(registry.add("x + y", n, wholes.last())) }
  })

  print_time("find each one", () => {
    for n in 0..count {
      number = scattered(n)
      if registry.label(wholes[number]) != number { fail WrongAnswer { number } }
    }
  })

  print_time("trace the last one's origins", () => {
    chain = registry.origins(wholes[count - 1])
    if chain.reversed() != wholes[..count - 1] { fail WrongAnswer { number: chain.size } }
  })

  print_time("report the last one", () => {
    report = report_of(registry, [note_on(wholes[count - 1])])
    if not report.contains("\n... {count - 9} more\n") { fail WrongAnswer { number: report.size } }
  })
}

fn many_notes_on_a_deep_chain() {
  var registry = Registry<Text>.new(), notes = List<Note>()
  for n in 0..100_000 {
    notes.push(Note { span: registry.add("x", "t{n}", notes.last()?.span), message: "deep" })
  }

  report = tasks.isolated(limits: tasks.Limits { cpu: :total(10s) }, () => {
    registry.report(notes, label => label, label => "{label} comes in here")
  })

  last_note = "t99999:1:1: deep\n1 | x\n  | ^\n"
    + origin_blocks([99_998, 99_997, 99_996, 99_995])
    + "... 99991 more\n"
    + origin_blocks([3, 2, 1, 0])
  if not report.ends_with(last_note) { fail WrongAnswer { number: report.size } }
}

fn origin_blocks(numbers: [Int]) -> Text {
  numbers.map(n => "t{n}:1:1: t{n + 1} comes in here\n1 | x\n  | ^\n").join("")
}

// Locates the start of each copy of `piece` in a text that repeats it, and goes back again.
fn one_text(name: Str, piece: Str, expected: fn(Int) -> (Int, Int)) {
  var registry = Registry<Int>.new(), wholes = List<Span>()
  text = piece.repeat(count)
  print_time("add {name} ({text.size / count} MB)", () => wholes.push(registry.add(text, 0)))
  print_time("slice and locate a million spans in it", () => {
    for n in 0..count {
      number = scattered(n)
      at = number * piece.size
      start = registry.locate(registry.slice(wholes[0], at, at + piece.size)).start
      if (start.line, start.column) != expected(number) { fail WrongAnswer { number } }
    }
  })

  print_time("go from lines and columns to a million spans in it", () => {
    for n in 0..count {
      number = scattered(n)
      (line, column) = expected(number)
      (end_line, end_column) = expected(number + 1)
      end = LineColumn { line: end_line, column: end_column }
      span = registry.between(wholes[0], LineColumn { line, column }, end)
      at = number * piece.size
      if span != registry.slice(wholes[0], at, at + piece.size) { fail WrongAnswer { number } }
    }
  })

  print_time("report all of it a thousand times", () => {
    for _ in 0..1000 {
      report = report_of(registry, [note_on(wholes[0])])
      if report.size > 1000 { fail WrongAnswer { number: report.size } }
    }
  })
}

fn print_time<E>(name: Str, work: fn() fails E) fails E {
  Console.print("{name}: {timed(work).ms()} ms")
}

fn main() {
  tasks.isolated(limits: tasks.Limits { cpu: :total(time_limit) }, () => {
    many_texts()
    print_time("add a chain of 100,000 texts, and report each", () => many_notes_on_a_deep_chain())
    one_text("a million lines", "total = total + price * quantity // tax\n", n => (n + 1, 1))
    one_text("one long line", "aé€😀", n => (1, 4 * n + 1))
  })
}
