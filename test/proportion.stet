// Checks that `add` takes time in proportion to its text, `origins` to its chain, and `report` to
// its notes. Each is timed on one large input, and on enough small ones to make the same total.
// Both then use as much memory, so they take about as long, whatever the machine's speed.
import spans { Registry, Span }
import tasks
import ./timing { note_on, report_of, slowdown_of, timed }

const small_size = 1000
const large_size = 200_000

// Quadratic growth would make the large input up to 200 times as slow. The real calls measure
// about 1, or up to 4 on a busy machine.
const max_slowdown = 12

const rounds = 9

// This is CPU time, and is only reached if a call is far too slow.
const time_limit = 40s

// A text is made by repeating `piece`. They differ in the work that `add` has to do.
table Shape  | piece: Str {
  lf_lines   | "x = 1\n"
  crlf_lines | "é = 1\r\n"
  cr_lines   | "x = 1\r"
  ascii_line | "x + y;"
  mixed_line | "aé€😀"
}

type Job = add_text(Shape) | add_chain | trace_chain | report_chain | report_texts

// Each text was expanded from the one before it, and `last` is the last one's span.
type Chain { registry: Registry<Int>, last: Span }

data WrongAnswer { job: Job, size: Int }
data GrowsTooFast { job: Job, slowdown: F64 }

fn Chain.new(links: Size) -> Chain {
  var registry = Registry<Int>.new()
  var last = registry.add("", 0)
  for link in 1..=links { last = registry.add("x + y", link, last) }
  Chain { registry, last }
}

// Does the job `count` times at one size. Each job checks its answers, which also stops the
// compiler from leaving the calls out.
fn time_round(job: Job, size: Size, count: Size) -> Duration {
  match job {
    :add_text(shape) => time_add_text(shape, size, count)
    :add_chain => time_add_chain(size, count)
    :trace_chain => time_trace_chain(size, count)
    :report_chain => time_report_chain(size, count)
    :report_texts => time_report_texts(size, count)
  }
}

fn time_add_text(shape: Shape, size: Size, count: Size) -> Duration {
  // The texts are moved in, since the time to copy one depends on where its memory comes from.
  var texts = List.filled_by(count, _ => shape.piece.repeat(size))
  var registry = Registry<Int>.new()
  timed(() => {
    while texts.pop() is some(text) {
      end = registry.locate(registry.add(text, 0)).end
      if end.line <= size and end.column <= size {
        fail WrongAnswer { job: :add_text(shape), size }
      }
    }
  })
}

fn time_add_chain(size: Size, count: Size) -> Duration {
  var chains = List<Chain>()
  time = timed(() => {
    for _ in 0..count { chains.push(Chain.new(size)) }
  })

  if chains.any(chain => chain.registry.size() != size + 1) {
    fail WrongAnswer { job: :add_chain, size }
  }

  time
}

fn time_trace_chain(size: Size, count: Size) -> Duration {
  chains = List.filled_by(count, _ => Chain.new(size))
  var traces = List<List<Span>>()
  time = timed(() => {
    for chain in chains { traces.push(chain.registry.origins(chain.last)) }
  })

  if traces.any(links => links.size != size) { fail WrongAnswer { job: :trace_chain, size } }
  time
}

// The notes are all in one text, so its chain should be shown just once.
fn time_report_chain(size: Size, count: Size) -> Duration {
  chains = List.filled_by(count, _ => Chain.new(size))
  timed(() => {
    for chain in chains {
      notes = List.filled(size / 10, note_on(chain.last))
      if not report_of(chain.registry, notes).contains("... {size - 8} more") {
        fail WrongAnswer { job: :report_chain, size }
      }
    }
  })
}

// Each note is in a text of its own.
fn time_report_texts(size: Size, count: Size) -> Duration {
  var registry = Registry<Int>.new()
  lists = List.filled_by(count, _ => List.filled_by(size / 2, n => note_on(registry.add("x", n))))
  timed(() => {
    for notes in lists {
      if report_of(registry, notes).count("^") != notes.size {
        fail WrongAnswer { job: :report_texts, size }
      }
    }
  })
}

fn check_proportion(job: Job) {
  slowdown = slowdown_of(
    rounds,
    () => time_round(job, small_size, large_size / small_size),
    () => time_round(job, large_size, 1),
  )

  Console.print("{job}: {slowdown.to_fixed(1)} times as long")
  if slowdown > F64(max_slowdown) { fail GrowsTooFast { job, slowdown } }
}

fn main() {
  tasks.isolated(limits: tasks.Limits { cpu: :total(time_limit) }, () => {
    for shape in Shape.all { check_proportion(:add_text(shape)) }
    check_proportion(:add_chain)
    check_proportion(:trace_chain)
    check_proportion(:report_chain)
    check_proportion(:report_texts)
  })
}
