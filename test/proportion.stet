// Checks that `add` takes time in proportion to its text, `origins` to its chain, and `report` to
// its notes. Each is timed on one large input, and on enough small ones to make the same total.
// Both then use as much memory, so they take about as long, whatever the machine's speed.
import spans { Note, Registry, Span }
import tasks

const small_size = 1000
const large_size = 200_000

// Quadratic growth would make the large input up to 200 times as slow. The real calls measure
// about 1, or up to 4 on a busy machine.
const max_slowdown = 12

const rounds = 9

// This is CPU time, and is only reached if a call is far too slow.
const time_limit = 40s

// A text is made by repeating `piece`. They differ in the work that `add` has to do.
table Shape  | piece: Str {
  lf_lines   | "x = 1\n"
  crlf_lines | "é = 1\r\n"
  cr_lines   | "x = 1\r"
  ascii_line | "x + y;"
  mixed_line | "aé€😀"
}

type Job = add_text(Shape) | add_chain | trace_chain | report_chain | report_texts

// Each text was expanded from the one before it, and `last` is the last one's span.
type Chain { registry: Registry<Int>, last: Span }

data WrongAnswer { job: Job, size: Int }
data GrowsTooFast { job: Job, slowdown: F64 }

fn Chain.new(links: Size) -> Chain {
  var registry = Registry<Int>.new()
  var last = registry.add("", 0)
  for link in 1..=links { last = registry.add("x + y", link, last) }
  Chain { registry, last }
}

// Does the job `count` times at one size. Checking the answers stops the compiler from leaving the
// calls out.
fn time_round(job: Job, size: Size, count: Size) -> Duration {
  match job {
    :add_text(shape) => {
      // The texts are moved in, since the time to copy one depends on where its memory comes from.
      var texts = List.filled_by(count, _ => shape.piece.repeat(size))
      var registry = Registry<Int>.new()
      timed(() => {
        while texts.pop() is some(text) {
          end = registry.locate(registry.add(text, 0)).end
          if end.line <= size and end.column <= size { fail WrongAnswer { job, size } }
        }
      })
    }
    :add_chain => {
      var chains = List<Chain>()
      time = timed(() => {
        for _ in 0..count { chains.push(Chain.new(size)) }
      })

      if chains.any(chain => chain.registry.size() != size + 1) { fail WrongAnswer { job, size } }
      time
    }
    :trace_chain => {
      chains = List.filled_by(count, _ => Chain.new(size))
      var traces = List<List<Span>>()
      time = timed(() => {
        for chain in chains { traces.push(chain.registry.origins(chain.last)) }
      })

      if traces.any(links => links.size != size) { fail WrongAnswer { job, size } }
      time
    }
    :report_chain => {
      // The notes are all in one text, so its chain should be shown just once.
      chains = List.filled_by(count, _ => Chain.new(size))
      timed(() => {
        for chain in chains {
          notes = List.filled(size / 10, Note { span: chain.last, message: "wrong" })
          if not report_of(chain.registry, notes).contains("... {size - 8} more") {
            fail WrongAnswer { job, size }
          }
        }
      })
    }
    :report_texts => {
      // Each note is in a text of its own.
      var registry = Registry<Int>.new()
      lists = List.filled_by(count, _ => {
        List.filled_by(size / 2, n => Note { span: registry.add("x", n), message: "wrong" })
      })

      timed(() => {
        for notes in lists {
          if report_of(registry, notes).count("^") != notes.size { fail WrongAnswer { job, size } }
        }
      })
    }
  }
}

fn report_of(registry: Registry<Int>, notes: [Note]) -> Text {
  registry.report(notes, label => "{label}", _ => "expanded here")
}

fn timed<E>(work: fn() fails E) -> Duration fails E {
  start = Clock.monotonic()
  work()
  Clock.monotonic() - start
}

// The two take turns, and each one's best round counts, so a busy moment changes nothing.
fn check_proportion(job: Job) {
  var small_time: Duration = forever, large_time: Duration = forever
  for _ in 0..rounds {
    small_time = min(small_time, time_round(job, small_size, large_size / small_size))
    large_time = min(large_time, time_round(job, large_size, 1))
  }

  slowdown = large_time.float_seconds() / small_time.float_seconds()
  Console.print("{job}: {slowdown.to_fixed(1)} times as long")
  if slowdown > F64(max_slowdown) { fail GrowsTooFast { job, slowdown } }
}

fn main() {
  tasks.isolated(limits: tasks.Limits { cpu: :total(time_limit) }, () => {
    for shape in Shape.all { check_proportion(:add_text(shape)) }
    check_proportion(:add_chain)
    check_proportion(:trace_chain)
    check_proportion(:report_chain)
    check_proportion(:report_texts)
  })
}
