// What the timing scripts share. This has no main, so it isn't a script itself.
import spans { Note, Registry, Span }

pub fn timed<E>(work: fn() fails E) -> Duration fails E {
  start = Clock.monotonic()
  work()
  Clock.monotonic() - start
}

// Returns how many times as long a large round takes as a small one. The two take turns, and each
// one's best round counts, so a busy moment changes nothing.
pub fn slowdown_of<E>(
  rounds: Size,
  time_small: fn() -> Duration fails E,
  time_large: fn() -> Duration fails E,
) -> F64 fails E {
  var small_time: Duration = forever, large_time: Duration = forever
  for _ in 0..rounds {
    small_time = min(small_time, time_small())
    large_time = min(large_time, time_large())
  }

  large_time.float_seconds() / small_time.float_seconds()
}

pub fn note_on(span: Span) -> Note { Note { span, message: "wrong" } }

pub fn report_of(registry: Registry<Int>, notes: [Note]) -> Text {
  registry.report(notes, label => "{label}", _ => "expanded here")
}
