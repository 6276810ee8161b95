// The chain of inclusions or expansions behind each text.
part of spans

// A text's origin, and what a report needs to know about the rest of its chain.
type Origin {
  span: Span,
  source: Size,    // The number of the span's text, so that following a chain takes no searches.
  depth: Size,     // How many origins the text has, including this one.
  shortcut: Size,  // The first text, from this one outward, that's no deeper than shortcut_depth.
}

// A report needs the origin before the last ones that it shows, for the first of their phrases.
const shortcut_depth = origins_at_each_end + 1

// Returns the span that included or expanded a span's text, or none if it was added without one.
pub fn Registry.origin(self, span: Span) -> Span? fails Error {
  claim never panics
  claim never allocates
  claim if @knows(span) { succeeds } else { fails :unknown_span(span) }
  claim if succeeds { @has_origin(span, result) }
  claim if succeeds and result is some(origin) { @knows(origin) and origin.end < span.start }

  @sources[@find(span)].origin?.span
}

// Returns a span's origin, that one's origin and so on, ending in a text that has none. The span
// itself isn't in the list.
pub fn Registry.origins(self, span: Span) -> List<Span> fails Error {
  claim never panics
  claim terminates
  claim if @knows(span) { succeeds } else { fails :unknown_span(span) }
  claim if succeeds { @is_chain(span, result) and result.size < @size() }

  var chain = List<Span>(), i = @find(span)
  while @sources[i].origin is some(origin) {
    decreases i
    invariant 0 <= i and i + chain.size < @size() and @holds(i, chain.last() else span)
    invariant chain.is_empty() or @has_origin(span, chain[0])
    invariant every link in chain { @knows(link) }

    // Each link is the origin of the one before it.
    invariant every n in 1..chain.size { @has_origin(chain[n - 1], chain[n]) }

    chain.push(origin.span)
    i = origin.source
  }

  chain
}

// Returns the origin for the text that's about to be added.
fn Registry.next_origin(self, span: Span) -> Origin fails Error {
  source = @find(span)
  shortcut = match @sources[source].origin {
    some(outer) if outer.depth >= shortcut_depth => outer.shortcut
    else => @size()
  }

  Origin { span, source, depth: @depth(source) + 1, shortcut }
}

// Returns how many origins text number i has.
fn Registry.depth(self, i: Size) -> Size {
  proved require i < @size()

  @sources[i].origin?.depth else 0
}

fn Registry.origin_count(self, span: Span) -> Size fails Error {
  claim succeeds == @knows(span)
  claim if succeeds { result == @origins(span).size }

  i = @find(span)
  proof @depth_and_shortcut_agree(span, @origins(span), 0, i)
  @depth(i)
}

// Returns the span that's `steps` origins outward from this one. Near either end of the chain, that
// takes only a few steps, however long the chain is.
fn Registry.outward(self, span: Span, steps: Size) -> Span fails Error {
  proved require @knows(span) and steps <= @origins(span).size

  spec chain = @origins(span)
  spec path = [span] + chain

  claim succeeds and result == path[steps]

  var reached = span, i = @find(span)
  proof @depth_and_shortcut_agree(span, chain, 0, i)
  depth = @depth(i) - steps
  if depth < shortcut_depth and @sources[i].origin is some(origin) { i = origin.shortcut }
  while @sources[i].origin is some(origin) and origin.depth > depth {
    decreases i
    invariant 0 <= i < @size() and depth <= @depth(i) <= chain.size
    invariant @holds(i, path[chain.size - @depth(i)])
    invariant @depth(i) > depth or reached == path[steps]

    reached = origin.span
    i = origin.source
  }

  reached
}
