// The chain of inclusions or expansions behind each text.
//
// A text's depth is how many origins it has, so each step outward lowers it by one. A report shows
// only the two ends of a long chain, and mustn't spend time on its middle. So each text with an
// origin keeps its depth, and a shortcut to where the outer end begins.
part of spans

type Origin {
  span: Span,
  text_number: Size,  // The text that holds `span`, so that following a chain takes no searches.
  depth: Size,  // The depth of the text that this brought in.
  shortcut: Size,  // The first text, from that one outward, that's no deeper than shortcut_depth.
}

// The origins of a text this deep are just the last ones that a report shows.
const shortcut_depth = origins_at_each_end

// Checks the span that `add` was given as an origin, and returns what to store with the new text.
fn Registry.origin_for_new_text(self, span: Span) -> Origin fails Error {
  text_number = @find(span)
  shortcut = match @sources[text_number].origin {
    some(outer) if outer.depth >= shortcut_depth => outer.shortcut
    else => @size()  // The new text is shallow enough to be its own shortcut.
  }

  Origin { span, text_number, depth: @depth(text_number) + 1, shortcut }
}

// Returns the span that included or expanded a span's text, or none if it was added without one.
pub fn Registry.origin(self, span: Span) -> Span? fails Error {
  claim never panics
  claim never allocates
  claim if @knows(span) { succeeds } else { fails :unknown_span(span) }
  claim if succeeds { @has_origin(span, result) }
  claim if succeeds and result is some(origin) { @knows(origin) and origin.end < span.start }

  @sources[@find(span)].origin?.span
}

// Returns a span's origin, that one's origin and so on, ending in a text that has none. The span
// itself isn't in the list.
pub fn Registry.origins(self, span: Span) -> List<Span> fails Error {
  claim never panics
  claim terminates
  claim if @knows(span) { succeeds } else { fails :unknown_span(span) }
  claim if succeeds { @is_chain(span, result) and result.size < @size() }

  var chain = List<Span>(), i = @find(span)
  while @sources[i].origin is some(origin) {
    decreases i
    invariant 0 <= i and i + chain.size < @size() and @holds(i, chain.last() else span)
    invariant chain.is_empty() or @has_origin(span, chain[0])
    invariant every link in chain { @knows(link) }

    // Each link is the origin of the one before it.
    invariant every n in 1..chain.size { @has_origin(chain[n - 1], chain[n]) }

    chain.push(origin.span)
    i = origin.text_number
  }

  chain
}

// Returns how many origins text number i has.
fn Registry.depth(self, i: Size) -> Size {
  proved require i < @size()

  @sources[i].origin?.depth else 0
}

// Returns the number of the text that's `steps` origins outward from text number i. Near either end
// of the chain, that takes only a few steps, however long the chain is.
fn Registry.outward(self, i: Size, steps: Size) -> Size {
  proved require i < @size() and steps <= @depth(i)

  claim result == @walk_outward(i, steps)
  claim result < @size() and @depth(result) == @depth(i) - steps

  target_depth = @depth(i) - steps
  var reached = i

  // A walk to any text that's this shallow passes through the shortcut, so it can start from there.
  if target_depth <= shortcut_depth and @sources[i].origin is some(origin) {
    proof @shortcut_is_on_the_walk(i, target_depth)
    reached = origin.shortcut
  }

  while @sources[reached].origin is some(origin) and origin.depth > target_depth {
    decreases reached

    // The steps that are left lead where the whole walk does.
    invariant @walk_outward(reached, @depth(reached) - target_depth) == @walk_outward(i, steps)

    reached = origin.text_number
  }

  reached
}
