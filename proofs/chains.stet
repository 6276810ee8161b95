// Shows that the depths and shortcuts agree with following every origin.
part of spans

// A report goes by `depth` and `outward`. They give the same count as `origins` does, and after n
// steps `outward` is in the text that origin number n brought in.
internal proof fn Registry.outward_agrees_with_origins(self, i: Size, span: Span, n: Size) {
  require @holds(i, span), n <= @depth(i)

  claim @depth(i) == @origins(span).size
  claim @holds(@outward(i, n), ([span] + @origins(span))[n])
  claim @origin_of(@outward(i, n)) == @origins(span).get(n)

  @walk_follows_chain(i, span, @origins(span), n)
}

proof fn Registry.walk_follows_chain(self, i: Size, span: Span, links: [Span], n: Int) {
  require @holds(i, span), @is_chain(span, links)
  decreases links.size

  claim @depth(i) == links.size
  claim if 0 <= n <= links.size { @holds(@walk_outward(i, n), ([span] + links)[n]) }

  if @sources[i].origin is some(origin) {
    @walk_follows_chain(origin.text_number, origin.span, links[1..], n - 1)
  }
}

// A walk from text number i to a shallow text ends in the same place if it starts at the shortcut.
proof fn Registry.shortcut_is_on_the_walk(self, i: Size, target_depth: Int) {
  require i < @size(), target_depth <= min(@depth(i), shortcut_depth)
  decreases i

  claim if @sources[i].origin is some(origin) {
    origin.shortcut <= i
      and @depth(origin.shortcut) == min(origin.depth, shortcut_depth)
      and @walk_outward(origin.shortcut, @depth(origin.shortcut) - target_depth)
        == @walk_outward(i, origin.depth - target_depth)
  }

  if @sources[i].origin is some(origin) and origin.depth > shortcut_depth {
    @shortcut_is_on_the_walk(origin.text_number, target_depth)
  }
}
