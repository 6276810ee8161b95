// Shows that the depths and shortcuts agree with following every origin.
part of spans

// Text number i is n origins outward from the span.
proof fn Registry.depth_and_shortcut_agree(self, span: Span, links: [Span], n: Int, i: Size) {
  spec path = [span] + links

  require @is_chain(span, links), 0 <= n <= links.size, @holds(i, path[n])
  decreases links.size - n

  claim @depth(i) == links.size - n
  claim if @sources[i].origin is some(origin) {
    @holds(origin.shortcut, path[max(n, links.size - shortcut_depth)])
      and @depth(origin.shortcut) == min(origin.depth, shortcut_depth)
  }

  if @sources[i].origin is some(origin) {
    @depth_and_shortcut_agree(span, links, n + 1, origin.source)
  }
}
