// The ways to pass a registry around, given that it can't be copied. What mustn't compile is in
// test/no_copies.sh.
import spans { Registry, Span }

type Lexer { sources: Registry<Text> }

fn expand(edit sources: Registry<Text>, call: Span) -> Span {
  sources.add("c + c", "twice!", origin: call)
}

fn texts_of(sources: Registry<Text>, all: [Span]) -> List<Text> {
  all.map(span => "{sources.text(span)}")
}

test "a registry can be lent for adding, and then moved into a lexer" {
  var sources = Registry<Text>.new()
  file = sources.add("twice!(c)", "main.src")
  expansion = expand(edit sources, file)
  other = sources.add("let b = 2", "other.src")
  expect sources.text(expansion) == "c + c" and sources.label(expansion) == "twice!"
  expect sources.origins(expansion) == [file] and sources.size() == 3

  var lexer = Lexer { sources }
  more = lexer.sources.add("d", "more")
  expect texts_of(lexer.sources, [file, expansion, other, more])
    == ["twice!(c)", "c + c", "let b = 2", "d"]
}

fn registry_and_span() -> (Registry<Text>, Span) {
  var sources = Registry<Text>.new()
  span = sources.slice(sources.add("a\nbc", "f"), 2, 4)
  (sources, span)
}

test "a registry can be returned with one of its spans" {
  (sources, span) = registry_and_span()
  location = sources.locate(span)
  expect sources.text(span) == "bc" and "{location.start} {location.end}" == "2:1 2:3"
}

test "a registry can be kept in a list, added to there, and taken out again" {
  (sources, first) = registry_and_span()
  var all: List<Registry<Text>> = [sources]
  expansion = expand(edit all[0], first)
  expect texts_of(try all.pop(), [first, expansion]) == ["bc", "c + c"]
}

test "a finished registry can be shared in a Frozen" {
  (sources, span) = registry_and_span()
  frozen = Frozen.of(sources)
  readers = [frozen, frozen]
  expect readers.all(reader => reader.text(span) == "bc")
}

test "test code may copy a registry, if it says so" {
  (sources, span) = registry_and_span()
  var twin = copy sources
  _ = twin.add("d", "more")
  expect twin.text(span) == "bc" and twin.size() == 2 and sources.size() == 1
}
