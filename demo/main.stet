// A configuration loader. It shows which included file set each value, and explains a bad line.
import spans { Note, Registry, Span }

const files: Map<Text, Text> = Map.of_pairs([
  ("app.conf", "name = Café Otter\nport = 80\ninclude site.conf\n"),
  ("site.conf", "# Settings for this site\ninclude local.conf\ntheme = dark\n"),
  ("local.conf", "port = 8080\n  include app.conf\n"),
])

// Each text's label is its file's name, and each setting is just the span of its value.
type Loader { sources: Registry<Text>, settings: Map<Text, Span> = Map() }

// allow(may-not-terminate): `include` refuses an open file, so no file is in a chain twice.
fn Loader.load(edit self, name: Str, contents: Str, included_at: Span? = none) {
  file = @sources.add(contents, name, included_at)
  var number = 1
  while @sources.line(file, number) is some(line) {
    @read_line(@trimmed(line))
    number += 1
  }
}

fn Loader.read_line(edit self, line: Span) {
  text = @sources.text(line)
  if text.is_empty() or text.starts_with("#") { return }

  if text.starts_with("include ") {
    @include(@trimmed(@sources.slice(line, "include ".size, text.size)))
  } else if text.bytes.find('=') is some(at) {
    @settings[text[..at].trim()] = @trimmed(@sources.slice(line, at + 1, text.size))
  } else {
    @report(line, "expected a setting or an include")
  }
}

fn Loader.include(edit self, target: Span) {
  name = "{@sources.text(target)}"
  contents = files.get(name) else return @report(target, "there's no such file")
  open_files = [target] + @sources.origins(target)
  if open_files.any(span => @sources.label(span) == name) {
    return @report(target, "{name} would include itself")
  }

  @load(name, contents, target)
}

fn Loader.trimmed(self, span: Span) -> Span {
  text = @sources.text(span)
  start = text.size - text.trim_start().size
  @sources.slice(span, start, start + text.trim().size)
}

fn Loader.place(self, span: Span) -> Text { "{@sources.label(span)}:{@sources.locate(span).start}" }

fn Loader.report(self, span: Span, message: Str) {
  report = @sources.report([Note { span, message }], name => name, _ => "included here")
  Console.print(report.trim_suffix("\n"))
}

fn main() {
  var loader = Loader { sources: Registry.new() }
  loader.load("app.conf", files["app.conf"])
  for key, value in loader.settings {
    Console.print("{key} is {loader.sources.text(value)}, set at {loader.place(value)}")
  }
}
