import system { FakeLog, FakeStdout }

test "it explains the cycle, and says where each value was last set" {
  var stdout = FakeStdout.new()
  code = with Console = edit stdout, Log = FakeLog.new() { main() }
  expect code == 0
  expect stdout.out.utf8_lossy().lines() == [
    "local.conf:2:11: app.conf would include itself",
    "2 |   include app.conf",
    "  |           ^^^^^^^^",
    "site.conf:2:9: included here",
    "2 | include local.conf",
    "  |         ^^^^^^^^^^",
    "app.conf:3:9: included here",
    "3 | include site.conf",
    "  |         ^^^^^^^^^",
    "name is Café Otter, set at app.conf:1:8",
    "port is 8080, set at local.conf:1:8",
    "theme is dark, set at site.conf:3:9",
  ]
}

test "a bad line is quoted without its ending, and an accented letter gets one mark" {
  var stdout = FakeStdout.new(), loader = Loader { sources: Registry.new() }
  with Console = edit stdout { loader.load("bad.conf", "a = 1\r\n café\r\ninclude é.conf") }
  expect stdout.out.utf8_lossy().split('\n').list() == [
    "bad.conf:2:2: expected a setting or an include",
    "2 |  café",
    "  |  ^^^^",
    "bad.conf:3:9: there's no such file",
    "3 | include é.conf",
    "  |         ^^^^^^",
    "",
  ]
}

test "the marks are under the bad text after a tab, and under all of a wide character" {
  var stdout = FakeStdout.new(), loader = Loader { sources: Registry.new() }
  with Console = edit stdout { loader.load("bad.conf", "\toops\ninclude 設定.conf") }
  expect stdout.out.utf8_lossy().lines() == [
    "bad.conf:1:2: expected a setting or an include",
    "1 |     oops",
    "  |     ^^^^",
    "bad.conf:2:9: there's no such file",
    "2 | include 設定.conf",
    "  |         ^^^^^^^^^",
  ]
}

test "a file's escape codes don't reach the terminal" {
  var stdout = FakeStdout.new(), loader = Loader { sources: Registry.new() }
  with Console = edit stdout { loader.load("bad.conf", "\u{1b}[2J") }
  expect stdout.out.utf8_lossy().lines()
    == ["bad.conf:1:1: expected a setting or an include", "1 | <U+001B>[2J", "  | ^^^^^^^^^^^"]
}
