import system { FakeLog, FakeStdout }

test "it explains the cycle, and says where each value was last set" {
  var stdout = FakeStdout.new()
  code = with Console = edit stdout, Log = FakeLog.new() { main() }
  expect code == 0
  expect stdout.out.utf8_lossy().lines() == [
    "local.conf:2:11: app.conf would include itself",
    "  |   include app.conf",
    "  |           ^^^^^^^^",
    "  included from site.conf:2:9",
    "  included from app.conf:3:9",
    "name is Café Otter, set at app.conf:1:8",
    "port is 8080, set at local.conf:1:8",
    "theme is dark, set at site.conf:3:9",
  ]
}

test "a bad line is quoted without its ending, and marked by characters and not bytes" {
  var stdout = FakeStdout.new(), loader = Loader { sources: Registry.new() }
  with Console = edit stdout { loader.load("bad.conf", "a = 1\r\n café\r\ninclude é.conf") }
  expect stdout.out.utf8_lossy().split('\n').list() == [
    "bad.conf:2:2: expected a setting or an include",
    "  |  café",
    "  |  ^^^^",
    "bad.conf:3:9: there's no such file",
    "  | include é.conf",
    "  |         ^^^^^^",
    "",
  ]
}

test "the marks are under the bad text after a tab, and under all of a wide character" {
  var stdout = FakeStdout.new(), loader = Loader { sources: Registry.new() }
  with Console = edit stdout { loader.load("bad.conf", "\toops\ninclude 設定.conf") }
  expect stdout.out.utf8_lossy().lines() == [
    "bad.conf:1:2: expected a setting or an include",
    "  |     oops",
    "  |     ^^^^",
    "bad.conf:2:9: there's no such file",
    "  | include 設定.conf",
    "  |         ^^^^^^^^^",
  ]
}
