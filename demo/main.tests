import system { FakeLog, FakeStdout }

test "it explains the cycle, and says where each value was last set" {
  var stdout = FakeStdout.new()
  code = with Console = edit stdout, Log = FakeLog.new() { main() }
  expect code == 0
  expect stdout.out.utf8_lossy().lines() == [
    "local.conf:2:11: app.conf would include itself",
    "  |   include app.conf",
    "  |           ^^^^^^^^",
    "  included from site.conf:2:9",
    "  included from app.conf:3:9",
    "name is Café Otter, set at app.conf:1:8",
    "port is 8080, set at local.conf:1:8",
    "theme is dark, set at site.conf:3:9",
  ]
}
