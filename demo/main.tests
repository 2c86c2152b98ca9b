import system { FakeLog, FakeStdout }

test "the demo finds the theme's new menu, and misses the app's lost layout" {
  var stdout = FakeStdout.new()
  code = with Console = edit stdout, Log = FakeLog.new() { main() }
  printed = stdout.out.utf8_lossy()
  expect code == 0
  expect printed.lines().filter(line => line.contains("->")) == [
    "layout -> theme/layout.html",
    "@ui/menu -> app/widgets/menu/index.html",
    "layout below theme/layout.html -> app/layout.html",
    "@ui/menu -> theme/widgets/menu.html",
    "layout below theme/layout.html -> not found",
  ]
}
