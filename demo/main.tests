import system { FakeLog, FakeStdout }

test "the demo tells the park's zero from the cells beyond the map" {
  var stdout = FakeStdout.new()
  code = with Console = edit stdout, Log = FakeLog.new() { main() }
  expect code == 0
  expect stdout.out.utf8_lossy()
    .contains("South     8  30   0   5   .   .   6   turned 0 degrees\n")
}
