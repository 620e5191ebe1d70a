import system { FakeLog, FakeStdout }

test "the South is bounded, deduced, corrected and then bounded again" {
  var stdout = FakeStdout.new()
  code = with Console = edit stdout, Log = FakeLog.new() { main() }
  expect code == 0

  printed = stdout.out.utf8_lossy()
  expect printed.lines().filter_map(line => line.strip_prefix("  South")).map(rest => rest.trim())
    == [
      "0 to 1000 (bounded)",
      "150 to 600 (bounded)",
      "350 (deduced), 200 unexplained",
      "450 (deduced), 300 unexplained",
      "150 to 700 (bounded)",
    ]
}
