import system { FakeLog, FakeStdout }

// This also notices a change in the layouts that a seed gives.
test "the demo finds that the outages follow the maintenance" {
  var stdout = FakeStdout.new()
  code = with Console = edit stdout, Log = FakeLog.new() { main() }
  printed = stdout.out.utf8_lossy()
  expect code == 0
  expect printed.contains("within       ..................####.........................###.....")
  expect printed.contains("across       .........###.....####..........###.#....####...........")
  expect printed.contains("in a window: 13.0, against 4.0 ± 2.6 by chance (p = 0.002)")
}
