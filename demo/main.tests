import system { FakeLog, FakeStdout }

test "the demo finds the nearer ship where floating point can't" {
  var stdout = FakeStdout.new()
  code = with Console = edit stdout, Log = FakeLog.new() { main() }
  expect code == 0
  expect stdout.out.utf8_lossy().lines() == [
    "Floating point calls it a tie.",
    "Heron:  559408881717618295628828304000000000000000000000000000000000000 square nanometres",
    "Petrel: 559408881717618295627693016343290304000001600000000000000000000 square nanometres",
    "Petrel is nearer.",
    "Heron's squared distance is 6250000000000 square light years.",
    "Squaring that again fails: the number is out of range.",
  ]
}
