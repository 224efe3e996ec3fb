import system { FakeLog, FakeStdout }

test "the cafe leaves drip coffee off its menu" {
  var stdout = FakeStdout.new()
  code = with Console = edit stdout, Log = FakeLog.new() { main() }
  expect code == 0
  expect stdout.out.utf8_lossy().lines() == [
    "Today's menu earns 20300. The best one earns 28200:",
    "  latte at 500",
    "  tea at 250",
    "Who picks what:",
    "  60 commuters take latte, for 21000",
    "  30 students take tea, for 5400",
    "  10 readers take tea, for 1800",
    "What one change would gain:",
    "  move latte to 400: -6000",
    "  drop latte: -21000",
    "  add drip at 200: -17400",
    "  drop tea: -3700",
    "  move tea to 300: -4900",
  ]
}
