import system { FakeLog, FakeStdout }

test "the exams fit in three sittings" {
  var stdout = FakeStdout.new()
  code = with Console = edit stdout, Log = FakeLog.new() { main() }
  expect code == 0
  expect stdout.out.utf8_lossy().lines() == [
    "Mon am: maths, biology, history",
    "Mon pm: chemistry, music, art",
    "Tue pm: physics, french",
    "That's 3 sittings, the fewest possible.",
  ]
}
