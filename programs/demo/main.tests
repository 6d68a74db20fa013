import system { FakeLog, FakeStdout }

test "the demo answers the walker's questions" {
  var stdout = FakeStdout.new()
  with Console = edit stdout, Log = FakeLog.new() { main() }
  expect stdout.out.utf8_lossy() == """
    Lowest from Chapel to Mill: Ford
    First stop after Hut that's below it: Tarn
    Chapel is the high point from Harbor to Ford
    Above 600 m:
      Summit, 980 m
      Cairn, 720 m
      Hut, 610 m
    Driest day to set out: day 4

    """
}
