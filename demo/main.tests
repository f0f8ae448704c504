import system { FakeLog, FakeStdout }

test "the puppet catches up, walks through the outage, recovers and bows" {
  var stdout = FakeStdout.new()
  code = with Console = edit stdout, Log = FakeLog.new() { main() }
  expect code == 0
  output = stdout.out.utf8_lossy()
  lines = output.lines()
  expect lines.size == 20
  expect [1, 3, 8, 14, 17, 18].map(index => lines[index]) == [
    "    0    50  left foot   50 ms late         -20",
    "  960  1000  left foot   in step             -1",
    " 3479  3494  right foot  no signal            0",
    " 6479  6464  right foot  35 ms early         20",
    " 8025  7995  (switch)    in step              0",
    " 8225  8193  bend        in step              7",
  ]
}
