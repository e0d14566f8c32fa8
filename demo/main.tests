import system { FakeLog, FakeStdout }

test "the demo follows the moth's spread" {
  var stdout = FakeStdout.new()
  code = with Console = edit stdout, Log = FakeLog.new() { main() }
  expect code == 0
  expect stdout.out.utf8_lossy().lines() == [
    "First detected on day 61",
    "Seen at trap 0 on 3 days",
    "Week from day 56: traps [0]",
    "Week from day 63: traps [0, 1]",
    "Week from day 70: traps [1, 2, 3]",
    "Week from day 77: traps [4]",
    "Days 98 to 104 are refused: a day is past the season's end",
    "Opened from 56 bytes and grown, trap 0 still has 3 days",
  ]
}
