import system { FakeLog, FakeStdout }

test "a shift is drawn on both sides of midnight" {
  night = Shift { start: 46, length: 5, breaks: [shifts.Break { offset: 2, length: 1 }], count: 1 }
  expect [45, 46, 47, 0, 1, 2, 3].map(slot => shift_mark(night, slot)).join("") == " ##.## "
  expect clock(night.start + night.length) == "01:30"
}

test "the help desk gets a small set of shifts that wastes little" {
  set_time_limit(120s)
  var stdout = FakeStdout.new()
  code = with Console = edit stdout, Log = FakeLog.new() { main() }
  expect code == 0

  lines = stdout.out.utf8_lossy().lines().map(line => "{line}")
  expect lines.count(line => line.contains(" x ")) == 9
  expect lines.last() == "Shortage 3, surplus 17, cost 68"
}
