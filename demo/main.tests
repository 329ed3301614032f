import system { FakeStdout }

test "the demo prints its scores" {
  var stdout = FakeStdout.new()
  _ = with Console = edit stdout { main() }
  expect stdout.out.utf8_lossy().lines() == [
    "Hid 8 of 38 links, 0 short of 8",
    "  predicted: 8",
    "Hid 14 of 38 links, 16 short of 30",
    "  predicted: 8",
    "Hid cy, ed, gus",
    "  links with one new end: 22, with two: 2",
    "  members stranded: 1",
  ]
}
