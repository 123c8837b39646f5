import system { FakeLog, FakeStdout }

test "the shelf trades the self-test for quicker trials, and then drops one" {
  var stdout = FakeStdout.new()
  expect (with Console = edit stdout, Log = FakeLog.new() { main() }) == 0
  printed = stdout.out.utf8_lossy()
  expect printed.contains("The blue one is like the red one.\n")
  expect printed.contains("To tell red from gray, try 2+3*4.\n")
  expect printed.lines().filter_map(line => line.strip_prefix("  Identifying them all takes "))
    == ["240 s.", "16 s.", "12 s."]
  expect printed.contains("nobody has to divide by zero.\n  red: 2/3 shows 0.667, 2+3*4 shows 14\n")
}
