import system { FakeLog, FakeStdout }

test "the demo settles its distance and its ranking" {
  var stdout = FakeStdout.new()
  code = with Console = edit stdout, Log = FakeLog.new() { main() }
  lines = stdout.out.utf8_lossy()
  expect code == 0
  expect lines.contains("After a search: exactly 9\n")
  expect lines.ends_with(
    "proved:\n  salicylic acid: exactly 9\n  paracetamol: exactly 9\n  benzoic acid: exactly 12\n"
  )
}
