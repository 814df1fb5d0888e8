import system { FakeLog, FakeStdout }

test "the demo reports the blocked run, and ends with the layers tidied" {
  var stdout = FakeStdout.new()
  code = with Console = edit stdout, Log = FakeLog.new() { main() }
  printed = stdout.out.utf8_lossy()
  expect code == 0
  expect printed.contains("Indent: Cloud, Tree\n  (can't move Tree: takes_no_children)\n")
  expect printed.ends_with("Dissolve: Sky\n  Land/\n    Hill\n    Tree\n  Cloud\n  Sun\n")
}
