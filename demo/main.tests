import system { FakeLog, FakeStdout }

test "the demo reads one file, and says why it can't read the others" {
  var stdout = FakeStdout.new()
  code = with Console = edit stdout, Log = FakeLog.new() { main() }
  expect code == 0
  expect stdout.out.utf8_lossy().lines().filter(line => not line.starts_with(" ")) == [
    "Reading /docs/notes.txt",
    "Read: Buy more tea.",
    "Reading /music/notes.txt",
    "Failed: there's no /music",
    "Reading /tape/notes.txt",
    "Failed: the call was cancelled",
    "The server stops waiting for the tape.",
  ]
}
