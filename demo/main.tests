import system { FakeLog, FakeStdout }

test "the demo reads one file, and says why it can't read the others" {
  var stdout = FakeStdout.new()
  code = with Console = edit stdout, Log = FakeLog.new() { main() }
  expect code == 0
  expect stdout.out.utf8_lossy().lines().filter(line => not line.starts_with(" ")) == [
    "Reading /docs/notes.txt",
    "Read: Buy more tea.",
    "Reading /music/notes.txt",
    "Failed: there's no /music",
    "Reading /tape/notes.txt",
    "Failed: the call was cancelled",
    "The server stops waiting for the tape.",
  ]
}

test "a request times out whichever of its calls is slow, and leaves nothing open" {
  (folder, file) = each(("tape", "notes.txt"), ("docs", "tape"))
  var client = Side.new(1), server = Side.new(2, :folder("")), stdout = FakeStdout.new()
  with Console = edit stdout {
    request = ask_to_read(edit client, folder, file)
    round_trip(edit client, edit server)
    expect wait_for(edit client, request, Clock.monotonic() + time_limit)
    for _ in 0..2 { round_trip(edit client, edit server) }
  }

  expect stdout.out.utf8_lossy().lines().filter(line => not line.starts_with(" "))
    == ["Failed: the call was cancelled", "The server stops waiting for the tape."]
  expect client.usage().calls == 0 and server.usage().calls == 0
}
