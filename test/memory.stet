// Compares the peak memory of a run that keeps many references, after their calls have ended, with
// that of a run that doesn't.
import pipelining { QuestionId, Session }
import unix { Process }
import ./traffic { check, run_until_quiet }

type Side = Session<Text, Text>

fn serve(edit side: Side) {
  while side.next_event() is some(event) {
    match event {
      :invoked(call) if call.body == "open" => side.answer(call.reply, "", [side.host("file")])
      :invoked(call) => side.answer(call.reply, "")
      :returned(_, answer) => for ref in answer.refs { side.release(ref) }
      :failed(..) | :cancelled(_) => panic("expected every call to return")
      :released(_) => {}
    }
  }
}

fn read_files(keeps_them_open: Bool) {
  var client = Side.new(1), server = Side.new(2, "disk")
  disk = client.peer_root()
  for _ in 0..200 {
    file = client.promised(client.call(disk, "open"))
    for _ in 0..10_000 { _ = client.call(file, "read") }
    run_until_quiet(edit client, edit server, (edit side) => serve(edit side))
    if not keeps_them_open { client.release(file) }
  }

  usage = client.usage()
  check(usage.calls == 0, "no calls to be left")
  check(usage.imports == if keeps_them_open { 200 } else { 0 }, "an import for each open file")
}

fn cancel_calls_to_results(uses_many_results: Bool) {
  var server = Side.new(2, "disk")
  server.receive(:call(QuestionId(0), :root, "wait", []))
  _ = server.next_event()
  for round in 0..1_000 {
    index = if uses_many_results { round } else { 0 }
    for id in 1..=5_000 {
      server.receive(:call(QuestionId(id), :result(QuestionId(0), index), "", []))
    }

    for id in 1..=5_000 {
      server.receive(:cancel(QuestionId(id)))
      _ = server.take_messages()
      server.receive(:finish(QuestionId(id)))
    }
  }
}

fn peak_memory() -> Int {
  :ok(_, _, bytes) = Process.resource_usage() else panic("expected to read the peak memory")
  bytes
}

fn compare<E>(name: Str, run: fn(Bool) fails E) fails E {
  run(false)
  without = peak_memory()
  run(true)
  Console.print("{name}: {peak_memory() >> 10} KB, against {without >> 10} KB")
  check(peak_memory() <= 2 * without, "{name} to take at most twice the memory")
}

// The peak never falls, so the smaller pair of runs comes first.
fn main() {
  compare("results whose calls were cancelled", is_kept => cancel_calls_to_results(is_kept))
  compare("files that stay open", is_kept => read_files(is_kept))
}
