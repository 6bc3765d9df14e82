// What it costs when one promise leads to the next, many times over.
import pipelining { Invocation, Ref, Resolver }
import /test/traffic { carry, run_until_quiet }
import ./helpers { Side }

const steps = 2_000

data Tally { messages: Int = 0, returned: Int = 0, reads: Int = 0, most_references: Int = 0 }

// Takes a side's events, answers the reads, and returns the other invocations.
fn serve(edit side: Side, edit tally: Tally) -> List<Invocation<Text, Text>> {
  var others = List<Invocation<Text, Text>>()
  while side.next_event() is some(event) {
    match event {
      :invoked(call) if call.body == "read" => {
        expect call.object == "file"
        tally.reads += 1
        side.answer(call.reply, "")
      }
      :invoked(call) => others.push(call)
      :returned(_, answer) => {
        tally.returned += 1
        for ref in answer.refs { side.release(ref) }
      }
      :failed(..) | :cancelled(_) => panic("expected every call to return")
      :released(_) => {}
    }
  }

  tally.most_references = max(tally.most_references, side.usage().references)
  others
}

// Calls the root, reads the promised result and returns it.
fn call_and_read(edit client: Side, body: Str) -> Ref {
  disk = client.peer_root()
  file = client.promised(client.call(disk, body))
  _ = client.call(file, "read")
  client.release(disk)
  file
}

// Carries messages and takes events until there are none. Returns the server's other invocations.
fn run_out(
  edit client: Side,
  edit server: Side,
  edit tally: Tally,
) -> List<Invocation<Text, Text>> {
  var others = List<Invocation<Text, Text>>()
  messages = run_until_quiet(edit client, edit server, (edit side) => {
    others.append(serve(edit side, edit tally))
  })

  tally.messages += messages
  expect others.all(call => call.object == "disk")
  others
}

test "saves that each supersede the last take a few messages each" {
  var client = Side.new(1), server = Side.new(2, "disk"), tally = Tally {}
  var previous: Resolver? = none
  for _ in 0..steps {
    client.release(call_and_read(edit client, "save"))
    [save] = run_out(edit client, edit server, edit tally) else panic("expected one save")
    (promise, resolver) = server.promise()
    if replace(edit previous, resolver) is some(last) {
      server.resolve(last, server.share(promise))
    }

    server.answer(save.reply, "", [promise])
    _ = run_out(edit client, edit server, edit tally)
    expect tally.messages <= 20 * steps and tally.most_references <= 10 * steps
  }

  server.resolve(previous else panic("there was a save"), server.host("file"))
  _ = run_out(edit client, edit server, edit tally)
  expect tally.reads == steps and tally.returned == 2 * steps
  expect tally.messages <= 20 * steps and tally.most_references <= 10 * steps
}

test "an export that's released part of the way along a chain isn't announced" {
  var client = Side.new(1), server = Side.new(2, "disk"), tally = Tally {}
  _ = client.call(client.peer_root(), "save")
  [save] = run_out(edit client, edit server, edit tally) else panic("expected one save")
  (first, first_resolver) = server.promise()
  (second, second_resolver) = server.promise()
  server.answer(save.reply, "", [first])
  server.resolve(first_resolver, second)
  _ = run_out(edit client, edit server, edit tally)

  server.resolve(second_resolver, server.host("file"))
  expect server.next_event() == :released("file") and server.take_messages().is_empty()
}

// Each side answers with the result of a call to the other. The client reads the first result at
// once, and `later_reads` more times when it has the first answer.
fn hand_back_and_forth(later_reads: Int) -> Tally {
  var side = Side.new(1, "home"), other = Side.new(2, "disk"), tally = Tally {}, finds = 0
  first = call_and_read(edit side, "find")
  while side.usage().messages > 0 {
    tally.messages += carry(edit side, edit other)
    expect tally.messages <= 20 * steps
    swap(edit side, edit other)
    for find in serve(edit side, edit tally) {
      finds += 1
      found = if finds <= steps {
        side.promised(side.call(side.peer_root(), "find"))
      } else {
        side.host("file")
      }

      side.answer(find.reply, "", [found])
      if finds == 2 {
        for _ in 0..later_reads { _ = side.call(first, "read") }
      }
    }

    expect serve(edit side, edit tally).is_empty()
  }

  tally
}

test "one call on a result that the sides hand back and forth takes a few messages a step" {
  tally = hand_back_and_forth(later_reads: 0)
  expect tally.reads == 1 and tally.returned == steps + 2
}

test "calls that are held at the first step aren't forwarded at each of the others" {
  tally = hand_back_and_forth(later_reads: steps)
  expect tally.reads == 1 + steps and tally.returned == 2 * steps + 2
}
