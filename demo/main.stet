// A client opens a folder on a server, opens a file in it and reads it, all in one round trip. The
// "connection" is lines of JSON, which are printed as they pass. One folder is missing, and another
// is so slow that the client gives up.
import json { Json }
import pipelining { Invocation, Message, Question, Session }
import tasks

// How the server names the objects that it hosts.
type Object = folder(path: Text) | file(path: Text)

// What calls and answers say.
type Body = open(name: Text) | read | opened | contents(Text)

Body is Json

type Side = Session<Object, Body>

const files: Map<Text, Text> = Map.of_pairs([("/docs/notes.txt", "Buy more tea.")])

const time_limit = 50ms

// A chain of calls.
data Request {
  reading: Question,     // The last of them.
  open: List<Question>,  // Those whose endings haven't been taken, which can still be cancelled.
}

// Makes three calls, without waiting for any of them.
fn ask_to_read(edit client: Side, folder_name: Str, file_name: Str) -> Request {
  disk = client.peer_root()
  opening_folder = client.call(disk, :open(folder_name))
  folder = client.promised(opening_folder)
  opening_file = client.call(folder, :open(file_name))
  file = client.promised(opening_file)
  reading = client.call(file, :read)

  // The calls carry on without these.
  for ref in [disk, folder, file] { client.release(ref) }
  Request { reading, open: [opening_folder, opening_file, reading] }
}

fn find(path: Str) -> Object? {
  if files.has(path) { return :file(path) }
  if files.any((name, _) => name.starts_with("{path}/")) { :folder(path) } else { none }
}

fn respond(edit server: Side, invocation: Invocation<Object, Body>) {
  reply = invocation.reply
  match (invocation.object, invocation.body) {
    (:folder(_), :open("tape")) => {}  // Nobody ever mounts it.
    (:folder(path), :open(name)) => match find("{path}/{name}") {
      some(found) => server.answer(reply, :opened, [server.host(found)])
      none => server.refuse(reply, :refused("there's no {path}/{name}"))
    }
    (:file(path), :read) => server.answer(reply, :contents(files[path]))
    else => server.refuse(reply, :refused("this object can't do that"))
  }

  for ref in invocation.refs { server.release(ref) }
}

fn serve(edit server: Side) {
  while server.next_event() is some(event) {
    match event {
      :invoked(invocation) => respond(edit server, invocation)
      :cancelled(reply) => {
        Console.print("The server stops waiting for the tape.")
        server.refuse(reply, :cancelled)
      }
      :returned(..) | :failed(..) | :released(_) => {}
    }
  }
}

// Notes which of a request's calls have ended, and prints how its last one did.
fn take_endings(edit client: Side, edit request: Request) {
  reading = request.reading
  while client.next_event() is some(event) {
    if event is :returned(ended, _) | :failed(ended, _) {
      request.open.retain(question => question != ended)
    }

    match event {
      :returned(question, answer) => {
        if question == reading and answer.body is :contents(text) { Console.print("Read: {text}") }
        for ref in answer.refs { client.release(ref) }
      }
      :failed(question, failure) => if question == reading { Console.print("Failed: {failure}") }
      :invoked(_) | :released(_) | :cancelled(_) => {}  // This client hosts nothing.
    }
  }
}

// Waits until all of a request's calls have ended, and cancels those that run out of time. Returns
// false if the program is told to stop first.
fn wait_for(edit client: Side, take request: Request, deadline: MonotonicTime) -> Bool {
  loop {
    take_endings(edit client, edit request)
    if request.open.is_empty() { return true }
    if tasks.sleep(10ms) is not :woke { return false }  // A real program would wait for its socket.

    // Any of the calls may be the slow one. Cancelling it ends those that wait on it, and it does
    // no harm to cancel them too, since their endings haven't been taken.
    if Clock.monotonic() >= deadline {
      for question in request.open { client.cancel(question) }
    }
  }
}

// A real program would write these lines to a socket, and read them at its other end.
fn carry(edit from: Side, edit to: Side, arrow: Str) {
  for message in from.take_messages() {
    line = json.encode(message)
    Console.print("  {arrow} {line}")
    to.receive(json.decode<Message<Body>>(line))
  }
}

fn round_trip(edit client: Side, edit server: Side) {
  carry(edit client, edit server, "->")
  serve(edit server)
  carry(edit server, edit client, "<-")
}

fn main() {
  var client = Side.new(1), server = Side.new(2, :folder(""))
  for folder in ["docs", "music", "tape"] {
    Console.print("Reading /{folder}/notes.txt")
    request = ask_to_read(edit client, folder, "notes.txt")
    deadline = Clock.monotonic() + time_limit
    round_trip(edit client, edit server)
    if not wait_for(edit client, request, deadline) { return }

    // Nobody waits for these. They let both sides forget the calls, the folder and the file.
    for _ in 0..2 { round_trip(edit client, edit server) }
  }
}
