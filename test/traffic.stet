// Connects two sessions for a test. This isn't in tests/helpers.tests, since the scripts in this
// folder use it too, and they can't import a .tests file.
import pipelining { Session }

// Carries one side's messages to the other, and returns how many there were.
pub fn carry<Object: Owned + Copy, Body: Owned + Copy>(
  edit from: Session<Object, Body>,
  edit to: Session<Object, Body>,
) -> ignorable Int {
  messages = from.take_messages()
  for message in messages { to.receive(message) }
  messages.size
}

// The sides take turns to `serve` their events and send their messages, until neither sends any.
// Returns how many messages that took.
pub fn run_until_quiet<Object: Owned + Copy, Body: Owned + Copy, E>(
  edit client: Session<Object, Body>,
  edit server: Session<Object, Body>,
  serve: fn(edit Session<Object, Body>) fails E,
) -> ignorable Int {
  var total = 0
  loop {
    serve(edit client)
    sent = carry(edit client, edit server)
    serve(edit server)
    carried = sent + carry(edit server, edit client)
    if carried == 0 { return total }
    total += carried
  }
}

// What a script has in place of `expect`.
pub fn check(is_true: Bool, what: Str) {
  if not is_true { panic("expected {what}") }
}
