import pipelining { Answer, Event, Invocation, Question, Ref, Session, Usage }
import /test/traffic { carry }

// In these tests, objects and bodies are both words.
pub type Side = Session<Text, Text>

pub const nothing = Usage {
  references: 0,
  calls: 0,
  imports: 0,
  exports: 0,
  flushes: 0,
  messages: 0,
}

pub fn events(edit side: Side) -> List<Event<Text, Text>> {
  var all = List<Event<Text, Text>>()
  while side.next_event() is some(event) { all.push(event) }
  all
}

// Takes all of the events, and describes each.
pub fn story(edit side: Side) -> List<Text> {
  events(edit side).map(event => match event {
    :invoked(invocation) => "{invocation.object}.{invocation.body}"
    :returned(_, answer) => "returned {answer.body}"
    :failed(_, failure) => "failed: {failure}"
    :released(object) => "released {object}"
    :cancelled(_) => "cancelled"
  })
}

// Takes the next event, which has to be the invocation that's described as "object.body".
pub fn invoked(edit side: Side, expected: Str) -> Invocation<Text, Text> {
  some(:invoked(invocation)) = side.next_event() else panic("expected {expected}")
  expect "{invocation.object}.{invocation.body}" == expected
  invocation
}

// Takes the next invocation, as `invoked` does, and answers with the references that it was given.
pub fn echo(edit side: Side, expected: Str = "disk.echo") {
  invocation = invoked(edit side, expected)
  side.answer(invocation.reply, "echoed", invocation.refs)
}

// Takes the next event, which has to be the answer to `question`.
pub fn returned(edit side: Side, question: Question) -> Answer<Text> {
  some(:returned(answered, answer)) = side.next_event() else panic("expected an answer")
  expect answered == question
  answer
}

// Carries messages both ways until there are none.
pub fn exchange(edit client: Side, edit server: Side) {
  for _ in 0..100 {
    if carry(edit client, edit server) + carry(edit server, edit client) == 0 { return }
  }

  panic("the messages never stop")
}

// Sends a reference to the other side's root, and returns it as that side has it.
pub fn hand_over(edit from: Side, edit to: Side, ref: Ref) -> Ref {
  _ = from.call(from.peer_root(), "take", [from.share(ref)])
  carry(edit from, edit to)
  invoked(edit to, "root.take").refs[0]
}
