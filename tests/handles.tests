// A program with two sessions, which gives one a handle from the other.
import pipelining { Misuse, Question, Ref, Reply, Resolver }
import /test/traffic { carry }
import ./helpers { Side, exchange, invoked, story }

expect "{Misuse.wrong_session}" == "the handle belongs to another session"

test "one client's answer can't be sent to another" {
  var a = Side.new(1, "root"), b = Side.new(2, "root")
  var client_a = Side.new(1), client_b = Side.new(1)
  _ = client_a.call(client_a.peer_root(), "ask")
  _ = client_b.call(client_b.peer_root(), "ask")
  carry(edit client_a, edit a)
  carry(edit client_b, edit b)
  (reply_a, reply_b) = (invoked(edit a, "root.ask").reply, invoked(edit b, "root.ask").reply)

  expect b.answer(reply_a, "secret for A") fails :wrong_session
  expect b.refuse(reply_a, :refused("secret for A")) fails :wrong_session
  expect b.take_messages().is_empty()

  a.answer(reply_a, "secret for A")
  b.answer(reply_b, "secret for B")
  exchange(edit client_a, edit a)
  exchange(edit client_b, edit b)
  expect story(edit client_a) == ["returned secret for A"]
  expect story(edit client_b) == ["returned secret for B"]
}

test "one session's reference doesn't reach another's object" {
  (id_a, id_b) = each((1, 2), (0, -1), (Int.max_value(), Int.min_value()))
  var a = Side.new(id_a), b = Side.new(id_b)
  (public, private) = (a.host("public"), b.host("private"))

  expect b.call(public, "read") fails :wrong_session
  expect b.share(public) fails :wrong_session
  expect b.release(public) fails :wrong_session
  expect b.status(public) fails :wrong_session
  expect story(edit b) == [] and public != private
}

test "a call with another session's reference gives nothing away" {
  var a = Side.new(1), b = Side.new(2)
  (own, foreign, root) = (b.host("own"), a.host("foreign"), b.peer_root())
  usage = b.usage()
  expect b.call(root, "take", [own, foreign]) fails :wrong_session
  expect b.usage() == usage

  b.release(own)
  expect b.call(root, "take", [own, foreign]) fails :wrong_session
}

test "another session's handles don't settle a promise, whether or not the session is closed" {
  var a = Side.new(1), b = Side.new(2)
  (promise_a, resolver_a) = a.promise()
  (promise_b, resolver_b) = b.promise()
  question_a = a.call(promise_a, "read")
  _ = b.call(promise_b, "read")
  (file_a, file_b) = (a.host("a"), b.host("b"))

  for is_closed in [false, true] {
    if is_closed { b.close() }
    expect b.promised(question_a) fails :wrong_session
    expect b.reject(resolver_a, :refused("no")) fails :wrong_session
    expect b.resolve(resolver_a, file_b) fails :wrong_session
    expect b.resolve(resolver_b, file_a) fails :wrong_session
  }

  b.resolve(resolver_b, file_b)
  expect story(edit b) == ["b.read"]
}

// A session, and every handle that it has given out, including those that have ended.
type User {
  side: Side,
  refs: List<Ref> = [],
  questions: List<Question> = [],
  replies: List<Reply> = [],
  resolvers: List<Resolver> = [],
}

// Starts with a handle of each kind.
fn User.new(id: Int) -> User {
  var user = User { side: Side.new(id) }
  for step in [Step.host, :promise, :call(0, []), :next_event] { user.act(step, copy user, none) }
  user
}

type Choices = List<u8> where it.size <= 4

// Each number chooses a handle.
type Step =
  | host
  | peer_root
  | promise
  | next_event
  | close
  | share(u8)
  | release(u8)
  | status(u8)
  | call(u8, Choices)
  | promised(u8)
  | cancel(u8)
  | answer(u8, Choices)
  | refuse(u8)
  | resolve(u8, u8)
  | reject(u8)

type Steps = List<Step> where it.size <= 64

fn Step.handle_count(self) -> Int {
  match self {
    :host | :peer_root | :promise | :next_event | :close => 0
    :share(_) | :release(_) | :status(_) | :promised(_) | :cancel(_) | :refuse(_) | :reject(_) => 1
    :resolve(..) => 2
    :call(_, refs) | :answer(_, refs) => 1 + refs.size
  }
}

fn pick<T: Plain>(handles: [T], choice: u8) -> T { handles[choice % handles.size] }

// If `mistake` is given, the step's handle at that position comes from `other`.
fn User.act(edit self, step: Step, other: User, mistake: Int?) {
  from =
    List.filled_by(step.handle_count(), at => if mistake == at { copy other } else { copy self })
  given = if step is :call(_, choices) | :answer(_, choices) {
    List.filled_by(choices.size, at => pick(from[1 + at].refs, choices[at]))
  } else {
    List<Ref>()
  }

  match step {
    :host => @refs.push(@side.host("object"))
    :peer_root => @refs.push(@side.peer_root())
    :promise => {
      (ref, resolver) = @side.promise()
      @refs.push(ref)
      @resolvers.push(resolver)
    }
    :next_event => match @side.next_event() {
      some(:invoked(invocation)) => {
        @replies.push(invocation.reply)
        @refs.extend(invocation.refs)
      }
      some(:returned(_, answer)) => @refs.extend(answer.refs)
      else => {}
    }
    :close => @side.close()
    :share(ref) => @refs.push(@side.share(pick(from[0].refs, ref)))
    :release(ref) => @side.release(pick(from[0].refs, ref))
    :status(ref) => _ = @side.status(pick(from[0].refs, ref))
    :call(target, _) => @questions.push(@side.call(pick(from[0].refs, target), "", given))
    :promised(question) => @refs.push(@side.promised(pick(from[0].questions, question)))
    :cancel(question) => @side.cancel(pick(from[0].questions, question))
    :answer(reply, _) => @side.answer(pick(from[0].replies, reply), "", given)
    :refuse(reply) => @side.refuse(pick(from[0].replies, reply), :refused("no"))
    :resolve(resolver, ref) =>
      @side.resolve(pick(from[0].resolvers, resolver), pick(from[1].refs, ref))
    :reject(resolver) => @side.reject(pick(from[0].resolvers, resolver), :refused("no"))
  }
}

// The two take the same steps, so each handle has a twin in the other session.
test "any handle from another session is refused, and changes nothing" (id: Int, steps: Steps) {
  var user = User.new(id), twin = User.new(~id)
  for step in steps {
    for mistake in 0..step.handle_count() {
      expect user.act(step, twin, mistake) fails :wrong_session
    }

    // A step may use a handle that has ended.
    user.act(step, twin, none) catch e { expect e != :wrong_session }
    twin.act(step, user, none) catch e { expect e != :wrong_session }
    var (side, untouched) = (copy user.side, copy twin.side)
    expect side.usage() == untouched.usage()
    expect side.take_messages() == untouched.take_messages()
    expect story(edit side) == story(edit untouched)
  }

  expect not Set.of(user.refs).has_any(Set.of(twin.refs))
  expect not Set.of(user.questions).has_any(Set.of(twin.questions))
  expect not Set.of(user.replies).has_any(Set.of(twin.replies))
  expect not Set.of(user.resolvers).has_any(Set.of(twin.resolvers))
}
