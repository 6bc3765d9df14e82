// A peer that breaks the protocol, by mistake or on purpose.
import pipelining { Address, Descriptor, EmbargoId, ExportId, Failure, Flush, Message }
import pipelining { ProtocolError, Question, QuestionId, Ref, Reply, Resolver }
import random
import sim
import ./disclosed { Disclosed }
import ./helpers { Side, echo, events, nothing, story }
import ./ledger { Ledger }

const first = QuestionId(1)
const stranger = ExportId(99)
const imported = ExportId(1)
const embargo = EmbargoId(1)

const violations: List<(Message<Text>, ProtocolError)> = [
  (:call(first, :root, "again", []), :question_in_use(first)),
  (:call(QuestionId(2), :exported(stranger), "guess", []), :unknown_export(stranger)),
  (:call(QuestionId(2), :result(QuestionId(2), 0), "own", []), :unknown_question(QuestionId(2))),
  (:call(QuestionId(2), :root, "guess", [:yours(:exported(stranger))]), :unknown_export(stranger)),
  (:call(QuestionId(2), :root, "old", [:object(imported)]), :export_reused(imported)),
  (
    :call(QuestionId(2), :root, "", [:object(stranger), :promise(stranger)]),
    :export_reused(stranger),
  ),
  (:returned(first, "unasked", []), :unknown_question(first)),
  (:failed(first, :cycle), :unknown_question(first)),
  (:finish(first), :finished_early(first)),
  (:finish(QuestionId(2)), :unknown_question(QuestionId(2))),
  (:resolve(imported, :yours(:root), false), :not_a_promise(imported)),
  (:resolve(stranger, :yours(:root), false), :not_a_promise(stranger)),
  (:release(stranger), :unknown_export(stranger)),
  (:flush(:root, Flush { embargo, is_ours: false }), :unknown_embargo(embargo)),
  (:flushed(embargo), :unknown_embargo(embargo)),
  (:flush_cancelled(embargo), :unknown_embargo(embargo)),
  (:cancel(QuestionId(999)), :unknown_question(QuestionId(999))),
]

test "a message that breaks the protocol closes the session, and does nothing else" {
  (message, error) = violations[each(0..violations.size)]
  var server = Side.new(2, "disk")
  server.receive(:call(first, :root, "open", [:object(imported)]))
  _ = server.call(server.peer_root(), "ping")

  expect server.receive(message) fails error
  server.receive(:call(QuestionId(3), :root, "ignored", []))
  expect server.is_closed and server.take_messages().is_empty()
  expect story(edit server) == ["disk.open", "failed: {Failure.disconnected}"]
}

test "a repeated cancellation tells the host once, and one after `finish` breaks the protocol" {
  var side = Side.new(1, "disk")
  side.receive(:call(first, :root, "open", []))
  expect story(edit side) == ["disk.open"]
  side.receive(:cancel(first))
  expect story(edit side) == ["cancelled"] and side.take_messages() == [:failed(first, :cancelled)]

  side.receive(:cancel(first))
  expect story(edit side) == [] and side.take_messages() == []

  side.receive(:finish(first))
  expect side.usage().calls == 1
  expect side.receive(:cancel(first)) fails :unknown_question(first)
}

test "flushes that a peer piles up behind an embargo show in the usage" {
  var side = Side.new(1, "disk")
  side.receive(:call(first, :root, "take", [:promise(imported)]))
  echo(edit side, "disk.take")
  side.receive(:resolve(imported, :yours(:root), true))
  for _ in 0..5 {
    side.receive(:flush(:result(first, 0), Flush { embargo, is_ours: true }))
  }

  expect side.usage().flushes == 5
}

test "passing on a reference exports it once, however many embargoes are ahead of it" {
  var side = Side.new(1, "disk")
  side.receive(:call(first, :root, "take", [:promise(imported)]))
  for id in 1..50 {
    side.receive(:resolve(ExportId(id), :promise(ExportId(id + 1)), true))
  }

  echo(edit side, "disk.take")
  expect side.usage().exports == 1
}

test "naming a failed result many times doesn't copy its reason each time" {
  var side = Side.new(1, "disk")
  side.receive(:call(first, :root, "x".repeat(100_000), []))
  some(:invoked(invocation)) = side.next_event() else panic("the call was to the root")
  side.refuse(invocation.reply, :refused("there's no {invocation.body}"))

  refs = List.filled_by(500, index => Descriptor.yours(:result(first, index)))
  expect sim.bytes_allocated(() => side.receive(:call(QuestionId(2), :root, "", refs))) < 1_000_000
}

// An honest program, and an attacker who sends it whatever gets past its checks.
type Siege {
  rng: random.Rng,
  side: Side,
  // There's none if messages are left waiting, since it can't follow replies to those.
  ledger: Ledger<Text>? = Ledger {},
  disclosed: Disclosed = Disclosed {},
  refs: List<Ref> = [],
  replies: List<Reply> = [],
  resolvers: List<Resolver> = [],
  questions: Set<Question> = Set(),
  // Every id that either has used lately. The attacker pays no heed to what kind each was.
  ids: List<Int> = [1],
  last_id: Int = 0,
  own_calls: Int = 0,
}

fn Siege.seen_id(edit self) -> Int { @ids[@ids.size - 1 - @rng.below(min(@ids.size, 12))] }

fn Siege.new_id(edit self) -> Int {
  @last_id += 1
  @ids.push(@last_id)
  @last_id
}

fn Siege.address(edit self) -> Address {
  match @rng.below(5) {
    0 => :root
    1 | 2 => :exported(ExportId(@seen_id()))
    else => :result(QuestionId(@seen_id()), @rng.below(2))
  }
}

// A session treats each of these in a way of its own.
fn Siege.failure(edit self) -> Failure {
  if @rng.below(3) == 0 { :cancelled } else { :cycle }
}

fn Siege.descriptor(edit self) -> Descriptor {
  match @rng.below(12) {
    0 => :broken(@failure())
    1 => :object(ExportId(@new_id()))
    2..=4 => :promise(ExportId(@new_id()))
    else => :yours(@address())
  }
}

fn Siege.forge(edit self) -> Message<Text> {
  id = @seen_id()
  match @rng.below(14) {
    0 => :failed(QuestionId(id), @failure())
    1 => :finish(QuestionId(id))
    2 => :release(ExportId(id))
    3 => :flushed(EmbargoId(id))
    4 => :call(QuestionId(@new_id()), @address(), "theirs {@last_id}", [@descriptor()])
    5 | 6 => :flush(@address(), Flush { embargo: EmbargoId(id), is_ours: @rng.below(4) == 0 })
    7 | 8 => :resolve(ExportId(id), @descriptor(), @rng.below(2) == 0)
    9 => :cancel(QuestionId(id))
    10 => :flush_cancelled(EmbargoId(id))
    else => :returned(QuestionId(id), "", List.filled_by(@rng.below(3), _ => @descriptor()))
  }
}

// A refusal would end the run, so each message is tried on a copy of the session.
fn Siege.attack(edit self) {
  var trial = copy @side
  message = @forge()
  guesses = @disclosed.guesses_in(message)
  trial.receive(message) catch e {
    if @is_only_too_early(message) { expect guesses.has(e) }
    return
  }

  expect guesses == []
  @disclosed.note_received(message)
  if edit @ledger is some(ledger) { ledger.note_received(message) }
  @side = trial
}

// Whether a message that was refused would be accepted once the waiting ones had been taken.
fn Siege.is_only_too_early(self, message: Message<Text>) -> Bool {
  var trial = copy @side
  _ = trial.take_messages()
  trial.receive(message) catch _ { return false }
  true
}

fn Siege.any_ref(edit self) -> Ref {
  @side.share(@refs[@refs.size - 1 - @rng.below(min(@refs.size, 5))])
}

fn Siege.take_reply(edit self) -> Reply? {
  reply = try @replies.pop()
  if edit @ledger is some(ledger) { ledger.note_reply(reply) }
  reply
}

fn Siege.behave(edit self) {
  ref = @any_ref()
  match @rng.below(10) {
    0 if @take_reply() is some(reply) => @side.answer(reply, "", [ref])
    1 if @resolvers.pop() is some(resolver) => @side.resolve(resolver, ref)
    2 => {
      (promise, resolver) = @side.promise()
      @refs.extend([ref, promise])
      @resolvers.push(resolver)
    }
    // Letting go is what would show a reference that an attack has left with too few pins.
    3 | 4 => {
      while @rng.below(4) > 0 and @refs.pop() is some(other) { @side.release(other) }
      @refs.push(ref)
    }
    5 => {
      if @take_reply() is some(reply) { @side.refuse(reply, :refused("no")) }
      if @resolvers.pop() is some(resolver) { @side.reject(resolver, :refused("no")) }
      @side.release(ref)
    }
    6 => {
      if @rng.choice(@questions.keys()) is some(question) {
        if edit @ledger is some(ledger) { ledger.note_cancel(question) }
        @side.cancel(question)
      }

      @side.release(ref)
    }
    else => {
      @own_calls += 1
      question = @side.call(ref, "mine {@own_calls}", [@any_ref()])
      if edit @ledger is some(ledger) { ledger.note_call(question, "mine {@own_calls}") }
      @questions.add(question)
      @refs.extend([ref, @side.promised(question)])
    }
  }
}

fn Siege.take_events(edit self) {
  for event in events(edit @side) {
    if edit @ledger is some(ledger) { ledger.note_event(event) }
    match event {
      :invoked(invocation) => {
        expect invocation.object == "public"
        @replies.push(invocation.reply)
        @refs.extend(invocation.refs)
      }
      :returned(_, answer) => @refs.extend(answer.refs)
      :failed(_, _) | :released(_) | :cancelled(_) => {}
    }

    if event is :returned(question, _) | :failed(question, _) {
      was_open = @questions.swap_remove(question)
      expect was_open
    }
  }
}

fn Siege.observe(edit self) {
  @take_events()
  messages = @side.take_messages()
  @learn_ids(messages)
  for message in messages { @disclosed.note_taken(message) }
  if edit @ledger is some(ledger) {
    ledger.expect_host_was_told()
    ledger.note_all_sent(messages)
    if not @side.is_closed { ledger.expect_usage(@side.usage()) }
  }
}

fn Siege.learn_ids(edit self, messages: [Message<Text>]) {
  for message in messages {
    match message {
      :call(question, _, _, refs) | :returned(question, _, refs) => {
        @ids.push(Int(question))
        for ref in refs {
          if ref is :object(id) | :promise(id) { @ids.push(Int(id)) }
        }
      }
      :resolve(_, :object(id) | :promise(id), _) => @ids.push(Int(id))
      :flush(_, flush) => @ids.push(Int(flush.embargo))
      else => {}
    }
  }
}

fn Siege.end(edit self, secret: Ref) {
  @side.close()
  while @resolvers.pop() is some(resolver) { @side.reject(resolver, :refused("over")) }
  @observe()
  while @take_reply() is some(reply) { @side.refuse(reply, :refused("over")) }
  @observe()
  for ref in @refs + [secret] { @side.release(ref) }
  expect @questions.is_empty()
  expect @side.usage() == nothing
}

test "a lying peer causes no crash, no second ending and no leak" (seed: u64) {
  set_time_limit(120s)
  var siege = Siege { rng: random.new(seed), side: Side.new(1, "public") }
  secret = siege.side.host("secret")
  siege.refs.push(siege.side.peer_root())
  for _ in 0..900 {
    if siege.rng.below(10) == 0 { siege.behave() } else { siege.attack() }
    siege.observe()
  }

  siege.end(secret)
}

test "nor does one that guesses the ids in messages that haven't been taken" (seed: u64) {
  set_time_limit(120s)
  var siege = Siege { rng: random.new(seed), side: Side.new(1, "public"), ledger: none }
  secret = siege.side.host("secret")
  siege.refs.push(siege.side.peer_root())
  for _ in 0..900 {
    if siege.rng.below(4) == 0 { siege.behave() } else { siege.attack() }
    siege.take_events()
    var leaked = copy siege.side
    siege.learn_ids(leaked.take_messages().last_items(3))
    if siege.rng.below(100) == 0 { siege.observe() }
  }

  siege.end(secret)
}
