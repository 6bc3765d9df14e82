// What one side has to remember, and what its host may be told, worked out only from its user's
// calls, its events and its messages. No two calls may have the same body.
import pipelining { Descriptor, Event, ExportId, Message, Question, QuestionId, Reply, Usage }

// One stay of a call at this side. A call that's forwarded back has several.
type Visit = distinct Int

pub data Ledger<Body: Key + Owned + Copy> {
  exports: Set<ExportId> = Set(),
  imports: Set<ExportId> = Set(),
  visits: Int = 0,
  latest_visits: Map<Body, Visit> = Map(),
  // A visit is remembered while it's in any of the next four, and this counts those.
  pins: Map<Visit, Int> = Map(),
  own_questions: Map<Question, Visit> = Map(),      // Until the user takes their endings.
  their_questions: Map<QuestionId, Visit> = Map(),  // Until the other side finishes them.
  sent: Map<QuestionId, Visit> = Map(),             // Until the other side replies.
  taken: Map<Reply, Visit> = Map(),                 // Until the host replies.
  cancelled: Set<Visit> = Set(),
  told: Set<Visit> = Set(),
  // The other side's flushes that came in, less those that went on or ended.
  their_flushes: Int = 0,
  // This side's flushes that came back. No message shows when one of these ends.
  own_flushes: Int = 0,
}

fn Ledger.arrive(edit self, body: Body) -> Visit {
  @visits += 1
  @latest_visits[body] = Visit(@visits)
  @pin(body)
}

fn Ledger.pin(edit self, body: Body) -> Visit {
  visit = @latest_visits[body]
  @pins.increment(visit)
  visit
}

fn Ledger.let_go(edit self, pinned: Visit?) {
  visit = pinned else panic("a call ended that wasn't open")
  @pins[visit] -= 1
  if @pins[visit] == 0 { @pins.swap_remove(visit) }
}

pub fn Ledger.note_call(edit self, question: Question, body: Body) {
  @own_questions[question] = @arrive(body)
}

pub fn Ledger.note_cancel(edit self, question: Question) {
  @cancelled.add(@own_questions[question])
}

pub fn Ledger.note_reply(edit self, reply: Reply) { @let_go(@taken.swap_remove(reply)) }

pub fn Ledger.note_event<Body: Key + Owned + Copy, Object>(edit self, event: Event<Object, Body>) {
  match event {
    :invoked(invocation) => {
      visit = @pin(invocation.body)
      expect not @cancelled.has(visit)
      @taken[invocation.reply] = visit
    }
    :cancelled(reply) => {
      is_news = @told.add(@taken[reply])
      expect is_news and @cancelled.has(@taken[reply])
    }
    :returned(question, _) | :failed(question, _) => @let_go(@own_questions.swap_remove(question))
    :released(_) => {}
  }
}

// All of the session's events have to have been noted.
pub fn Ledger.expect_host_was_told(self) {
  expect @taken.all((_, visit) => @told.has(visit) == @cancelled.has(visit))
}

// Notes all that one `take_messages` returned. A call that was cancelled by then mustn't be there.
pub fn Ledger.note_all_sent(edit self, messages: [Message<Body>]) {
  for message in messages { @note_sent(message) }
  for message in messages {
    :call(question, ..) = message else continue
    expect not @cancelled.has(@sent[question]) and not messages.has(:cancel(question))
  }
}

fn Ledger.note_sent(edit self, message: Message<Body>) {
  @exports.extend(exports_in(message))
  match message {
    :call(question, _, body, _) => @sent[question] = @pin(body)
    :release(id) => {
      was_imported = @imports.swap_remove(id)
      expect was_imported
    }
    :flush(_, flush) if not flush.is_ours => @their_flushes -= 1
    :flushed(_) | :flush_cancelled(_) => @their_flushes -= 1
    else => {}
  }
}

pub fn Ledger.note_received(edit self, message: Message<Body>) {
  @imports.extend(exports_in(message))
  match message {
    :call(question, _, body, _) => @their_questions[question] = @arrive(body)
    :returned(question, ..) | :failed(question, _) => @let_go(@sent.swap_remove(question))
    :finish(question) => @let_go(@their_questions.swap_remove(question))
    :cancel(question) => @cancelled.add(@their_questions[question])
    :release(id) => @exports.swap_remove(id)
    :flush(_, flush) => if flush.is_ours { @their_flushes += 1 } else { @own_flushes += 1 }
    else => {}
  }
}

// The session has to be open, with all of its messages noted.
pub fn Ledger.expect_usage(self, usage: Usage) {
  expect usage.imports == @imports.size
  expect usage.exports == @exports.size
  expect usage.calls == @pins.size
  expect @their_flushes <= usage.flushes <= @their_flushes + @own_flushes
  expect usage.references >= @imports.size
}

pub fn exports_in<Body>(message: Message<Body>) -> List<ExportId> {
  descriptors: List<Descriptor> = match message {
    :call(_, _, _, refs) | :returned(_, _, refs) => copy refs
    :resolve(_, to, _) => [to]
    else => []
  }

  descriptors.filter_map(each => if each is :object(id) | :promise(id) { some(id) } else { none })
}
