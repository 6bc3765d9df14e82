// The messages that the user has yet to take, oldest first. Until then a call can be recalled,
// which leaves the other side with no way to tell that it was made.
import ./wire { Descriptor, ExportId, Flush, Message, QuestionId }

pub type Outbox<Body: Owned + Copy> {
  messages: List<Message<Body>?> = [],  // One that's removed leaves a gap.
  pub readonly size: Size = 0,
  // Where to find each call, the resolution of each export, and the flushes to each call's results.
  calls: Map<QuestionId, Size> = Map(),
  resolutions: Map<ExportId, Size> = Map(),
  flushes: Map<QuestionId, List<Size>> = Map(),
  replies: Set<QuestionId> = Set(),  // The other side's questions whose answer or failure is here.
  // Other messages may still carry the results of these. Those are broken on the way out.
  recalled_since_sweep: Set<QuestionId> = Set(),
  total_weight: Int = 0,
  removed_weight: Int = 0,
  // All that has been pushed, and recalled, since the messages were last taken.
  pub readonly history: ProofOnly<List<Message<Body>>> = proof_only([]),
  pub readonly recalled: ProofOnly<List<QuestionId>> = proof_only([]),
}
  claim @size == without_gaps(@messages).size
  claim is_left_of(@messages, @history, @recalled)
  claim if @recalled.is_empty() { identical(@messages, entries_of(@history)) }
  claim every question: QuestionId {
    if @recalled_since_sweep.has(question) { @recalled.has(question) }
  }
  claim every at, entry in @messages {
    if entry is some(:call(question, ..)) {
      @calls.get(question) == at and not @recalled.has(question)
    }
  }
  claim every entry in @messages {
    if entry is some(:returned(question, ..) | :failed(question, _)) { @replies.has(question) }
  }
  claim every question, at in @calls {
    at < @messages.size and @messages[at] is some(:call(id, ..)) and id == question
  }
  claim every _, at in @resolutions {
    at < @messages.size and @messages[at] is none | some(:resolve(..))
  }
  claim every question, positions in @flushes {
    every at in positions { is_flush_or_gap(@messages, at, question) }
  }

// What went with a recalled call, and so is left for the session to end.
pub data Unsent { exports: List<ExportId>, flushes: List<Flush> }

pub fn Outbox.new() -> Outbox<Body> { Outbox {} }

pub fn Outbox.has_call(self, question: QuestionId) -> Bool { @calls.has(question) }

pub fn Outbox.has_reply(self, question: QuestionId) -> Bool { @replies.has(question) }

pub fn Outbox.push(edit self, take message: Message<Body>) {
  proved require if message is :call(question, ..) { not @recalled.has(question) }
  claim identical(@history, old @history + [old message]) and @recalled == old @recalled

  at = @messages.size
  match message {
    :call(question, ..) => if @calls.put(question, at) is not none { panic("a call is sent once") }
    :returned(question, ..) | :failed(question, _) => @replies.add(question)
    :resolve(id, ..) => @resolutions[id] = at
    :flush(:result(question, _), _) => @flushes.get_or_insert(question, []).push(at)
    else => {}
  }

  @total_weight += weight_of(message)
  @history = proof_only(@history + [message])
  @messages.push(message)
  @size += 1
}

pub fn Outbox.take_all(edit self) -> List<Message<Body>> {
  claim is_left_of(entries_of(result), old @history, old @recalled)
  claim result.size == old @size
  claim if (old @recalled).is_empty() { identical(result, old @history) }
  claim every message in result {
    any pushed in old @history { stands_for(message, pushed, old @recalled) }
  } by {
    all_were_pushed(entries_of(result), old @history, old @recalled)
  }

  claim every message in result {
    if message is :call(question, ..) {
      (old self).has_call(question) and not (old @recalled).has(question)
    }
  }

  claim @history.is_empty() and @recalled.is_empty() and @messages.is_empty()

  if not @recalled_since_sweep.is_empty() {
    break_all_results(edit @messages, @recalled_since_sweep)
  }

  spec entries = @messages
  proof still_left(old @messages, entries, @history, @recalled, @recalled)
  proof left_without_gaps(entries, @history, @recalled)
  proof same_gaps(old @messages, entries)
  taken = take_entries(edit @messages)

  // This keeps the memory, since allocating it for each message would slow short exchanges by a
  // sixth.
  @calls.clear()
  @resolutions.clear()
  @flushes.clear()
  @replies.clear()
  @recalled_since_sweep.clear()
  @size = 0
  @total_weight = 0
  @removed_weight = 0
  @history = proof_only([])
  @recalled = proof_only([])
  taken
}

// Removes a call, the resolutions of the promises that it exports, and the flushes to its results.
// The calls to its results have to be recalled too.
pub fn Outbox.recall(edit self, question: QuestionId) -> Unsent {
  claim identical(@history, old @history) and @recalled == old @recalled + [question]

  :call(_, _, _, refs) = @remove(@calls[question]) else misplaced()
  unsent = Unsent { exports: @recall_exports(refs), flushes: @recall_flushes(question) }

  // Sweeping only once half of the weight is gone keeps the average cost constant.
  if 2 * @removed_weight > @total_weight { @sweep() }
  unsent
}

// A promise's resolution can export another reference, which may be a promise too.
fn Outbox.recall_exports(edit self, take unvisited: List<Descriptor>) -> List<ExportId> {
  proved require not @recalled.is_empty()
  claim identical(@history, old @history) and @recalled == old @recalled

  var exports = List<ExportId>()
  while unvisited.pop() is some(descriptor) {
    :object(id) | :promise(id) = descriptor else continue
    exports.push(id)
    at = @resolutions.swap_remove(id) else continue
    :resolve(_, to, _) = @remove(at) else misplaced()
    unvisited.push(to)
  }

  exports
}

fn Outbox.recall_flushes(edit self, question: QuestionId) -> List<Flush> {
  proved require @recalled.has(question)
  claim identical(@history, old @history) and @recalled == old @recalled

  var flushes = List<Flush>()
  positions = @flushes.swap_remove(question) else return flushes
  for at in positions {
    invariant every other in positions { is_flush_or_gap(@messages, other, question) }

    :flush(_, flush) = @remove(at) else misplaced()
    flushes.push(flush)
  }

  flushes
}

fn Outbox.remove(edit self, at: Size) -> Message<Body> {
  proved require at < @messages.size
    and if @messages[at] is some(message) {
      message is :call(..) or may_be_dropped(message, @recalled)
    }

  claim identical(@history, old @history) and identical((old @messages)[at], some(result))
  claim @recalled
    == if result is :call(question, ..) { old @recalled + [question] } else { old @recalled }

  message = @messages[at].take() else misplaced()
  @size -= 1
  @removed_weight += weight_of(message)
  if message is :call(question, ..) {
    @calls.swap_remove(question)
    @recalled_since_sweep.add(question)
    @recalled = proof_only(@recalled + [question])
  }

  proof still_left(old @messages, @messages, @history, old @recalled, @recalled)
  message
}

fn Outbox.sweep(edit self) {
  proved require not @recalled.is_empty()
  claim identical(@history, old @history) and @recalled == old @recalled

  (history, recalled) = (@history, @recalled)
  left = @take_all()
  spec all = left
  for at, message in take left {
    invariant identical(@messages, entries_of(all[..at])) and @recalled.is_empty()

    @push(message)
  }

  @history = history
  @recalled = recalled
}

// What it costs a sweep to go through a message.
fn weight_of<Body>(message: Message<Body>) -> Int {
  if message is :call(_, _, _, refs) | :returned(_, _, refs) { 1 + refs.size } else { 1 }
}

fn take_entries<Body: Owned + Copy>(edit entries: List<Message<Body>?>) -> List<Message<Body>> {
  claim identical(entries_of(result), without_gaps(old entries)) and entries.is_empty()

  var taken = List<Message<Body>>()
  taken.reserve(entries.size)
  for edit entry in entries {
    if entry.take() is some(message) { taken.push(message) }
  }

  entries.clear()
  taken
}

fn break_all_results<Body: Owned>(edit entries: List<Message<Body>?>, recalled: Set<QuestionId>) {
  for edit entry in entries {
    match edit entry {
      some(:call(_, _, _, refs) | :returned(_, _, refs)) => for edit ref in refs {
        break_result(edit ref, recalled)
      }
      some(:resolve(_, to, _)) => break_result(edit to, recalled)
      else => {}
    }
  }
}

fn break_result(edit ref: Descriptor, recalled: Set<QuestionId>) {
  if ref is :yours(:result(question, _)) and recalled.has(question) { ref = :broken(:cancelled) }
}

fn misplaced() -> never { panic("a message stays where it was put until it's removed") }

// The claims above are written in terms of these definitions, which are never compiled.

pub spec fn entries_of<Body: Owned + Copy>(messages: [Message<Body>]) -> [Message<Body>?] {
  messages.map(message => some(message))
}

spec fn without_gaps<Body: Owned + Copy>(entries: [Message<Body>?]) -> [Message<Body>?] {
  entries.filter(entry => entry is not none)
}

spec fn is_flush_or_gap<Body>(entries: [Message<Body>?], at: Size, question: QuestionId) -> Bool {
  at < entries.size
    and (entries[at] is none or (entries[at] is some(:flush(:result(id, _), _)) and id == question))
}

// Apart from gaps, the entries are the messages of `history`, in order. Only recalls have left any
// out, or changed them.
pub spec fn is_left_of<Body: Owned + Copy>(
  entries: [Message<Body>?],
  history: [Message<Body>],
  recalled: [QuestionId],
) -> Bool {
  decreases entries.size + history.size

  if entries.last() is some(none) {
    return is_left_of(entries[..entries.size - 1], history, recalled)
  }

  pushed = history.last() else return entries.is_empty()
  earlier = history[..history.size - 1]
  (may_be_dropped(pushed, recalled) and is_left_of(entries, earlier, recalled))
    or (entries.last() is some(some(message))
      and stands_for(message, pushed, recalled)
      and is_left_of(entries[..entries.size - 1], earlier, recalled))
}

spec fn may_be_dropped<Body>(message: Message<Body>, recalled: [QuestionId]) -> Bool {
  match message {
    :call(question, ..) | :flush(:result(question, _), _) => recalled.has(question)
    :resolve(..) => not recalled.is_empty()
    else => false
  }
}

// A message is as it was pushed, except that the results of recalled calls may be broken.
pub spec fn stands_for<Body>(
  message: Message<Body>,
  pushed: Message<Body>,
  recalled: [QuestionId],
) -> Bool {
  match pushed {
    :call(question, target, body, refs) => message is :call(id, to, said, given)
      and id == question
      and to == target
      and identical(said, body)
      and are_kept(given, refs, recalled)
    :returned(question, body, refs) => message is :returned(id, said, given)
      and id == question
      and identical(said, body)
      and are_kept(given, refs, recalled)
    :resolve(promise, ref, is_held) => message is :resolve(id, given, held)
      and id == promise
      and held == is_held
      and is_kept(given, ref, recalled)
    else => identical(message, pushed)
  }
}

spec fn are_kept(given: [Descriptor], refs: [Descriptor], recalled: [QuestionId]) -> Bool {
  given.size == refs.size and every at in 0..refs.size { is_kept(given[at], refs[at], recalled) }
}

spec fn is_kept(given: Descriptor, ref: Descriptor, recalled: [QuestionId]) -> Bool {
  given == ref
    or (given is :broken(:cancelled)
      and ref is :yours(:result(question, _))
      and recalled.has(question))
}

// Further recalls may drop or change more of the entries.
proof fn still_left<Body: Owned + Copy>(
  before: [Message<Body>?],
  after: [Message<Body>?],
  history: [Message<Body>],
  earlier: [QuestionId],
  recalled: [QuestionId],
) {
  require is_left_of(before, history, earlier) and earlier.is_prefix_of(recalled)
  require after.size == before.size
    and every at in 0..before.size { becomes(before[at], after[at], recalled) }

  claim is_left_of(after, history, recalled)
  decreases before.size + history.size

  last = before.size - 1
  if before.last() is some(none) {
    still_left(before[..last], after[..last], history, earlier, recalled)
  } else if history.last() is some(pushed) {
    rest = history[..history.size - 1]
    if may_be_dropped(pushed, earlier) and is_left_of(before, rest, earlier) {
      still_left(before, after, rest, earlier, recalled)
      left_after_dropping(after, rest, recalled, pushed)
    } else {
      still_left(before[..last], after[..last], rest, earlier, recalled)
      prove becomes(before[last], after[last], recalled)
      if after[last] is none { left_after_dropping(after[..last], rest, recalled, pushed) }
    }

    prove identical(rest + [pushed], history)
  }
}

spec fn becomes<Body>(
  before: Message<Body>?,
  after: Message<Body>?,
  recalled: [QuestionId],
) -> Bool {
  message = before else return after is none
  if after is some(changed) {
    stands_for(changed, message, recalled)
  } else {
    may_be_dropped(message, recalled)
  }
}

proof fn left_after_dropping<Body: Owned + Copy>(
  entries: [Message<Body>?],
  history: [Message<Body>],
  recalled: [QuestionId],
  dropped: Message<Body>,
) {
  require is_left_of(entries, history, recalled) and may_be_dropped(dropped, recalled)
  claim is_left_of(entries, history + [dropped], recalled)
  decreases entries.size

  if entries.last() is some(none) {
    left_after_dropping(entries[..entries.size - 1], history, recalled, dropped)
  }
}

proof fn left_without_gaps<Body: Owned + Copy>(
  entries: [Message<Body>?],
  history: [Message<Body>],
  recalled: [QuestionId],
) {
  require is_left_of(entries, history, recalled)
  claim is_left_of(without_gaps(entries), history, recalled)
  decreases entries.size + history.size

  last = entries.size - 1
  if entries.last() is some(none) {
    left_without_gaps(entries[..last], history, recalled)
  } else if history.last() is some(pushed) {
    rest = history[..history.size - 1]
    if may_be_dropped(pushed, recalled) and is_left_of(entries, rest, recalled) {
      left_without_gaps(entries, rest, recalled)
    } else {
      left_without_gaps(entries[..last], rest, recalled)
    }
  }
}

proof fn same_gaps<Body: Owned + Copy>(before: [Message<Body>?], after: [Message<Body>?]) {
  require after.size == before.size
    and every at in 0..before.size { (before[at] is none) == (after[at] is none) }

  claim without_gaps(after).size == without_gaps(before).size
  decreases before.size

  last = before.size - 1
  if last >= 0 { same_gaps(before[..last], after[..last]) }
}

proof fn all_were_pushed<Body: Owned + Copy>(
  entries: [Message<Body>?],
  history: [Message<Body>],
  recalled: [QuestionId],
) {
  require is_left_of(entries, history, recalled)
  claim every entry in entries {
    if entry is some(message) {
      any pushed in history { stands_for(message, pushed, recalled) }
    }
  }

  decreases entries.size + history.size

  last = entries.size - 1
  if entries.last() is some(none) {
    all_were_pushed(entries[..last], history, recalled)
  } else if history.last() is some(pushed) {
    rest = history[..history.size - 1]
    is_dropped = may_be_dropped(pushed, recalled) and is_left_of(entries, rest, recalled)
    all_were_pushed(if is_dropped { entries } else { entries[..last] }, rest, recalled)
  }
}
