// The messages that the user has yet to take, oldest first. Until then a call can be recalled,
// which leaves the other side with no way to tell that it was made.
import ./wire { Descriptor, ExportId, Flush, Message, QuestionId }

pub type Outbox<Body: Owned + Copy> {
  messages: List<Message<Body>?> = [],  // One that's removed leaves a gap.
  // Where to find each call, the resolution of each export, and the flushes to each call's results.
  calls: Map<QuestionId, Size> = Map(),
  resolutions: Map<ExportId, Size> = Map(),
  flushes: Map<QuestionId, List<Size>> = Map(),
  // Other messages may still carry the results of these. Those are broken on the way out.
  recalled: Set<QuestionId> = Set(),
  total_weight: Int = 0,
  removed_weight: Int = 0,
  // All that was pushed since the messages were last taken, even if it has been recalled.
  pub readonly history: ProofOnly<List<Message<Body>>> = proof_only([]),
}

// What went with a recalled call, and so is left for the session to end.
pub data Unsent { exports: List<ExportId>, flushes: List<Flush> }

pub fn Outbox.new() -> Outbox<Body> { Outbox {} }

pub fn Outbox.push(edit self, take message: Message<Body>) {
  at = @messages.size
  match message {
    :call(question, ..) => @calls[question] = at
    :resolve(id, ..) => @resolutions[id] = at
    :flush(:result(question, _), _) => @flushes.get_or_insert(question, []).push(at)
    else => {}
  }

  @total_weight += weight_of(message)
  @history = proof_only(@history + [message])
  @messages.push(message)
}

pub fn Outbox.take_all(edit self) -> List<Message<Body>> {
  var taken = List<Message<Body>>()
  taken.reserve(@messages.size)
  for edit entry in @messages {
    if entry.take() is some(message) { taken.push(break_results(message, @recalled)) }
  }

  @clear()
  taken
}

// This keeps the memory, since allocating it for each message would slow short exchanges by a
// fifth.
pub fn Outbox.clear(edit self) {
  @messages.clear()
  @calls.clear()
  @resolutions.clear()
  @flushes.clear()
  @recalled.clear()
  @total_weight = 0
  @removed_weight = 0
  @history = proof_only([])
}

// Removes a call, the resolutions of the promises that it exports, and the flushes to its results.
// Returns none if its message isn't here. The calls to its results have to be recalled too.
pub fn Outbox.recall(edit self, question: QuestionId) -> Unsent? {
  at = try @calls.swap_remove(question)
  @recalled.add(question)
  :call(_, _, _, refs) = @remove(at) else misplaced()
  unsent = Unsent { exports: @recall_exports(refs), flushes: @recall_flushes(question) }

  // Sweeping only once half of the weight is gone keeps the average cost constant.
  if 2 * @removed_weight > @total_weight { @sweep() }
  unsent
}

// A promise's resolution can export another reference, which may be a promise too.
fn Outbox.recall_exports(edit self, take unvisited: List<Descriptor>) -> List<ExportId> {
  var exports = List<ExportId>()
  while unvisited.pop() is some(descriptor) {
    :object(id) | :promise(id) = descriptor else continue
    exports.push(id)
    at = @resolutions.swap_remove(id) else continue
    :resolve(_, to, _) = @remove(at) else misplaced()
    unvisited.push(to)
  }

  exports
}

fn Outbox.recall_flushes(edit self, question: QuestionId) -> List<Flush> {
  positions = @flushes.swap_remove(question) else return []
  positions.map(at => if @remove(at) is :flush(_, flush) { flush } else { misplaced() })
}

fn Outbox.remove(edit self, at: Size) -> Message<Body> {
  message = @messages[at].take() else misplaced()
  @removed_weight += weight_of(message)
  message
}

fn Outbox.sweep(edit self) {
  history = @history
  for message in take @take_all() { @push(message) }
  @history = history
}

// What it costs a sweep to go through a message.
fn weight_of<Body>(message: Message<Body>) -> Int {
  if message is :call(_, _, _, refs) | :returned(_, _, refs) { 1 + refs.size } else { 1 }
}

fn break_results<Body: Owned>(
  take message: Message<Body>,
  recalled: Set<QuestionId>,
) -> Message<Body> {
  match edit message {
    :call(_, _, _, refs) | :returned(_, _, refs) => for edit ref in refs {
      break_result(edit ref, recalled)
    }
    :resolve(_, to, _) => break_result(edit to, recalled)
    else => {}
  }

  message
}

fn break_result(edit ref: Descriptor, recalled: Set<QuestionId>) {
  if ref is :yours(:result(question, _)) and recalled.has(question) { ref = :broken(:cancelled) }
}

fn misplaced() -> never { panic("a message stays where it was put until it's removed") }
