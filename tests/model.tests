// What the spec says should happen, with no sides, messages, queues or routes. It only records what
// each reference was declared to stand for, and works out the rest by walking those records.
import pipelining { Failure }

// The model has a reference for this many of each call's results.
pub const slots_per_call = 2

pub type Meaning =
  | open                  // A promise that hasn't been settled.
  | result_of(call: Int)  // A result of a call that hasn't been answered.
  | object(Int)
  | broken(Failure)
  | same_as(reference: Int, earlier_calls: Int)

pub type Fate = unknown | object(Int) | broken(Failure)

// If it's the result of a call, that call is its source.
data Reference { meaning: Meaning, calls: List<Int> = [], source: Int? = none }

pub data Call {
  through: Int,
  arguments: List<Int>,
  results: List<Int>,
  is_delivered: Bool = false,
  is_answered: Bool = false,
  refusal: Failure? = none,
  has_ended: Bool = false,
  has_returned: Bool = false,
  is_cancelled: Bool = false,  // By its caller, before it had ended.
  has_ended_cancelled: Bool = false,
  // A call that had to come after it has been delivered, which only a cancellation can excuse.
  is_skipped: Bool = false,
  is_dropped: Bool = false,  // Its cancellation has had time to get there, and beat any answer.
}

pub type Model { references: List<Reference>, pub readonly calls: List<Call> }

pub fn Model.new() -> Model { Model { references: [], calls: [] } }

pub fn Model.add(edit self, meaning: Meaning) -> Int {
  @references.push(Reference { meaning })
  @references.size - 1
}

pub fn Model.set(edit self, reference: Int, meaning: Meaning) {
  @references[reference].meaning = meaning
}

// What a reference means to whoever is given it now.
pub fn Model.given(self, reference: Int) -> Meaning {
  :same_as(reference, @references[reference].calls.size)
}

pub fn Model.fate(self, reference: Int) -> Fate {
  var at = reference, needs_an_answer = false
  for _ in 0..=@references.size {
    match @references[at].meaning {
      :open => return :unknown
      :object(object) => return if needs_an_answer { :unknown } else { :object(object) }
      :broken(failure) => return :broken(failure)
      :same_as(next, _) => at = next
      :result_of(call) => {
        needs_an_answer = true
        at = @calls[call].through
      }
    }
  }

  :broken(:cycle)
}

pub fn Model.call(edit self, through: Int, given: [Int]) -> Int {
  call = @calls.size
  arguments = given.map(reference => @add(@given(reference)))
  results = List.filled_by(slots_per_call, _ => @add(:result_of(call)))
  for result in results { @references[result].source = call }
  @calls.push(Call { through, arguments, results })
  @references[through].calls.push(call)
  call
}

pub fn Model.answer(edit self, call: Int, given: [Int]) {
  if @calls[call].is_dropped { return }
  @calls[call].is_answered = true
  for index, result in copy @calls[call].results {
    @set(
      result,
      if index < given.size { @given(given[index]) } else { :broken(:no_such_ref(index)) },
    )
  }
}

pub fn Model.refuse(edit self, call: Int, failure: Failure) {
  if @calls[call].is_dropped { return }
  @calls[call].refusal = failure
  for result in copy @calls[call].results { @set(result, :broken(failure)) }
}

pub fn Model.cancel(edit self, call: Int) { @calls[call].is_cancelled = true }

// Whether a reference leads through the result of a cancelled call, or of one that waited on it.
pub fn Model.may_be_cancelled(self, reference: Int) -> Bool {
  var seen = Set<Int>(), unvisited: List<Int> = [reference]
  while unvisited.pop() is some(at) {
    if not seen.add(at) { continue }
    if @references[at].meaning is :same_as(next, _) { unvisited.push(next) }
    call = @references[at].source else continue
    if @calls[call].is_cancelled { return true }
    if not @calls[call].has_returned { unvisited.push(@calls[call].through) }
  }

  false
}

// A call is delivered once, to the right object, after all that were made through its reference
// before it. So are those that were made through a reference before it was passed on.
pub fn Model.expect_delivery(edit self, call: Int, object: Int) {
  var at = @calls[call].through
  expect not @calls[call].is_delivered and @fate(at) == :object(object)
  expect not @calls[call].is_skipped and not @calls[call].is_dropped
  var earlier = @references[at].calls.filter(other => other < call)
  while @references[at].meaning is :same_as(next, earlier_calls) {
    earlier.extend(@references[next].calls[..earlier_calls])
    at = next
  }

  for other in earlier {
    if @calls[other].is_delivered { continue }
    expect @calls[other].is_cancelled or @may_be_cancelled(@calls[other].through)
    @calls[other].is_skipped = true
  }

  @calls[call].is_delivered = true
}

// Returns the failure that a call has to end with, if it's known to have one.
pub fn Model.failure(self, call: Int) -> Failure? {
  if @fate(@calls[call].through) is :broken(failure) { failure } else { @calls[call].refusal }
}

pub fn Model.expect_first_ending(edit self, number: Int, failure: Failure?) {
  is_cancelled = failure is some(:cancelled)
  if @calls[number].is_cancelled {
    expect is_cancelled
  } else if is_cancelled {
    expect @may_be_cancelled(@calls[number].through)
  }

  edit call = @calls[number]
  expect not call.has_ended
  call.has_ended = true
  call.has_returned = failure is none
  call.has_ended_cancelled = is_cancelled
}

// Once nothing is in flight, each cancellation has arrived. If there's no answer yet, every copy of
// the call's results has failed.
pub fn Model.drop_cancelled_calls(edit self) {
  for number in 0..@calls.size {
    edit call = @calls[number]
    if not call.has_ended_cancelled or call.is_answered or call.is_dropped { continue }
    call.is_dropped = true
    for result in copy call.results {
      if @fate(result) is :unknown { @set(result, :broken(:cancelled)) }
    }
  }
}

// Once nothing is in flight, a call only waits for what hasn't been decided.
pub fn Model.expect_nothing_stuck(self) {
  for number, call in @calls {
    if call.has_ended_cancelled { continue }
    expect call.is_delivered == (@fate(call.through) is :object(_))
    expect call.has_ended == (call.is_answered or @failure(number) is not none)
  }
}
