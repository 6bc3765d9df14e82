// What the other side can know of a session's ids, worked out only from the messages that were
// taken.
import pipelining { Address, Descriptor, EmbargoId, ExportId, Message, ProtocolError, QuestionId }
import ./ledger { exports_in }

pub data Disclosed {
  questions: Set<QuestionId> = Set(),
  exports: Set<ExportId> = Set(),
  embargoes: Set<EmbargoId> = Set(),
  replies: Set<QuestionId> = Set(),  // Until they're finished, since those ids can be used again.
}

pub fn Disclosed.note_taken(edit self, message: Message<Text>) {
  @exports.extend(exports_in(message))
  match message {
    :call(question, ..) => @questions.add(question)
    :returned(question, ..) | :failed(question, _) => @replies.add(question)
    :flush(_, flush) if flush.is_ours => @embargoes.add(flush.embargo)
    else => {}
  }
}

pub fn Disclosed.note_received(edit self, message: Message<Text>) {
  if message is :finish(question) { @replies.swap_remove(question) }
}

// Returns the error for each id in a message that its sender could only have guessed.
pub fn Disclosed.guesses_in(self, message: Message<Text>) -> List<ProtocolError> {
  match message {
    :call(_, target, _, refs) => @guess_at(target) + @guesses_among(refs)
    :returned(question, _, refs) => @guess_of_question(question) + @guesses_among(refs)
    :failed(question, _) => @guess_of_question(question)
    :finish(question) => if @replies.has(question) { [] } else { [:finished_early(question)] }
    :resolve(_, to, _) => @guesses_among([to])
    :release(id) => @guess_at(:exported(id))
    :flush(target, flush) if flush.is_ours => @guess_at(target)
    :flush(target, flush) => @guess_at(target) + @guess_of_embargo(flush.embargo)
    :flushed(embargo) | :flush_cancelled(embargo) => @guess_of_embargo(embargo)
    :cancel(_) => []
  }
}

fn Disclosed.guess_at(self, address: Address) -> List<ProtocolError> {
  if address is :exported(id) and not @exports.has(id) { [:unknown_export(id)] } else { [] }
}

fn Disclosed.guesses_among(self, refs: [Descriptor]) -> List<ProtocolError> {
  refs.flat_map(ref => if ref is :yours(address) { @guess_at(address) } else { [] })
}

fn Disclosed.guess_of_question(self, question: QuestionId) -> List<ProtocolError> {
  if @questions.has(question) { [] } else { [:unknown_question(question)] }
}

fn Disclosed.guess_of_embargo(self, embargo: EmbargoId) -> List<ProtocolError> {
  if @embargoes.has(embargo) { [] } else { [:unknown_embargo(embargo)] }
}
