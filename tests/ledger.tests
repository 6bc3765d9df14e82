// What one side has to remember, worked out only from the messages that it has sent and received.
import pipelining { Descriptor, ExportId, Message, QuestionId, Usage }

pub data Ledger {
  exports: Set<ExportId> = Set(),
  imports: Set<ExportId> = Set(),
  // The other side's questions, until it finishes them.
  questions: Set<QuestionId> = Set(),
  // The other side's flushes that came in, less those that went on or ended.
  their_flushes: Int = 0,
  // This side's flushes that came back. No message shows when one of these ends.
  own_flushes: Int = 0,
}

pub fn Ledger.note_sent<Body>(edit self, message: Message<Body>) {
  @exports.extend(exports_in(message))
  match message {
    :release(id) => {
      was_imported = @imports.swap_remove(id)
      expect was_imported
    }
    :flush(_, flush) if not flush.is_ours => @their_flushes -= 1
    :flushed(_) => @their_flushes -= 1
    else => {}
  }
}

pub fn Ledger.note_received<Body>(edit self, message: Message<Body>) {
  @imports.extend(exports_in(message))
  match message {
    :call(question, ..) => @questions.add(question)
    :finish(question) => @questions.swap_remove(question)
    :release(id) => @exports.swap_remove(id)
    :flush(_, flush) => if flush.is_ours { @their_flushes += 1 } else { @own_flushes += 1 }
    else => {}
  }
}

// The session has to be open, with all of its messages noted. `own_questions` is how many calls its
// user has made and not yet seen the end of.
pub fn Ledger.expect_usage(self, usage: Usage, own_questions: Int) {
  expect usage.imports == @imports.size
  expect usage.exports == @exports.size
  expect usage.calls == own_questions + @questions.size
  expect @their_flushes <= usage.flushes <= @their_flushes + @own_flushes
  expect usage.references >= @imports.size
}

fn exports_in<Body>(message: Message<Body>) -> List<ExportId> {
  descriptors: List<Descriptor> = match message {
    :call(_, _, _, refs) | :returned(_, _, refs) => copy refs
    :resolve(_, to, _) => [to]
    else => []
  }

  descriptors.filter_map(each => if each is :object(id) | :promise(id) { some(id) } else { none })
}
