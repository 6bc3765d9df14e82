import ./wire { Address, EmbargoId }

// A number picks one of the calls or exports so far.
type Carried = object | promise | result(u8)

type Change =
  | call(Carried, Carried)
  | answer(Carried)
  | resolve(u8, Carried)
  | flush(u8)
  | recall(u8)
  | take_all

// Keeps a plain list beside the outbox, and searches all of it for each recall.
type Pair {
  outbox: Outbox<Int> = Outbox.new(),
  list: List<Message<Int>> = [],
  questions: List<QuestionId> = [],
  promises: List<ExportId> = [],
  last_id: Int = 0,
}

fn Pair.new_id(edit self) -> Int {
  @last_id += 1
  @last_id
}

fn Pair.push(edit self, message: Message<Int>) {
  @outbox.push(message)
  @list.push(message)
}

fn Pair.address(self, choice: u8) -> Address {
  if @questions.is_empty() { :root } else { :result(@questions[choice % @questions.size], 0) }
}

fn Pair.describe(edit self, carried: Carried) -> Descriptor {
  id = ExportId(@new_id())
  if carried is :promise { @promises.push(id) }
  match carried {
    :object => :object(id)
    :promise => :promise(id)
    :result(choice) => :yours(@address(choice))
  }
}

fn Pair.recall(edit self, question: QuestionId) {
  is_waiting = @list.any(message => message is :call(id, ..) and id == question)
  expect @outbox.has_call(question) == is_waiting
  if not is_waiting { return }
  Unsent { exports, flushes } = @outbox.recall(question)
  expect not @outbox.has_call(question)

  var kept = List<Message<Int>>(), carried = List<Descriptor>(), cut_short = List<Flush>()
  for message in @list {
    match message {
      :call(id, _, _, refs) if id == question => carried.extend(refs)
      :resolve(id, to, _) if carried.has(:promise(id)) => carried.push(to)
      :flush(:result(id, _), flush) if id == question => cut_short.push(flush)
      :call(id, to, body, refs) =>
        kept.push(:call(id, to, body, refs.map(ref => without(question, ref))))
      :returned(id, body, refs) =>
        kept.push(:returned(id, body, refs.map(ref => without(question, ref))))
      :resolve(id, to, is_held) => kept.push(:resolve(id, without(question, to), is_held))
      else => kept.push(message)
    }
  }

  @list = kept
  ids = carried.filter_map(ref => if ref is :object(id) | :promise(id) { some(id) } else { none })
  expect exports.sorted() == ids.sorted() and flushes == cut_short
}

fn without(question: QuestionId, ref: Descriptor) -> Descriptor {
  if ref == :yours(:result(question, 0)) { :broken(:cancelled) } else { ref }
}

test "an outbox gives the messages that a plain list would" (changes: List<Change>) {
  var pair = Pair {}
  for change in changes {
    id = pair.new_id()
    match change {
      :call(first, second) => {
        refs = [first, second].map(carried => pair.describe(carried))
        pair.push(:call(QuestionId(id), :root, id, refs))
        pair.questions.push(QuestionId(id))
      }
      :answer(carried) => pair.push(:returned(QuestionId(id), id, [pair.describe(carried)]))
      :resolve(choice, to) => if not pair.promises.is_empty() {
        promise = pair.promises.remove(choice % pair.promises.size)
        pair.push(:resolve(promise, pair.describe(to), false))
      }
      :flush(choice) =>
        pair.push(:flush(pair.address(choice), Flush { embargo: EmbargoId(id), is_ours: true }))
      :recall(choice) => if not pair.questions.is_empty() {
        pair.recall(pair.questions.remove(choice % pair.questions.size))
      }
      :take_all => expect pair.outbox.take_all() == replace(edit pair.list, [])
    }

    var outbox = copy pair.outbox
    expect outbox.take_all() == pair.list
  }
}

test "recalled calls don't pile up behind one that stays" {
  var outbox = Outbox<Int>.new()
  outbox.push(:call(QuestionId(0), :root, 0, []))
  for id in 1..100 {
    outbox.push(:call(QuestionId(id), :root, id, [:promise(ExportId(id))]))
    outbox.push(:resolve(ExportId(id), :yours(:root), false))
    outbox.push(:flush(:result(QuestionId(id), 0), Flush { embargo: EmbargoId(id), is_ours: true }))
    _ = outbox.recall(QuestionId(id))
    expect outbox.messages.size == 1
      and outbox.calls.size == 1
      and outbox.recalled_since_sweep.is_empty()
    expect outbox.resolutions.is_empty() and outbox.flushes.is_empty()
  }
}
