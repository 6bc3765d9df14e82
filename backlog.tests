import ./wire { EmbargoId }

type Change = call | flush | pop | remove(u8) | append

test "two backlogs keep the order that plain lists would" (changes: List<(Bool, Change)>) {
  var backlogs = [Backlog.new(), Backlog.new()], lists = [List<Item>(), List<Item>()]
  for id, (is_first, change) in changes {
    at = if is_first { 0 } else { 1 }
    match change {
      :call | :flush => {
        flush = Flush { embargo: EmbargoId(id), is_ours: true }
        item: Item = if change is :call { :call(CallId(id)) } else { :flush(flush) }
        backlogs[at].push(item)
        lists[at].push(item)
      }
      :pop => {
        oldest = if lists[at].is_empty() { none } else { some(lists[at].remove(0)) }
        expect backlogs[at].pop() == oldest
      }
      :remove(choice) => if lists[at].get(choice % (lists[at].size + 1)) is some(:call(call)) {
        backlogs[at].remove(call)
        lists[at].retain(item => item != :call(call))
      }
      :append => {
        later = replace(edit backlogs[1 - at], Backlog.new())
        backlogs[at].append(later)
        rest = replace(edit lists[1 - at], [])
        lists[at].append(rest)
      }
    }

    expect backlogs[at].is_empty() == lists[at].is_empty()
    expect backlogs[at].count_flushes() == lists[at].count(item => item is :flush(_))
    expect backlogs[at].has_had_calls or not lists[at].any(item => item is :call(_))
  }

  for at, list in lists {
    for item in list { expect backlogs[at].pop() == item }
    expect backlogs[at].pop() is none
  }
}

test "removed calls don't pile up behind one that stays" {
  var backlog = Backlog.new()
  backlog.push(:call(CallId(0)))
  for id in 1..100 {
    backlog.push(:call(CallId(id)))
    backlog.remove(CallId(id))
    expect backlog.items.size <= 2 and backlog.removed.count() <= 1
  }
}
