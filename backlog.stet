// What waits at a reference that can't pass it on yet, oldest first.
import ./wire { Flush }

pub type CallId = distinct Int

pub type Item = call(CallId) | flush(Flush)

pub type Backlog { items: Deque<Item> }

pub fn Backlog.new() -> Backlog { Backlog { items: Deque() } }

pub fn Backlog.is_empty(self) -> Bool { @items.is_empty() }

pub fn Backlog.push(edit self, item: Item) { @items.push_back(item) }

pub fn Backlog.pop(edit self) -> Item? { @items.pop_front() }

// Puts all of `later` behind what's here. Only the shorter of the two is moved, or a long backlog
// that's handed down a long chain of promises would take quadratic time.
pub fn Backlog.append(edit self, take later: Backlog) {
  if later.items.size <= @items.size {
    while later.pop() is some(item) { @push(item) }
  } else {
    while @items.pop_back() is some(item) { later.items.push_front(item) }
    @items = take later.items
  }
}
