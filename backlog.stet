// What waits at a reference that can't pass it on yet, oldest first.
import ./wire { Flush }

pub type CallId = distinct Int

pub type Item = call(CallId) | flush(Flush)

pub type Backlog { items: Deque<Item> }

pub fn Backlog.new() -> Backlog { Backlog { items: Deque() } }

pub fn Backlog.is_empty(self) -> Bool { @items.is_empty() }

pub spec fn Backlog.in_order(self) -> [Item] { @items.items() }

pub fn Backlog.push(edit self, item: Item) {
  claim @items.items() == old @items.items() + [item]

  @items.push_back(item)
}

pub fn Backlog.pop(edit self) -> Item? {
  claim if result is some(item) {
    old @items.items() == [item] + @items.items()
  } else {
    old @items.is_empty() and @items.is_empty()
  }

  @items.pop_front()
}

// Puts all of `later` behind what's here. Only the shorter of the two is moved, or a long backlog
// that's handed down a long chain of promises would take quadratic time.
pub fn Backlog.append(edit self, take later: Backlog) {
  spec all = (old @items).items() + (old later).items.items()

  claim @items.items() == all

  if later.items.size <= @items.size {
    while later.pop() is some(item) {
      // Here and below, an item only ever crosses the boundary between the two.
      invariant @items.items() + later.items.items() == all
      decreases later.items.size

      @push(item)
    }
  } else {
    while @items.pop_back() is some(item) {
      invariant @items.items() + later.items.items() == all
      decreases @items.size

      later.items.push_front(item)
    }

    @items = take later.items
  }
}
