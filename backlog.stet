// What waits at a reference that can't pass it on yet, oldest first.
import ./small_set { SmallSet }
import ./wire { Flush }

pub type CallId = distinct Int

pub type Item = call(CallId) | flush(Flush)

pub type Backlog {
  items: Deque<Item>,
  // Calls that have been removed, but are still in `items`, since finding one would take a search.
  removed: SmallSet<CallId> = :empty,
  // If this is false, no call waits here, so an embargo's flush may end early (`shorten_embargo`).
  // `remove` leaves it true, since it would take a search to tell whether any call is left. That
  // only costs messages, as the flush then goes to the end of its route.
  pub readonly has_had_calls: Bool = false,
}

pub fn Backlog.new() -> Backlog { Backlog { items: Deque() } }

pub fn Backlog.is_empty(self) -> Bool {
  claim result == @in_order().is_empty()

  not @items.any(item => is_waiting(item, @removed))
}

pub fn Backlog.count_flushes(self) -> Size { @items.count(item => item is :flush(_)) }

pub spec fn Backlog.in_order(self) -> [Item] {
  @items.items().filter(item => is_waiting(item, @removed))
}

fn is_waiting(item: Item, removed: SmallSet<CallId>) -> Bool {
  not (item is :call(id) and removed.has(id))
}

pub fn Backlog.push(edit self, item: Item) {
  require is_waiting(item, @removed)
  claim @in_order() == (old self).in_order() + [item]

  @items.push_back(item)
  if item is :call(_) { @has_had_calls = true }
}

fn Backlog.push_front(edit self, item: Item) {
  require is_waiting(item, @removed)
  claim @in_order() == [item] + (old self).in_order()

  @items.push_front(item)
  if item is :call(_) { @has_had_calls = true }
}

pub fn Backlog.pop(edit self) -> Item? {
  claim if result is some(item) {
    (old self).in_order() == [item] + @in_order()
  } else {
    (old self).in_order().is_empty() and @in_order().is_empty()
  }

  while @items.pop_front() is some(item) {
    if is_waiting(item, @removed) { return item }
  }

  none
}

fn Backlog.pop_back(edit self) -> Item? {
  claim if result is some(item) {
    (old self).in_order() == @in_order() + [item]
  } else {
    (old self).in_order().is_empty() and @in_order().is_empty()
  }

  while @items.pop_back() is some(item) {
    if is_waiting(item, @removed) { return item }
  }

  none
}

// Takes a call out for good, wherever it stands. Sweeping only once half of the items are gone
// keeps the average cost constant. It frees their room too, which `usage` doesn't count.
pub fn Backlog.remove(edit self, id: CallId) {
  claim @in_order() == (old self).in_order().filter(item => item != :call(id))

  @removed.add(id)
  proof one_fewer_waits(@items.items(), old @removed, @removed, id)
  if 2 * @removed.count() > @items.size {
    removed = replace(edit @removed, :empty)
    @items.retain(item => is_waiting(item, removed))
    @items.shrink_to_fit()
  }
}

// Puts all of `later` behind what's here. Only the shorter of the two is moved, or a long backlog
// that's handed down a long chain of promises would take quadratic time.
pub fn Backlog.append(edit self, take later: Backlog) {
  spec all = (old self).in_order() + (old later).in_order()

  claim @in_order() == all

  if later.items.size <= @items.size {
    while later.pop() is some(item) {
      // Here and below, an item only ever crosses the boundary between the two.
      invariant @in_order() + later.in_order() == all
      decreases later.in_order().size

      @push(item)
    }
  } else {
    while @pop_back() is some(item) {
      invariant @in_order() + later.in_order() == all
      decreases @in_order().size

      later.push_front(item)
    }

    self = later
  }
}

proof fn one_fewer_waits(
  items: [Item],
  before: SmallSet<CallId>,
  after: SmallSet<CallId>,
  id: CallId,
) {
  require every other: CallId { after.has(other) == (before.has(other) or other == id) }
  claim items.filter(item => is_waiting(item, after))
    == items.filter(item => is_waiting(item, before)).filter(item => item != :call(id))
  decreases items.size

  if not items.is_empty() { one_fewer_waits(items[..items.size - 1], before, after, id) }
}
