// Keeps things in their order while a character's spans are regrouped. Each property or stake has a
// queue, and an item is *due* once it's its turn in all the queues that it waits in.

// An intact element, or the setting of a span that has this key, at a position in the path.
pub data Item { at: Size, key: Text? = none }

// A band's turn to be placed, which is over once `unplaced` things have been. `items` are those
// that wait for it.
pub data Turn<Value: Owned> { value: Value, items: List<Item> = [], unplaced: Int = 0 }

// `left` is innermost first, and leaves out the turns that are over.
pub type Queue<Value: Owned> { left: List<Turn<Value>> }

// `counts` has the number of queues that an item still waits in.
pub type Waits { counts: Map<Item, Int> = Map(), newly_due: List<Item> = [] }

// Takes the turns from the outside in. There has to be at least one.
pub fn Queue.new(take turns: List<Turn<Value>>, edit waits: Waits) -> Queue<Value> {
  for turn in turns[1..] {
    for item in turn.items { waits.counts.increment(item) }
  }

  turns.reverse()
  Queue { left: turns }
}

pub fn Queue.current(self) -> edit Value { @left[@left.size - 1].value }

// Whether something is true of all the turns after the current one.
pub fn Queue.all_later(self, test: fn(Value) -> Bool) -> Bool {
  @left[..@left.size - 1].all(turn => test(turn.value))
}

// Notes that one thing is placed. The last turn is never over, so that its value can be repeated.
pub fn Queue.advance(edit self, edit waits: Waits) {
  @left[@left.size - 1].unplaced -= 1
  if @left[@left.size - 1].unplaced > 0 or @left.size == 1 { return }
  _ = @left.pop()
  for item in @left[@left.size - 1].items {
    edit count = waits.counts.get(item) else panic("an item waits for each turn but the first")
    count -= 1
    if count == 0 { waits.newly_due.push(item) }
  }
}

pub fn Waits.new() -> Waits { Waits {} }

pub fn Waits.is_due(self, item: Item) -> Bool { (@counts.get(item) else 0) == 0 }

// Returns the items that have stopped waiting since the last call.
pub fn Waits.take_newly_due(edit self) -> List<Item> { replace(edit @newly_due, []) }
