// Keeps things in their order while a character's spans are regrouped. Each property or stake has a
// queue, and an item is *due* once it's its turn in all the queues that it waits in.

// An intact element, or the setting of a span that has this key, at a position in the path.
pub data Item { at: Size, key: Text? = none }

// A band's turn to be placed, which is over once `unplaced` things have been. `items` are those
// that wait for it.
pub data Turn<Value: Owned> { value: Value, items: List<Item> = [], unplaced: Int = 0 }

// `left` is innermost first, and leaves out the turns that are over.
pub type Queue<Value: Owned> { left: List<Turn<Value>> }

// How many queues each item still waits in. Intact elements are by position, since a character can
// have thousands, and `newly_due` has the positions of those that have stopped waiting.
pub type Waits {
  of_intact: List<Int>,
  of_spans: Map<Item, Int> = Map(),
  newly_due: List<Size> = [],
}

// Takes the turns from the outside in. There has to be at least one.
pub fn Queue.new(take turns: List<Turn<Value>>, edit waits: Waits) -> Queue<Value> {
  for turn in turns[1..] {
    for item in turn.items { waits.add(item, 1) }
  }

  turns.reverse()
  Queue { left: turns }
}

pub fn Queue.current(self) -> edit Value { @left[@left.size - 1].value }

// Whether something is true of all the turns after the current one.
pub fn Queue.all_later(self, test: fn(Value) -> Bool) -> Bool {
  @left[..@left.size - 1].all(turn => test(turn.value))
}

// Notes that one thing is placed. The last turn is never over, so that its value can be repeated.
pub fn Queue.advance(edit self, edit waits: Waits) {
  @left[@left.size - 1].unplaced -= 1
  if @left[@left.size - 1].unplaced > 0 or @left.size == 1 { return }
  _ = @left.pop()
  for item in @left[@left.size - 1].items { waits.add(item, -1) }
}

pub fn Waits.new(path_size: Size) -> Waits { Waits { of_intact: List.filled(path_size, 0) } }

fn Waits.add(edit self, item: Item, change: Int) {
  if item.key is none {
    @of_intact[item.at] += change
    if @of_intact[item.at] == 0 { @newly_due.push(item.at) }
  } else {
    @of_spans.get_or_insert(item, 0) += change
  }
}

pub fn Waits.is_due(self, item: Item) -> Bool {
  if item.key is none { @of_intact[item.at] == 0 } else { (@of_spans.get(item) else 0) == 0 }
}

// Counts the intact elements at these positions as newly due, if they never had to wait.
pub fn Waits.start(edit self, intact: Set<Size>) {
  @newly_due = intact.keys().filter(at => @of_intact[at] == 0)
}

pub fn Waits.take_newly_due(edit self) -> List<Size> { replace(edit @newly_due, []) }

pub fn Waits.any_intact_waits(self) -> Bool { @of_intact.any(count => count > 0) }
