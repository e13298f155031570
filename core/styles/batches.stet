// The contents of many kept elements are tidied in one *batch*, each followed by a separator.

import ../tree { Node }

// No mark covers this atom, so what's on one side of it has no effect on the other.
pub const separator = Node.atom("")

// Goes through a batch's nodes or leaves. `owners` has a number for each of its contents.
pub type Cursor { owners: [Size], done: Size = 0 }

pub fn Cursor.new(owners: [Size]) -> Cursor { Cursor { owners } }

// Takes the batch's next node, and returns the owner of the contents that it's in. A separator has
// none.
pub fn Cursor.owner_of(edit self, node: Node) -> Size? {
  if node != separator { return @owners[@done] }
  @done += 1
  none
}
