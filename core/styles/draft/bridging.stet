// Finds the spans that can go on through other elements.

part of draft

// Where a span stops, and begins again after leaves that get its value from other elements, this
// gives those leaves the span too.
fn Draft.bridge_gaps(edit self) {
  claim content_of(@leaves) == content_of(old @leaves)

  has_others =
    @elements.all.map(element => not element.is_simple() and not element.values.is_empty())
  for gap in 1..@leaves.size {
    if not @look_at(gap).slots.any(slot => has_others[slot.element]) { continue }
    before = @look_at(gap - 1).slots
    ending =
      @ending_on(sides_of(gap).0).filter(slot => @elements.all[before[slot].element].is_simple())

    // One span can be in another's way, so their order mustn't be the input's.
    for slot in ending.sorted_by(slot => @elements.all[before[slot].element].mark.value[..]) {
      for offset, look in @bridge_from(gap, slot) { @leaves[gap + offset].look = look }
    }
  }
}

// Returns new looks for the leaves from a gap up to the next that has a slot from before the gap,
// if it can go on through them all.
fn Draft.bridge_from(edit self, gap: Size, slot: Size) -> List<Size> {
  require gap > 0
  claim @leaves == old @leaves

  side = @leaves[gap - 1].look
  identity = @looks.all[side].slots[slot].identity
  var found = List<Size>()
  for leaf in @leaves[gap..] {
    if @looks.all[leaf.look].has(identity) { return found }
    found.push(bridges.bridged(@elements, edit @looks, leaf.look, side, slot) else break)
  }

  []
}
