// Mends breaks, so that an element isn't split just to stay inside others. There are three
// remedies, and none changes what a browser shows.
//
// - *Freeing* puts a leaf's elements in order of priority, and adds spans to bring its values back.
// - *Loosening* takes one piece out of the elements that the other piece isn't inside.
// - *Enclosing* puts both pieces inside the same elements.

part of draft

// Freeing comes before loosening, since it keeps all of a leaf's elements, and loosening may take
// values from them. A loosened leaf may need freeing in turn, so the two alternate.
//
// Enclosing leaves elements around text that has no use for them, so it's the last resort. But it
// has to change both pieces, and the other remedies could rule that out by moving just one. So the
// breaks that those aren't expected to mend are enclosed before anything moves.
fn Draft.mend_breaks(edit self, schema: Schema) {
  claim content_of(@leaves) == content_of(old @leaves)

  if not @looks.all.any(look => look.has_stakes or look.is_confined()) { return }
  @enclose(schema, :those_that_cannot_wait)
  for _ in 0..@leaves.size {
    if @looks.all.any(look => look.is_confined()) { _ = @mend_in_rounds(schema, :freeing) }
    if not @mend_in_rounds(schema, :loosening) { break }
  }

  @enclose(schema, :all)
}

// Whether freeing or loosening is expected to mend a break.
fn Draft.can_wait(edit self, schema: Schema, broken: Break) -> Bool {
  claim @leaves == old @leaves

  // A link with no style only sets its default color. Loosening takes the color that this hides
  // from the one piece, as README.md promises, where enclosing would spread it around the other.
  element = @elements.all[@slot_of(broken.after).element]
  if element.mark.kind == "a" and element.values.is_empty() { return true }

  // Anything else waits for freeing, which leaves alone an element that's only held by a stake.
  for leaf in [broken.before.side.leaf, broken.after.side.leaf] {
    if @look_at(leaf).has_stakes { return false }
    if @look_at(leaf).is_confined() and @freed_look(schema, leaf) is none { return false }
  }

  true
}

// The remedies that move one side of a break.
type Move = freeing | loosening

// A move can break another element, but only next to a leaf that changed, so each round after the
// first looks just there. Returns whether any leaf changed.
fn Draft.mend_in_rounds(edit self, schema: Schema, move: Move) -> Bool {
  claim content_of(@leaves) == content_of(old @leaves)

  var gaps = List<Size>.filled_by(@leaves.size, gap => gap), has_changed = false
  for _ in 0..@leaves.sum(leaf => @looks.all[leaf.look].slots.size) {
    changed = match move {
      :freeing => @free(schema, gaps)
      :loosening => @loosen(schema, gaps)
    }

    if changed.is_empty() { break }
    has_changed = true
    gaps.clear()
    for leaf in changed { gaps.extend([leaf, leaf + 1]) }
    gaps.sort()
    gaps.dedup()
  }

  has_changed
}

// Frees each leaf that's stuck at one of the gaps, if it can be and hasn't been. Returns those.
fn Draft.free(edit self, schema: Schema, gaps: [Size]) -> List<Size> {
  claim content_of(@leaves) == content_of(old @leaves)

  var stuck = List<Size>(), changed = List<Size>()
  for gap in gaps {
    Break { before, after } = @breaks_at(gap).first() else continue
    for side in [after.side, before.side] { stuck += @stuck_on(side) }
  }

  for leaf in stuck {
    if @leaves[leaf].is_freed { continue }
    @leaves[leaf].look = @freed_look(schema, leaf) else continue
    @leaves[leaf].is_freed = true
    changed.push(leaf)
  }

  changed
}

// Returns the leaves of the confined pieces on one side of a gap that has breaks. Freeing reorders
// all of a leaf's elements, so if it has one several times, any that ends here could join any that
// ends on the other side, and not just the one that it's paired with.
fn Draft.stuck_on(self, side: Side) -> List<Size> {
  (near, far) = (@look_at(side.leaf), @look_at(side.opposite().leaf))
  if not near.is_confined() { return [] }
  met = Set.of(@ending_on(side.opposite()).map(index => far.slots[index].element))
  confined = @ending_on(side)
    .filter(index => near.slots[index].is_confined and met.has(near.slots[index].element))

  var walk = Walk(side, Set.of(confined.map(index => near.slots[index].identity)))
  var stuck = List<Size>()
  for _ in @leaves { stuck.push(walk.next_leaf(self) else break) }
  stuck
}

fn Draft.freed_look(edit self, schema: Schema, leaf: Size) -> Size? {
  claim @leaves == old @leaves

  freeing.freed(schema, edit @elements, edit @looks, @leaves[leaf].look)
}

// Loosens one piece at each of the gaps where it can. Returns the leaves that changed.
fn Draft.loosen(edit self, schema: Schema, gaps: [Size]) -> List<Size> {
  claim content_of(@leaves) == content_of(old @leaves)

  var changed = List<Size>()
  for gap in gaps {
    for Change { leaf, look } in @loosened_at(schema, gap) {
      @leaves[leaf].look = look
      changed.push(leaf)
    }
  }

  changed
}

// Returns the changes for the outermost piece at a gap that can be loosened.
fn Draft.loosened_at(edit self, schema: Schema, gap: Size) -> List<Change> {
  claim @leaves == old @leaves

  for Break { before, after } in @breaks_at(gap) {
    for piece in [before, after] {
      across = @look_at(piece.side.opposite().leaf).identities()
      in_way = @look_at(piece.side.leaf).outer_identities(piece.slot).difference(across)
      if in_way.is_empty() { continue }
      changes = @revised_piece(piece, (edit elements, edit looks, look, slot) => {
        loosening.loosened(schema, edit elements, edit looks, look, slot, in_way)
      })

      if changes is some(found) { return found }
    }
  }

  []
}

type WhichBreaks = those_that_cannot_wait | all

fn Draft.enclose(edit self, schema: Schema, which: WhichBreaks) {
  claim content_of(@leaves) == content_of(old @leaves)

  for gap in 1..@leaves.size {
    for _ in 0..@look_at(gap).slots.size {
      changes = @enclosed_at(schema, gap, which)
      if changes.is_empty() { break }
      for Change { leaf, look } in changes {
        @leaves[leaf].look = look
        @leaves[leaf].is_enclosed = true
      }
    }
  }
}

// Returns the changes for the outermost break at a gap that can be enclosed. An element is only put
// around more text for the sake of one of higher priority.
fn Draft.enclosed_at(edit self, schema: Schema, gap: Size, which: WhichBreaks) -> List<Change> {
  claim @leaves == old @leaves

  for broken in @breaks_at(gap) {
    (left, right) = (@outers_of(broken.before), @outers_of(broken.after))
    only_left = left.filter(outer => not right.has(outer))
    only_right = right.filter(outer => not left.has(outer))
    priority = @elements.all[@slot_of(broken.after).element].priority
    if (only_left + only_right).any(outer => @elements.all[outer.element].priority >= priority) {
      continue
    }

    if which == :those_that_cannot_wait and @can_wait(schema, broken) { continue }

    // Each side may lack something that the other needs.
    for outers in [copy left, copy right, left + only_right, right + only_left] {
      later = @enclosed_piece(schema, broken.after, outers) else continue
      earlier = @enclosed_piece(schema, broken.before, outers) else continue
      return earlier + later
    }
  }

  []
}

fn Draft.enclosed_piece(edit self, schema: Schema, piece: Piece, outers: [Outer]) -> List<Change>? {
  claim @leaves == old @leaves

  if @outers_of(piece) == outers { return [] }
  @revised_piece(piece, (edit elements, edit looks, look, slot) => {
    enclosing.enclosed(schema, edit elements, edit looks, look, slot, outers)
  })
}
