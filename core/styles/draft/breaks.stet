// Finds the elements that are *broken* at a gap between two leaves, where they go on but have to be
// inside different elements on the two sides. A gap has the number of the leaf after it.

part of draft

// The leaf on one side of a gap, and the step that leads away from the gap.
data Side { leaf: Size, step: Int }

fn sides_of(gap: Size) -> (Side, Side) {
  (Side { leaf: gap - 1, step: -1 }, Side { leaf: gap, step: 1 })
}

fn Side.opposite(self) -> Side { Side { leaf: @leaf - @step, step: -@step } }

// The part of a broken element that's on one side. It begins with a slot of the side's leaf, and
// goes on for as long as that slot's identity does.
data Piece { side: Side, slot: Size }

data Break { before: Piece, after: Piece }

// Returns a gap's breaks, outermost first. If a leaf has an element several times, those are paired
// from the outside in. A plain span is never broken, since it's split to keep its value.
fn Draft.breaks_at(self, gap: Size) -> List<Break> {
  if gap == 0 or gap >= @leaves.size or @leaves[gap - 1].look == @leaves[gap].look { return [] }
  (left, right) = sides_of(gap)
  (before, after) = (@look_at(left.leaf).slots, @look_at(right.leaf).slots)
  var places = Map<Size, Size>(), found = List<Break>()
  for index, slot in after {
    if before.get(index)?.identity != slot.identity and not @elements.all[slot.element].is_plain {
      places[slot.bare_identity] = index
    }
  }

  for index, slot in before {
    if places.get(slot.bare_identity) is some(other) and after[other].identity != slot.identity {
      found.push(Break {
        before: Piece { side: left, slot: index },
        after: Piece { side: right, slot: other },
      })
    }
  }

  found
}

// Returns the indexes of a side's slots whose identities don't go on across the gap.
fn Draft.ending_on(self, side: Side) -> List<Size> {
  (slots, across) = (@look_at(side.leaf).slots, @look_at(side.opposite().leaf).identities())
  var found = List<Size>()
  for index, slot in slots {
    if not across.has(slot.identity) { found.push(index) }
  }

  found
}

fn Draft.slot_of(self, piece: Piece) -> read Slot { @look_at(piece.side.leaf).slots[piece.slot] }

fn Draft.outers_of(self, piece: Piece) -> List<Outer> {
  enclosing.outers_of(@look_at(piece.side.leaf), piece.slot)
}

// Goes away from a gap, for as long as any of some identities goes on unbroken.
type Walk { leaf: Int, step: Int, identities: Set<Size> }

fn Walk.new(side: Side, take identities: Set<Size>) -> Walk {
  Walk { leaf: side.leaf, step: side.step, identities }
}

fn Walk.next_leaf(edit self, draft: Draft) -> Size? {
  look = draft.looks.all[try draft.leaves.get(@leaf)?.look]
  going_on = look.slots.count(slot => @identities.has(slot.identity))
  if going_on == 0 { return none }
  if going_on < @identities.size { @identities = @identities.intersection(look.identities()) }
  @leaf += @step
  @leaf - @step
}

// A new look for a leaf.
data Change { leaf: Size, look: Size }

// Returns a change for each leaf of a piece, or none if any of them can't be revised. `revise` is
// given a look, and the index there of the piece's slot.
fn Draft.revised_piece(
  edit self,
  piece: Piece,
  revise: fn(edit Elements, edit Looks, Size, Size) -> Size?,
) -> List<Change>? {
  claim @leaves == old @leaves

  identity = @slot_of(piece).identity
  var walk = Walk(piece.side, Set.of([identity]))
  var found = List<Change>(), known = Map<Size, Size?>()
  for _ in 0..@leaves.size {
    leaf = walk.next_leaf(self) else break
    look = @leaves[leaf].look
    revised = known.get_or_insert_by(look, () => {
      slot = @looks.all[look].slots.find_where(each => each.identity == identity)
        else panic("a walk only goes where its identity does")
      revise(edit @elements, edit @looks, look, slot)
    })

    found.push(Change { leaf, look: try revised })
  }

  found
}
