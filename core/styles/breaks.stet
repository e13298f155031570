// Mends an element that's *broken* at a gap, where it goes on but has to be inside different
// elements on the two sides.

part of styled

// Returns each broken element's slots on the two sides, outermost first.
fn Document.broken_at(self, gap: Size) -> List<(Size, Size)> {
  if gap == 0 or gap >= @leaves.size or @leaves[gap - 1].look == @leaves[gap].look { return [] }
  (before, after) = (@slots_at(gap - 1), @slots_at(gap))
  if (before + after).all(slot => slot.outer_blocks.is_empty()) { return [] }
  places = Map.of_pairs(List.filled_by(after.size, index => (after[index].bare_identity, index)))
  var found = List<(Size, Size)>()
  for index, slot in before {
    if places.get(slot.bare_identity) is some(other)
        and after[other].identity != slot.identity
        and not @elements.all[slot.element].is_plain {
      found.push((index, other))
    }
  }

  found
}

// Goes away from a gap, and changes the look of each leaf that has an identity. `change` is given a
// look and the index of that slot in it. Returns the leaves with their new looks, unless one has
// none.
fn Document.changed_from(
  edit self,
  first: Size,
  step: Int,
  identity: Size,
  change: fn(edit Elements, edit Looks, Size, Size) -> Size?,
) -> List<(Size, Size)>? {
  claim @leaves == old @leaves

  var found = List<(Size, Size)>(), known = Map<Size, Size?>()
  for distance in 0..@leaves.size {
    at = first + distance * step
    look = @leaves.get(at)?.look else break
    index = @looks.all[look].slots.find_where(slot => slot.identity == identity) else break
    changed = known.get_or_insert_by(look, () => change(edit @elements, edit @looks, look, index))
    found.push((at, try changed))
  }

  found
}

// Loosens the elements that are broken by their rivals, and returns whether there were any. That
// can break another, but only next to a leaf that changed, so each later round looks just there.
fn Document.loosen_broken_elements(edit self, schema: Schema) -> Bool {
  claim content_of(@leaves) == content_of(old @leaves)

  var gaps = List<Size>.filled_by(@leaves.size, gap => gap), has_changed = false
  for _ in 0..@leaves.sum(leaf => @looks.all[leaf.look].slots.size) {
    var next = Set<Size>()
    for gap in gaps {
      for (at, look) in @loosened_at(schema, gap) {
        @leaves[at].look = look
        next.extend([at, at + 1])
      }
    }

    if next.is_empty() { break }
    gaps = next.keys().sorted()
    has_changed = true
  }

  has_changed
}

// Returns the new looks that loosen the outermost broken element that can be, on one side of a gap.
fn Document.loosened_at(edit self, schema: Schema, gap: Size) -> List<(Size, Size)> {
  claim @leaves == old @leaves

  for (before, after) in @broken_at(gap) {
    for (at, index, step) in [(gap - 1, before, -1), (gap, after, 1)] {
      look = @looks.all[@leaves[at].look]
      identity = look.slots[index].identity
      in_way = look.outer_identities(index).difference(identities(@slots_at(at - step)))
      if in_way.is_empty() { continue }
      changed = @changed_from(at, step, identity, (edit elements, edit looks, each, slot) => {
        looks.loosened(schema, edit elements, each, slot, in_way)
      })

      if changed is some(found) { return found }
    }
  }

  []
}
