// Mends an element that's *broken* at a gap, where it goes on but has to be inside different
// elements on the two sides.

part of draft

// Returns each broken element's slots on the two sides, outermost first.
fn Draft.broken_at(self, gap: Size) -> List<(Size, Size)> {
  if gap == 0 or gap >= @leaves.size or @leaves[gap - 1].look == @leaves[gap].look { return [] }
  (before, after) = (@slots_at(gap - 1), @slots_at(gap))
  var places = Map<Size, Size>(), found = List<(Size, Size)>()
  for index, slot in after {
    if before.get(index)?.identity != slot.identity and not @elements.all[slot.element].is_plain {
      places[slot.bare_identity] = index
    }
  }

  for index, slot in before {
    if places.get(slot.bare_identity) is some(other) and after[other].identity != slot.identity {
      found.push((index, other))
    }
  }

  found
}

// Goes away from a gap, and changes the look of each leaf that has an identity. `change` is given a
// look and the index of that slot in it. Returns the leaves with their new looks, unless one has
// none.
fn Draft.changed_from(
  edit self,
  first: Size,
  step: Int,
  identity: Size,
  change: fn(edit Elements, edit Looks, Size, Size) -> Size?,
) -> List<(Size, Size)>? {
  claim @leaves == old @leaves

  var found = List<(Size, Size)>(), known = Map<Size, Size?>()
  for distance in 0..@leaves.size {
    at = first + distance * step
    look = @leaves.get(at)?.look else break
    index = @looks.all[look].slots.find_where(slot => slot.identity == identity) else break
    changed = known.get_or_insert_by(look, () => change(edit @elements, edit @looks, look, index))
    found.push((at, try changed))
  }

  found
}

// Loosens the elements that are still broken, and returns whether there were any. That
// can break another, but only next to a leaf that changed, so each later round looks just there.
fn Draft.loosen_broken_elements(edit self, schema: Schema) -> Bool {
  claim content_of(@leaves) == content_of(old @leaves)

  if not @looks.all.any(look => look.has_stakes or look.is_confined()) { return false }
  var gaps = List<Size>.filled_by(@leaves.size, gap => gap), has_changed = false
  for _ in 0..@leaves.sum(leaf => @looks.all[leaf.look].slots.size) {
    var next = Set<Size>()
    for gap in gaps {
      for (at, look) in @loosened_at(schema, gap) {
        @leaves[at].look = look
        next.extend([at, at + 1])
      }
    }

    if next.is_empty() { break }
    gaps = next.keys().sorted()
    has_changed = true
  }

  has_changed
}

// Returns the new looks that loosen the outermost broken element that can be, on one side of a gap.
fn Draft.loosened_at(edit self, schema: Schema, gap: Size) -> List<(Size, Size)> {
  claim @leaves == old @leaves

  for (before, after) in @broken_at(gap) {
    for (at, index, step) in [(gap - 1, before, -1), (gap, after, 1)] {
      look = @looks.all[@leaves[at].look]
      identity = look.slots[index].identity
      in_way = look.outer_identities(index).difference(identities(@slots_at(at - step)))
      if in_way.is_empty() { continue }
      changed = @changed_from(at, step, identity, (edit elements, edit looks, each, slot) => {
        loosening.loosened(schema, edit elements, edit looks, each, slot, in_way)
      })

      if changed is some(found) { return found }
    }
  }

  []
}

// Where an element is split to stay inside others of lower priority, this tries to put both of
// its pieces inside the same ones. If it `is_early`, it leaves those that there's another way to
// mend. The others can't wait, since moving just one of their pieces could rule this out.
fn Draft.enclose_broken_elements(edit self, schema: Schema, is_early: Bool) {
  claim content_of(@leaves) == content_of(old @leaves)

  if not @looks.all.any(look => look.has_stakes or look.is_confined()) { return }
  for gap in 1..@leaves.size {
    for _ in 0..@slots_at(gap).size {
      changed = @enclosed_at(schema, gap, is_early)
      if changed.is_empty() { break }
      for (at, look) in changed {
        @leaves[at].look = look
        @leaves[at].is_enclosed = true
      }
    }
  }
}

// Returns the new looks that join the outermost broken element that can be joined at a gap.
fn Draft.enclosed_at(edit self, schema: Schema, gap: Size, is_early: Bool) -> List<(Size, Size)> {
  claim @leaves == old @leaves

  for (before, after) in @broken_at(gap) {
    left = enclosing.outers_of(@looks.all[@leaves[gap - 1].look], before)
    right = enclosing.outers_of(@looks.all[@leaves[gap].look], after)
    only_left = left.filter(outer => not right.has(outer))
    only_right = right.filter(outer => not left.has(outer))
    priority = @elements.all[@slots_at(gap)[after].element].priority
    if (only_left + only_right).any(outer => @elements.all[outer.element].priority >= priority) {
      continue
    }

    if is_early and @can_wait(schema, gap, after) { continue }

    // Each side may lack something that the other needs.
    for outers in [copy left, copy right, left + only_right, right + only_left] {
      later = @enclosed_from(schema, gap, 1, after, outers) else continue
      earlier = @enclosed_from(schema, gap - 1, -1, before, outers) else continue
      return earlier + later
    }
  }

  []
}

// Whether the element in a slot after a gap is a link that only sets its default color, or can be
// freed on both sides.
fn Draft.can_wait(edit self, schema: Schema, gap: Size, index: Size) -> Bool {
  claim @leaves == old @leaves

  element = @elements.all[@slots_at(gap)[index].element]
  if element.mark.kind == "a" and element.values.is_empty() { return true }
  for at in [gap - 1, gap] {
    look = @leaves[at].look
    if @looks.all[look].has_stakes { return false }
    is_confined = @looks.all[look].is_confined()
    if is_confined and freeing.freed(schema, edit @elements, edit @looks, look) is none {
      return false
    }
  }

  true
}

// Goes away from a gap, and puts the stretch of the first leaf's slot at `index` inside `outers`.
fn Draft.enclosed_from(
  edit self,
  schema: Schema,
  first: Size,
  step: Int,
  index: Size,
  outers: [Outer],
) -> List<(Size, Size)>? {
  claim @leaves == old @leaves

  if enclosing.outers_of(@looks.all[@leaves[first].look], index) == outers { return [] }
  identity = @slots_at(first)[index].identity
  @changed_from(first, step, identity, (edit elements, edit looks, look, slot) => {
    enclosing.enclosed(schema, edit elements, edit looks, look, slot, outers)
  })
}

// Where an element would be split to stay inside one of lower priority, this moves it outside
// instead. That can break another, but only next to a leaf that changed, so each later round looks
// just there. A gap has the number of the leaf after it.
fn Draft.free_broken_elements(edit self, schema: Schema) {
  claim content_of(@leaves) == content_of(old @leaves)

  if not @looks.all.any(look => look.is_confined()) { return }
  var gaps = List.filled_by(@leaves.size, gap => gap)
  while not gaps.is_empty() {
    decreases unfreed(@leaves) + Int(not gaps.is_empty())

    spec before = unfreed(@leaves)
    var stuck = List<Size>()
    for gap in replace(edit gaps, []) {
      if 0 < gap < @leaves.size {
        stuck += @stuck_from(gap, step: 1) + @stuck_from(gap - 1, step: -1)
      }
    }

    for at in stuck {
      invariant unfreed(@leaves) + Int(not gaps.is_empty()) <= before

      if @leaves[at].is_freed { continue }
      @leaves[at].look =
        freeing.freed(schema, edit @elements, edit @looks, @leaves[at].look) else continue
      @leaves[at].is_freed = true
      gaps.extend([at, at + 1])
    }
  }
}

spec fn unfreed(leaves: [Leaf]) -> Int { leaves.count(leaf => not leaf.is_freed) }

// Goes away from a gap, and returns the leaves of the confined stretches that meet another of the
// same element there.
fn Draft.stuck_from(self, first: Size, step: Int) -> List<Size> {
  require step == 1 or step == -1

  (near, far) = (@slots_at(first), @slots_at(first - step))
  if not near.any(slot => slot.is_confined) { return [] }
  (here, across) = (identities(near), identities(far))
  var met = Set<Size>(), broken = Set<Size>()
  for slot in far {
    if not here.has(slot.identity) { met.add(slot.element) }
  }

  for slot in near {
    if slot.is_confined and met.has(slot.element) and not across.has(slot.identity) {
      broken.add(slot.identity)
    }
  }

  var stuck = List<Size>(), at: Int = first
  while 0 <= at < @leaves.size {
    decreases if step > 0 { @leaves.size - at } else { at }

    broken = broken.intersection(identities(@slots_at(at)))
    if broken.is_empty() { break }
    stuck.push(at)
    at += step
  }

  stuck
}
