// Tidies HTML that has styles. It's laid out as any tree is, except that an element stays inside
// those whose values it overrides.

import ../builder { Builder }
import ../counts { Census, Counts, Tally }
import ../kinds { Schema, UnknownKind }
import ../layout { Layout, Stretch }
import ../meaning { Cell, all_declared, content, node_content }
import ../tree { Node }
import ./bridges
import ./css { Declaration }
import ./elements { Elements }
import ./enclosing { Outer }
import ./freeing
import ./look { Look, Slot }
import ./looks { Looks }
import ./loosening
import ./paths { Applied }
import ./repeats { Reduced }
import ./wrappers { Wrapper, joined, starting_at }

part blocks, breaks

// A text or an atom. `wrappers` has the census's number for each element of its path.
type Leaf {
  node: read Node,
  look: Size,
  wrappers: List<Size>,
  // Whether its elements have been put in order of priority.
  is_freed: Bool = false,
  // Whether it has been given elements that make no difference to it, to keep another whole.
  is_enclosed: Bool = false,
}

type Draft {
  elements: Elements,
  looks: Looks = Looks(),
  leaves: List<Leaf> = [],
  census: Census = Census(),
}

pub fn tidy(schema: Schema, nodes: [Node]) -> (List<Node>, Counts) fails UnknownKind {
  claim if all_declared(schema, nodes) { succeeds }
  claim if succeeds { content(result.0) == content(nodes) }

  var draft = read_draft(schema, nodes), last = draft.rebuild(schema)
  if not draft.looks.are_fragile() { return last }

  // A piece of an enclosing element can look redundant, and then be added again.
  if last.0 == nodes { return (last.0, Counts {}) }
  for _ in 1..max_quiet_passes {
    var again = read_draft(schema, last.0) catch e { panic("the kind {e.name} isn't declared") }
    (tidied, counted) = again.rebuild(schema)
    if tidied == last.0 { break }
    last = (tidied, counts.sum(last.1, counted))
  }

  last
}

// Where a look is fragile, the result is tidied again. That very rarely changes it, and the limit
// is only there so that the call ends.
const max_quiet_passes = 3

fn Draft.rebuild(edit self, schema: Schema) -> (List<Node>, Counts) {
  claim content(result.0) == content_of(old @leaves)

  @enclose_broken_elements(schema, is_early: true)
  for _ in 0..@leaves.size {
    @free_broken_elements(schema)
    if not @loosen_broken_elements(schema) { break }
  }

  @enclose_broken_elements(schema, is_early: false)
  @bridge_gaps()
  var plan = @find_stretches()
  layout.place_all(edit plan.stretches, plan.covering)
  @build(schema, plan)
}

// The part of a wrapper that's still to be read, and the path that's directly inside it.
type Level { rest: [Node], path: List<Applied> }

fn read_draft(schema: Schema, nodes: [Node]) -> Draft fails UnknownKind {
  from nodes
  claim if all_declared(schema, nodes) { succeeds }
  claim if succeeds { content_of(result.leaves) == content(nodes) }

  var draft = Draft { elements: Elements(schema) }
  var outer = List<Level>(), level = Level { rest: nodes, path: [] }
  loop {
    decreases tree.steps(level.rest) + outer.sum(each => tree.steps(each.rest) + 1)
    invariant if all_declared(schema, nodes) {
      all_declared(schema, level.rest) and outer.all(each => all_declared(schema, each.rest))
    }

    invariant content_of(draft.leaves) + content(level.rest) + unread(outer) == content(nodes)

    [node, ..] = level.rest else {
      level = outer.pop() else return draft
      draft.census.close()
      continue
    }

    level.rest = level.rest[1..]
    match node {
      :text("") => {}
      :text(_) | :atom(_) => {
        path = level.path.map(each => each.element)
        look = draft.looks.of_path(schema, edit draft.elements, path)
        draft.census.leaf(draft.leaves.size, [])  // Its wrappers are tallied in `build`.
        draft.leaves.push(Leaf { node, look, wrappers: level.path.map(each => each.wrapper) })
      }
      :wrapper(mark, children) => {
        outer.push(level)
        level.rest = children
        element = draft.elements.read_mark(schema, mark)
        inner = Applied { element, wrapper: draft.census.open() }
        paths.enter(schema, draft.elements, edit level.path, inner)
      }
    }
  }
}

spec fn content_of(leaves: [Leaf]) -> [Cell] { leaves.flat_map(leaf => node_content(leaf.node)) }

spec fn unread(outer: [Level]) -> [Cell] {
  last = outer.last() else return []
  content(last.rest) + unread(outer[..outer.size - 1])
}

// Each leaf is a run of the layout, and each unbroken series of an identity is a stretch. So a
// stretch lies within those that it has to be inside, and placing keeps it that way, since whatever
// cuts the outer one there cuts the inner one too.
fn Draft.find_stretches(self) -> Layout {
  claim result.stretches.all(stretch => stretch.edges.is_empty())
  claim layout.is_indexed(result.stretches, result.covering)

  var plan = @stretches_by(slot => slot.identity)
  if @looks.all.all(look => look.slots.all(slot => slot.outer_bands.is_empty())) { return plan }

  // An element lasts as long as it applies, whatever it has to be inside on the way.
  bare = @stretches_by(slot => slot.bare_identity)
  for at, indexes in plan.covering {
    for slot, index in indexes {
      edit stretch = plan.stretches[index]
      if stretch.start == at {
        stretch.characters =
          max(stretch.characters, bare.stretches[bare.covering[at][slot]].characters)
      }
    }
  }

  plan
}

fn Draft.stretches_by(self, identity_of: fn(Slot) -> Size) -> Layout {
  claim result.stretches.all(stretch => stretch.edges.is_empty())
  claim layout.is_indexed(result.stretches, result.covering)

  var stretches = List<Stretch>(), covering = List<List<Size>>()
  var latest = List<Size?>.filled(@looks.identity_count(), none)
  for at, leaf in @leaves {
    characters = if leaf.node is :text(text) { text.char_count() } else { 1 }
    var indexes = List<Size>()
    for slot in @looks.all[leaf.look].slots {
      invariant layout.is_indexed(stretches, covering + [indexes])

      identity = identity_of(slot)
      if latest[identity] is some(index) and stretches[index].end == at {
        stretches[index].end = at + 1
        stretches[index].characters += characters
        indexes.push(index)
      } else {
        latest[identity] = stretches.size
        indexes.push(stretches.size)
        priority = @elements.all[slot.element].priority
        stretches.push(Stretch { start: at, end: at + 1, characters, priority })
      }
    }

    covering.push(indexes)
  }

  Layout { stretches, covering }
}

// Where an element would be split to stay inside one of lower priority, this moves it outside
// instead. That can break another, but only next to a leaf that changed, so each later round looks
// just there. A gap has the number of the leaf after it.
fn Draft.free_broken_elements(edit self, schema: Schema) {
  claim content_of(@leaves) == content_of(old @leaves)

  if not @looks.all.any(look => look.is_confined()) { return }
  var gaps = List.filled_by(@leaves.size, gap => gap)
  while not gaps.is_empty() {
    decreases unfreed(@leaves) + Int(not gaps.is_empty())

    spec before = unfreed(@leaves)
    var stuck = List<Size>()
    for gap in replace(edit gaps, []) {
      if 0 < gap < @leaves.size {
        stuck += @stuck_from(gap, step: 1) + @stuck_from(gap - 1, step: -1)
      }
    }

    for at in stuck {
      invariant unfreed(@leaves) + Int(not gaps.is_empty()) <= before

      if @leaves[at].is_freed { continue }
      @leaves[at].look =
        freeing.freed(schema, edit @elements, edit @looks, @leaves[at].look) else continue
      @leaves[at].is_freed = true
      gaps.extend([at, at + 1])
    }
  }
}

spec fn unfreed(leaves: [Leaf]) -> Int { leaves.count(leaf => not leaf.is_freed) }

// Goes away from a gap, and returns the leaves of the confined stretches that meet another of the
// same element there.
fn Draft.stuck_from(self, first: Size, step: Int) -> List<Size> {
  require step == 1 or step == -1

  (near, far) = (@slots_at(first), @slots_at(first - step))
  if not near.any(slot => slot.is_confined) { return [] }
  (here, across) = (identities(near), identities(far))
  var met = Set<Size>(), broken = Set<Size>()
  for slot in far {
    if not here.has(slot.identity) { met.add(slot.element) }
  }

  for slot in near {
    if slot.is_confined and met.has(slot.element) and not across.has(slot.identity) {
      broken.add(slot.identity)
    }
  }

  var stuck = List<Size>(), at: Int = first
  while 0 <= at < @leaves.size {
    decreases if step > 0 { @leaves.size - at } else { at }

    broken = broken.intersection(identities(@slots_at(at)))
    if broken.is_empty() { break }
    stuck.push(at)
    at += step
  }

  stuck
}

// Where a span stops, and begins again after leaves that get its value from other elements, this
// gives those leaves the span too.
fn Draft.bridge_gaps(edit self) {
  claim content_of(@leaves) == content_of(old @leaves)

  has_others =
    @elements.all.map(element => not element.is_simple() and not element.values.is_empty())
  for gap in 1..@leaves.size {
    if not @slots_at(gap).any(slot => has_others[slot.element]) { continue }
    (before, after) = (@slots_at(gap - 1), identities(@slots_at(gap)))
    ending = List<Size>
      .filled_by(before.size, slot => slot)
      .filter(
        slot => @elements.all[before[slot].element].is_simple()
          and not after.has(before[slot].identity)
      )

    // One span can be in another's way, so their order mustn't be the input's.
    for slot in ending.sorted_by(slot => @elements.all[before[slot].element].mark.value[..]) {
      for offset, look in @bridge_from(gap, slot) { @leaves[gap + offset].look = look }
    }
  }
}

// Returns new looks for the leaves from a gap up to the next that has a slot from before the gap,
// if it can go on through them all.
fn Draft.bridge_from(edit self, gap: Size, slot: Size) -> List<Size> {
  require gap > 0
  claim @leaves == old @leaves

  side = @leaves[gap - 1].look
  identity = @looks.all[side].slots[slot].identity
  var found = List<Size>()
  for leaf in @leaves[gap..] {
    if @looks.all[leaf.look].has(identity) { return found }
    found.push(bridges.bridged(@elements, edit @looks, leaf.look, side, slot) else break)
  }

  []
}

fn Draft.slots_at(self, at: Size) -> [Slot] { @looks.all[@leaves[at].look].slots }

fn identities(slots: [Slot]) -> Set<Size> { Set.of(slots.map(slot => slot.identity)) }

// A wrapper of the output, which lasts up to the leaf at `end`, and is counted with `stretch`.
type Open { element: Size, end: Size, stretch: Size }

fn Draft.build(edit self, schema: Schema, plan: Layout) -> (List<Node>, Counts) {
  claim content(result.0) == content_of(@leaves)

  var output = Builder {}, open = List<Open>()
  var tally = Tally(@census, plan.stretches.size)
  var wrappers_after = List.filled(plan.stretches.size, 0)
  ranks = @elements.ranks()
  var joinable_to = 0
  for at, leaf in @leaves {
    invariant output.content() == content_of(@leaves[..at])

    look = @looks.all[leaf.look]
    joinable_to = @first_not_regrouped(max(joinable_to, at))
    beginning =
      joined(schema, edit @elements, look, starting_at(at, look, plan, ranks), joinable_to)
    var depth = open.partition_point(each => each.end > at)
    for Wrapper { element, slots, end } in beginning {
      invariant output.content() == content_of(@leaves[..at])

      // Neighbors can come out identical though they were grouped from different stretches.
      if open.get(depth)?.element == element {
        open[depth].end = end
      } else {
        output.close_to(depth)
        output.begin(@elements.all[element].mark)
        open.truncate(depth)
        open.push(Open { element, end, stretch: plan.covering[at][slots[0]] })
        wrappers_after[open[depth].stretch] += 1
      }

      depth += 1
    }

    output.close_to(depth)
    open.truncate(depth)
    output.nodes.push(leaf.node)
    if leaf.is_enclosed {
      kept = paths.read_back(schema, @elements, open.map(each => each.element))
      note_wrappers(edit tally, leaf, look, kept.map(each => open[each.wrapper]), plan.covering[at])
    } else {
      note_wrappers(edit tally, leaf, look, open, plan.covering[at])
    }
  }

  output.close_to(0)
  (output.nodes, tally.counts(wrappers_after))
}

fn Draft.first_not_regrouped(self, first: Size) -> Int {
  found = @leaves[first..].find_where(leaf => not @looks.all[leaf.look].is_regrouped)
  found.map(offset => first + offset) else @leaves.size
}

// Credits the input's wrappers around a leaf to stretches. If they come back as they were there,
// each goes with its own, so that tidy HTML counts nothing. One that was freed was moved, and so
// wasn't tidy. `open` leaves out those that would no longer be in its path when it's read again.
fn note_wrappers(edit tally: Tally, leaf: Leaf, look: Look, open: [Open], stretches: [Size]) {
  if look.path.size == open.size and not leaf.is_freed {
    before = List.filled_by(open.size, at => at).sorted_by(at => look.path[at])
    after = open.sorted_by(each => each.element)
    if before.map(at => look.path[at]) == after.map(each => each.element) {
      for index, at in before { tally.note(leaf.wrappers[at], after[index].stretch) }
      return
    }
  }

  for index, slot in look.slots {
    for source in slot.sources { tally.note(leaf.wrappers[source], stretches[index]) }
  }
}
