// Chooses the wrappers that begin at a leaf, and their order.

import ../kinds { Schema }
import ../layout { Layout }
import ./elements { Elements }
import ./looks { Look }

// A wrapper of the output, which lasts up to the leaf at `end`. It's counted with the stretch of
// `slot`.
pub data Wrapper { element: Size, slot: Size, end: Size }

// Returns the wrappers that begin at a leaf, outermost first. They go by the layout, and then by
// kind and value, but each waits for those that it has to be inside.
pub fn starting_at(at: Size, look: Look, plan: Layout, ranks: [Size]) -> List<Wrapper> {
  var found = List<((layout.Depth, Size), Wrapper)>(), unopened = List.filled(look.block_count, 0)
  for index, slot in look.slots {
    stretch = plan.covering[at][index]
    (start, end) = plan.stretches[stretch].wrapper_at(at) else panic("a stretch covers its leaves")
    if start < at { continue }

    for block in slot.blocks { unopened[block] += 1 }
    key = (plan.depth_key(at, index), ranks[slot.element])
    found.push((key, Wrapper { element: slot.element, slot: index, end }))
  }

  found.sort_by(pair => pair.0)
  var wrappers = found.map(pair => pair.1)
  for depth in 0..wrappers.size {
    waiting = wrappers[depth..].find_where(wrapper => {
      look.slots[wrapper.slot].outer_blocks.all(block => unopened[block] == 0)
    }) else panic("a slot only waits for earlier ones")

    for place in reverse depth..depth + waiting { wrappers.swap(place, place + 1) }
    for block in look.slots[wrappers[depth].slot].blocks { unopened[block] -= 1 }
  }

  wrappers
}

// Makes one span of plain ones around the same text, where the schema has a kind for it. It takes
// the innermost one's place, so it's inside all that any of them had to be.
pub fn joined(schema: Schema, edit elements: Elements, take wrappers: List<Wrapper>) -> List<Wrapper> {
  if wrappers.count(wrapper => elements.all[wrapper.element].is_plain) < 2 { return wrappers }
  var spans_by_end = Map<Size, List<Size>>(), output = wrappers.map(wrapper => some(wrapper))
  for at, wrapper in wrappers {
    if elements.all[wrapper.element].is_plain {
      spans_by_end.get_or_insert(wrapper.end, []).push(at)
    }
  }

  for end, spans in spans_by_end {
    for (element, group) in elements.join(schema, spans.map(at => wrappers[at].element)) {
      members = group.map(index => spans[index])
      for at in members { output[at] = none }
      slot = members.map(at => wrappers[at].slot).min() else panic("a group has members")
      output[members[members.size - 1]] = Wrapper { element, slot, end }
    }
  }

  output.filter_map(wrapper => wrapper)
}
