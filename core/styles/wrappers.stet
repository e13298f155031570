// Chooses the wrappers that begin at a leaf, and their order.

import ../kinds { Schema }
import ../layout { Layout }
import ./elements { Elements }
import ./look { Look }

// A wrapper of the output, which lasts up to the leaf at `end`. It has several slots if it was
// joined, and is counted with the stretch of the first.
pub data Wrapper { element: Size, slots: List<Size>, end: Size }

// Returns the wrappers that begin at a leaf, outermost first. They go by the layout, and then by
// kind and value.
pub fn starting_at(at: Size, look: Look, plan: Layout, ranks: [Size]) -> List<Wrapper> {
  var found = List<((layout.Depth, Size), Wrapper)>()
  for index, slot in look.slots {
    stretch = plan.covering[at][index]
    (start, end) = plan.stretches[stretch].wrapper_at(at) else panic("a stretch covers its leaves")
    if start < at { continue }

    key = (plan.depth_key(at, index), ranks[slot.element])
    found.push((key, Wrapper { element: slot.element, slots: [index], end }))
  }

  found.sort_by(pair => pair.0)
  nested(look, found.map(pair => pair.1))
}

// Makes each wrapper wait for those that it has to be inside.
fn nested(look: Look, take wrappers: List<Wrapper>) -> List<Wrapper> {
  if wrappers.size < 2 { return wrappers }
  var unopened = List.filled(look.band_count, 0)
  for wrapper in wrappers {
    for slot in wrapper.slots {
      for band in look.slots[slot].bands { unopened[band] += 1 }
    }
  }

  for depth in 0..wrappers.size {
    waiting = wrappers[depth..].find_where(wrapper => {
      wrapper.slots.all(slot => look.slots[slot].outer_bands.all(band => unopened[band] == 0))
    }) else panic("a slot only waits for earlier ones, and spans are only joined within a tier")

    for place in reverse depth..depth + waiting { wrappers.swap(place, place + 1) }
    for slot in wrappers[depth].slots {
      for band in look.slots[slot].bands { unopened[band] -= 1 }
    }
  }

  wrappers
}

// Makes one span of plain ones around the same text, where the schema has a kind for it and they
// end by `last_end`. It takes the innermost one's place, unless another has to be inside it.
pub fn joined(
  schema: Schema,
  edit elements: Elements,
  look: Look,
  take wrappers: List<Wrapper>,
  last_end: Int,
) -> List<Wrapper> {
  if wrappers.count(wrapper => elements.all[wrapper.element].is_plain) < 2 { return wrappers }
  var output = List<Wrapper>()
  for peers in wrappers.chunks_by(wrapper => wrapper.end) {
    if peers[0].end > last_end {
      output.extend(peers)
    } else {
      output += nested(look, joined_peers(schema, edit elements, look, peers))
    }
  }

  output
}

fn joined_peers(
  schema: Schema,
  edit elements: Elements,
  look: Look,
  peers: [Wrapper],
) -> List<Wrapper> {
  var output = peers.map(wrapper => some(wrapper)), waiting = List<Size>()
  awaited = Set.of(peers.flat_map(wrapper => look.slots[wrapper.slots[0]].outer_bands))
  for tier in tiers(elements, look, peers) {
    spans = (waiting + tier).sorted()
    for (element, group) in elements.join(schema, spans.map(at => peers[at].element)) {
      members = group.map(index => spans[index])
      for at in members { output[at] = none }
      by_kind = members.sorted_by(at => elements.all[peers[at].element].mark.kind[..])
      slots = by_kind.flat_map(at => peers[at].slots)
      output[members[members.size - 1]] = Wrapper { element, slots, end: peers[0].end }
    }

    // A span that's left over can join a later tier, if nothing has to be inside it.
    waiting = spans.filter(at => {
      output[at] == peers[at]
        and not elements.all[peers[at].element].is_relative()
        and not look.slots[peers[at].slots[0]].bands.any(band => awaited.has(band))
    })
  }

  output.filter_map(wrapper => wrapper)
}

// Divides the plain spans among wrappers around the same text into *tiers*, whose members can be
// joined. A span is in a later tier than those that it has to be inside, even by way of another
// element, and than one that has the same relative value.
fn tiers(elements: Elements, look: Look, peers: [Wrapper]) -> List<List<Size>> {
  var found = List<List<Size>>(), tier_after = List<Size>.filled(look.band_count, 0)
  for at, wrapper in peers {
    (element, slot) = (elements.all[wrapper.element], look.slots[wrapper.slots[0]])
    before = if element.is_relative() { slot.outer_bands + slot.bands } else { slot.outer_bands }
    tier = before.map(band => tier_after[band]).max() else 0
    for band in slot.bands {
      tier_after[band] = max(tier_after[band], tier + Int(element.is_plain))
    }

    if element.is_plain {
      if tier == found.size { found.push([]) }
      found[tier].push(at)
    }
  }

  found
}
