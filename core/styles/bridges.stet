// Lets a span go on through characters that get its value from other elements.

import ./chains
import ./elements { Elements }
import ./layers { Layer, Layers }
import ./look { Look, Slot }
import ./looks { Looks }
import ./paths
import ./rivals

// Returns a look with the same values as `look` that also has one of the slots of `side`, if that's
// a span that can go on through it.
pub fn bridged(elements: Elements, edit looks: Looks, look: Size, side: Size, slot: Size) -> Size? {
  identity = looks.all[side].slots[slot].identity
  looks.revised(look, :bridged(identity), (edit known) => {
    needed = try layers_with(elements, known.all[look], known.all[side], slot)
    added = known.with_layers(elements, look, Layers { layers: needed, is_regrouped: true })
    if known.all[added].has(identity) { added } else { none }
  })
}

// Returns the layers of `look` with the span of one of the slots in `side`, or none if it can't go
// on there. It goes as far out as it is in `side`, so that it can be the same stretch.
fn layers_with(elements: Elements, look: Look, side: Look, index: Size) -> List<Layer>? {
  if not look.is_regrouped { return none }
  span = elements.all[side.slots[index].element]
  others = look.elements().filter(id => not elements.all[id].is_simple())
  given = chains.values(elements, others)
  shared = span.values.filter(
    (name, value) => not span.relative.has(name) and given.get(name)?.first() == value
  )
  if shared.is_empty() { return none }

  // The span takes the place of those that give its other values.
  outside = side.outer_identities(index)
  var outer = List<Layer>(), inner = List<Layer>(), replaced = List<Size>()
  var unclaimed = copy span.values
  for Slot { element, identity, sources, .. } in look.slots {
    values = elements.all[element].values
    if outside.has(identity) {
      outer.push(Layer { element, sources })
    } else if elements.all[element].is_simple()
        and values.all((name, value) => unclaimed.get(name) == value)
        and not rivals.undoes_any(elements, element, inner.map(layer => layer.element)) {
      unclaimed.retain((name, _) => not values.has(name))
      replaced.extend(sources)
    } else {
      inner.push(Layer { element, sources })
    }
  }

  applied = chains.values(elements, look.elements())
  if unclaimed.any((name, value) => not shared.has(name) or applied.get(name)?.first() != value) {
    return none
  }

  // A relative value may now be out of order, or a second tidying might drop the span.
  found = outer + [Layer { element: side.slots[index].element, sources: replaced }] + inner
  path = found.map(layer => layer.element)
  if chains.values(elements, path) == applied
      and rivals.look_alike(elements, path, look.elements())
      and paths.needs_all(elements, path) {
    found
  } else {
    none
  }
}
