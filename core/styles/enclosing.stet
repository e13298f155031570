// Keeps an element whole by putting all of it inside the same elements. Those that a character
// lacked make no difference to it, since they're overridden or repeated further in.

import ../kinds { Schema }
import ../markup
import ../tree { Mark }
import ./chains
import ./css { Declaration }
import ./elements { Elements }
import ./layers { Layer, Layers }
import ./look { Look }
import ./looks { Looks }
import ./paths
import ./rivals

// One of the elements that a slot has to be inside.
pub data Outer { element: Size, identity: Size }

// Returns all of those, outermost first.
pub fn outers_of(look: Look, index: Size) -> List<Outer> {
  outside = look.outer_identities(index)
  look.slots
    .filter(slot => outside.has(slot.identity))
    .map(slot => Outer { element: slot.element, identity: slot.identity })
}

// Returns a look in which a slot is inside `outers`, if that would be read back as `look` would.
pub fn enclosed(
  schema: Schema,
  edit elements: Elements,
  edit looks: Looks,
  look: Size,
  slot: Size,
  outers: [Outer],
) -> Size? {
  looks.revised(look, :enclosed(slot, copy outers), (edit known) => {
    needed = try layers_in(schema, edit elements, known.all[look], slot, outers)
    nested = Layers { layers: needed, is_regrouped: known.all[look].is_regrouped }
    wanted = read_back(schema, edit elements, edit known, known.all[look].elements())
    if read_back(schema, edit elements, edit known, nested.path()) != wanted { return none }
    known.with_layers(elements, look, nested)
  })
}

// Returns the identities that a second tidying would find inside these elements.
fn read_back(
  schema: Schema,
  edit elements: Elements,
  edit looks: Looks,
  nested: [Size],
) -> Set<Size> {
  path = paths.read_back(schema, elements, nested).map(each => each.element)
  look = looks.of_path(schema, edit elements, path)
  looks.all[look].identities()
}

// Returns the layers of `look` with `outers` in place of what the slot at `index` is inside, or
// none if a browser would then show the character differently.
fn layers_in(
  schema: Schema,
  edit elements: Elements,
  look: Look,
  index: Size,
  outers: [Outer],
) -> List<Layer>? {
  var replaced = look.outer_identities(index)
  replaced.extend(outers.map(outer => outer.identity))
  var found = List<Layer>(), unclaimed = look.slots.filter(slot => replaced.has(slot.identity))
  for Outer { element, .. } in outers {
    same = unclaimed.find_where(slot => slot.element == element)
    found.push(same.map(at => unclaimed.remove(at).layer()) else Layer { element, sources: [] })
  }

  whole = look.slots[index]
  found.push(whole.layer())
  var inner = look.slots
    .filter(slot => not replaced.has(slot.identity) and slot.identity != whole.identity)
    .map(slot => slot.layer())

  // A span that was replaced may have taken a value from one further in, which is needed again.
  wanted = chains.values(elements, look.elements())
  given = chains.values(elements, (found + inner).map(layer => layer.element))
  if given != wanted {
    for name, chain in chains.of_path(elements, look.elements()) {
      if given.get(name) == wanted.get(name) { continue }
      for step in chain.applied() {
        if step.is_tying { return none }
        span = elements.plain_span(schema, [Declaration { name, value: step.value }])
        inner.push(Layer { element: span, sources: [] })
      }
    }

    path = inner.map(layer => layer.element)
    inner = layers.of_path(schema, edit elements, path).traced_through(inner).layers
  }

  found += inner
  if can_stand_for(schema, elements, found.map(layer => layer.element), look.elements()) {
    found
  } else {
    none
  }
}

fn can_stand_for(schema: Schema, elements: Elements, path: [Size], original: [Size]) -> Bool {
  kinds = Set.of(path.map(id => elements.all[id].mark.kind))
  names = path.map(id => markup.element_name(elements.all[id].mark))
  path.all(id => not elements.is_remnant(id))
    and ["a", "nobr"].all(unnestable => names.count(name => name == unnestable) <= 1)
    and not kinds.any(a => kinds.any(b => schema.clash(Mark { kind: a }, Mark { kind: b })))
    and chains.values(elements, path) == chains.values(elements, original)
    and rivals.look_alike(elements, path, original)
    and lines(elements, path) == lines(elements, original)
}

fn lines(elements: Elements, path: [Size]) -> Set<Declaration> {
  Set.of(path.flat_map(id => elements.all[id].lines()))
}
