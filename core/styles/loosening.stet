// Keeps an element whole where it's only partly inside others. They lose the values that it hides,
// or else move inside it, and spans in its old place bring its values back.

import ../kinds { Schema }
import ../markup
import ./chains
import ./css { Declaration }
import ./element { Element, restyled }
import ./elements { Elements }
import ./layers { Layer, Layers }
import ./look { Look }
import ./looks { Looks }
import ./paths
import ./property_names { parts_of }
import ./rivals

// Returns a look that's alike, in which a slot isn't inside the identities that are `in_way`. The
// slot mustn't end up inside anything new, or around more elements of higher priority.
pub fn loosened(
  schema: Schema,
  edit elements: Elements,
  edit looks: Looks,
  look: Size,
  slot: Size,
  in_way: Set<Size>,
) -> Size? {
  if not looks.all[look].has_stakes and not looks.all[look].slots[slot].is_confined { return none }
  looks.revised(look, :loosened(slot, in_way.keys().sorted()), (edit known) => {
    needed = try layers_without(schema, edit elements, known.all[look], slot, in_way)
    added = known.with_layers(elements, look, needed)
    (before, after) = (known.all[look], known.all[added])
    moved = try after.find_like(before.slots[slot])
    if before.outer_identities(slot).difference(in_way).has_all(after.outer_identities(moved))
        and after.higher_inside(elements, moved) <= before.higher_inside(elements, slot) {
      added
    } else {
      none
    }
  })
}

// Returns the layers of `look` once the slot at `index` is no longer inside the identities that are
// `in_way`, or none if the character's look can't be kept that way.
fn layers_without(
  schema: Schema,
  edit elements: Elements,
  look: Look,
  index: Size,
  in_way: Set<Size>,
) -> Layers? {
  var outer = List<Layer>(), moving = List<Layer>(), moving_bands = Set<Size>()
  for slot in look.slots[..index] {
    if in_way.has(slot.identity) or slot.outer_bands.any(band => moving_bands.has(band)) {
      moving.push(slot.layer())
      moving_bands.extend(slot.bands)
    } else {
      outer.push(slot.layer())
    }
  }

  whole = look.slots[index].layer()
  inner = look.slots[index + 1..].map(slot => slot.layer())
  for keeps_kinds in [false, true] {
    moved = moved_inside(schema, edit elements, whole.element, moving, keeps_kinds) else continue
    for with_relative in [false, true] {
      spans = restoring(schema, edit elements, whole.element, moved, with_relative) else continue
      proposed = copy outer + [copy whole] + copy moved + spans + copy inner
      if checked(schema, edit elements, look, proposed) is some(found) { return found }
    }
  }

  none
}

// Returns what's left of the `moving` layers inside `whole`. One that still disagrees with it needs
// a lower priority, unless it was there for a link's color and no longer gives one.
fn moved_inside(
  schema: Schema,
  edit elements: Elements,
  whole: Size,
  moving: [Layer],
  keeps_kinds: Bool,
) -> List<Layer>? {
  var moved = List<Layer>()
  priority = elements.all[whole].priority
  for Layer { element, sources } in moving {
    own_priority = elements.all[element].priority
    is_color_hidden = hides_color(elements.all[whole], elements.all[element])
    if not elements.all[element].masked_in(elements.all[whole]).is_empty() { return none }
    if own_priority > priority and elements.all[element].disagrees_with(elements.all[whole]) {
      return none
    }

    rest = if elements.all[element].is_plain and not keeps_kinds {
      without_hidden(schema, edit elements, element, whole)
    } else if is_color_hidden {
      without_color(schema, edit elements, element, keeps_kinds)
    } else {
      some(element)
    }

    left = rest else continue
    if own_priority >= priority
        and not is_color_hidden
        and is_in_way(elements.all[left], elements.all[whole]) {
      return none
    }

    moved.push(Layer { element: left, sources })
  }

  moved
}

fn is_in_way(element: Element, whole: Element) -> Bool {
  element.disagrees_with(whole) or (element.family is not none and element.family == whole.family)
}

// Returns what's left of a plain span, if anything, without the values that `whole` hides.
fn without_hidden(schema: Schema, edit elements: Elements, span: Size, whole: Size) -> Size? {
  all = elements.all[span].declarations()
  rest = all.filter(declaration => not elements.all[whole].fixes_all(declaration.name))
  if rest.is_empty() {
    none
  } else if rest == all {
    span
  } else {
    elements.plain_span(schema, rest)
  }
}

// Whether a link hides a rival's color, which it can do without. A tied span's line needs it.
fn hides_color(link: Element, element: Element) -> Bool {
  link.mark.kind == "a"
    and link.fixes("color")
    and element.effects.get("color") is some(own)
    and own.source != link.effects.get("color")?.source
    and not element.is_tied()
}

// Returns what's left of an element, if anything. If that can't have a new kind, its color is
// `inherit`.
fn without_color(schema: Schema, edit elements: Elements, id: Size, keeps_kind: Bool) -> Size? {
  tag = markup.tag_of(elements.all[id].mark)
  style = css.parse(tag.get("style") else "")
  var bare = copy tag
  if tag.name == "font" { bare.attributes.retain(attribute => attribute.0 != "color") }
  rest = restyled(bare, style.filter(each => each.name != "color"))
  if rest.attributes.is_empty() and tag.name is "font" | "span" { return none }
  if not keeps_kind and schema.knows(markup.mark_of(rest)) {
    return elements.with_tag(schema, id, rest)
  }

  inheriting = Declaration { name: "color", value: "inherit" }
  if not style.any(each => each.name == "color") {
    return elements.with_tag(schema, id, restyled(bare, style + [inheriting]))
  }

  declarations = style.map(each => if each.name == "color" { copy inheriting } else { copy each })
  elements.with_tag(schema, id, restyled(tag, declarations))
}

// Returns a span for each of the values of `whole` that the `moved` layers override. A relative one
// isn't overridden by another that's relative. Returns none if a span would need a tying value.
fn restoring(
  schema: Schema,
  edit elements: Elements,
  whole: Size,
  moved: [Layer],
  with_relative: Bool,
) -> List<Layer>? {
  element = elements.all[whole]
  var needed = List<Declaration>()
  for setting in element.settings {
    first = setting.declarations.find_where(each => {
      (with_relative or not element.relative.has(each.name))
        and moved.any(layer => overrides(elements.all[layer.element], element, each.name))
    }) else continue

    needed += setting.declarations[first..].filter(each => not each.is_blank())
  }

  if needed.any(each => element.tying.has(each.name)) { return none }
  needed.map(each => Layer { element: elements.plain_span(schema, [copy each]), sources: [] })
}

fn overrides(inner: Element, outer: Element, name: Str) -> Bool {
  (inner.values.has(name) or parts_of(name).any(part => inner.effects.has(part)))
    and not (outer.relative.has(name) and inner.relative.has(name))
}

// Regroups the proposed layers. Returns none unless they can be written, would be read back the
// same, and give the character the look that it had.
fn checked(schema: Schema, edit elements: Elements, look: Look, proposed: [Layer]) -> Layers? {
  path = proposed.map(layer => layer.element)
  found = layers.of_path(schema, edit elements, path).traced_through(proposed)
  (before, after) = (look.elements(), found.path())
  can_be_written = found.is_regrouped or after.all(id => not elements.is_remnant(id))
  (wanted, given) = (shown_values(elements, before), shown_values(elements, after))

  // A rival's color may have become `inherit`, and `look_alike` has all that matters of it.
  is_color_contested = rivals.contested(elements, before).has("color")
  has_same_values = (wanted.keys() + given.keys()).all(name => {
    wanted.get(name) == given.get(name) or (name == "color" and is_color_contested)
  })

  if can_be_written
      and has_same_values
      and paths.read_back(schema, elements, after).size == after.size
      and rivals.look_alike(elements, before, after) {
    found
  } else {
    none
  }
}

// Returns each property's values, without those that a rival hides.
fn shown_values(elements: Elements, path: [Size]) -> Map<Text, List<Text>> {
  var found = Map<Text, List<Text>>()
  for name, chain in chains.of_path(elements, path) {
    hider = path.find_last_where(id => rivals.hides(elements.all[id], name)) else -1
    values = chain.applied().filter(step => step.at > hider).map(step => step.value)
    if not values.is_empty() { found[name] = values }
  }

  found
}
