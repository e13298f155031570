// Compares the elements of a path that are *rivals*, which set one property by different names.

import ./effects { Effect }
import ./elements { Element, Elements }

// Returns the properties that have rivals. For the others, comparing by name is enough.
pub fn contested(elements: Elements, path: [Size]) -> Set<Text> {
  var first = Map<Str, read Effect>(), found = Set<Text>()
  if path.size < 2 { return found }
  for id in path {
    for name, effect in elements.all[id].effects {
      if first.get(name) is some(other) {
        if effect.source != other.source or effect.source == :attribute { found.add(name) }
      } else {
        first[name] = effect
      }
    }
  }

  found
}

// Returns the contested properties that each element of a path sets, with its values.
pub fn stakes(elements: Elements, path: [Size]) -> List<List<(Text, Text)>> {
  names = contested(elements, path)
  path.map(id => {
    names.filter_map(name => (copy name, copy (try elements.all[id].effects.get(name)).value))
  })
}

// Whether a span's value for `name` undoes what an element around it sets by another name.
pub fn undoes(span: Element, name: Str, outer: Element) -> Bool {
  if outer.values.get(name) is some(value) {
    return outer.undone.has(name) and span.values.get(name) == value
  }

  effects.parts_of(name).any(part => {
    span.effects.get(part) is some(own)
      and outer.effects.get(part) is some(theirs)
      and theirs.source != own.source
      and theirs.value != own.value
  })
}

pub fn undoes_any(elements: Elements, span: Size, outer: [Size]) -> Bool {
  elements.all[span].values.any((name, _) => {
    outer.any(id => undoes(elements.all[span], name, elements.all[id]))
  })
}

// Whether two paths give a character the same look, as far as rivals decide it.
pub fn look_alike(elements: Elements, first: [Size], second: [Size]) -> Bool {
  contested(elements, first)
    .union(contested(elements, second))
    .all(name => applied(elements, first, name) == applied(elements, second, name))
}

// Returns a property's innermost value that isn't relative, and the relative ones inside that.
fn applied(elements: Elements, path: [Size], name: Str) -> List<Text> {
  all = path.filter_map(id => elements.all[id].effects.get(name))
  all[(all.find_last_where(effect => not effect.is_relative) else 0)..].map(effect => effect.value)
}
