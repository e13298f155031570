// Compares the elements of a path that are *rivals*, which set one property by different names.

import ./css { Declaration }
import ./effects { Effect }
import ./element { Element }
import ./elements { Elements }
import ./property_names { parts_of }

// Returns the properties that have rivals. For the others, comparing by name is enough.
pub fn contested(elements: Elements, path: [Size]) -> Set<Text> {
  var first = Map<Str, read Effect>(), found = Set<Text>()
  if path.size < 2 { return found }
  for id in path {
    for name, effect in elements.all[id].effects {
      if first.get(name) is some(other) {
        if effect.source != other.source or effect.source == :attribute { found.add(name) }
      } else {
        first[name] = effect
      }
    }
  }

  found
}

// What an element has to keep its place for: a property that has rivals, or one whose value in the
// block a class may mask.
pub type Subject = contested(Text) | masked(Text)

// `value` is what the element gives the property. A class's is unknown.
pub data Stake { subject: Subject, value: Text? }

// Returns the stakes of each element of a path.
pub fn stakes(elements: Elements, path: [Size]) -> List<List<Stake>> {
  names = contested(elements, path)
  var found = path.map(id => {
    names.filter_map(name => {
      Stake { subject: :contested(name), value: (try elements.all[id].effects.get(name)).value }
    })
  })

  // A class only has a stake if a repeat is inside it, since it may well set nothing.
  for outer, id in path {
    if elements.all[id].masked.is_empty() { continue }
    for inner in outer + 1..path.size {
      for Declaration { name, value } in elements.all[id].masked_in(elements.all[path[inner]]) {
        found[outer].push_unique(Stake { subject: :masked(name), value: none })
        found[inner].push_unique(Stake { subject: :masked(name), value })
      }
    }
  }

  found
}

// Whether a path has rivals, or a span that undoes a class.
pub fn has_stakes(elements: Elements, path: [Size]) -> Bool {
  path.size > 1 and stakes(elements, path).any(each => not each.is_empty())
}

// Whether a span's value for `name` undoes what an element around it sets by another name.
pub fn undoes(span: Element, name: Str, outer: Element) -> Bool {
  if outer.values.get(name) is some(value) {
    return outer.undone.has(name) and span.values.get(name) == value
  }

  outer.masks(span, name) or parts_of(name).any(part => {
    span.effects.get(part) is some(own)
      and outer.effects.get(part) is some(theirs)
      and theirs.source != own.source
      and theirs.value != own.value
  })
}

// Whether a class may override a span's value. An intact element that gives the value too is no
// help, since it needn't stay inside the class.
pub fn is_masked(elements: Elements, outer: [Size], span: Element, name: Str) -> Bool {
  outer.any(id => elements.all[id].masks(span, name) and not elements.all[id].values.has(name))
}

// Whether an element overrides all of a property by another name.
pub fn hides(element: Element, name: Str) -> Bool {
  element.fixes_all(name) and (element.undone.has(name) or not element.values.has(name))
}

pub fn undoes_any(elements: Elements, span: Size, outer: [Size]) -> Bool {
  elements.all[span].values.any((name, _) => {
    outer.any(id => undoes(elements.all[span], name, elements.all[id]))
  })
}

// Whether two paths give a character the same look, as far as rivals decide it.
pub fn look_alike(elements: Elements, first: [Size], second: [Size]) -> Bool {
  first == second
    or (contested(elements, first).is_empty() and contested(elements, second).is_empty())
    or applied(elements, first) == applied(elements, second)
}

// Returns each property's innermost value that isn't relative, and the relative ones inside that
// which change it. Among plain factors, a `small` has the same effect wherever it comes.
fn applied(elements: Elements, path: [Size]) -> Map<Text, List<Text>> {
  var found = Map<Text, List<Effect>>()
  for id in path {
    for name, effect in elements.all[id].effects {
      if effect.value is "inherit" | "font:inherit" and not name.starts_with("background") {
        continue
      }

      edit chain = found.get_or_insert(name, [])
      if not effect.is_relative { chain.clear() }
      chain.push(effect)
    }
  }

  if edit found.get("font-size") is some(sizes)
      and not sizes.any(size => size.is_relative and size.value.has('(')) {
    sizes.sort_by(size => (size.is_relative, size.source == :by_default))
  }

  Map.of_pairs(found.map((name, chain) => (copy name, chain.map(effect => effect.value))))
}
