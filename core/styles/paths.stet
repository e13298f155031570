// Works out a character's *path*, which lists the input's elements that apply to it, outermost
// first.

import ../kinds { Schema }
import ./elements { Elements }

// An element, and the census's number for the wrapper that it came from.
pub data Applied { element: Size, wrapper: Size }

// Changes the path around a wrapper into the path inside it.
pub fn enter(schema: Schema, elements: Elements, edit path: List<Applied>, inner: Applied) {
  element = elements.all[inner.element]
  path.retain(
    each => each.element == inner.element
      or not elements.all[each.element].is_hidden_by(schema, element)
  )

  repeated = path.find_where(each => each.element == inner.element)
  path.push(inner)
  if repeated is some(at) and not schema.stacks(element.mark) and not element.is_relative() {
    give_way(elements, edit path, at, to: path.size - 1)
  }

  if path.any(each => elements.all[each.element].is_relative()) {
    drop_needless(elements, edit path)
  }
}

// Whether none of these elements would be dropped for another of its family.
pub fn needs_all(elements: Elements, path: [Size]) -> Bool {
  var applied = path.map(element => Applied { element, wrapper: 0 })
  drop_needless(elements, edit applied)
  applied.size == path.size
}

// Removes an element in favor of one further in. If that's a repeat, it's the redundant one, unless
// it brings back a value that was overridden.
fn give_way(elements: Elements, edit path: List<Applied>, at: Size, to: Size) {
  element = elements.all[path[at].element]
  if path[at].element == path[to].element
      and not path[at + 1..to].any(each => elements.all[each.element].disagrees_with(element)) {
    path[to].wrapper = path[at].wrapper
  }

  _ = path.remove(at)
}

// An element with relative values only replaces the last of its family once that one's values for
// those properties are overridden. A value that's given again isn't, or else the outcome would
// depend on the order of elements that agree.
fn drop_needless(elements: Elements, edit path: List<Applied>) {
  var bases = Map<Text, Str>(), overridden = Set<Text>(), nearest = Map<Size, Size>()
  for at in reverse 0..path.size {
    element = elements.all[path[at].element]
    for name, value in element.values {
      if bases.get(name) is some(base) {
        if base != value { overridden.add(name) }
      } else if not element.relative.has(name) {
        bases[name] = value
      }
    }

    // `nearest` counts from the end, since a removal doesn't change that.
    family = element.family else continue
    if nearest.get(family) is some(from_end)
        and elements.all[path[path.size - from_end].element].relative.all(
          name => element.values.has(name) and overridden.has(name)
        ) {
      give_way(elements, edit path, at, to: path.size - from_end)
    } else {
      nearest[family] = path.size - at
    }
  }
}
