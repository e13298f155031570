// Works out a character's *path*, which lists the input's elements that apply to it, outermost
// first.

import ../kinds { Schema }
import ./elements { Elements }

// An element, and the census's number for the wrapper that it came from.
pub data Applied { element: Size, wrapper: Size, absorbed: Frozen<Absorbed>? = none }

// A `small` inside another counts twice if the character has a size from a style or a `font`
// element. Until then the outer one is *absorbed*, in case a relative size comes further in. The
// list is shared, so that a path doesn't grow with the depth.
pub data Absorbed { element: Size, wrapper: Size, size: Size, rest: Frozen<Absorbed>? }

// Changes the path around a wrapper into the path inside it.
pub fn enter(schema: Schema, elements: Elements, edit path: List<Applied>, inner: Applied) {
  element = elements.all[inner.element]
  if element.has_size() and not element.fixes("font-size") and not has_size(elements, path) {
    path = path.flat_map(each => each.with_absorbed())
  }

  path.retain(
    each => each.element == inner.element
      or not elements.all[each.element].is_hidden_by(schema, element)
  )

  repeated = path.find_where(each => each.element == inner.element)
  path.push(inner)
  if repeated is some(at) and not schema.stacks(element.mark) and not element.may_add_up() {
    _ = give_way(elements, edit path, at, to: path.size - 1)
  }

  if path.any(each => elements.all[each.element].may_add_up()) {
    drop_needless(elements, edit path)
  }
}

fn has_size(elements: Elements, path: [Applied]) -> Bool {
  path.any(each => elements.all[each.element].has_size())
}

// Returns an element and those that it absorbed, outermost first.
fn Applied.with_absorbed(self) -> List<Applied> {
  var found: List<Applied> = [Applied { element: @element, wrapper: @wrapper }], rest = @absorbed
  for _ in 0..(@absorbed?.size else 0) {
    next = rest else panic("the size counts the list")
    found.push(Applied { element: next.element, wrapper: next.wrapper })
    rest = next.rest
  }

  found.sorted_by(each => each.wrapper)
}

fn Applied.absorb(edit self, outer: Applied) {
  var all = outer.absorbed
  for Applied { element, wrapper, .. } in @with_absorbed().filter(each => each.wrapper != @wrapper)
      + [outer] {
    all = Frozen.of(Absorbed { element, wrapper, size: (all?.size else 0) + 1, rest: all })
  }

  @absorbed = all
}

// Returns the path inside these elements, whose wrappers are their positions.
pub fn read_back(schema: Schema, elements: Elements, nested: [Size]) -> List<Applied> {
  var path = List<Applied>()
  for wrapper, element in nested {
    enter(schema, elements, edit path, Applied { element, wrapper })
  }

  path
}

// Whether none of these elements would be dropped for another of its family.
pub fn needs_all(elements: Elements, path: [Size]) -> Bool {
  var applied = path.map(element => Applied { element, wrapper: 0 })
  drop_needless(elements, edit applied)
  applied.size == path.size
}

// Removes an element in favor of one further in, and returns it. If that's a repeat, it's the
// redundant one, unless it brings back a value that was overridden.
fn give_way(elements: Elements, edit path: List<Applied>, at: Size, to: Size) -> Applied {
  element = elements.all[path[at].element]
  if path[at].element == path[to].element
      and not path[at + 1..to].any(each => elements.all[each.element].disagrees_with(element)) {
    path[at].wrapper = replace(edit path[to].wrapper, copy path[at].wrapper)
  }

  path.remove(at)
}

// An element with relative values only replaces the last of its family once that one's values for
// those properties are overridden. A value that's given again isn't, or else the outcome would
// depend on the order of elements that agree.
fn drop_needless(elements: Elements, edit path: List<Applied>) {
  var bases = Map<Text, Str>(), overridden = Set<Text>(), nearest = Map<Size, Size>()
  var is_size_fixed = false
  is_sized = has_size(elements, path)
  for at in reverse 0..path.size {
    element = elements.all[path[at].element]
    is_size_fixed = is_size_fixed or element.fixes("font-size")
    changes_size = element.scales() and not is_size_fixed
    for name, value in element.values {
      if bases.get(name) is some(base) {
        if base != value { overridden.add(name) }
      } else if not element.relative.has(name) {
        bases[name] = value
      }
    }

    // `nearest` counts from the end, since a removal doesn't change that.
    family = element.family else continue
    if nearest.get(family) is some(from_end)
        and not (changes_size and is_sized)
        and elements.all[path[path.size - from_end].element].relative.all(
          name => element.values.has(name) and overridden.has(name)
        ) {
      outer = give_way(elements, edit path, at, to: path.size - from_end)
      if changes_size { path[path.size - from_end].absorb(outer) }
    } else {
      nearest[family] = path.size - at
    }
  }
}
