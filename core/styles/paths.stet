// Works out a character's *path*, which lists the input's elements that apply to it, outermost
// first.

import ../kinds { Schema }
import ./elements { Elements }

// An element, and the census's number for the wrapper that it came from.
pub data Applied { element: Size, wrapper: Size }

// Changes the path around a wrapper into the path inside it.
pub fn enter(schema: Schema, elements: Elements, edit path: List<Applied>, inner: Applied) {
  element = elements.all[inner.element]
  path.retain(
    each => each.element == inner.element
      or not elements.all[each.element].is_hidden_by(schema, element)
  )

  // A repeat is redundant, unless it brings back a value that was overridden.
  var wrapper = inner.wrapper
  if not schema.stacks(element.mark)
      and path.find_where(each => each.element == inner.element) is some(at) {
    repeated = path.remove(at)
    if not path[at..].any(each => elements.all[each.element].disagrees_with(element)) {
      wrapper = repeated.wrapper
    }
  }

  path.push(Applied { ..inner, wrapper })
}
