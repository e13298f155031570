// What markup means, for claims to refer to. None of this is compiled.
//
// A mark's *profile* lists a tree's content in order, with the number of times that the mark
// applies to each byte and atom. Two trees have the same text and formatting if every mark's
// profiles match.

import ./kinds { Schema }
import ./tree { Mark, Node }

pub spec type Cell = byte(u8, Int) | atom(Text, Int)

pub spec fn is_same(schema: Schema, a: [Node], b: [Node]) -> Bool {
  every mark: Mark { profile(schema, mark, a, 0) == profile(schema, mark, b, 0) }
}

// `times` is how many times the mark applies around the nodes.
pub spec fn profile(schema: Schema, mark: Mark, nodes: [Node], times: Int) -> [Cell] {
  nodes.flat_map(node => node_profile(schema, mark, node, times))
}

pub spec fn node_profile(schema: Schema, mark: Mark, node: Node, times: Int) -> [Cell] {
  match node {
    :text(text) => text_profile(text.bytes, times)
    :atom(atom) => [Cell.atom(atom, times)]
    :wrapper(wrapper, children) => {
      inside = times_inside(schema, mark, wrapper, times)
      children.flat_map(child => node_profile(schema, mark, child, inside))
    }
  }
}

pub spec fn text_profile(bytes: [u8], times: Int) -> [Cell] {
  bytes.map(byte => Cell.byte(byte, times))
}

pub spec fn times_inside(schema: Schema, mark: Mark, wrapper: Mark, times: Int) -> Int {
  if wrapper == mark {
    return if schema.stacks(mark) { times + 1 } else { 1 }
  }

  if schema.clash(mark, wrapper) { 0 } else { times }
}

pub spec fn all_declared(schema: Schema, nodes: [Node]) -> Bool {
  nodes.all(node => is_declared(schema, node))
}

pub spec fn is_declared(schema: Schema, node: Node) -> Bool {
  :wrapper(mark, children) = node else return true
  schema.knows(mark) and children.all(child => is_declared(schema, child))
}

pub spec fn times_in(marks: [read Mark], mark: Mark) -> Int { marks.count(each => each == mark) }

// Whether all these marks can apply at once, in whatever order they're nested.
pub spec fn can_coexist(schema: Schema, marks: [read Mark]) -> Bool {
  (every mark: Mark { schema.stacks(mark) or times_in(marks, mark) <= 1 }) and every a in marks {
    every b in marks { not schema.clash(a, b) }
  }
}
