// What markup means, for claims to refer to. None of this is compiled.
//
// A mark's *profile* lists a tree's content in order, with the number of times that the mark
// applies to each byte and atom. Two trees have the same text and formatting if every mark's
// profiles match. The definitions read what the user declared, and call none of the schema's own
// lookups, so a slip in one of those can't change them too.

import ./kinds { Schema }
import ./tree { Mark, Node }

pub spec type Cell = byte(u8, Int) | atom(Text, Int)

pub spec fn is_same(schema: Schema, a: [Node], b: [Node]) -> Bool {
  every mark: Mark { profile(schema, mark, a, 0) == profile(schema, mark, b, 0) }
}

// `times` is how many times the mark applies around the nodes.
pub spec fn profile(schema: Schema, mark: Mark, nodes: [Node], times: Int) -> [Cell] {
  nodes.flat_map(node => node_profile(schema, mark, node, times))
}

pub spec fn node_profile(schema: Schema, mark: Mark, node: Node, times: Int) -> [Cell] {
  match node {
    :text(text) => text_profile(text.bytes, times)
    :atom(atom) => [Cell.atom(atom, times)]
    :wrapper(wrapper, children) => {
      inside = times_inside(schema, mark, wrapper, times)
      children.flat_map(child => node_profile(schema, mark, child, inside))
    }
  }
}

pub spec fn text_profile(bytes: [u8], times: Int) -> [Cell] {
  bytes.map(byte => Cell.byte(byte, times))
}

pub spec fn times_inside(schema: Schema, mark: Mark, wrapper: Mark, times: Int) -> Int {
  if wrapper.kind != mark.kind {
    is_excluded = excludes(schema, mark, wrapper) or excludes(schema, wrapper, mark)
    return if is_excluded { 0 } else { times }
  }

  match schema.declared(mark.kind)?.nesting {
    some(:replaces) => if wrapper == mark { 1 } else { 0 }
    some(:stacks) => if wrapper == mark { times + 1 } else { times }
    some(:accumulates) | none => if wrapper == mark { 1 } else { times }
  }
}

pub spec fn excludes(schema: Schema, mark: Mark, other: Mark) -> Bool {
  schema.declared(mark.kind) is some(kind) and kind.excludes.has(other.kind)
}

pub spec fn priority(schema: Schema, mark: Mark) -> Int {
  schema.declared(mark.kind)?.priority else 0
}

// A tree's text and atoms in order, with no marks.
pub spec fn content(nodes: [Node]) -> [Cell] { nodes.flat_map(node => node_content(node)) }

pub spec fn node_content(node: Node) -> [Cell] {
  match node {
    :text(text) => text_profile(text.bytes, 0)
    :atom(atom) => [Cell.atom(atom, 0)]
    :wrapper(_, children) => children.flat_map(child => node_content(child))
  }
}

pub spec fn all_declared(schema: Schema, nodes: [Node]) -> Bool {
  nodes.all(node => is_declared(schema, node))
}

pub spec fn is_declared(schema: Schema, node: Node) -> Bool {
  :wrapper(mark, children) = node else return true
  schema.declared(mark.kind) is not none and children.all(child => is_declared(schema, child))
}

pub spec fn times_in(marks: [read Mark], mark: Mark) -> Int { marks.count(each => each == mark) }

// Whether all these marks can apply at once, in whatever order they're nested. This is only a step
// in the proofs, so it can use the code's lookups.
pub spec fn can_coexist(schema: Schema, marks: [read Mark]) -> Bool {
  (every mark: Mark { schema.stacks(mark) or times_in(marks, mark) <= 1 }) and every a in marks {
    every b in marks { not schema.clash(a, b) }
  }
}
