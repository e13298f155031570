// Reads a tree into a draft.

part of draft

// The part of a wrapper that's still to be read, and the path that's directly inside it.
type Level { rest: [Node], path: List<Applied> }

pub fn Draft.read(schema: Schema, nodes: [Node]) -> Draft fails UnknownKind {
  from nodes
  claim if all_declared(schema, nodes) { succeeds }
  claim if succeeds { content_of(result.leaves) == content(nodes) }

  var draft = Draft { elements: Elements(schema) }
  var outer = List<Level>(), level = Level { rest: nodes, path: [] }
  loop {
    decreases tree.steps(level.rest) + outer.sum(each => tree.steps(each.rest) + 1)
    invariant if all_declared(schema, nodes) {
      all_declared(schema, level.rest) and outer.all(each => all_declared(schema, each.rest))
    }

    invariant content_of(draft.leaves) + content(level.rest) + unread(outer) == content(nodes)

    [node, ..] = level.rest else {
      level = outer.pop() else return draft
      draft.census.close()
      continue
    }

    level.rest = level.rest[1..]
    match node {
      :text("") => {}
      :text(_) | :atom(_) => {
        path = level.path.map(each => each.element)
        look = draft.looks.of_path(schema, edit draft.elements, path)
        draft.census.leaf(draft.leaves.size, [])  // Its wrappers are tallied in `build`.
        draft.leaves.push(Leaf { node, look, wrappers: level.path.map(each => each.wrapper) })
      }
      :wrapper(mark, children) => {
        outer.push(level)
        level.rest = children
        element = draft.elements.read_mark(schema, mark)
        inner = Applied { element, wrapper: draft.census.open() }
        paths.enter(schema, draft.elements, edit level.path, inner)
      }
    }
  }
}

spec fn unread(outer: [Level]) -> [Cell] {
  last = outer.last() else return []
  content(last.rest) + unread(outer[..outer.size - 1])
}
