// Keeps the empty elements that links point to, by making atoms of them.

import ./builder { Builder }
import ./kinds { Schema, UnknownKind }
import ./markup { element_name }
import ./styles/elements { Elements }
import ./styles/paths { Applied }
import ./tree { Mark, Node }

// Whether a link can point to an element. Most are ruled out without reading their tags.
pub fn is_target(mark: Mark) -> Bool {
  if not mark.value.contains(" id=") and not mark.value.contains(" name=") { return false }
  tag = markup.tag_of(mark)
  tag.get("id") is not none or (tag.name == "a" and tag.get("name") is not none)
}

// Returns `nodes` with an atom for each *anchor*, which is a target that has no text or atom of the
// input's, and would be dropped. Whatever was inside it follows it, and is tidied as usual.
pub fn as_atoms(schema: Schema, nodes: [Node]) -> List<Node> fails UnknownKind {
  var output = Builder {}
  for event in events(schema, nodes) {
    match event {
      :leaf(node) => output.nodes.push(node)
      :anchor(mark) => output.nodes.push(:atom("<{mark.value}></{element_name(mark)}>"))
      :begin(mark) => output.begin(mark)
      :end => output.close_to(output.open.size - 1)
    }
  }

  output.nodes
}

type Event = leaf(read Node) | anchor(read Mark) | begin(read Mark) | end

// The part of a wrapper that's still to be read, and the path that's directly inside it. A
// wrapper's number is that of the event that begins it.
type Level { rest: [Node], path: List<Applied>, wrapper: Size? }

// A target around an anchor is an ordinary wrapper, unless another replaces or excludes it there.
// So this follows the paths, as tidying will.
fn events(schema: Schema, nodes: [Node]) -> List<Event> fails UnknownKind {
  from nodes

  var found = List<Event>(), known = Elements(schema), last_leaf = -1
  var around_anchors = Set<Size>()
  var outer = List<Level>(), level = Level { rest: nodes, path: [], wrapper: none }
  loop {
    decreases tree.steps(level.rest) + outer.sum(each => tree.steps(each.rest) + 1)

    [node, ..] = level.rest else {
      wrapper = level.wrapper
      level = outer.pop() else return found
      if wrapper is some(at)
          and last_leaf < at
          and not around_anchors.has(at)
          and found[at] is :begin(mark)
          and is_target(mark) {
        found[at] = :anchor(mark)
        around_anchors.extend(level.path.map(each => each.wrapper))
      } else {
        found.push(:end)
      }

      continue
    }

    level.rest = level.rest[1..]
    match node {
      :text("") => {}
      :text(_) | :atom(_) => {
        last_leaf = found.size
        found.push(:leaf(node))
      }
      :wrapper(mark, children) => {
        outer.push(level)
        level.rest = children
        level.wrapper = found.size
        inner = Applied { element: known.read_mark(schema, mark), wrapper: found.size }
        paths.enter(schema, known, edit level.path, inner)
        found.push(:begin(mark))
      }
    }
  }
}
