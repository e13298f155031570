// What it means for a mark to be whole in a tree, for claims to refer to. None of this is compiled.
//
// A *leaf* is a text or an atom, and positions count leaves.

import ./tree { Mark, Node }

pub spec fn leaf_count(nodes: [Node]) -> Int {
  claim result >= 0

  nodes.sum(node => node_leaf_count(node))
}

pub spec fn node_leaf_count(node: Node) -> Int {
  claim result >= 0

  if node is :wrapper(_, children) { children.sum(child => node_leaf_count(child)) } else { 1 }
}

// A mark, and the leaves from `start` up to `end`.
pub spec data Span { mark: Mark, start: Int, end: Int }

// Counts the wrappers of the span's mark that hold all of its leaves. `nodes` begin at `offset`.
pub spec fn holders(span: Span, nodes: [Node], offset: Int) -> Int {
  claim result >= 0
  claim if span.end > offset + leaf_count(nodes) { result == 0 }
  decreases tree.steps(nodes)

  last = nodes.last() else return 0
  earlier = nodes[..nodes.size - 1]
  :wrapper(mark, children) = last else return holders(span, earlier, offset)
  start = offset + leaf_count(earlier)
  holds = mark == span.mark and start <= span.start and span.end <= start + leaf_count(children)
  holders(span, earlier, offset) + Int(holds) + holders(span, children, start)
}
