// What it means for a mark to be whole in a tree, for claims to refer to. None of this is compiled.
//
// A *leaf* is a text or an atom, and positions count leaves.

import ./kinds { Schema }
import ./meaning { priority }
import ./tree { Mark, Node }

// A mark, and the leaves from `start` up to `end`.
pub spec data Span { mark: Mark, start: Int, end: Int }

// Where a mark is on each of a series of leaves, one wrapper holds them all, unless a mark of at
// least its priority crosses them. A mark that's on each of them several times has that many.
pub spec fn keeps_marks_whole(schema: Schema, nodes: [Node]) -> Bool {
  every span: Span {
    if 0 <= span.start < span.end <= leaf_count(nodes) and not may_be_split(schema, nodes, span) {
      any at in span.start..span.end { holders(span, nodes, 0) >= times_on(nodes, span.mark, at) }
    }
  }
}

// Whether a mark of at least the span's priority crosses it.
pub spec fn may_be_split(schema: Schema, nodes: [Node], span: Span) -> Bool {
  any other: Mark {
    priority(schema, other) >= priority(schema, span.mark) and crosses(nodes, other, span)
  }
}

// Whether a mark goes on past one end of a span, but isn't on all of it.
pub spec fn crosses(nodes: [Node], mark: Mark, span: Span) -> Bool {
  past_start = min(times_on(nodes, mark, span.start - 1), times_on(nodes, mark, span.start))
  past_end = min(times_on(nodes, mark, span.end - 1), times_on(nodes, mark, span.end))
  any at in span.start..span.end { times_on(nodes, mark, at) < max(past_start, past_end) }
}

// Counts the wrappers of a mark that are around a leaf.
pub spec fn times_on(nodes: [Node], mark: Mark, at: Int) -> Int {
  if not (0 <= at < leaf_count(nodes)) { return 0 }
  holders(Span { mark, start: at, end: at + 1 }, nodes, 0)
}

pub spec fn leaf_count(nodes: [Node]) -> Int {
  claim result >= 0

  nodes.sum(node => node_leaf_count(node))
}

pub spec fn node_leaf_count(node: Node) -> Int {
  claim result >= 0

  if node is :wrapper(_, children) { children.sum(child => node_leaf_count(child)) } else { 1 }
}

// Counts the wrappers of the span's mark that hold all of its leaves. `nodes` begin at `offset`.
pub spec fn holders(span: Span, nodes: [Node], offset: Int) -> Int {
  claim result >= 0
  claim if span.end > offset + leaf_count(nodes) { result == 0 }
  decreases tree.steps(nodes)

  last = nodes.last() else return 0
  earlier = nodes[..nodes.size - 1]
  :wrapper(mark, children) = last else return holders(span, earlier, offset)
  start = offset + leaf_count(earlier)
  holds = mark == span.mark and start <= span.start and span.end <= start + leaf_count(children)
  holders(span, earlier, offset) + Int(holds) + holders(span, children, start)
}
