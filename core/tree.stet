// Inline markup, as a tree.

// One piece of formatting. `kind` names one of the schema's kinds, and `value` tells marks of that
// kind apart, as a link's address or a comment's id does.
pub data Mark { kind: Text, value: Text = "" }

pub Mark is Ordered

// An atom is content other than text, such as an image or a line break. It's formatted like one
// character, and what it holds is passed through untouched.
pub type Node = text(Text) | atom(Text) | wrapper(Mark, List<Node>)

// The steps that it takes to walk through `nodes`, which proves that a walk ends.
pub spec fn steps(nodes: [Node]) -> Int {
  claim result >= 0

  nodes.sum(node => node_steps(node))
}

pub spec fn node_steps(node: Node) -> Int {
  claim result >= 1

  if node is :wrapper(_, children) { 2 + children.sum(child => node_steps(child)) } else { 1 }
}
