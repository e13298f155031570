// Rebuilds tangled inline markup into one standard nesting.

pub module

import ./core/kinds
import ./core/tree

pub type Mark = tree.Mark
pub type Node = tree.Node
pub type Kind = kinds.Kind
pub type Nesting = kinds.Nesting
pub type Schema = kinds.Schema
pub type SchemaError = kinds.SchemaError
pub type UnknownKind = kinds.UnknownKind

// Returns a wrapper that puts a mark on `children`.
pub fn wrap(kind: Str, take children: List<Node>, value: Str = "") -> Node {
  :wrapper(Mark { kind, value }, children)
}
