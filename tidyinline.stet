// Rebuilds tangled inline markup into one standard nesting.

pub module

import ./core/counts
import ./core/kinds
import ./core/layout { Layout }
import ./core/meaning
import ./core/proofs/priorities { planned_tree_keeps_marks_whole }
import ./core/rebuild
import ./core/runs
import ./core/tree
import ./core/wholeness

pub type Mark = tree.Mark
pub type Node = tree.Node
pub type Kind = kinds.Kind
pub type Nesting = kinds.Nesting
pub type Schema = kinds.Schema
pub type SchemaError = kinds.SchemaError
pub type UnknownKind = kinds.UnknownKind
pub type Content = runs.Content
pub type Run = runs.Run
pub type Counts = counts.Counts

pub data Tidied { nodes: List<Node>, counts: Counts }

// Returns a wrapper that puts a mark on `children`.
pub fn wrap(kind: Str, take children: List<Node>, value: Str = "") -> Node {
  :wrapper(Mark { kind, value }, children)
}

// Returns the text and atoms of `nodes` in order, with the marks that really apply to them.
pub fn formatting(schema: Schema, nodes: [Node]) -> List<Run> fails UnknownKind {
  from nodes
  claim succeeds == meaning.all_declared(schema, nodes)

  // The runs have the same text, and each lists a mark as many times as it applies there.
  claim if succeeds {
    every mark: Mark {
      runs.runs_profile(mark, result) == meaning.profile(schema, mark, nodes, 0)
    }
  }

  runs.flatten(schema, nodes).0
}

// Returns `nodes` in the standard nesting, and counts of the wrappers that it removed and added.
pub fn tidy(schema: Schema, nodes: [Node]) -> Tidied fails UnknownKind {
  // Only a mark of an undeclared kind is refused.
  claim succeeds == meaning.all_declared(schema, nodes)

  // The text is unchanged, and every character keeps exactly the formatting that it had.
  claim if succeeds { meaning.is_same(schema, result.nodes, nodes) }

  // A mark is only split if one with at least its priority crosses it.
  claim if succeeds { wholeness.keeps_marks_whole(schema, result.nodes) }
  claim terminates

  (flat, census) = runs.flatten(schema, nodes)
  plan = Layout(schema, flat)
  rebuilt = rebuild.build(flat, plan)
  proof planned_tree_keeps_marks_whole(schema, flat, plan, rebuilt)
  Tidied { nodes: rebuilt, counts: census.counts(plan) }
}
