// Laws that compare several calls. This file is only here for its proofs.

import ./core/meaning { is_same }
import ./core/proofs/unique_runs { same_runs }
import ./core/runs { flatten }
import ./tidyinline { Node, Schema, tidy }

// Two inputs with the same text and effective formatting produce identical trees.
pub proof fn same_formatting_gives_same_tree(schema: Schema, a: [Node], b: [Node]) {
  require is_same(schema, a, b)
  claim if tidy(schema, a) returns first and tidy(schema, b) returns second {
    first.nodes == second.nodes
  }

  if flatten(schema, a) returns first and flatten(schema, b) returns second {
    same_runs(first.0, second.0)
  }
}

// Tidying a second time changes nothing.
pub proof fn once_is_enough(schema: Schema, nodes: [Node]) {
  claim if tidy(schema, nodes) returns once and tidy(schema, once.nodes) returns twice {
    twice.nodes == once.nodes
  }

  if tidy(schema, nodes) returns once { same_formatting_gives_same_tree(schema, once.nodes, nodes) }
}
