// Laws that follow from `tidy`'s claims. This file is only here for its proofs.

import ./core/meaning { is_same, priority }
import ./core/proofs/unique_runs { same_runs }
import ./core/runs { flatten }
import ./core/wholeness { Span, holders, times_on }
import ./tidyinline { Mark, Node, Schema, tidy }

// Two inputs with the same text and effective formatting produce identical trees.
pub proof fn same_formatting_gives_same_tree(schema: Schema, a: [Node], b: [Node]) {
  require is_same(schema, a, b)
  claim if tidy(schema, a) returns first and tidy(schema, b) returns second {
    first.nodes == second.nodes
  }

  if flatten(schema, a) returns first and flatten(schema, b) returns second {
    same_runs(first.0, second.0)
  }
}

// Tidying a second time changes nothing.
pub proof fn once_is_enough(schema: Schema, nodes: [Node]) {
  claim if tidy(schema, nodes) returns once and tidy(schema, once.nodes) returns twice {
    twice.nodes == once.nodes
  }

  if tidy(schema, nodes) returns once { same_formatting_gives_same_tree(schema, once.nodes, nodes) }
}

// A link is never chopped between two leaves whose other marks all have lower priorities.
pub proof fn lower_priorities_never_split_a_mark(
  schema: Schema,
  nodes: [Node],
  link: Mark,
  at: Int,
) {
  claim if tidy(schema, nodes) returns tidied
      and is_highest(schema, tidied.nodes, link, at)
      and is_highest(schema, tidied.nodes, link, at + 1) {
    holders(Span { mark: link, start: at, end: at + 2 }, tidied.nodes, 0) > 0
  }
}

spec fn is_highest(schema: Schema, nodes: [Node], mark: Mark, at: Int) -> Bool {
  times_on(nodes, mark, at) == 1 and every other: Mark {
    if other != mark and times_on(nodes, other, at) > 0 {
      priority(schema, other) < priority(schema, mark)
    }
  }
}
