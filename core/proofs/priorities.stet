// Shows that a tree that follows its layout only splits a mark for one of at least its priority.

import ../kinds { Schema }
import ../layout { Layout, are_found, times_at, uncontested_is_whole }
import ../meaning { priority }
import ../rebuild { is_as_planned }
import ../runs { Run }
import ../tree { Mark, Node }
import ../wholeness {
  Span, crosses, may_be_split, holders, keeps_marks_whole, leaf_count, times_on,
}

pub proof fn planned_tree_keeps_marks_whole(
  schema: Schema,
  runs: [Run],
  plan: Layout,
  nodes: [Node],
) {
  require plan.is_for(runs), are_found(schema, runs, plan.stretches, plan.covering)
  require leaf_count(nodes) == runs.size
  require every span: Span {
    if span.end <= runs.size {
      is_as_planned(runs, plan, span, runs.size, holders(span, nodes, 0))
    }
  }

  claim keeps_marks_whole(schema, nodes)

  prove every mark: Mark {
    every at in -1..=runs.size { times_on(nodes, mark, at) == times_at(runs, mark, at) }
  }

  prove every span: Span {
    if 0 <= span.start < span.end <= runs.size and not may_be_split(schema, nodes, span) {
      any at in span.start..span.end { holders(span, nodes, 0) >= times_on(nodes, span.mark, at) }
    }
  } by {
    prove every index, stretch in plan.stretches {
      if stretch.crosses(span.start, span.end) { stretch.priority < priority(schema, span.mark) }
    } by {
      layout.has_its_marks_extent(schema, runs, plan, index)
      prove times_on(nodes, stretch.label.mark, stretch.end) <= stretch.label.level

      // So with a higher priority, its mark would be allowed to split the span.
      prove crosses(nodes, stretch.label.mark, span)
    }

    spec least = thinnest(runs, span.mark, span.start, span.end)
    uncontested_is_whole(schema, runs, plan, span, times_at(runs, span.mark, least))
  }
}

// The run from `start` up to `end` where the mark applies the fewest times.
spec fn thinnest(runs: [Run], mark: Mark, start: Int, end: Int) -> Int {
  claim if start < end { start <= result < end }
  claim every at in start..end { times_at(runs, mark, at) >= times_at(runs, mark, result) }
  decreases end - start

  if end <= start + 1 { return start }
  earlier = thinnest(runs, mark, start, end - 1)
  if times_at(runs, mark, earlier) <= times_at(runs, mark, end - 1) { earlier } else { end - 1 }
}
