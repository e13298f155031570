// Turns runs back into a tree.

import ./builder { Builder, OpenWrapper, follows, shared_depth, times_open, times_under }
import ./kinds { Schema }
import ./layout { Layout, bridges_are_kept, path_has_the_marks, times_at }
import ./meaning { can_coexist, profile, times_in }
import ./runs { Run, runs_profile }
import ./tree { Mark, Node }
import ./wholeness { Span, holders, leaf_count }

part proofs/rebuild

pub fn build(runs: [Run], layout: Layout) -> List<Node> {
  proved require layout.is_for(runs)

  // This holds whatever the layout is, since that only chooses the order of each run's marks.
  claim every schema: Schema {
    every mark: Mark {
      if runs.all(run => can_coexist(schema, run.marks)) {
        profile(schema, mark, result, 0) == runs_profile(mark, runs)
      }
    }
  }

  // Each run is a leaf, and no wrapper is split unless the layout says so.
  claim leaf_count(result) == runs.size
  claim every span: Span {
    if span.end <= runs.size {
      is_as_planned(runs, layout, span, runs.size, holders(span, result, 0))
    }
  }

  var output = Builder {}
  spec var last_order: [Size] = []
  for at, run in runs {
    invariant every schema: Schema {
      every mark: Mark {
        if runs.all(each => can_coexist(schema, each.marks)) {
          output.written(schema, mark) == runs_profile(mark, runs[..at])
        }
      }
    }

    invariant output.leaf_count() == at
    invariant every span: Span { is_as_planned(runs, layout, span, at, output.holders(span)) }
    invariant at == 0
      or (layout.is_nested(at - 1, last_order)
        and follows(output.open, layout.path(at - 1, last_order)))

    order = layout.nest(at)
    path = order.map(slot => run.marks[slot])
    proof path_is_planned(runs, layout, at, output.open, last_order, order, path)
    add_run(edit output, run, path)
    spec last_order = order
  }

  output.close_to(0)
  output.nodes
}

fn add_run(edit output: Builder, run: Run, path: [read Mark]) {
  proved require is_permutation(path, run.marks)
  claim every schema: Schema {
    every mark: Mark {
      if can_coexist(schema, run.marks) {
        output.written(schema, mark) == (old output).written(schema, mark) + run.profile(mark)
      }
    }
  }

  claim follows(output.open, path)
  claim adds_leaf(old output, path, output)

  output.move_to(path)
  prove every schema: Schema {
    every mark: Mark {
      if can_coexist(schema, run.marks) {
        times_under(schema, mark, output.open) == times_in(run.marks, mark)
      }
    }
  } by {
    all_apply(schema, mark, output.open, path)
  }

  output.nodes.push(run.content.node())
}

proof fn all_apply(schema: Schema, mark: Mark, open: [OpenWrapper], path: [read Mark]) {
  require follows(open, path), can_coexist(schema, path)
  claim times_under(schema, mark, open) == times_in(path, mark)

  if path.size > 0 {
    all_apply(schema, mark, open[..open.size - 1], path[..path.size - 1])
  }
}
