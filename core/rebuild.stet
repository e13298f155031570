// Turns runs back into a tree.

import ./builder { Builder, OpenWrapper, follows, times_under }
import ./kinds { Schema }
import ./layout { Layout }
import ./meaning { can_coexist, profile, times_in }
import ./runs { Run, runs_profile }
import ./tree { Mark, Node }

pub fn build(runs: [Run], layout: Layout) -> List<Node> {
  // This holds whatever the layout is, since that only chooses the order of each run's marks.
  claim every schema: Schema {
    every mark: Mark {
      if runs.all(run => can_coexist(schema, run.marks)) {
        profile(schema, mark, result, 0) == runs_profile(mark, runs)
      }
    }
  }

  var output = Builder {}
  for at, run in runs {
    invariant every schema: Schema {
      every mark: Mark {
        if runs.all(each => can_coexist(schema, each.marks)) {
          output.written(schema, mark) == runs_profile(mark, runs[..at])
        }
      }
    }

    add_run(edit output, run, layout.nest(at, run.marks))
  }

  output.close_to(0)
  output.nodes
}

fn add_run(edit output: Builder, run: Run, path: [read Mark]) {
  proved require is_permutation(path, run.marks)
  claim every schema: Schema {
    every mark: Mark {
      if can_coexist(schema, run.marks) {
        output.written(schema, mark) == (old output).written(schema, mark) + run.profile(mark)
      }
    }
  }

  output.move_to(path)
  prove every schema: Schema {
    every mark: Mark {
      if can_coexist(schema, run.marks) {
        times_under(schema, mark, output.open) == times_in(run.marks, mark)
      }
    }
  } by {
    all_apply(schema, mark, output.open, path)
  }

  output.nodes.push(run.content.node())
}

proof fn all_apply(schema: Schema, mark: Mark, open: [OpenWrapper], path: [read Mark]) {
  require follows(open, path), can_coexist(schema, path)
  claim times_under(schema, mark, open) == times_in(path, mark)

  if path.size > 0 {
    all_apply(schema, mark, open[..open.size - 1], path[..path.size - 1])
  }
}
