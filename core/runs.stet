// Works out what really applies to each character, and forgets how the markup said it.

import ./counts { Census }
import ./kinds { Schema, UnknownKind }
import ./meaning {
  Cell, all_declared, can_coexist, node_profile, profile, text_profile, times_in, times_inside,
}
import ./tree { Mark, Node }

part proofs/runs

pub type Content = text(Text) | atom(Text)

internal fn Content.characters(self) -> Size {
  match self {
    :text(text) => text.char_count()
    :atom(_) => 1
  }
}

internal fn Content.node(self) -> Node {
  match self {
    :text(text) => :text(text)
    :atom(atom) => :atom(atom)
  }
}

// One atom, or all the neighboring text that has the same formatting. The marks are sorted, and one
// that stacks is listed as many times as it applies. They're borrowed, since one long link may
// cover many runs.
pub data Run { content: Content, marks: List<read Mark> }

// A mark that applies, with the census's number for the wrapper that it came from.
type Applied { mark: read Mark, wrapper: Size }

// The part of a wrapper that's still to be read, and the marks that apply directly inside it.
type Level { rest: [Node], applied: List<Applied> }

// This keeps its own stack, so that no depth of nesting can overflow the real one.
pub fn flatten(schema: Schema, nodes: [Node]) -> (List<Run>, Census) fails UnknownKind {
  from nodes
  claim succeeds == all_declared(schema, nodes)
  claim if succeeds { is_standard(result.0) }
  claim if succeeds { result.0.all(run => can_coexist(schema, run.marks)) }
  claim if succeeds {
    every mark: Mark {
      runs_profile(mark, result.0) == profile(schema, mark, nodes, 0)
    }
  }

  var runs = List<Run>(), census = Census(), outer = List<Level>()
  var level = Level { rest: nodes, applied: [] }
  loop {
    decreases tree.steps(level.rest) + outer.sum(each => tree.steps(each.rest) + 1)
    invariant all_declared(schema, nodes)
      == (all_declared(schema, level.rest) and outer.all(each => all_declared(schema, each.rest)))
    invariant is_ascending(level.applied) and outer.all(each => is_ascending(each.applied))
    invariant is_standard(runs)
    invariant runs.all(run => can_coexist(schema, run.marks))
    invariant is_sound(schema, level.applied) and outer.all(each => is_sound(schema, each.applied))
    invariant every mark: Mark {
      runs_profile(mark, runs) + level.unread(schema, mark) + unread_outside(schema, mark, outer)
        == profile(schema, mark, nodes, 0)
    }

    [node, ..] = level.rest else {
      level = outer.pop() else return (runs, census)
      census.close()
      continue
    }

    proof first_and_rest(schema, level.rest)
    level.rest = level.rest[1..]
    content: Content = match node {
      :text("") => continue
      :text(text) => :text(text)
      :atom(atom) => :atom(atom)
      :wrapper(mark, children) => {
        kinds.check_declared(schema, mark)
        outer.push(level)
        level.rest = children
        apply(schema, edit level.applied, Applied { mark, wrapper: census.open() })
        continue
      }
    }

    proof as_marks(schema, level.applied)
    add_run(edit runs, Run { content, marks: level.applied.map(each => each.mark) })
    census.leaf(runs.size - 1, level.applied.map(each => each.wrapper))
  }
}

// Changes the marks that apply around a wrapper into those that apply inside it.
fn apply(schema: Schema, edit applied: List<Applied>, take inner: Applied) {
  proved require is_sound(schema, applied)
  claim is_sound(schema, applied)
  claim if is_ascending(old applied) { is_ascending(applied) }
  claim every mark: Mark {
    times_applied(applied, mark)
      == times_inside(schema, mark, old inner.mark, times_applied(old applied, mark))
  }

  applied.retain(each => not schema.clash(each.mark, inner.mark))
  if schema.stacks(inner.mark) or not applied.any(each => each.mark == inner.mark) {
    applied.insert(applied.partition_point(each => each.mark <= inner.mark), inner)
  }
}

fn add_run(edit runs: List<Run>, take run: Run) {
  claim if is_standard(old runs) and (old run).is_standard() { is_standard(runs) }
  claim every mark: Mark {
    runs_profile(mark, runs) == runs_profile(mark, old runs) + (old run).profile(mark)
  }

  claim every at, each in runs {
    each.marks == if at < old runs.size { (old runs)[at].marks } else { old run.marks }
  }

  if run.content is :text(text)
      and edit runs.last() is some(last)
      and last.marks == run.marks
      and edit last.content is :text(joined) {
    joined.add(text)
  } else {
    runs.push(run)
  }
}

internal spec fn Run.profile(self, mark: Mark) -> [Cell] {
  match @content {
    :text(text) => text_profile(text.bytes, times_in(@marks, mark))
    :atom(atom) => [Cell.atom(atom, times_in(@marks, mark))]
  }
}

pub spec fn runs_profile(mark: Mark, runs: [Run]) -> [Cell] {
  runs.flat_map(run => run.profile(mark))
}

// Whether the runs are in the one form that `flatten` gives.
pub spec fn is_standard(runs: [Run]) -> Bool {
  runs.all(run => run.is_standard())
    and every at in 1..runs.size { not can_join(runs[at - 1], runs[at]) }
}

internal spec fn Run.is_standard(self) -> Bool { @content != :text("") and is_in_order(@marks) }

pub spec fn is_in_order(marks: [read Mark]) -> Bool {
  every j in 0..marks.size {
    every i in 0..j { marks[i] <= marks[j] }
  }
}

pub spec fn can_join(a: Run, b: Run) -> Bool {
  a.content is :text(_) and b.content is :text(_) and a.marks == b.marks
}
