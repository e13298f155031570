// Shows that a text and its formatting have only one standard list of runs.

import ../meaning { Cell, times_in }
import ../runs { Run, can_join, is_in_order, is_standard, runs_profile }
import ../tree { Mark }

pub spec fn have_same_profiles(a: [Run], b: [Run]) -> Bool {
  every mark: Mark { runs_profile(mark, a) == runs_profile(mark, b) }
}

// Any mark's profile shows the text.
spec fn any_mark() -> Mark { Mark { kind: "" } }

spec fn width(run: Run) -> Int {
  if run.content is :text(text) { text.size } else { 1 }
}

spec fn cell_at(run: Run, mark: Mark, at: Int) -> Cell {
  match run.content {
    :text(text) => :byte(text.bytes.get(at) else 0, times_in(run.marks, mark))
    :atom(atom) => :atom(atom, times_in(run.marks, mark))
  }
}

pub proof fn same_runs(a: [Run], b: [Run]) {
  require is_standard(a), is_standard(b), have_same_profiles(a, b)
  claim a == b

  if a.size > 0 and b.size > 0 {
    same_first_run(a, b)
    same_runs(a[1..], b[1..])
  }
}

proof fn same_first_run(a: [Run], b: [Run]) {
  require a.size > 0, b.size > 0, is_standard(a), is_standard(b), have_same_profiles(a, b)
  claim a[0] == b[0]

  prove every mark: Mark { times_in(a[0].marks, mark) == times_in(b[0].marks, mark) } by {
    first_cells(a, mark, 0)
    first_cells(b, mark, 0)
  }

  same_marks(a[0].marks, b[0].marks)
  is_not_shorter(a, b)
  is_not_shorter(b, a)
  prove every at in 0..width(a[0]) {
    cell_at(a[0], any_mark(), at) == cell_at(b[0], any_mark(), at)
  }
}

// If a's first run were the shorter, it would have been joined with the next one.
proof fn is_not_shorter(a: [Run], b: [Run]) {
  require a.size > 0, b.size > 0, is_standard(a), is_standard(b), have_same_profiles(a, b)
  require a[0].marks == b[0].marks
  claim width(a[0]) >= width(b[0])

  if width(a[0]) < width(b[0]) {
    first_run(a, any_mark())
    first_run(b, any_mark())
    prove every mark: Mark { cell_at(a[1], mark, 0) == cell_at(b[0], mark, width(a[0])) } by {
      first_run(a, mark)
      first_cells(a[1..], mark, 0)
    }

    same_marks(a[1].marks, b[0].marks)
    prove can_join(a[0], a[1])  // This is the contradiction, since a is standard.
  }
}

proof fn first_run(runs: [Run], mark: Mark) {
  require runs.size > 0
  claim runs_profile(mark, runs) == runs[0].profile(mark) + runs_profile(mark, runs[1..])
  claim runs[0].profile(mark).size == width(runs[0])
}

proof fn first_cells(runs: [Run], mark: Mark, at: Int) {
  require runs.size > 0, 0 <= at < width(runs[0])
  claim at < runs_profile(mark, runs).size
    and runs_profile(mark, runs)[at] == cell_at(runs[0], mark, at)
}

proof fn same_marks(a: [read Mark], b: [read Mark]) {
  require is_in_order(a), is_in_order(b)
  require every mark: Mark { times_in(a, mark) == times_in(b, mark) }
  claim a == b

  // Each list has the other's least mark, so they begin with the same one.
  if a.size > 0 { prove times_in(b, a[0]) > 0 }
  if b.size > 0 { prove times_in(a, b[0]) > 0 }

  if a.size > 0 and b.size > 0 { same_marks(a[1..], b[1..]) }
}
