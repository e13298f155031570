// Chooses where marks are split, and which go on the outside. It sees only the runs, so the choice
// can't depend on how the input was nested. All positions here count runs.

import ./kinds { Schema }
import ./meaning { times_in }
import ./runs { Run, is_in_order }
import ./tree { Mark }
import ./wholeness { Span }

part proofs/nesting, proofs/placing, proofs/stretches

// The runs from `start` up to `end`, through which one mark applies without a break. A mark that
// stacks has a stretch for each level.
pub data Stretch {
  start: Size,
  end: Size,
  characters: Size,
  priority: Int,
  // Where its wrappers begin and end, in order. This is empty until the stretch is placed.
  edges: List<Size> = [],
  label: ProofOnly<Label> = proof_only(Label { mark: Mark { kind: "" }, level: 0 }),
}

// The mark that a stretch stands for, and how many repeats of that mark come before it.
pub spec data Label { mark: Mark, level: Int }

// `covering[at][slot]` is the index of the stretch that `runs[at].marks[slot]` belongs to.
pub data Layout { stretches: List<Stretch>, covering: List<List<Size>> }

pub fn Layout.new(schema: Schema, runs: [Run]) -> Layout {
  proved require runs.all(run => is_in_order(run.marks))
  claim respects_priorities(result.stretches)
  claim result.is_for(runs) and are_found(schema, runs, result.stretches, result.covering)

  var layout = find_stretches(schema, runs)
  place_all(edit layout.stretches, layout.covering)
  layout
}

// A mark is only ever cut where one with at least its priority begins or ends.
pub spec fn respects_priorities(stretches: [Stretch]) -> Bool {
  every stretch in stretches {
    every edge in stretch.edges { is_boundary(stretches, edge, stretch.priority) }
  }
}

pub spec fn is_boundary(stretches: [Stretch], edge: Int, least_priority: Int) -> Bool {
  any other in stretches {
    other.priority >= least_priority and (edge == other.start or edge == other.end)
  }
}

fn find_stretches(schema: Schema, runs: [Run]) -> Layout {
  proved require runs.all(run => is_in_order(run.marks))
  claim result.stretches.all(stretch => stretch.edges.is_empty())
  claim result.covering.size == runs.size
  claim are_found(schema, runs, result.stretches, result.covering)

  var stretches = List<Stretch>(), covering = List<List<Size>>()
  for at, run in runs {
    invariant covering.size == at and are_found(schema, runs, stretches, covering)

    spec before = stretches
    characters = run.content.characters()
    previous: [read Mark] = if at == 0 { [] } else { runs[at - 1].marks }

    // Both runs' marks are sorted, so one pass pairs them up.
    var indexes = List<Size>(), slot = 0
    for done, mark in run.marks {
      invariant 0 <= slot <= previous.size and is_paired(previous, slot, run.marks, done)
      invariant indexes.size == done and is_row(at, run.marks, indexes, stretches)
      invariant are_extended(schema, runs, at, indexes, before, stretches)

      spec skipped_from = slot
      while slot < previous.size and previous[slot] < mark {
        invariant skipped_from <= slot
          and every skipped in skipped_from..slot { previous[skipped] < mark }

        slot += 1
      }

      proof pair_up(previous, skipped_from, slot, run.marks, done)
      if slot < previous.size and previous[slot] == mark {
        index = covering[at - 1][slot]
        stretches[index].end = at + 1
        stretches[index].characters += characters
        indexes.push(index)
        slot += 1
      } else {
        indexes.push(stretches.size)
        stretches.push(Stretch {
          start: at,
          end: at + 1,
          characters,
          priority: schema.priority(mark),
          label: proof_only(label_at(run.marks, done)),
        })
      }
    }

    covering.push(indexes)
  }

  Layout { stretches, covering }
}

// A stretch only gives way to those placed before it. The sort is stable, so ties go to the one
// that was found first.
pub fn place_all(edit stretches: [Stretch], covering: [List<Size>]) {
  proved require stretches.all(stretch => stretch.edges.is_empty())
  proved require is_indexed(stretches, covering)
  claim respects_priorities(stretches)
  claim differ_in_edges(stretches, old stretches)
  claim are_well_placed(stretches, old stretches)

  var order = List.filled_by(stretches.size, index => index)
  order.sort_with((a, b) => stretches[a].outranks(stretches[b]))
  for done, index in order {
    invariant differ_in_edges(stretches, old stretches)
      and are_well_placed(stretches, old stretches)
    invariant every each in stretches {
      each.edges.is_empty() or every later in done..order.size {
        each.priority >= (old stretches)[order[later]].priority
      }
    }

    spec before = stretches
    stretch = stretches[index]
    stretches[index].edges = [stretch.start] + cuts(stretch, stretches, covering) + [stretch.end]
    proof place_one(old stretches, before, index, stretches[index])
  }
}

fn Stretch.outranks(self, other: Stretch) -> Bool {
  (@priority, @characters) > (other.priority, other.characters)
}

// Returns where `stretch` has to be split to nest with the wrappers placed so far. One is in its
// way only if it's partly inside and partly outside, so it has to cover the first run or the last.
fn cuts(stretch: Stretch, stretches: [Stretch], covering: [List<Size>]) -> List<Size> {
  proved require is_indexed(stretches, covering) and stretches.all(each => each.has_sound_edges())
  claim every cut in result { stretches.any(placed => placed.edges.has(cut)) }
  claim is_ascending(result)
  claim every cut in result {
    stretches.any(placed => placed.forces_cut(stretch.start, stretch.end, cut))
  }

  claim every placed in stretches {
    every cut: Size {
      if placed.forces_cut(stretch.start, stretch.end, cut) { result.has(cut) }
    }
  }

  var found = List<Size>()
  for done, index in covering[stretch.start] {
    invariant every other in covering[stretch.start][..done] {
      other < stretches.size and every cut: Size {
        if stretches[other].ends_inside(stretch.start, stretch.end, cut) { found.has(cut) }
      }
    }

    (start, end) = stretches[index].wrapper_at(stretch.start) else continue
    if start < stretch.start and end < stretch.end { found.push(end) }
  }

  for done, index in covering[stretch.end - 1] {
    invariant every cut in found {
      stretches.any(placed => placed.forces_cut(stretch.start, stretch.end, cut))
    }

    invariant every placed in stretches {
      every cut: Size {
        if placed.ends_inside(stretch.start, stretch.end, cut) { found.has(cut) }
      }
    }

    invariant every other in covering[stretch.end - 1][..done] {
      other < stretches.size and every cut: Size {
        if stretches[other].begins_inside(stretch.start, stretch.end, cut) { found.has(cut) }
      }
    }

    (start, end) = stretches[index].wrapper_at(stretch.end - 1) else continue
    if start > stretch.start and end > stretch.end { found.push(start) }
  }

  found.sort()
  found.dedup()
  found
}

// Returns the start and end of the stretch's wrapper around a run, or none if it has none there.
pub fn Stretch.wrapper_at(self, at: Size) -> (Size, Size)? {
  claim if is_ascending(@edges) and result is some((start, end)) {
    @has_wrapper(start, end) and start <= at < end
  }

  claim if is_ascending(@edges) {
    every start: Size {
      every end: Size {
        if @has_wrapper(start, end) and start <= at < end { result == (start, end) }
      }
    }
  }

  next = @edges.partition_point(edge => edge <= at)
  (try @edges.get(next - 1), try @edges.get(next))
}

// Returns the slots of the run at `at`, outermost first.
pub fn Layout.nest(self, at: Size) -> List<Size> {
  claim @is_nested(at, result)

  var keyed = List<(Depth, Size)>()
  keyed.reserve(@covering[at].size)
  for slot in 0..@covering[at].size {
    invariant keyed.size == slot
      and every done, pair in keyed { pair.1 == done and @has_depth(at, pair.1, pair.0) }

    keyed.push((@depth_key(at, slot), slot))
  }

  prove keyed.map(pair => pair.1) == range_list(0, keyed.size)
  keyed.sort_by(pair => pair.0)
  keyed.map(pair => pair.1)
}

pub type Depth = (Int, Int, i128)

// The wrappers around a run never cross, so the widest is the outermost.
pub fn Layout.depth_key(self, at: Size, slot: Size) -> Depth {
  stretch = @stretches[@covering[at][slot]]
  (start, end) = stretch.wrapper_at(at) else panic("a stretch has a wrapper at each of its runs")
  (start - end, -stretch.characters, -i128(stretch.priority))
}
