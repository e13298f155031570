// Shows that the stretches that are found are those of the runs' marks.

part of layout

// Whether these are the stretches of as many runs as `covering` has.
pub spec fn are_found(
  schema: Schema,
  runs: [Run],
  stretches: [Stretch],
  covering: [List<Size>],
) -> Bool {
  are_listed(runs, stretches, covering)
    and every stretch in stretches { stretch.begins_right(schema, runs) }
}

spec fn are_listed(runs: [Run], stretches: [Stretch], covering: [List<Size>]) -> Bool {
  covering.size <= runs.size and is_indexed(stretches, covering) and every at, indexes in covering {
    indexes.size == runs[at].marks.size and is_row(at, runs[at].marks, indexes, stretches)
  }
}

// Whether each stretch is listed at all of its runs.
pub spec fn is_indexed(stretches: [Stretch], covering: [List<Size>]) -> Bool {
  every index, stretch in stretches {
    stretch.start < stretch.end <= covering.size
      and every at in stretch.start..stretch.end { covering[at].has(index) }
  }
}

// Whether `indexes` gives the stretches of a run's first marks.
spec fn is_row(at: Int, marks: [read Mark], indexes: [Size], stretches: [Stretch]) -> Bool {
  indexes.size <= marks.size and every slot, index in indexes {
    index < stretches.size
      and stretches[index].label == label_at(marks, slot)
      and stretches[index].start <= at < stretches[index].end
  }
}

spec fn label_at(marks: [read Mark], slot: Int) -> Label {
  require 0 <= slot < marks.size

  Label { mark: marks[slot], level: times_in(marks[..slot], marks[slot]) }
}

pub spec fn times_at(runs: [Run], mark: Mark, at: Int) -> Int {
  if 0 <= at < runs.size { times_in(runs[at].marks, mark) } else { 0 }
}

spec fn Stretch.begins_right(self, schema: Schema, runs: [Run]) -> Bool {
  @priority == meaning.priority(schema, @label.mark)
    and times_at(runs, @label.mark, @start - 1) <= @label.level
}

// Whether the only changes are that some of `indexes` have begun at `at`, or been extended to it.
spec fn are_extended(
  schema: Schema,
  runs: [Run],
  at: Int,
  indexes: [Size],
  before: [Stretch],
  stretches: [Stretch],
) -> Bool {
  stretches.size >= before.size
    and (every index in 0..before.size {
      stretches[index].continues(before[index], at, indexes.has(index))
    })
    and every index in before.size..stretches.size {
      indexes.has(index)
        and stretches[index].start == at
        and stretches[index].end == at + 1
        and stretches[index].begins_right(schema, runs)
    }
}

spec fn Stretch.continues(self, before: Stretch, at: Int, is_listed: Bool) -> Bool {
  @label == before.label
    and @priority == before.priority
    and @start == before.start
    and (@end == before.end or (before.end == at and @end == at + 1 and is_listed))
}

// Of each mark that may still come, as many repeats have been passed in both lists, where
// `previous` has that many.
spec fn is_paired(previous: [read Mark], slot: Int, marks: [read Mark], done: Int) -> Bool {
  opaque

  require 0 <= slot <= previous.size, 0 <= done <= marks.size

  every later in done..marks.size {
    times_in(previous[..slot], marks[later])
      == min(times_in(marks[..done], marks[later]), times_in(previous, marks[later]))
  }
}

proof fn pair_up(
  previous: [read Mark],
  skipped_from: Int,
  slot: Int,
  marks: [read Mark],
  done: Int,
) {
  require is_in_order(previous), is_in_order(marks)
  require 0 <= skipped_from <= slot <= previous.size, 0 <= done < marks.size
  require is_paired(previous, skipped_from, marks, done)
  require every skipped in skipped_from..slot { previous[skipped] < marks[done] }
  require slot == previous.size or not (previous[slot] < marks[done])
  claim if slot < previous.size and previous[slot] == marks[done] {
    label_at(previous, slot) == label_at(marks, done)
      and is_paired(previous, slot + 1, marks, done + 1)
  } else {
    times_in(previous, marks[done]) <= label_at(marks, done).level
      and is_paired(previous, slot, marks, done + 1)
  }

  prove is_paired(previous, slot, marks, done)
}

spec fn Label.precedes(self, other: Label) -> Bool {
  @mark < other.mark or (@mark == other.mark and @level < other.level)
}

proof fn labels_ascend(marks: [read Mark], first: Int, second: Int) {
  require is_in_order(marks), 0 <= first < second < marks.size
  claim label_at(marks, first).precedes(label_at(marks, second))
}

proof fn has_each_level(marks: [read Mark], mark: Mark, level: Int) {
  require 0 <= level < times_in(marks, mark)
  claim any slot in 0..marks.size { label_at(marks, slot) == Label { mark, level } }

  spec earlier = marks[..marks.size - 1]
  if level < times_in(earlier, mark) { has_each_level(earlier, mark, level) }
}

pub proof fn has_its_marks_extent(schema: Schema, runs: [Run], layout: Layout, index: Int) {
  require layout.is_for(runs), are_found(schema, runs, layout.stretches, layout.covering)
  require 0 <= index < layout.stretches.size

  spec stretch = layout.stretches[index]
  spec mark = stretch.label.mark
  spec level = stretch.label.level
  claim every at in stretch.start..stretch.end { times_at(runs, mark, at) > level }
  claim times_at(runs, mark, stretch.start - 1) <= level
    and times_at(runs, mark, stretch.end) <= level

  applies_throughout(runs, layout, index)

  // If the next run had this level, its stretch would be a second one with the same label.
  if times_at(runs, mark, stretch.end) > level {
    has_each_level(runs[stretch.end].marks, mark, level)
    prove every slot in 0..runs[stretch.end].marks.size {
      label_at(runs[stretch.end].marks, slot) != stretch.label
    } by {
      spec other = layout.covering[stretch.end][slot]
      prove layout.stretches[other].begins_right(schema, runs)
      labels_differ(runs, layout, stretch.end - 1, index, other)
    }
  }
}

proof fn applies_throughout(runs: [Run], layout: Layout, index: Int) {
  require are_listed(runs, layout.stretches, layout.covering), 0 <= index < layout.stretches.size

  spec stretch = layout.stretches[index]
  claim every at in stretch.start..stretch.end {
    0 <= stretch.label.level < times_at(runs, stretch.label.mark, at)
  } by {
    if layout.covering[at].find_where(each => each == index) is some(slot) {
      prove times_in(runs[at].marks[slot..], stretch.label.mark) > 0
    }
  }
}

proof fn labels_differ(runs: [Run], layout: Layout, at: Int, a: Int, b: Int) {
  require layout.is_for(runs), 0 <= a < layout.stretches.size, 0 <= b < layout.stretches.size

  spec first = layout.stretches[a]
  spec second = layout.stretches[b]
  claim if a != b and first.start <= at < first.end and second.start <= at < second.end {
    first.label != second.label
  } by {
    if layout.covering[at].find_where(each => each == a) is some(i)
        and layout.covering[at].find_where(each => each == b) is some(j) {
      labels_ascend(runs[at].marks, min(i, j), max(i, j))
    }
  }
}
