// Shows that the wrappers that go on from one run to the next are the outermost in both, and in the
// same order. So the tree follows the plan.

part of layout

// Whether this is a finished layout of these runs.
pub spec fn Layout.is_for(self, runs: [Run]) -> Bool {
  @covering.size == runs.size
    and runs.all(run => is_in_order(run.marks))
    and are_listed(runs, @stretches, @covering)
    and are_well_placed(@stretches, @stretches)
}

spec fn Layout.has_slot(self, at: Int, slot: Int) -> Bool {
  0 <= at < @covering.size
    and 0 <= slot < @covering[at].size
    and @covering[at][slot] < @stretches.size
}

spec fn Layout.stretch_at(self, at: Int, slot: Int) -> Stretch {
  require @has_slot(at, slot)

  @stretches[@covering[at][slot]]
}

// Whether `order` has the slots of a run, sorted by depth and then by slot.
pub spec fn Layout.is_nested(self, at: Size, order: [Size]) -> Bool {
  at < @covering.size
    and is_permutation(order, range_list(0, @covering[at].size))
    and (every slot in order {
      @has_slot(at, slot) and @stretch_at(at, slot).wrapper_at(at) is not none
    })
    and every j in 0..order.size {
      every i in 0..j {
        (@stretch_at(at, order[i]).depth(at), order[i])
          < (@stretch_at(at, order[j]).depth(at), order[j])
      }
    }
}

spec fn Stretch.depth(self, at: Size) -> (Int, Int, Int) {
  (start, end) = @wrapper_at(at) else return (0, 0, 0)
  (start - end, -@characters, -@priority)
}

spec fn Layout.has_depth(self, at: Size, slot: Size, depth: Depth) -> Bool {
  if not @has_slot(at, slot) { return false }
  stretch = @stretch_at(at, slot)
  stretch.wrapper_at(at) is not none and stretch.depth(at) == (depth.0, depth.1, depth.2)
}

// The stretches of a run, in the order of its slots.
spec fn Layout.indexes(self, at: Size, order: [Size]) -> [Size] {
  order.map(slot => @index_at(at, slot))
}

spec fn Layout.index_at(self, at: Size, slot: Int) -> Size {
  if @has_slot(at, slot) { @covering[at][slot] } else { 0 }
}

// Whether a stretch on either side of `gap` has a wrapper that goes across it.
spec fn Layout.bridges(self, gap: Size, index: Size) -> Bool {
  index < @stretches.size and not @stretches[index].edges.has(gap)
}

spec fn Layout.goes_outside(self, at: Size, outer: Size, inner: Size) -> Bool {
  if outer >= @stretches.size or inner >= @stretches.size { return false }
  (a, b) = (@stretches[outer], @stretches[inner])
  a.depth(at) < b.depth(at) or (a.depth(at) == b.depth(at) and a.label.precedes(b.label))
}

// Whether the stretches that bridge the gap come first, in the order that they have just after it.
spec fn Layout.bridges_lead(self, gap: Size, indexes: [Size]) -> Bool {
  every j in 0..indexes.size {
    every i in 0..j {
      if @bridges(gap, indexes[j]) {
        @bridges(gap, indexes[i]) and @goes_outside(gap, indexes[i], indexes[j])
      }
    }
  }
}

// A wrapper that bridges the gap is wider than one that stops at it, or else they would cross.
proof fn bridge_is_outside(outer: Stretch, inner: Stretch, gap: Size, at: Size) {
  require at == gap or at + 1 == gap
  require outer.has_sound_edges(), inner.has_sound_edges()
  require outer.wrapper_at(at) is not none, inner.wrapper_at(at) is not none
  require never_cross(outer, inner), never_cross(inner, outer)
  require not inner.edges.has(gap), outer.depth(at) <= inner.depth(at)
  claim not outer.edges.has(gap)
  claim outer.depth(gap) == outer.depth(at) and inner.depth(gap) == inner.depth(at)
}

proof fn bridges_are_outermost(runs: [Run], layout: Layout, gap: Size, at: Size, order: [Size]) {
  require layout.is_for(runs), layout.is_nested(at, order), at == gap or at + 1 == gap
  claim layout.bridges_lead(gap, layout.indexes(at, order))

  spec indexes = layout.indexes(at, order)
  prove every j in 0..order.size {
    every i in 0..j {
      if layout.bridges(gap, indexes[j]) {
        layout.bridges(gap, indexes[i]) and layout.goes_outside(gap, indexes[i], indexes[j])
      }
    }
  } by {
    bridge_is_outside(layout.stretch_at(at, order[i]), layout.stretch_at(at, order[j]), gap, at)
    if order[i] < order[j] { labels_ascend(runs[at].marks, order[i], order[j]) }
  }
}

proof fn bridges_reach_over(
  runs: [Run],
  layout: Layout,
  near: Size,
  near_order: [Size],
  far: Size,
  far_order: [Size],
) {
  require layout.is_for(runs), far == near + 1 or near == far + 1
  require layout.is_nested(near, near_order), layout.is_nested(far, far_order)
  claim every index in layout.indexes(near, near_order) {
    if layout.bridges(max(near, far), index) { layout.indexes(far, far_order).has(index) }
  }

  prove every index in layout.indexes(near, near_order) {
    if layout.bridges(max(near, far), index) { layout.covering[far].has(index) }
  }
}

proof fn reorders(layout: Layout, at: Size, order: [Size]) {
  require layout.is_nested(at, order)
  claim is_permutation(layout.indexes(at, order), layout.covering[at])

  spec slots = range_list(0, layout.covering[at].size)
  prove slots.map(slot => layout.index_at(at, slot)) == layout.covering[at]
}

proof fn same_bridges(layout: Layout, gap: Size, left: [Size], right: [Size]) {
  require layout.bridges_lead(gap, left), layout.bridges_lead(gap, right)
  require every index in left {
    if layout.bridges(gap, index) { right.has(index) }
  }

  require every index in right {
    if layout.bridges(gap, index) { left.has(index) }
  }

  claim every depth, index in right {
    if layout.bridges(gap, index) { depth < left.size and left[depth] == index }
  }

  if right.size > 0 and layout.bridges(gap, right[0]) {
    prove left.size > 0 and left[0] == right[0]
    same_bridges(layout, gap, left[1..], right[1..])
  }
}

// The marks of a run, outermost first.
pub spec fn Layout.path(self, at: Size, order: [Size]) -> [Mark] {
  @indexes(at, order).map(index => @mark_of(index))
}

spec fn Layout.mark_of(self, index: Size) -> Mark {
  if index < @stretches.size { @stretches[index].label.mark } else { Mark { kind: "" } }
}

pub proof fn path_has_the_marks(runs: [Run], layout: Layout, at: Size, order: [Size]) {
  require layout.is_for(runs), layout.is_nested(at, order)
  claim is_permutation(layout.path(at, order), runs[at].marks)

  reorders(layout, at, order)
  prove layout.covering[at].map(index => layout.mark_of(index)) == runs[at].marks
}

// Counts the wrappers of a mark that are planned to go across a gap.
pub spec fn Layout.bridge_count(self, gap: Int, mark: Mark) -> Int {
  if not (0 <= gap < @covering.size) { return 0 }
  @covering[gap].count(index => @is_bridge_of(gap, index, mark))
}

spec fn Layout.is_bridge_of(self, gap: Size, index: Size, mark: Mark) -> Bool {
  @bridges(gap, index) and @mark_of(index) == mark
}

// `kept` is how far the paths on the two sides of a gap are the same.
pub proof fn bridges_are_kept(
  runs: [Run],
  layout: Layout,
  gap: Size,
  left: [Size],
  right: [Size],
  kept: Int,
) {
  require layout.is_for(runs),
    gap > 0,
    layout.is_nested(gap - 1, left),
    layout.is_nested(gap, right)
  require 0 <= kept <= min(left.size, right.size)
  require kept == min(left.size, right.size)
    or layout.path(gap - 1, left)[kept] != layout.path(gap, right)[kept]
  claim every mark: Mark {
    layout.path(gap, right)[..kept].count(each => each == mark) >= layout.bridge_count(gap, mark)
  }

  spec indexes = layout.indexes(gap, right)
  prove every depth in kept..right.size { not layout.bridges(gap, indexes[depth]) } by {
    bridges_are_outermost(runs, layout, gap, gap - 1, left)
    bridges_are_outermost(runs, layout, gap, gap, right)  // They lead on both sides.
    bridges_reach_over(runs, layout, gap - 1, left, gap, right)
    bridges_reach_over(runs, layout, gap, right, gap - 1, left)
    same_bridges(layout, gap, layout.indexes(gap - 1, left), indexes)
  }

  reorders(layout, gap, right)
  prove every mark: Mark {
    layout.path(gap, right)[..kept].count(each => each == mark) >= layout.bridge_count(gap, mark)
  } by {
    counts_bridges(layout, gap, indexes, kept, mark)
  }
}

proof fn counts_bridges(layout: Layout, gap: Size, indexes: [Size], kept: Int, mark: Mark) {
  require gap < layout.covering.size, is_permutation(indexes, layout.covering[gap])
  require 0 <= kept <= indexes.size
  require every depth in kept..indexes.size { not layout.bridges(gap, indexes[depth]) }
  claim indexes.map(index => layout.mark_of(index))[..kept].count(each => each == mark)
    >= layout.bridge_count(gap, mark)

  prove indexes[kept..].count(index => layout.is_bridge_of(gap, index, mark)) == 0
}

// How many wrappers of a mark are planned to hold all the runs from `start` up to `end`.
pub spec fn Layout.holders(self, runs: [Run], mark: Mark, start: Int, end: Int) -> Int {
  decreases end - start

  if end <= start + 1 { return times_at(runs, mark, start) }
  min(@holders(runs, mark, start, end - 1), @bridge_count(end - 1, mark))
}

// The mark's first `levels` stretches each hold all of the span, so none of them is cut inside it.
pub proof fn uncontested_is_whole(
  schema: Schema,
  runs: [Run],
  layout: Layout,
  span: Span,
  levels: Int,
) {
  require layout.is_for(runs), are_found(schema, runs, layout.stretches, layout.covering)
  require 0 <= span.start < span.end <= runs.size
  require every at in span.start..span.end { times_at(runs, span.mark, at) >= levels }
  require every stretch in layout.stretches {
    if stretch.crosses(span.start, span.end) {
      stretch.priority < meaning.priority(schema, span.mark)
    }
  }

  claim layout.holders(runs, span.mark, span.start, span.end) >= levels

  prove not is_crossed(layout.stretches, span.start, span.end, meaning.priority(schema, span.mark))
  prove every gap in span.start + 1..span.end { layout.bridge_count(gap, span.mark) >= levels } by {
    spec marks = runs[gap].marks
    prove every slot, index in layout.covering[gap] {
      if marks[slot] == span.mark and label_at(marks, slot).level < levels {
        layout.is_bridge_of(gap, index, span.mark)
      }
    } by {
      has_its_marks_extent(schema, runs, layout, index)

      // It holds the span, so a cut here would need a stretch that crosses the span.
      prove layout.stretches[index].start <= span.start and span.end <= layout.stretches[index].end
    }

    prove every done in 0..marks.size + 1 {
      layout.covering[gap][..done].count(index => layout.is_bridge_of(gap, index, span.mark))
        >= min(levels, times_in(marks[..done], span.mark))
    }
  }
}
