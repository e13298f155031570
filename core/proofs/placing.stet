// Shows that the planned wrappers never cross, and that each cut has a cause.

part of layout

spec fn is_ascending(edges: [Size]) -> Bool {
  every j in 0..edges.size {
    every i in 0..j { edges[i] <= edges[j] }
  }
}

spec fn Stretch.has_sound_edges(self) -> Bool {
  is_ascending(@edges)
    and (every edge in @edges { @start <= edge <= @end })
    and (@edges.is_empty() or (@edges.has(@start) and @edges.has(@end)))
}

spec fn Stretch.has_wrapper(self, start: Size, end: Size) -> Bool {
  opaque

  start < end
    and @edges.has(start)
    and @edges.has(end)
    and every edge in @edges { edge <= start or edge >= end }
}

// Whether one of its wrappers crosses the runs from `start` up to `end`, at `cut`.
spec fn Stretch.forces_cut(self, start: Size, end: Size, cut: Size) -> Bool {
  @ends_inside(start, end, cut) or @begins_inside(start, end, cut)
}

spec fn Stretch.ends_inside(self, start: Size, end: Size, cut: Size) -> Bool {
  start < cut < end and any outside: Size { outside < start and @has_wrapper(outside, cut) }
}

spec fn Stretch.begins_inside(self, start: Size, end: Size, cut: Size) -> Bool {
  start < cut < end and any outside: Size { outside > end and @has_wrapper(cut, outside) }
}

spec fn Stretch.differs_in_edges(self, other: Stretch) -> Bool {
  @start == other.start
    and @end == other.end
    and @priority == other.priority
    and @label == other.label
}

pub spec fn differ_in_edges(stretches: [Stretch], found: [Stretch]) -> Bool {
  stretches.size == found.size
    and every index in 0..found.size { stretches[index].differs_in_edges(found[index]) }
}

// `found` has the same stretches, with any edges.
pub spec fn are_well_placed(stretches: [Stretch], found: [Stretch]) -> Bool {
  (every stretch in stretches { stretch.has_sound_edges() and stretch.has_causes(found) })
    and every first in stretches {
      every second in stretches { never_cross(first, second) }
    }
}

// No wrapper of `second` begins inside one of `first` and ends after it.
spec fn never_cross(first: Stretch, second: Stretch) -> Bool {
  opaque

  every a: Size {
    every b: Size {
      every c: Size {
        every d: Size {
          not (a < b < c < d and first.has_wrapper(a, c) and second.has_wrapper(b, d))
        }
      }
    }
  }
}

// Any part of it that has a cut inside is crossed by a stretch of at least its priority.
spec fn Stretch.has_causes(self, found: [Stretch]) -> Bool {
  opaque

  every cut in @edges {
    every start: Size {
      every end: Size {
        if @start <= start < cut < end <= @end { is_crossed(found, start, end, @priority) }
      }
    }
  }
}

spec fn is_crossed(found: [Stretch], start: Size, end: Size, least_priority: Int) -> Bool {
  opaque

  any other in found {
    other.priority >= least_priority and other.crosses(start, end)
  }
}

pub spec fn Stretch.crosses(self, start: Int, end: Int) -> Bool {
  @start < start < @end < end or start < @start < end < @end
}

// Whether its edges are its two ends, and the cuts that the wrappers of `placed` force.
spec fn Stretch.is_cut_by(self, placed: [Stretch]) -> Bool {
  @has_sound_edges()
    and (every cut in @edges {
      cut == @start or cut == @end or placed.any(other => other.forces_cut(@start, @end, cut))
    })
    and every other in placed {
      every cut: Size {
        if other.forces_cut(@start, @end, cut) { @edges.has(cut) }
      }
    }
}

proof fn place_one(found: [Stretch], placed: [Stretch], index: Int, stretch: Stretch) {
  require differ_in_edges(placed, found), are_well_placed(placed, found)
  require 0 <= index < placed.size, stretch.is_cut_by(placed)
  require every other in placed { other.edges.is_empty() or other.priority >= stretch.priority }
  claim are_well_placed(placed.with_item_at(index, stretch), found)

  prove every other in placed { never_cross(stretch, other) and never_cross(other, stretch) } by {
    nests_with(placed, stretch, other)
  }

  prove every other in placed {
    every cut: Size {
      every start: Size {
        every end: Size {
          if other.forces_cut(stretch.start, stretch.end, cut)
              and stretch.start <= start < cut < end <= stretch.end {
            is_crossed(found, start, end, stretch.priority)
          }
        }
      }
    }
  } by {
    // If the other stretch doesn't cross this part, it holds it, and is cut there itself.
    prove is_crossed(found, start, end, other.priority)
  }

  prove stretch.has_causes(found)
}

// If a wrapper crossed one of the new ones, it would cross the wrapper that forced the cut.
proof fn nests_with(placed: [Stretch], stretch: Stretch, other: Stretch) {
  require stretch.is_cut_by(placed), placed.any(each => identical(each, other))
  require every each in placed { never_cross(each, other) and never_cross(other, each) }
  claim never_cross(stretch, other) and never_cross(other, stretch)

  prove every start: Size {
    every end: Size {
      if other.has_wrapper(start, end) and start < stretch.start < end < stretch.end {
        stretch.edges.has(end)
      }
    }
  } by {
    prove other.forces_cut(stretch.start, stretch.end, end)
  }

  prove every start: Size {
    every end: Size {
      if other.has_wrapper(start, end) and stretch.start < start < stretch.end < end {
        stretch.edges.has(start)
      }
    }
  } by {
    prove other.forces_cut(stretch.start, stretch.end, start)
  }
}
