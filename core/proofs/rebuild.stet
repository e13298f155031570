// The terms and lemmas that show that `build` follows its layout.

part of rebuild

// Whether `count` wrappers may hold a span, once `done` runs have been added.
pub spec fn is_as_planned(runs: [Run], layout: Layout, span: Span, done: Int, count: Int) -> Bool {
  if not (0 <= span.start < min(span.end, done)) { return true }
  layout.holders(runs, span.mark, span.start, min(span.end, done))
    <= count
    <= times_at(runs, span.mark, span.start)
}

spec fn adds_leaf(before: Builder, path: [read Mark], after: Builder) -> Bool {
  at = before.leaf_count()
  after.leaf_count() == at + 1 and every span: Span {
    if span.start <= at and span.start < span.end {
      after.holders(span)
        == if span.start == at {
          times_in(path, span.mark)
        } else if span.end <= at {
          before.holders(span)
        } else {
          min(before.holders(span), times_kept(before.open, path, span.mark))
        }
    }
  }
}

spec fn times_kept(open: [OpenWrapper], path: [read Mark], mark: Mark) -> Int {
  times_open(open[..shared_depth(open, path)], mark)
}

proof fn path_is_planned(
  runs: [Run],
  layout: Layout,
  at: Size,
  open: [OpenWrapper],
  last_order: [Size],
  order: [Size],
  path: [read Mark],
) {
  require layout.is_for(runs), layout.is_nested(at, order)
  require path.size == order.size
    and every depth, slot in order { path[depth] == runs[at].marks[slot] }
  require at == 0
    or (layout.is_nested(at - 1, last_order) and follows(open, layout.path(at - 1, last_order)))
  claim is_permutation(path, runs[at].marks)
  claim at == 0 or every mark: Mark {
    times_kept(open, path, mark) >= layout.bridge_count(at, mark)
  }

  prove identical(path, layout.path(at, order))

  path_has_the_marks(runs, layout, at, order)
  if at > 0 {
    spec kept = shared_depth(open, path)
    bridges_are_kept(runs, layout, at, last_order, order, kept)
    prove open[..kept].map(wrapper => wrapper.mark) == layout.path(at, order)[..kept]
  }
}
