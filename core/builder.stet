// Builds a tree from left to right, without recursion.

import ./kinds { Schema }
import ./meaning { Cell, content, profile, times_inside }
import ./tree { Mark, Node }
import ./wholeness { Span, holders, leaf_count }

// A wrapper that isn't closed yet, with the siblings that come before it.
pub data OpenWrapper { mark: Mark, earlier: List<Node> }

// `nodes` is what the innermost open wrapper holds so far, or the top level if none is open.
pub data Builder { open: List<OpenWrapper> = [], nodes: List<Node> = [] }

pub fn Builder.begin(edit self, take mark: Mark) {
  claim @means_the_same_as(old self)
  claim @leaf_count() == (old self).leaf_count()
  claim every span: Span {
    if span.start < @leaf_count() { @holders(span) == (old self).holders(span) }
  }

  @open.push(OpenWrapper { mark, earlier: replace(edit @nodes, []) })
}

// Closes wrappers until only `depth` are open.
pub fn Builder.close_to(edit self, depth: Size) {
  require depth <= @open.size
  claim @open == (old @open)[..depth]
  claim @means_the_same_as(old self)
  claim @ends_all_but(depth, old self)

  while @open.size > depth { @close() }
}

fn Builder.close(edit self) {
  require @open.size > 0
  claim @open == (old @open)[..old @open.size - 1]
  claim @means_the_same_as(old self)
  claim @ends_all_but(@open.size, old self)

  OpenWrapper { mark, earlier } = @open.remove(@open.size - 1)
  children = replace(edit @nodes, earlier)
  @nodes.push(:wrapper(mark, children))
}

// Makes `path` the open wrappers, keeping as many of the outer ones as it can.
pub fn Builder.move_to(edit self, path: [read Mark]) {
  claim follows(@open, path)
  claim @means_the_same_as(old self)
  claim @ends_all_but(shared_depth(old @open, path), old self)

  var kept = 0
  while kept < path.size and kept < @open.size and @open[kept].mark == path[kept] { kept += 1 }
  prove kept == shared_depth(@open, path)
  @close_to(kept)
  for depth in kept..path.size {
    // The prover can find these itself, but only by a long search.
    invariant follows(@open, path[..depth]) and @ends_all_but(kept, old self)

    @begin(path[depth])
  }
}

pub spec fn follows(open: [OpenWrapper], path: [read Mark]) -> Bool {
  open.size == path.size and every depth in 0..path.size { open[depth].mark == path[depth] }
}

pub spec fn Builder.means_the_same_as(self, other: Builder) -> Bool {
  @content() == other.content() and every schema: Schema {
    every mark: Mark { @written(schema, mark) == other.written(schema, mark) }
  }
}

// The text and atoms that have been added so far.
pub spec fn Builder.content(self) -> [Cell] {
  @open.flat_map(wrapper => content(wrapper.earlier)) + content(@nodes)
}

// A mark's profile in all that's been added so far.
pub spec fn Builder.written(self, schema: Schema, mark: Mark) -> [Cell] {
  written_before(schema, mark, @open)
    + profile(schema, mark, @nodes, times_under(schema, mark, @open))
}

pub spec fn written_before(schema: Schema, mark: Mark, open: [OpenWrapper]) -> [Cell] {
  last = open.last() else return []
  outer = open[..open.size - 1]
  written_before(schema, mark, outer)
    + profile(schema, mark, last.earlier, times_under(schema, mark, outer))
}

pub spec fn times_under(schema: Schema, mark: Mark, open: [OpenWrapper]) -> Int {
  last = open.last() else return 0
  times_inside(schema, mark, last.mark, times_under(schema, mark, open[..open.size - 1]))
}

// How many of the outer wrappers already have the path's marks.
pub spec fn shared_depth(open: [OpenWrapper], path: [read Mark]) -> Int {
  claim 0 <= result <= min(open.size, path.size)
  claim every depth in 0..result { open[depth].mark == path[depth] }
  claim result == min(open.size, path.size) or open[result].mark != path[result]

  if open.size == 0 or path.size == 0 or open[0].mark != path[0] { return 0 }
  1 + shared_depth(open[1..], path[1..])
}

// Whether just the outermost `kept` of the wrappers that were open go on past the last leaf.
pub spec fn Builder.ends_all_but(self, kept: Int, before: Builder) -> Bool {
  0 <= kept <= before.open.size and @leaf_count() == before.leaf_count() and every span: Span {
    if span.start < @leaf_count() {
      @holders(span)
        == if span.end <= @leaf_count() {
          before.holders(span)
        } else {
          min(before.holders(span), times_open(before.open[..kept], span.mark))
        }
    }
  }
}

pub spec fn times_open(open: [OpenWrapper], mark: Mark) -> Int {
  open.count(wrapper => wrapper.mark == mark)
}

pub spec fn Builder.leaf_count(self) -> Int { leaves_before(@open) + leaf_count(@nodes) }

pub spec fn leaves_before(open: [OpenWrapper]) -> Int {
  open.sum(wrapper => leaf_count(wrapper.earlier))
}

// Counts the wrappers that hold a span, as if those that are open never ended.
pub spec fn Builder.holders(self, span: Span) -> Int {
  claim if span.end > @leaf_count() { result <= times_open(@open, span.mark) }
  claim if span.end > span.start >= @leaf_count() { result == times_open(@open, span.mark) }

  holders_before(span, @open) + holders(span, @nodes, leaves_before(@open))
}

pub spec fn holders_before(span: Span, open: [OpenWrapper]) -> Int {
  claim if span.end > leaves_before(open) { result <= times_open(open, span.mark) }
  claim if span.end > leaves_before(open) and span.start >= leaves_before(open) {
    result == times_open(open, span.mark)
  }

  last = open.last() else return 0
  outer = open[..open.size - 1]
  holders_before(span, outer)
    + holders(span, last.earlier, leaves_before(outer))
    + Int(last.mark == span.mark and leaves_before(open) <= span.start)
}
