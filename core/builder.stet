// Builds a tree from left to right, without recursion.

import ./kinds { Schema }
import ./meaning { Cell, content, profile, times_inside }
import ./tree { Mark, Node }

// A wrapper that isn't closed yet, with the siblings that come before it.
pub data OpenWrapper { mark: Mark, earlier: List<Node> }

// `nodes` is what the innermost open wrapper holds so far, or the top level if none is open.
pub data Builder { open: List<OpenWrapper> = [], nodes: List<Node> = [] }

pub fn Builder.begin(edit self, take mark: Mark) {
  claim @means_the_same_as(old self)

  @open.push(OpenWrapper { mark, earlier: replace(edit @nodes, []) })
}

// Closes wrappers until only `depth` are open.
pub fn Builder.close_to(edit self, depth: Size) {
  require depth <= @open.size
  claim @open == (old @open)[..depth]
  claim @means_the_same_as(old self)

  while @open.size > depth { @close() }
}

fn Builder.close(edit self) {
  require @open.size > 0
  claim @open == (old @open)[..old @open.size - 1]
  claim @means_the_same_as(old self)

  OpenWrapper { mark, earlier } = @open.remove(@open.size - 1)
  children = replace(edit @nodes, earlier)
  @nodes.push(:wrapper(mark, children))
}

// Makes `path` the open wrappers, keeping as many of the outer ones as it can.
pub fn Builder.move_to(edit self, path: [read Mark]) {
  claim follows(@open, path)
  claim @means_the_same_as(old self)

  var kept = 0
  while kept < path.size and kept < @open.size and @open[kept].mark == path[kept] { kept += 1 }
  @close_to(kept)
  for depth in kept..path.size { @begin(path[depth]) }
}

pub spec fn follows(open: [OpenWrapper], path: [read Mark]) -> Bool {
  open.size == path.size and every depth in 0..path.size { open[depth].mark == path[depth] }
}

pub spec fn Builder.means_the_same_as(self, other: Builder) -> Bool {
  @content() == other.content() and every schema: Schema {
    every mark: Mark { @written(schema, mark) == other.written(schema, mark) }
  }
}

// The text and atoms that have been added so far.
pub spec fn Builder.content(self) -> [Cell] {
  @open.flat_map(wrapper => content(wrapper.earlier)) + content(@nodes)
}

// A mark's profile in all that's been added so far.
pub spec fn Builder.written(self, schema: Schema, mark: Mark) -> [Cell] {
  written_before(schema, mark, @open)
    + profile(schema, mark, @nodes, times_under(schema, mark, @open))
}

pub spec fn written_before(schema: Schema, mark: Mark, open: [OpenWrapper]) -> [Cell] {
  last = open.last() else return []
  outer = open[..open.size - 1]
  written_before(schema, mark, outer)
    + profile(schema, mark, last.earlier, times_under(schema, mark, outer))
}

pub spec fn times_under(schema: Schema, mark: Mark, open: [OpenWrapper]) -> Int {
  last = open.last() else return 0
  times_inside(schema, mark, last.mark, times_under(schema, mark, open[..open.size - 1]))
}
