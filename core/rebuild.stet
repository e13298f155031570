// Turns runs back into a tree.

import ./layout { Layout }
import ./runs { Run }
import ./tree { Mark, Node }

// A wrapper that isn't closed yet, with the siblings that come before it.
type OpenWrapper { mark: Mark, earlier: List<Node> }

// `nodes` is what the innermost open wrapper holds so far, or the top level if none is open.
type Builder { open: List<OpenWrapper> = [], nodes: List<Node> = [] }

pub fn build(runs: [Run], layout: Layout) -> List<Node> {
  var builder = Builder {}
  for at, run in runs {
    builder.move_to(layout.nest(at, run.marks))
    builder.nodes.push(run.content.node())
  }

  builder.close_to(0)
  builder.nodes
}

// Makes `path` the open wrappers, keeping as many of the outer ones as it can.
fn Builder.move_to(edit self, path: [read Mark]) {
  var kept = 0
  while kept < path.size and kept < @open.size and @open[kept].mark == path[kept] { kept += 1 }
  @close_to(kept)
  for mark in path[kept..] {
    @open.push(OpenWrapper { mark, earlier: replace(edit @nodes, []) })
  }
}

fn Builder.close_to(edit self, depth: Size) {
  while @open.size > depth {
    OpenWrapper { mark, earlier } = @open.remove(@open.size - 1)
    children = replace(edit @nodes, earlier)
    @nodes.push(:wrapper(mark, children))
  }
}
