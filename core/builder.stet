// Builds a tree from left to right, without recursion.

import ./tree { Mark, Node }

// A wrapper that isn't closed yet, with the siblings that come before it.
pub data OpenWrapper { mark: Mark, earlier: List<Node> }

// `nodes` is what the innermost open wrapper holds so far, or the top level if none is open.
pub data Builder { open: List<OpenWrapper> = [], nodes: List<Node> = [] }

pub fn Builder.begin(edit self, take mark: Mark) {
  @open.push(OpenWrapper { mark, earlier: replace(edit @nodes, []) })
}

// Closes wrappers until only `depth` are open.
pub fn Builder.close_to(edit self, depth: Size) {
  while @open.size > depth {
    OpenWrapper { mark, earlier } = @open.remove(@open.size - 1)
    children = replace(edit @nodes, earlier)
    @nodes.push(:wrapper(mark, children))
  }
}

// Makes `path` the open wrappers, keeping as many of the outer ones as it can.
pub fn Builder.move_to(edit self, path: [read Mark]) {
  var kept = 0
  while kept < path.size and kept < @open.size and @open[kept].mark == path[kept] { kept += 1 }
  @close_to(kept)
  for depth in kept..path.size { @begin(path[depth]) }
}
