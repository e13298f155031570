// Turns runs back into a tree.

import ./builder { Builder }
import ./layout { Layout }
import ./runs { Run }
import ./tree { Node }

pub fn build(runs: [Run], layout: Layout) -> List<Node> {
  var output = Builder {}
  for at, run in runs {
    output.move_to(layout.nest(at, run.marks))
    output.nodes.push(run.content.node())
  }

  output.close_to(0)
  output.nodes
}
