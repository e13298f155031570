// Styled HTML on its way to being tidy, as a list of leaves that each have a look.

import ../builder { Builder }
import ../counts { Census, Counts, Tally }
import ../kinds { Schema, UnknownKind }
import ../layout { Layout, Stretch }
import ../meaning { Cell, all_declared, content, node_content }
import ../tree { Node }
import ./batches { Cursor }
import ./bridges
import ./css { Declaration }
import ./elements { Elements }
import ./enclosing { Outer }
import ./freeing
import ./look { Look, Slot }
import ./looks { Looks }
import ./loosening
import ./paths { Applied }
import ./repeats { Reduced }
import ./wrappers { Wrapper, joined, starting_at }

part draft/reading, draft/blocks, draft/breaks, draft/mending
part draft/bridging, draft/stretches, draft/building

// A text or an atom. `wrappers` has the census's number for each element of its path.
type Leaf {
  node: read Node,
  look: Size,
  wrappers: List<Size>,
  // Whether its elements have been put in order of priority.
  is_freed: Bool = false,
  // Whether it has been given elements that make no difference to it, to keep another whole.
  is_enclosed: Bool = false,
}

pub type Draft {
  elements: Elements,
  looks: Looks = Looks(),
  leaves: List<Leaf> = [],
  census: Census = Census(),
}

spec fn content_of(leaves: [Leaf]) -> [Cell] { leaves.flat_map(leaf => node_content(leaf.node)) }

pub fn Draft.rebuild(edit self, schema: Schema) -> (List<Node>, Counts) {
  claim content(result.0) == content_of(old @leaves)

  @mend_breaks(schema)
  @bridge_gaps()
  var plan = @find_stretches()
  layout.place_all(edit plan.stretches, plan.covering)
  @build(schema, plan)
}

// Whether tidying what was rebuilt could change it again.
pub fn Draft.is_fragile(self) -> Bool { @looks.are_fragile() }

fn Draft.look_at(self, leaf: Size) -> read Look { @looks.all[@leaves[leaf].look] }
