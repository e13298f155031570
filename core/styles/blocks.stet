// Tidies the contents of blocks whose own styles give values that spans needn't repeat.

part of styled

// No mark covers this atom, so what's on one side of it has no effect on the other.
pub const separator = Node.atom("")

// `order` has an index in `given` for each block's contents, which end with a separator.
pub data Blocks { given: [List<Declaration>], order: List<Size> }

pub fn tidy_in_blocks(schema: Schema, nodes: [Node], blocks: Blocks) -> (List<Node>, Counts) {
  var document = read_document(schema, nodes)
  document.drop_repeats(schema, blocks)
  document.rebuild(schema)
}

fn Document.drop_repeats(edit self, schema: Schema, blocks: Blocks) {
  var known = Map<(Size, Size), Reduced?>(), done = 0
  for edit leaf in @leaves {
    if leaf.node == separator {
      done += 1
      continue
    }

    block = blocks.order[done]
    found = known.get_or_insert_by((block, leaf.look), () => {
      repeats.reduced(schema, edit @elements, edit @looks, leaf.look, blocks.given[block])
    })

    Reduced { look, sources } = found else continue
    leaf.look = look
    leaf.wrappers = sources.map(at => leaf.wrappers[at])
  }
}
