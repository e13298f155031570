// Takes from a draft the values that only repeat those of its HTML blocks.

part of draft

// No mark covers this atom, so what's on one side of it has no effect on the other.
pub const separator = Node.atom("")

// `order` has an index in `given` for each block's contents, which end with a separator. An atom in
// `shielded` mustn't lose its last wrapper.
pub data Blocks { given: [List<Declaration>], order: List<Size>, shielded: Set<Text> }

// Tells each element that has a class which values its block gives.
pub fn Draft.note_masked_values(edit self, schema: Schema, blocks: Blocks) {
  if not @elements.all.any(element => element.has_class) { return }
  var done = 0
  for edit leaf in @leaves {
    if leaf.node == separator {
      done += 1
      continue
    }

    given = blocks.given[blocks.order[done]]
    path = @looks.all[leaf.look].path.map(id => @elements.in_block(id, given))
    leaf.look = @looks.of_path(schema, edit @elements, path)
  }
}

// Returns whether there were any.
pub fn Draft.drop_repeats(edit self, schema: Schema, blocks: Blocks, is_tidy: Bool) -> Bool {
  var known = Map<(Size, Size), Reduced?>(), done = 0, has_dropped = false
  for edit leaf in @leaves {
    if leaf.node == separator {
      done += 1
      continue
    }

    block = blocks.order[done]
    found = known.get_or_insert_by((block, leaf.look), () => {
      repeats.reduced(schema, edit @elements, edit @looks, leaf.look, blocks.given[block], is_tidy)
    })

    Reduced { look, sources } = found else continue
    if @looks.all[look].slots.is_empty()
        and leaf.node is :atom(atom)
        and blocks.shielded.has(atom) {
      continue
    }

    leaf.look = look
    leaf.wrappers = sources.map(at => leaf.wrappers[at])
    has_dropped = true
  }

  has_dropped
}
