// Takes from a draft the values that only repeat those of its HTML blocks.

part of draft

// `order` has an index in `given` for each block's contents in a batch. An atom in `shielded`
// mustn't lose its last wrapper.
pub data Blocks { given: [List<Declaration>], order: List<Size>, shielded: Set<Text> }

// Whether any element has a value that any of the blocks gives.
pub fn Draft.shares_values_with(self, blocks: Blocks) -> Bool {
  given = Set.of(blocks.given.flat_map(values => values))
  @elements.all.any(element => element.declarations().any(each => given.has(each)))
}

// Tells each element that has a class which values its block gives.
fn Draft.note_masked_values(edit self, schema: Schema, blocks: Blocks) {
  claim content_of(@leaves) == content_of(old @leaves)

  if not @elements.all.any(element => element.has_class) { return }
  var cursor = Cursor(blocks.order)
  for edit leaf in @leaves {
    block = cursor.owner_of(leaf.node) else continue
    path = @looks.all[leaf.look].path.map(id => @elements.in_block(id, blocks.given[block]))
    leaf.look = @looks.of_path(schema, edit @elements, path)
  }
}

// Returns whether there were any. `is_tidy` says that the draft was read from tidied HTML.
pub fn Draft.drop_repeats(edit self, schema: Schema, blocks: Blocks, is_tidy: Bool) -> Bool {
  claim content_of(@leaves) == content_of(old @leaves)

  @note_masked_values(schema, blocks)
  var known = Map<(Size, Size), Reduced?>(), cursor = Cursor(blocks.order), has_dropped = false
  for edit leaf in @leaves {
    block = cursor.owner_of(leaf.node) else continue
    found = known.get_or_insert_by((block, leaf.look), () => {
      repeats.reduced(schema, edit @elements, edit @looks, leaf.look, blocks.given[block], is_tidy)
    })

    Reduced { look, sources } = found else continue
    if @looks.all[look].slots.is_empty()
        and leaf.node is :atom(atom)
        and blocks.shielded.has(atom) {
      continue
    }

    leaf.look = look
    leaf.wrappers = sources.map(at => leaf.wrappers[at])
    has_dropped = true
  }

  has_dropped
}
