// Tidies the contents of blocks whose own styles give values that spans needn't repeat.

part of styled

// No mark covers this atom, so what's on one side of it has no effect on the other.
pub const separator = Node.atom("")

// `order` has an index in `given` for each block's contents, which end with a separator. An atom in
// `shielded` mustn't lose its last wrapper.
pub data Blocks { given: [List<Declaration>], order: List<Size>, shielded: Set<Text> }

// Tidying can turn a value into a repeat, by moving its span or giving it to another, and a span
// that has lost one can be needless. So this goes on until a pass changes nothing, which is nearly
// always the second. It ends, since a pass that drops a repeat takes a value or a declaration from
// some character and none adds any, and only a few in a row can drop nothing.
pub fn tidy_in_blocks(schema: Schema, nodes: [Node], blocks: Blocks) -> (List<Node>, Counts) {
  var last = tidy_once(schema, nodes, blocks, is_tidy: false), total = last.counts
  var quiet_passes = Int(not last.has_dropped)
  while last.may_be_untidy and quiet_passes < max_quiet_passes {
    next = tidy_once(schema, last.nodes, blocks, is_tidy: true)
    if next.nodes == last.nodes { break }
    quiet_passes = if next.has_dropped { 0 } else { quiet_passes + 1 }
    total = counts.sum(total, next.counts)
    last = next
  }

  (last.nodes, total)
}

// It may be untidy if any element has a value that any block gives, or any look is fragile.
type Pass { nodes: List<Node>, counts: Counts, may_be_untidy: Bool, has_dropped: Bool }

fn tidy_once(schema: Schema, nodes: [Node], blocks: Blocks, is_tidy: Bool) -> Pass {
  var draft = read_draft(schema, nodes)
  given = Set.of(blocks.given.flat_map(values => values))
  shares_values =
    draft.elements.all.any(element => element.declarations().any(each => given.has(each)))
  draft.note_masked_values(schema, blocks)
  has_dropped = draft.drop_repeats(schema, blocks, is_tidy)
  var (tidied, counted) = draft.rebuild(schema)
  may_be_untidy = shares_values or draft.looks.are_fragile()
  if draft.looks.are_fragile() and tidied == nodes { counted = Counts {} }
  Pass { nodes: tidied, counts: counted, may_be_untidy, has_dropped }
}

// Tells each element that has a class which values its block gives.
fn Draft.note_masked_values(edit self, schema: Schema, blocks: Blocks) {
  if not @elements.all.any(element => element.has_class) { return }
  var done = 0
  for edit leaf in @leaves {
    if leaf.node == separator {
      done += 1
      continue
    }

    given = blocks.given[blocks.order[done]]
    path = @looks.all[leaf.look].path.map(id => @elements.in_block(id, given))
    leaf.look = @looks.of_path(schema, edit @elements, path)
  }
}

// Returns whether there were any.
fn Draft.drop_repeats(edit self, schema: Schema, blocks: Blocks, is_tidy: Bool) -> Bool {
  var known = Map<(Size, Size), Reduced?>(), done = 0, has_dropped = false
  for edit leaf in @leaves {
    if leaf.node == separator {
      done += 1
      continue
    }

    block = blocks.order[done]
    found = known.get_or_insert_by((block, leaf.look), () => {
      repeats.reduced(schema, edit @elements, edit @looks, leaf.look, blocks.given[block], is_tidy)
    })

    Reduced { look, sources } = found else continue
    if @looks.all[look].slots.is_empty()
        and leaf.node is :atom(atom)
        and blocks.shielded.has(atom) {
      continue
    }

    leaf.look = look
    leaf.wrappers = sources.map(at => leaf.wrappers[at])
    has_dropped = true
  }

  has_dropped
}
