// Tidies HTML that has styles. It's laid out as any tree is, except that an element stays inside
// those whose values it overrides.

import ../counts { Counts }
import ../kinds { Schema, UnknownKind }
import ../meaning { all_declared, content }
import ../tree { Node }
import ./draft { Blocks, Draft }

pub fn tidy(schema: Schema, nodes: [Node]) -> (List<Node>, Counts) fails UnknownKind {
  claim if all_declared(schema, nodes) { succeeds }
  claim if succeeds { content(result.0) == content(nodes) }

  var draft = Draft.read(schema, nodes), last = draft.rebuild(schema)
  if not draft.looks.are_fragile() { return last }

  // A piece of an enclosing element can look redundant, and then be added again.
  if last.0 == nodes { return (last.0, Counts {}) }
  for _ in 1..max_quiet_passes {
    var again = Draft.read(schema, last.0) catch e { panic("the kind {e.name} isn't declared") }
    (tidied, counted) = again.rebuild(schema)
    if tidied == last.0 { break }
    last = (tidied, counts.sum(last.1, counted))
  }

  last
}

// Where a look is fragile, the result is tidied again. That very rarely changes it, and the limit
// is only there so that the call ends.
const max_quiet_passes = 3

// Tidying can turn a value into a repeat, by moving its span or giving it to another, and a span
// that has lost one can be needless. So this goes on until a pass changes nothing, which is nearly
// always the second. It ends, since a pass that drops a repeat takes a value or a declaration from
// some character and none adds any, and only a few in a row can drop nothing.
pub fn tidy_in_blocks(schema: Schema, nodes: [Node], blocks: Blocks) -> (List<Node>, Counts) {
  var last = tidy_once(schema, nodes, blocks, is_tidy: false), total = last.counts
  var quiet_passes = Int(not last.has_dropped)
  while last.may_be_untidy and quiet_passes < max_quiet_passes {
    next = tidy_once(schema, last.nodes, blocks, is_tidy: true)
    if next.nodes == last.nodes { break }
    quiet_passes = if next.has_dropped { 0 } else { quiet_passes + 1 }
    total = counts.sum(total, next.counts)
    last = next
  }

  (last.nodes, total)
}

// It may be untidy if any element has a value that any block gives, or any look is fragile.
type Pass { nodes: List<Node>, counts: Counts, may_be_untidy: Bool, has_dropped: Bool }

fn tidy_once(schema: Schema, nodes: [Node], blocks: Blocks, is_tidy: Bool) -> Pass {
  var draft = Draft.read(schema, nodes)
  given = Set.of(blocks.given.flat_map(values => values))
  shares_values =
    draft.elements.all.any(element => element.declarations().any(each => given.has(each)))
  draft.note_masked_values(schema, blocks)
  has_dropped = draft.drop_repeats(schema, blocks, is_tidy)
  var (tidied, counted) = draft.rebuild(schema)
  may_be_untidy = shares_values or draft.looks.are_fragile()
  if draft.looks.are_fragile() and tidied == nodes { counted = Counts {} }
  Pass { nodes: tidied, counts: counted, may_be_untidy, has_dropped }
}
