// Tidies HTML that has styles. It's laid out as any tree is, except that an element stays inside
// those whose values it overrides. The README.md beside this file explains the stages and their
// words.

import ../counts { Counts }
import ../kinds { Schema, UnknownKind }
import ../meaning { all_declared, content }
import ../tree { Node }
import ./draft { Blocks, Draft }

pub fn tidy(schema: Schema, nodes: [Node]) -> (List<Node>, Counts) fails UnknownKind {
  claim if all_declared(schema, nodes) { succeeds }
  claim if succeeds { content(result.0) == content(nodes) }

  last = tidy_again(schema, tidy_once(schema, nodes, none, is_tidy: false), none)
  (last.nodes, last.counts)
}

// Also drops the values that only repeat a block's. Tidying can turn a value into a repeat, by
// moving its span or giving it to another, and a span that has lost one can be needless. So there's
// no limit on the passes that drop one. They end, since each takes a value or a declaration from
// some character, and none adds any.
pub fn tidy_in_blocks(schema: Schema, nodes: [Node], blocks: Blocks) -> (List<Node>, Counts) {
  var last = tidy_once(schema, nodes, blocks, is_tidy: false)
  while last.may_be_untidy { last = tidy_again(schema, last, blocks) }
  (last.nodes, last.counts)
}

// What a pass made, with the counts for it and those before it.
type Pass { nodes: List<Node>, counts: Counts, has_dropped: Bool, may_be_untidy: Bool }

fn tidy_once(schema: Schema, nodes: [Node], blocks: Blocks?, is_tidy: Bool) -> Pass
    fails UnknownKind {
  claim if all_declared(schema, nodes) { succeeds }
  claim if succeeds { content(result.nodes) == content(nodes) }

  var draft = Draft.read(schema, nodes), may_repeat = false, has_dropped = false
  if blocks is some(around) {
    may_repeat = draft.shares_values_with(around)
    has_dropped = draft.drop_repeats(schema, around, is_tidy)
  }

  var (tidied, counted) = draft.rebuild(schema), is_fragile = draft.is_fragile()

  // A piece of an enclosing element can look redundant, and then be added again.
  if is_fragile and tidied == nodes {
    counted = Counts {}
    is_fragile = false
  }

  Pass { nodes: tidied, counts: counted, has_dropped, may_be_untidy: may_repeat or is_fragile }
}

// A pass that drops no repeat is *quiet*. A second one very rarely changes anything, and the limit
// is only there so that the call ends.
const max_quiet_passes = 3

// Tidies a pass's result again until nothing changes. It stops early if a pass drops a repeat, and
// only then may what it returns be untidy.
fn tidy_again(schema: Schema, take last: Pass, blocks: Blocks?) -> Pass {
  claim content(result.nodes) == content(last.nodes)

  for _ in Int(not last.has_dropped)..max_quiet_passes {
    if not last.may_be_untidy { break }
    next = tidy_once(schema, last.nodes, blocks, is_tidy: true) catch e {
      panic("the kind {e.name} isn't declared")
    }

    if next.nodes == last.nodes { break }

    // Outside blocks, a change is so rare that it's checked even if no look is fragile any more.
    may_be_untidy = next.may_be_untidy or blocks is none
    last = Pass { ..next, counts: counts.sum(last.counts, next.counts), may_be_untidy }
    if last.has_dropped { return last }
  }

  Pass { ..last, may_be_untidy: false }
}
