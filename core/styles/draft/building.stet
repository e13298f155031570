// Builds the tidy tree from a draft's layout, and counts its wrappers.

part of draft

// A wrapper of the output, which lasts up to the leaf at `end`, and is counted with `stretch`.
type Open { element: Size, end: Size, stretch: Size }

fn Draft.build(edit self, schema: Schema, plan: Layout) -> (List<Node>, Counts) {
  claim content(result.0) == content_of(@leaves)

  var output = Builder {}, open = List<Open>()
  var tally = Tally(@census, plan.stretches.size)
  var wrappers_after = List.filled(plan.stretches.size, 0)
  ranks = @elements.ranks()
  var joinable_to = 0
  for at, leaf in @leaves {
    invariant output.content() == content_of(@leaves[..at])

    look = @looks.all[leaf.look]
    joinable_to = @first_not_regrouped(max(joinable_to, at))
    beginning =
      joined(schema, edit @elements, look, starting_at(at, look, plan, ranks), joinable_to)
    var depth = open.partition_point(each => each.end > at)
    for Wrapper { element, slots, end } in beginning {
      invariant output.content() == content_of(@leaves[..at])

      // Neighbors can come out identical though they were grouped from different stretches.
      if open.get(depth)?.element == element {
        open[depth].end = end
      } else {
        output.close_to(depth)
        output.begin(@elements.all[element].mark)
        open.truncate(depth)
        open.push(Open { element, end, stretch: plan.covering[at][slots[0]] })
        wrappers_after[open[depth].stretch] += 1
      }

      depth += 1
    }

    output.close_to(depth)
    open.truncate(depth)
    output.nodes.push(leaf.node)
    if leaf.is_enclosed {
      kept = paths.read_back(schema, @elements, open.map(each => each.element))
      note_wrappers(edit tally, leaf, look, kept.map(each => open[each.wrapper]), plan.covering[at])
    } else {
      note_wrappers(edit tally, leaf, look, open, plan.covering[at])
    }
  }

  output.close_to(0)
  (output.nodes, tally.counts(wrappers_after))
}

fn Draft.first_not_regrouped(self, first: Size) -> Int {
  found = @leaves[first..].find_where(leaf => not @looks.all[leaf.look].is_regrouped)
  found.map(offset => first + offset) else @leaves.size
}

// Credits the input's wrappers around a leaf to stretches. If they come back as they were there,
// each goes with its own, so that tidy HTML counts nothing. One that was freed was moved, and so
// wasn't tidy. `open` leaves out those that would no longer be in its path when it's read again.
fn note_wrappers(edit tally: Tally, leaf: Leaf, look: Look, open: [Open], stretches: [Size]) {
  if look.path.size == open.size and not leaf.is_freed {
    before = List.filled_by(open.size, at => at).sorted_by(at => look.path[at])
    after = open.sorted_by(each => each.element)
    if before.map(at => look.path[at]) == after.map(each => each.element) {
      for index, at in before { tally.note(leaf.wrappers[at], after[index].stretch) }
      return
    }
  }

  for index, slot in look.slots {
    for source in slot.sources { tally.note(leaf.wrappers[source], stretches[index]) }
  }
}
