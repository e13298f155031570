// Accounts for each of the input's wrappers. Nothing here affects the tree that's built.

import ./layout { Layout }

// The output has `split - removed()` more wrappers than the input had.
pub data Counts {
  // Wrappers that held no text and no atom.
  empty: Size = 0,
  // Wrappers that repeated a mark from further out, or were overridden wherever they applied.
  redundant: Size = 0,
  // Wrappers that were saved by joining neighbors.
  merged: Size = 0,
  // Wrappers that were added by splitting a mark.
  split: Size = 0,
}

pub fn Counts.removed(self) -> Int { @empty + @redundant + @merged }

pub fn sum(a: Counts, b: Counts) -> Counts {
  Counts {
    empty: a.empty + b.empty,
    redundant: a.redundant + b.redundant,
    merged: a.merged + b.merged,
    split: a.split + b.split,
  }
}

// A wrapper starts to apply, or applies again after being overridden, as `runs[run].marks[slot]`.
type Onset { wrapper: Size, run: Size, slot: Size }

// What's noted of the wrappers while the input is read.
pub type Census {
  // For each wrapper, how many leaves had been read when it last applied to one.
  last_applied: List<Size?>,
  leaves: Size,
  onsets: List<Onset>,
  // How many of the innermost open wrappers hold nothing so far.
  unfilled: Size,
  empty: Size,
}

pub fn Census.new() -> Census {
  Census { last_applied: [], leaves: 0, onsets: [], unfilled: 0, empty: 0 }
}

// Notes that a wrapper begins, and returns its number.
pub fn Census.open(edit self) -> Size {
  @unfilled += 1
  @last_applied.push(none)
  @last_applied.size - 1
}

pub fn Census.close(edit self) {
  if @unfilled > 0 {
    @unfilled -= 1
    @empty += 1
  }
}

// Notes a text or an atom that went into `run`, and the wrapper that gave it each of its marks.
pub fn Census.leaf(edit self, run: Size, wrappers: [Size]) {
  for slot, wrapper in wrappers {
    if @last_applied[wrapper] != @leaves { @onsets.push(Onset { wrapper, run, slot }) }
    @last_applied[wrapper] = @leaves + 1
  }

  @leaves += 1
  @unfilled = 0
}

pub fn Census.counts(self, layout: Layout) -> Counts {
  var tally = Tally(self, layout.stretches.size)
  for onset in @onsets {
    tally.note(onset.wrapper, layout.covering[onset.run][onset.slot])
  }

  tally.counts(layout.stretches.map(stretch => stretch.edges.size - 1))
}

// Each stretch's wrappers are compared by number, so one that's split just as it was in the input
// doesn't count as merged and then split again.
pub type Tally { empty: Size, split: Size, wrappers_before: List<Int>, last_stretch: List<Size?> }

pub fn Tally.new(census: Census, stretches: Size) -> Tally {
  Tally {
    empty: census.empty,
    split: 0,
    wrappers_before: List.filled(stretches, 0),
    last_stretch: List<Size?>.filled(census.last_applied.size, none),
  }
}

// Notes that one of the input's wrappers gave a stretch its mark. Call it in the text's order.
pub fn Tally.note(edit self, wrapper: Size, stretch: Size) {
  previous = replace(edit @last_stretch[wrapper], stretch)
  if previous == stretch { return }
  if previous is not none { @split += 1 }
  @wrappers_before[stretch] += 1
}

// Takes the number of wrappers that each stretch has in the output.
pub fn Tally.counts(self, wrappers_after: [Int]) -> Counts {
  var counts = Counts { empty: @empty, split: @split }
  for stretch, after in wrappers_after {
    added = after - @wrappers_before[stretch]
    if added > 0 { counts.split += added } else { counts.merged -= added }
  }

  counts.redundant = @last_stretch.count(stretch => stretch is none) - @empty
  counts
}
