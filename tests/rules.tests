// Checks the rules in NOTES.md on the trees that come out.

import random
import tidyinline { Counts, Kind, Mark, Node, Schema, tidy, wrap }
import ./checks { check_counts_add_up }
import ./model { Cell, Span }
import ./samples { Step, drawn_kinds, edited, generated, sample_kinds, tangled }

test "the rules hold for generated trees" (steps: List<Step>, seed: u32) {
  set_time_limit(120s)
  var rng = random.new(seed)
  check_rules(sample_kinds(), generated(steps), edit rng)
}

test "the rules hold for heavily edited text" {
  set_time_limit(120s)
  var rng = random.new(1)
  for _ in 0..2000 { check_rules(sample_kinds(), edited(edit rng), edit rng) }
}

test "the rules hold whatever the kinds are" (seed: u32) {
  set_time_limit(120s)
  var rng = random.new(seed)
  kinds = drawn_kinds(edit rng)
  check_rules(kinds, edited(edit rng), edit rng)
  check_rules(kinds, tangled(edit rng), edit rng)
}

test "the rules hold wherever four marks are put on four characters" {
  set_time_limit(120s)
  var rng = random.new(1)
  check_placements(["b", "i", "note", "link"], List.filled(4, Node.text("x")), edit rng)
}

fn check_placements(kinds: [Str], nodes: [Node], edit rng: random.Rng) {
  [kind, ..] = kinds else return check_rules(sample_kinds(), nodes, edit rng)
  for start in 0..nodes.size {
    var marked = copy nodes
    for last in start..nodes.size {
      marked[last] = wrap(kind, [nodes[last]])
      check_placements(kinds[1..], marked, edit rng)
    }
  }
}

fn tidied(kinds: [Kind], nodes: [Node]) -> List<Node> { tidy(Schema(kinds), nodes).nodes }

fn check_rules(kinds: [Kind], input: [Node], edit rng: random.Rng) {
  text = model.effective(kinds, input)
  output = tidied(kinds, input)
  expect model.effective(kinds, output) == text
  check_same_tree(kinds, text, output, edit rng)
  check_priorities(kinds, text, output)
  check_splits(kinds, text, output)
  check_nothing_is_left(text, output)
  check_longer_is_outside(text, output)
  check_counts(kinds, input, output)
}

fn wrapped_separately(text: [Cell]) -> List<Node> {
  text.map(cell => {
    var node = cell.leaf
    for mark in cell.marks { node = :wrapper(mark, [node]) }
    node
  })
}

fn check_same_tree(kinds: [Kind], text: [Cell], output: [Node], edit rng: random.Rng) {
  var shuffled = copy text, redeclared = copy kinds
  for edit cell in shuffled { rng.shuffle(edit cell.marks) }
  rng.shuffle(edit redeclared)
  expect tidied(redeclared, wrapped_separately(shuffled)) == output
  expect tidied(kinds, output) == output
}

fn priority(kinds: [Kind], mark: Mark) -> Int { model.kind_of(kinds, mark).priority }

// A mark's wrappers are just what they would be if the marks of lower priority weren't there.
fn check_priorities(kinds: [Kind], text: [Cell], output: [Node]) {
  var priorities = kinds.map(kind => kind.priority).sorted()
  priorities.dedup()
  for least in priorities[1..] {
    var without_lower = copy text
    for edit cell in without_lower { cell.marks.retain(mark => priority(kinds, mark) >= least) }
    expect model.wrappers(output).filter(span => priority(kinds, span.mark) >= least).sorted()
      == model.wrappers(tidied(kinds, wrapped_separately(without_lower))).sorted()
  }
}

// Wherever a mark is split, joining the two wrappers would cross one whose mark comes first.
fn check_splits(kinds: [Kind], text: [Cell], output: [Node]) {
  spans = model.wrappers(output)
  for left in spans {
    for right in spans {
      if left.end != right.start or left.mark != right.mark or left.level != right.level {
        continue
      }

      joined = Span { ..left, end: right.end }
      expect spans.any(
        other => other.crosses(joined) and rank(kinds, other, text) > rank(kinds, left, text)
      )
    }
  }
}

fn rank(kinds: [Kind], wrapper: Span, text: [Cell]) -> (Int, Int, Int) {
  stretch = model.stretch_of(wrapper, text)
  (priority(kinds, stretch.mark), stretch.length(), -stretch.start)
}

fn check_nothing_is_left(text: [Cell], output: [Node]) {
  // Every wrapper has an effect on every character in it.
  expect model.cells(output).map(cell => cell.marks.sorted()) == text.map(cell => cell.marks)
  check_siblings(output)
}

fn check_siblings(nodes: [Node]) {
  for at, node in nodes {
    match node {
      :text(text) => expect text != "" and nodes.get(at + 1) is not some(:text(_))
      :atom(_) => {}
      :wrapper(mark, children) => {
        expect not children.is_empty()
        if nodes.get(at + 1) is some(:wrapper(next, _)) { expect next != mark }
        check_siblings(children)
      }
    }
  }
}

// A longer mark is inside a shorter one only if it's split, and this piece of it is narrower.
fn check_longer_is_outside(text: [Cell], output: [Node]) {
  spans = model.wrappers(output)
  for at, outer in spans {
    for inner in spans[at + 1..].filter(span => outer.holds(span)) {
      stretch = model.stretch_of(inner, text)
      if stretch.length() > model.stretch_of(outer, text).length() {
        expect inner != stretch and inner.length() < outer.length()
      }
    }
  }
}

fn check_counts(kinds: [Kind], input: [Node], output: [Node]) {
  counts = tidy(Schema(kinds), input).counts
  before = model.wrappers(input)
  check_counts_add_up(before.size, counts, model.wrappers(output).size)
  expect counts.empty == before.count(span => span.length() == 0)
  expect counts.redundant == model.redundant_wrappers(kinds, input)
  expect tidy(Schema(kinds), output).counts == Counts {}
}
