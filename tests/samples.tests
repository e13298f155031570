// A schema with every sort of kind, a short notation for trees, and generated trees.

import random
import tidyinline { Kind, Mark, Nesting, Node, Schema }

pub fn sample_kinds() -> List<Kind> {
  [
    Kind { name: "b" },
    Kind { name: "i" },
    Kind { name: "u" },
    Kind { name: "color" },
    Kind { name: "link", priority: 2 },
    Kind { name: "note", nesting: :accumulates, priority: 1 },
    Kind { name: "small", nesting: :stacks },
    Kind { name: "sub" },
    Kind { name: "sup", nesting: :stacks, excludes: ["sub"] },
    Kind { name: "code", excludes: ["sup"] },
  ]
}

pub fn sample_schema() -> Schema { Schema(sample_kinds()) }

// Returns kinds with the same names, but any nesting, priorities and exclusions.
pub fn drawn_kinds(edit rng: random.Rng) -> List<Kind> {
  priorities = [0, 1, -1, 2, Int.min_value(), Int.max_value()]
  (variety, rarity) = (1 + rng.below(priorities.size), 5 + rng.below(60))
  var kinds = List<Kind>()
  for Kind { name, .. } in sample_kinds() {
    nesting = Nesting.all[rng.below(3)]
    var excludes = List<Text>()
    for other in sample_kinds() {
      may_exclude = other.name != name or nesting == :replaces
      if may_exclude and rng.below(rarity) == 0 { excludes.push(other.name) }
    }

    kinds.push(Kind { name, nesting, excludes, priority: priorities[rng.below(variety)] })
  }

  kinds
}

pub type Event = open(Mark) | close | leaf(Node)

// A `close` with nothing open is ignored, and whatever is open at the end is closed.
pub fn tree_of(events: [Event]) -> List<Node> {
  var outer = List<(Mark, List<Node>)>(), nodes = List<Node>()
  for event in events + List.filled(events.size, Event.close) {
    match event {
      :open(mark) => outer.push((mark, replace(edit nodes, [])))
      :close => if outer.pop() is some((mark, earlier)) {
        nodes = earlier + [Node.wrapper(mark, nodes)]
      }
      :leaf(node) => nodes.push(node)
    }
  }

  nodes
}

// Reads "b(one link=x(two)) #br", where a word is a text and "#br" is an atom.
pub fn parse(notation: Str) -> List<Node> {
  spaced = notation.replace("(", "( ").replace(")", " ) ")
  tree_of(spaced.words().map(event_of))
}

fn event_of(word: Str) -> Event {
  if word == ")" { return :close }
  if word.strip_prefix("#") is some(atom) { return :leaf(:atom(atom)) }
  opening = word.strip_suffix("(") else return :leaf(:text(word))
  (kind, value) = opening.cut('=')
  :open(Mark { kind, value: value else "" })
}

pub fn show_mark(mark: Mark) -> Text {
  if mark.value.is_empty() { mark.kind } else { "{mark.kind}={mark.value}" }
}

// Generated steps choose among few marks, so that they often meet.
pub type KindNumber = Int where 0 <= it < 10
pub type Piece = empty | letter | accented | word
pub type Step = open(KindNumber, Bool) | close | text(Piece) | atom

table piece_text(piece: Piece) -> Str {
  :empty    => ""
  :letter   => "x"
  :accented => "é"
  :word     => "abc"
}

pub fn sample_mark(kind: KindNumber, has_value: Bool) -> Mark {
  Mark { kind: sample_kinds()[kind].name, value: if has_value { "1" } else { "" } }
}

pub fn generated(steps: [Step]) -> List<Node> {
  tree_of(steps.map(step => match step {
    :open(kind, has_value) => Event.open(sample_mark(kind, has_value))
    :close => Event.close
    :text(piece) => Event.leaf(:text(piece_text(piece)))
    :atom => Event.leaf(:atom("img"))
  }))
}

// Returns a small tree with few kinds, so that a mark is often inside one of its own kind.
pub fn tangled(edit rng: random.Rng) -> List<Node> {
  variety = 1 + rng.below(10)
  generated(List.filled_by(rng.below(40), _ => match rng.below(8) {
    0..=2 => Step.open(rng.below(variety), rng.below(2) == 0)
    3 | 4 => Step.close
    5 | 6 => Step.text(Piece.all[rng.below(4)])
    else => Step.atom
  }))
}

// Writes the notation that `parse` reads.
pub fn show(nodes: [Node]) -> Text {
  nodes
    .map(node => match node {
      :text(text) => text
      :atom(atom) => "#{atom}"
      :wrapper(mark, children) => "{show_mark(mark)}({show(children)})"
    })
    .join(" ")
}

// Returns a short text after someone has formatted several selections of it, with every character
// wrapped separately. Marks cross far more often here than in a tree of generated steps.
pub fn edited(edit rng: random.Rng) -> List<Node> {
  var nodes = List.filled_by(1 + rng.below(14), _ => match rng.below(6) {
    0 => Node.atom("img")
    1 => Node.text("éé")
    else => Node.text("x")
  })

  for _ in 0..rng.below(12) {
    mark = sample_mark(rng.below(10), rng.below(3) == 0)
    (a, b) = (rng.below(nodes.size), rng.below(nodes.size))
    for edit node in nodes[min(a, b)..=max(a, b)] { node = :wrapper(mark, [node]) }
  }

  nodes
}
