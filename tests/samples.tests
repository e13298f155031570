// A schema with every sort of kind, a short notation for trees, and generated trees.

import random
import tidyinline { Kind, Mark, Node, Schema }

pub fn sample_kinds() -> List<Kind> {
  [
    Kind { name: "b" },
    Kind { name: "i" },
    Kind { name: "u" },
    Kind { name: "color" },
    Kind { name: "link", priority: 2 },
    Kind { name: "note", nesting: :accumulates, priority: 1 },
    Kind { name: "small", nesting: :stacks },
    Kind { name: "sub" },
    Kind { name: "sup", nesting: :stacks, excludes: ["sub"] },
    Kind { name: "code", excludes: ["sup"] },
  ]
}

pub fn sample_schema() -> Schema { Schema(sample_kinds()) }

pub type Event = open(Mark) | close | leaf(Node)

// A `close` with nothing open is ignored, and whatever is open at the end is closed.
pub fn tree_of(events: [Event]) -> List<Node> {
  var outer = List<(Mark, List<Node>)>(), nodes = List<Node>()
  for event in events + List.filled(events.size, Event.close) {
    match event {
      :open(mark) => outer.push((mark, replace(edit nodes, [])))
      :close => if outer.pop() is some((mark, earlier)) {
        nodes = earlier + [Node.wrapper(mark, nodes)]
      }
      :leaf(node) => nodes.push(node)
    }
  }

  nodes
}

// Reads "b(one link=x(two)) #br", where a word is a text and "#br" is an atom.
pub fn parse(notation: Str) -> List<Node> {
  spaced = notation.replace("(", "( ").replace(")", " ) ")
  tree_of(spaced.words().map(event_of))
}

fn event_of(word: Str) -> Event {
  if word == ")" { return :close }
  if word.strip_prefix("#") is some(atom) { return :leaf(:atom(atom)) }
  opening = word.strip_suffix("(") else return :leaf(:text(word))
  (kind, value) = opening.cut('=')
  :open(Mark { kind, value: value else "" })
}

pub fn show_mark(mark: Mark) -> Text {
  if mark.value.is_empty() { mark.kind } else { "{mark.kind}={mark.value}" }
}

// Generated steps choose among few marks, so that they often meet.
pub type KindNumber = Int where 0 <= it < 10
pub type Piece = empty | letter | accented | word
pub type Step = open(KindNumber, Bool) | close | text(Piece) | atom

table piece_text(piece: Piece) -> Str {
  :empty    => ""
  :letter   => "x"
  :accented => "é"
  :word     => "abc"
}

pub fn sample_mark(kind: KindNumber, has_value: Bool) -> Mark {
  Mark { kind: sample_kinds()[kind].name, value: if has_value { "1" } else { "" } }
}

pub fn generated(steps: [Step]) -> List<Node> {
  tree_of(steps.map(step => match step {
    :open(kind, has_value) => Event.open(sample_mark(kind, has_value))
    :close => Event.close
    :text(piece) => Event.leaf(:text(piece_text(piece)))
    :atom => Event.leaf(:atom("img"))
  }))
}

// Writes the notation that `parse` reads.
pub fn show(nodes: [Node]) -> Text {
  nodes
    .map(node => match node {
      :text(text) => text
      :atom(atom) => "#{atom}"
      :wrapper(mark, children) => "{show_mark(mark)}({show(children)})"
    })
    .join(" ")
}

// Returns a short text after someone has formatted several selections of it, with every character
// wrapped separately. Marks cross far more often here than in a tree of generated steps.
pub fn edited(edit rng: random.Rng) -> List<Node> {
  var nodes = List.filled_by(1 + rng.below(14), _ => match rng.below(6) {
    0 => Node.atom("img")
    1 => Node.text("éé")
    else => Node.text("x")
  })

  for _ in 0..rng.below(12) {
    mark = sample_mark(rng.below(10), rng.below(3) == 0)
    (a, b) = (rng.below(nodes.size), rng.below(nodes.size))
    for edit node in nodes[min(a, b)..=max(a, b)] { node = :wrapper(mark, [node]) }
  }

  nodes
}
