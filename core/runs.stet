// Works out what really applies to each character, and forgets how the markup said it.

import ./kinds { Schema, UnknownKind }
import ./tree { Mark, Node }

pub type Content = text(Text) | atom(Text)

internal fn Content.characters(self) -> Size {
  match self {
    :text(text) => text.char_count()
    :atom(_) => 1
  }
}

internal fn Content.node(self) -> Node {
  match self {
    :text(text) => :text(text)
    :atom(atom) => :atom(atom)
  }
}

// One atom, or all the neighboring text that has the same formatting. The marks are sorted, and one
// that stacks is listed as many times as it applies. They're borrowed, since one long link may
// cover many runs.
pub data Run { content: Content, marks: List<read Mark> }

// The part of a wrapper that's still to be read, and the marks that apply directly inside it.
type Level { rest: [Node], marks: List<read Mark> }

// This keeps its own stack, so that no depth of nesting can overflow the real one.
pub fn flatten(schema: Schema, nodes: [Node]) -> List<Run> fails UnknownKind {
  from nodes

  var runs = List<Run>(), outer = List<Level>()
  var level = Level { rest: nodes, marks: [] }
  loop {
    [node, ..] = level.rest else {
      level = outer.pop() else return runs
      continue
    }

    level.rest = level.rest[1..]
    match node {
      :text(text) => if not text.is_empty() { add_text(edit runs, text, level.marks) }
      :atom(atom) => runs.push(Run { content: :atom(atom), marks: level.marks })
      :wrapper(mark, children) => {
        if not schema.knows(mark) { fail UnknownKind { name: mark.kind } }
        inner = Level { rest: children, marks: marks_inside(schema, level.marks, mark) }
        outer.push(replace(edit level, inner))
      }
    }
  }
}

// Returns the marks that apply inside a wrapper, given those that apply around it.
fn marks_inside(schema: Schema, around: [read Mark], wrapper: Mark) -> List<read Mark> {
  from around, wrapper

  var marks = around.filter(mark => not schema.clash(mark, wrapper))
  if schema.stacks(wrapper) or not marks.has(wrapper) {
    marks.insert(marks.partition_point(mark => mark <= wrapper), wrapper)
  }

  marks
}

fn add_text(edit runs: List<Run>, text: Str, marks: [read Mark]) {
  from marks

  if edit runs.last() is some(last) and last.marks == marks and edit last.content is :text(joined) {
    joined.add(text)
  } else {
    runs.push(Run { content: :text(text), marks: copy marks })
  }
}
