// A slow, plain reading of what markup means. It calls none of the package's code.

import tidyinline { Kind, Mark, Node }

// A character or an atom, with a list of marks.
pub data Cell { leaf: Node, marks: List<Mark> }

// Returns each character with all the wrappers around it, outermost first.
pub fn cells(nodes: [Node], around: [Mark] = []) -> List<Cell> {
  nodes.flat_map(node => match node {
    :text(text) => text.char_list().map(c => Cell { leaf: :text("{c}"), marks: around })
    :atom(_) => [Cell { leaf: node, marks: around }]
    :wrapper(mark, children) => cells(children, around + [mark])
  })
}

// Returns each character with the marks that apply to it, sorted.
pub fn effective(kinds: [Kind], nodes: [Node]) -> List<Cell> {
  cells(nodes).map(cell => {
    var marks = List<Mark>()
    for depth, mark in cell.marks {
      if not cell.marks[depth + 1..].any(inner => hides(kinds, inner, mark)) { marks.push(mark) }
    }

    Cell { leaf: cell.leaf, marks: marks.sorted() }
  })
}

fn hides(kinds: [Kind], inner: Mark, outer: Mark) -> Bool {
  if inner.kind != outer.kind {
    return kind_of(kinds, inner).excludes.has(outer.kind)
      or kind_of(kinds, outer).excludes.has(inner.kind)
  }

  match kind_of(kinds, inner).nesting {
    :replaces => true
    :accumulates => inner.value == outer.value
    :stacks => false
  }
}

pub fn kind_of(kinds: [Kind], mark: Mark) -> read Kind {
  from kinds

  kinds.first_where(kind => kind.name == mark.kind) else panic("tests use declared kinds")
}
