// A slow, plain reading of what markup means. It calls none of the package's code.

import tidyinline { Kind, Mark, Node }

// A character or an atom, with a list of marks.
pub data Cell { leaf: Node, marks: List<Mark> }

// Returns each character with all the wrappers around it, outermost first.
pub fn cells(nodes: [Node], around: [Mark] = []) -> List<Cell> {
  nodes.flat_map(node => match node {
    :text(text) => text.char_list().map(c => Cell { leaf: :text("{c}"), marks: around })
    :atom(_) => [Cell { leaf: node, marks: around }]
    :wrapper(mark, children) => cells(children, around + [mark])
  })
}

// Returns each character with the marks that apply to it, sorted.
pub fn effective(kinds: [Kind], nodes: [Node]) -> List<Cell> {
  cells(nodes).map(cell => {
    var marks = List<Mark>()
    for depth, mark in cell.marks {
      if not cell.marks[depth + 1..].any(inner => hides(kinds, inner, mark)) { marks.push(mark) }
    }

    Cell { leaf: cell.leaf, marks: marks.sorted() }
  })
}

pub fn hides(kinds: [Kind], inner: Mark, outer: Mark) -> Bool {
  if inner.kind != outer.kind {
    return kind_of(kinds, inner).excludes.has(outer.kind)
      or kind_of(kinds, outer).excludes.has(inner.kind)
  }

  match kind_of(kinds, inner).nesting {
    :replaces => true
    :accumulates => inner.value == outer.value
    :stacks => false
  }
}

pub fn kind_of(kinds: [Kind], mark: Mark) -> read Kind {
  from kinds

  kinds.first_where(kind => kind.name == mark.kind) else panic("tests use declared kinds")
}

// A mark on the characters from `start` up to `end`. `level` counts the same marks around it.
pub data Span { start: Int, end: Int, mark: Mark, level: Int }

pub Span is Ordered

pub fn Span.length(self) -> Int { @end - @start }

pub fn Span.holds(self, other: Span) -> Bool { @start <= other.start and other.end <= @end }

pub fn Span.crosses(self, other: Span) -> Bool {
  @start < other.start < @end < other.end or other.start < @start < other.end < @end
}

// Returns a tree's wrappers, each before those that it holds.
pub fn wrappers(nodes: [Node], offset: Int = 0, around: [Mark] = []) -> List<Span> {
  var spans = List<Span>(), start = offset
  for node in nodes {
    end = start + cells([node]).size
    if node is :wrapper(mark, children) {
      spans.push(Span { start, end, mark, level: around.count(outer => outer == mark) })
      spans += wrappers(children, start, around + [mark])
    }

    start = end
  }

  spans
}

// Returns the whole unbroken stretch of formatting that a wrapper is a part of.
pub fn stretch_of(wrapper: Span, text: [Cell]) -> Span {
  var span = wrapper
  while has_mark(text, span.start - 1, span) { span.start -= 1 }
  while has_mark(text, span.end, span) { span.end += 1 }
  span
}

fn has_mark(text: [Cell], at: Int, span: Span) -> Bool {
  text.get(at) is some(cell) and cell.marks.count(mark => mark == span.mark) > span.level
}

// Counts the wrappers that hold something, but only repeat a mark or are overridden throughout.
pub fn redundant_wrappers(kinds: [Kind], nodes: [Node], around: [Mark] = []) -> Int {
  nodes.sum(node => {
    :wrapper(mark, children) = node else return 0
    is_repeat = kind_of(kinds, mark).nesting != :stacks
      and around.find_last_where(outer => outer == mark) is some(depth)
      and not is_overridden(kinds, mark, around[depth..])
    inside = cells(children)
    has_no_effect = is_repeat or inside.all(cell => is_overridden(kinds, mark, cell.marks))
    Int(has_no_effect and not inside.is_empty())
      + redundant_wrappers(kinds, children, around + [mark])
  })
}

fn is_overridden(kinds: [Kind], mark: Mark, inside: [Mark]) -> Bool {
  inside.any(inner => inner != mark and hides(kinds, inner, mark))
}
