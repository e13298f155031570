// A document, as the inline contents of each of its kept elements.

import html
import ../anchors
import ../kinds { Schema }
import ../markup { element_name, mark_of }
import ../tree { Mark, Node }
import ./roles { Role, role_of }

// A start tag, which is shared by all the elements that have it. One that's *implied* wasn't in the
// source, and isn't written.
pub data Tag {
  mark: Mark,
  role: Role,
  is_kept: Bool,
  can_set_properties: Bool = false,
  is_implied: Bool = false,
}

pub fn Tag.name(self) -> Str { element_name(@mark) }

// Returns its style attribute, if it's a block that has one.
pub fn Tag.block_style(self) -> Text {
  if @role.is_block and @can_set_properties {
    markup.tag_of(@mark).get("style") else ""
  } else {
    ""
  }
}

// What an element holds. A kept element in it is an atom whose text is that element's number, which
// can't be mistaken for another atom's markup. The flags leave out what's inside those.
pub data Contents {
  nodes: List<Node> = [],
  has_marks: Bool = false,
  can_set_properties: Bool = false,
}

pub data Kept { tag: Size, contents: Contents }

// A kept element's number is its index in `kept`. The last is the document itself, with no tags.
pub data Document {
  tags: List<Tag> = [],
  tag_numbers: Map<(Text, Bool), Size> = Map(),
  kept: List<Kept> = [],
  // The kinds that are kept only for being undeclared.
  undeclared: Set<Text> = Set(),
}

// Returns a start tag's index in `tags`.
pub fn Document.number_of(edit self, schema: Schema, tag: html.Tag, is_implied: Bool) -> Size {
  number = @tag_numbers.get_or_insert((markup.spelled(tag), is_implied), @tags.size)
  if number == @tags.size {
    (mark, role) = (mark_of(tag), role_of(tag.name))
    is_always_kept = role.is_block or anchors.is_target(mark)
    is_kept = is_always_kept or not schema.knows(mark)
    if is_kept and not is_always_kept { @undeclared.add(mark.kind) }
    @tags.push(Tag {
      mark,
      role,
      is_kept,
      can_set_properties: markup.can_set_properties(tag),
      is_implied,
    })
  }

  number
}

// Adds a finished element to its parent's contents.
pub fn Document.attach(edit self, tag: Size, take contents: Contents, edit parent: Contents) {
  if @tags[tag].is_kept {
    parent.nodes.push(:atom("{@kept.size}"))
    @kept.push(Kept { tag, contents })
  } else {
    parent.has_marks = true
    parent.can_set_properties =
      parent.can_set_properties or contents.can_set_properties or @tags[tag].can_set_properties
    parent.nodes.push(:wrapper(@tags[tag].mark, contents.nodes))
  }
}

// Returns the kept element that a node stands for, if any.
pub fn Document.kept_at(self, node: Node) -> read Kept? {
  from self

  :atom(text) = node else return none
  @kept[try text.to_int()]
}

// Returns the atoms of the headings whose nearest kept element is a heading. With no mark between
// the two, a browser would end the outer one.
pub fn Document.headings_in_headings(self) -> Set<Text> {
  var found = Set<Text>(), pending = List<[Node]>()
  for element in @kept {
    if @tags[element.tag].role == :heading { pending.push(element.contents.nodes) }
  }

  while pending.pop() is some(nodes) {
    for node in nodes {
      match node {
        :wrapper(_, children) => pending.push(children)
        :atom(atom) if @kept_at(node) is some(inner) and @tags[inner.tag].role == :heading => {
          found.add(atom)
        }
        else => {}
      }
    }
  }

  found
}

pub fn Document.has_head(self) -> Bool { @tags.any(tag => tag.name() == "head") }
