// Numbers the different elements of a piece of HTML, so that each is only read once.

import html
import ../kinds { Schema, UnknownKind }
import ../markup { mark_of }
import ../tree { Mark }
import ./css { Declaration }
import ./settings

pub data Element {
  mark: Mark,
  priority: Int,
  // The value of each property that its style sets.
  values: Map<Text, Text>,
}

pub fn Element.disagrees_with(self, other: Element) -> Bool {
  @values.any((name, value) => other.values.get(name) is some(theirs) and theirs != value)
}

// An element's id is its index in `all`. `ids` has them by their marks' values.
pub type Elements { pub readonly all: List<Element>, ids: Map<Text, Size> }

pub fn Elements.new() -> Elements { Elements { all: [], ids: Map() } }

pub fn Elements.id_of_mark(edit self, schema: Schema, mark: Mark) -> Size fails UnknownKind {
  if @ids.get(mark.value) is some(id) { return id }
  if not schema.knows(mark) { fail UnknownKind { name: mark.kind } }
  var tag = markup.tag_of(mark)
  declarations = css.parse(tag.get("style") else "")
  if tag.name == "span" and not declarations.is_empty() { tag = restyled(tag, declarations) }
  id = @id_of(schema, tag)
  @ids[mark.value] = id
  id
}

// The schema has to have the tag's kind.
pub fn Elements.id_of(edit self, schema: Schema, tag: html.Tag) -> Size {
  mark = mark_of(tag)
  id = @ids.get_or_insert(mark.value, @all.size)
  if id == @all.size {
    values = css.values(css.parse(tag.get("style") else ""))
    @all.push(Element { mark, priority: schema.priority(mark), values })
  }

  id
}

// Returns `tag` with a style of these declarations, in the standard spelling.
pub fn restyled(tag: html.Tag, declarations: [Declaration]) -> html.Tag {
  others = tag.attributes.filter(attribute => attribute.0 != "style")
  html.Tag { name: tag.name, attributes: others + [("style", settings.spelled(declarations))] }
}

// Returns each element's place when they're sorted by kind and value.
pub fn Elements.ranks(self) -> List<Size> {
  var ids = List.filled_by(@all.size, id => id), ranks = List<Size>.filled(@all.size, 0)
  ids.sort_with((a, b) => @all[a].mark < @all[b].mark)
  for rank, id in ids { ranks[id] = rank }
  ranks
}
