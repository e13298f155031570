// Numbers the different elements of a piece of HTML, so that each is only read once. The methods
// that find or make an element return its *id*, which is its index in `all`.

import html
import ../kinds { Schema, UnknownKind }
import ../markup { mark_of }
import ../tree { Mark }
import ./css { Declaration }
import ./element { Element, Family, restyled, span_mark }
import ./span_kinds { SpanKind }

pub type Elements {
  pub readonly all: List<Element> = [],
  pub readonly plain_kinds: List<SpanKind>,
  // The ids by their marks' values, but for remnants and those that mask a block's values.
  ids: Map<Text, Size> = Map(),
  remnants: Map<List<Declaration>, Size> = Map(),
  masking: Map<(Text, List<Declaration>), Size> = Map(),
  families: Map<Family, Size> = Map(),
  // The answers of `declared_span` and `join`, which are asked the same again and again.
  spans: Map<List<Declaration>, Size> = Map(),
  joins: Map<List<Size>, List<(Size, List<Size>)>> = Map(),
}

pub fn Elements.new(schema: Schema) -> Elements {
  Elements { plain_kinds: span_kinds.plain_kinds(schema) }
}

// Returns the element for one of the input's marks. A span's style gets the standard spelling.
pub fn Elements.read_mark(edit self, schema: Schema, mark: Mark) -> Size fails UnknownKind {
  if @ids.get(mark.value) is some(id) { return id }
  kinds.check_declared(schema, mark)
  var tag = markup.tag_of(mark)
  if tag.name == "span" { tag = restyled(tag, css.parse(tag.get("style") else "")) }
  id = @declared(schema, tag)
  @ids[mark.value] = id
  id
}

// The schema has to have the tag's kind.
fn Elements.declared(edit self, schema: Schema, tag: html.Tag) -> Size {
  mark = mark_of(tag)
  id = @ids.get_or_insert(mark.value, @all.size)
  if id == @all.size {
    @all.push(Element.of_tag(schema, @plain_kinds, edit @families, tag, mark))
  }

  id
}

// Returns a span that can be written, so the schema has to have its kind. It needn't be plain.
pub fn Elements.declared_span(edit self, schema: Schema, declarations: [Declaration]) -> Size {
  if @spans.get(declarations) is some(id) { return id }
  id = @declared(schema, restyled(html.Tag { name: "span" }, declarations))
  @spans[copy declarations] = id
  id
}

// Returns a plain span with what's left of another's declarations. The schema may have no kind for
// it, so it has to be regrouped to be written.
pub fn Elements.remnant(edit self, declarations: [Declaration]) -> Size {
  id = @remnants.get_or_insert(declarations, @all.size)
  if id == @all.size { @all.push(Element.remnant(declarations)) }
  id
}

pub fn Elements.is_remnant(self, id: Size) -> Bool {
  @all[id].is_plain and @ids.get(@all[id].mark.value) != id
}

// Returns the declared span if there is one and it's plain, or else a remnant.
pub fn Elements.plain_span(edit self, schema: Schema, declarations: [Declaration]) -> Size {
  if schema.knows(span_mark(declarations)) {
    id = @declared_span(schema, declarations)
    if @all[id].is_plain { return id }
  }

  @remnant(declarations)
}

// Returns an element with other values for the same properties, or itself if none differs.
pub fn Elements.with_values(
  edit self,
  schema: Schema,
  id: Size,
  declarations: [Declaration],
) -> Size {
  if css.values(declarations) == @all[id].values { return id }
  @with_tag(schema, id, restyled(markup.tag_of(@all[id].mark), declarations))
}

// Returns an element with another tag, in the same block. The schema has to have the tag's kind.
pub fn Elements.with_tag(edit self, schema: Schema, id: Size, tag: html.Tag) -> Size {
  @in_block(@declared(schema, tag), copy @all[id].masked)
}

// Returns an element as it is in a block that gives these values.
pub fn Elements.in_block(edit self, id: Size, given: [Declaration]) -> Size {
  if not @all[id].has_class or given.is_empty() { return id }
  found = @masking.get_or_insert((@all[id].mark.value, copy given), @all.size)
  if found == @all.size { @all.push(Element { ..@all[id], masked: given }) }
  found
}

// Returns each span that can replace several of the plain `spans`, with their indexes there.
pub fn Elements.join(edit self, schema: Schema, spans: [Size]) -> List<(Size, List<Size>)> {
  if @joins.get(spans) is some(known) { return known }
  var found = List<(Size, List<Size>)>()
  for group in span_kinds.join(@plain_kinds, spans.map(id => @all[id].keys())) {
    parts = Map.of(group.flat_map(index => @all[spans[index]].settings), part => (part.key(), part))
    found.push((@declared_span(schema, parts.values().flat_map(part => part.declarations)), group))
  }

  @joins[copy spans] = found
  found
}

// Returns each element's place when they're sorted by kind and value.
pub fn Elements.ranks(self) -> List<Size> {
  var ids = List.filled_by(@all.size, id => id), ranks = List<Size>.filled(@all.size, 0)
  ids.sort_with((a, b) => @all[a].mark < @all[b].mark)
  for rank, id in ids { ranks[id] = rank }
  ranks
}
