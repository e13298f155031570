// Numbers the different elements of a piece of HTML, so that each is only read once.

import html
import ../kinds { Schema, UnknownKind }
import ../markup { mark_of }
import ../tree { Mark }
import ./css { Declaration }
import ./css_values
import ./effects { Effect }
import ./settings { Setting }
import ./span_kinds { SpanKind }

pub data Element {
  mark: Mark,
  priority: Int,
  // The value of each property that its style sets.
  values: Map<Text, Text>,
  // The properties whose values are relative, and those whose values would tie a span's together.
  relative: Set<Text>,
  tying: Set<Text>,
  // The properties that its own style goes on to override, as `font-weight` does `font`.
  undone: Set<Text>,
  settings: List<Setting>,
  effects: Map<Text, Effect>,
  // Whether its kind replaces. A span whose properties are tied accumulates instead.
  replaces: Bool,
  // A number that it shares with the elements that it can take the place of, unless it stacks.
  family: Size?,
  has_only_style: Bool,
  has_class: Bool = false,
  // The values of its block that its class may override, so that a span which repeats one has to
  // stay inside it.
  masked: List<Declaration> = [],
  // Whether it's a span of a plain kind, with nothing but a style, and no blank or tying value.
  is_plain: Bool,
}

pub fn Element.keys(self) -> List<Text> { @settings.map(setting => setting.key()) }

pub fn Element.declarations(self) -> List<Declaration> {
  @settings.flat_map(setting => setting.declarations)
}

pub fn Element.is_span(self) -> Bool { markup.element_name(@mark) == "span" }

// Whether it's a plain span with no compound, so that all it does is give its values.
pub fn Element.is_simple(self) -> Bool {
  @is_plain and @settings.all(setting => setting.declarations.size == 1)
}

// Returns the lines that it draws through its text, which no element further in can take away.
pub fn Element.lines(self) -> List<Declaration> {
  @declarations().filter(each => each.name.starts_with("text-decoration") and @tying.has(each.name))
}

pub fn Element.is_tied(self) -> Bool { @is_span() and not @tying.is_empty() }

pub fn Element.is_relative(self) -> Bool { not @relative.is_empty() }

// Whether it makes the size smaller or larger by default, as `small` does.
pub fn Element.scales(self) -> Bool { @effects.get("font-size")?.source == :by_default }

// Whether a style or a `font` element gives it a size, even a relative one.
pub fn Element.has_size(self) -> Bool { @effects.has("font-size") and not @scales() }

// Whether it gives one of the listed properties a value that isn't relative.
pub fn Element.fixes(self, name: Str) -> Bool { @effects.get(name)?.is_relative == false }

// Whether it does that for all that a declaration of this name would set.
pub fn Element.fixes_all(self, name: Str) -> Bool {
  parts = effects.parts_of(name)
  not parts.is_empty() and parts.all(part => @fixes(part))
}

// Whether its effect can add to that of another of its family.
pub fn Element.may_add_up(self) -> Bool { @is_relative() or @scales() }

// Whether nothing of this element applies inside `inner`, whatever else is around them.
pub fn Element.is_hidden_by(self, schema: Schema, inner: Element) -> Bool {
  schema.clash(@mark, inner.mark)
    and (@mark.kind != inner.mark.kind or (@family == inner.family and not inner.may_add_up()))
}

// Returns the properties in which a span repeats a value that this element masks.
pub fn Element.masked_in(self, span: Element) -> List<Text> {
  @masked
    .filter(
      each => span.is_span() and span.has_only_style and span.values.get(each.name) == each.value
    )
    .map(each => each.name)
}

pub fn Element.disagrees_with(self, other: Element) -> Bool {
  @values.any((name, value) => other.values.get(name) is some(theirs) and theirs != value)
    or @effects.any(
      (name, own) => other.effects.get(name) is some(theirs) and theirs.value != own.value
    )
}

// An element's id is its index in `all`. `ids` has them by their marks' values, but for remnants
// and those that mask a block's values.
pub type Elements {
  pub readonly all: List<Element>,
  pub readonly plain_kinds: List<SpanKind>,
  ids: Map<Text, Size>,
  remnants: Map<List<Declaration>, Size>,
  masking: Map<(Text, List<Declaration>), Size>,
  families: Map<(Text, List<Text>), Size>,
  // The answers of `id_of_span` and `join`, which are asked the same again and again.
  spans: Map<List<Declaration>, Size>,
  joins: Map<List<Size>, List<(Size, List<Size>)>>,
}

pub fn Elements.new(schema: Schema) -> Elements {
  Elements {
    all: [],
    plain_kinds: span_kinds.plain_kinds(schema),
    ids: Map(),
    remnants: Map(),
    masking: Map(),
    families: Map(),
    spans: Map(),
    joins: Map(),
  }
}

pub fn Elements.id_of_mark(edit self, schema: Schema, mark: Mark) -> Size fails UnknownKind {
  if @ids.get(mark.value) is some(id) { return id }
  kinds.check_declared(schema, mark)
  var tag = markup.tag_of(mark)
  if tag.name == "span" { tag = restyled(tag, css.parse(tag.get("style") else "")) }
  id = @id_of(schema, tag)
  @ids[mark.value] = id
  id
}

pub fn Elements.id_of_span(edit self, schema: Schema, declarations: [Declaration]) -> Size {
  if @spans.get(declarations) is some(id) { return id }
  id = @id_of(schema, restyled(html.Tag { name: "span" }, declarations))
  @spans[copy declarations] = id
  id
}

// Returns a plain span with what's left of another's declarations. The schema may have no kind for
// it, so it has to be regrouped to be written.
pub fn Elements.id_of_remnant(edit self, declarations: [Declaration]) -> Size {
  id = @remnants.get_or_insert(declarations, @all.size)
  if id == @all.size {
    (values, undone) = (css.values(declarations), settings.undone(declarations))
    own_effects = effects.of_style(declarations)
    @all.push(Element {
      mark: span_mark(declarations),
      priority: 0,
      relative: relative_names(values, undone, own_effects),
      tying: Set(),
      values,
      replaces: true,
      undone,
      settings: settings.split(declarations),
      effects: own_effects,
      family: none,
      has_only_style: true,
      is_plain: true,
    })
  }

  id
}

// Returns a plain span, which is only a remnant if the schema has no plain kind for it.
pub fn Elements.id_of_plain(edit self, schema: Schema, declarations: [Declaration]) -> Size {
  if schema.knows(span_mark(declarations)) {
    id = @id_of_span(schema, declarations)
    if @all[id].is_plain { return id }
  }

  @id_of_remnant(declarations)
}

pub fn Elements.is_remnant(self, id: Size) -> Bool {
  @all[id].is_plain and @ids.get(@all[id].mark.value) != id
}

pub fn span_mark(declarations: [Declaration]) -> Mark {
  mark_of(restyled(html.Tag { name: "span" }, declarations))
}

// Returns an element with other values for the same properties, or itself if none differs.
pub fn Elements.id_with(edit self, schema: Schema, id: Size, declarations: [Declaration]) -> Size {
  if css.values(declarations) == @all[id].values { return id }
  @id_in_place_of(schema, id, restyled(markup.tag_of(@all[id].mark), declarations))
}

// The schema has to have the tag's kind.
pub fn Elements.id_in_place_of(edit self, schema: Schema, id: Size, tag: html.Tag) -> Size {
  @id_in_block(@id_of(schema, tag), copy @all[id].masked)
}

// Returns an element as it is in a block that gives these values.
pub fn Elements.id_in_block(edit self, id: Size, given: [Declaration]) -> Size {
  if not @all[id].has_class or given.is_empty() { return id }
  found = @masking.get_or_insert((@all[id].mark.value, copy given), @all.size)
  if found == @all.size { @all.push(Element { ..@all[id], masked: given }) }
  found
}

// Returns each span that can replace several of the plain `spans`, with their indexes there.
pub fn Elements.join(edit self, schema: Schema, spans: [Size]) -> List<(Size, List<Size>)> {
  if @joins.get(spans) is some(known) { return known }
  var found = List<(Size, List<Size>)>()
  for group in span_kinds.join(@plain_kinds, spans.map(id => @all[id].keys())) {
    parts = Map.of(group.flat_map(index => @all[spans[index]].settings), part => (part.key(), part))
    found.push((@id_of_span(schema, parts.values().flat_map(part => part.declarations)), group))
  }

  @joins[copy spans] = found
  found
}

// The schema has to have the tag's kind.
fn Elements.id_of(edit self, schema: Schema, tag: html.Tag) -> Size {
  mark = mark_of(tag)
  id = @ids.get_or_insert(mark.value, @all.size)
  if id == @all.size {
    declarations = css.parse(tag.get("style") else "")
    parts = settings.split(declarations)
    (values, undone) = (css.values(declarations), settings.undone(declarations))
    own_effects = effects.of_tag(tag, declarations)
    tying = Set.of(values.filter(css_values.is_tying).keys())
    is_tied = tag.name == "span" and not tying.is_empty()
    replaces = schema.replaces(mark) and not is_tied
    is_plain = tag.attributes.size == 1
      and not is_tied
      and not declarations.any(each => each.is_blank())
      and @plain_kinds.first_where(kind => kind.name == mark.kind) is some(kind)
      and kind.keys == parts.map(part => part.key())

    // Elements of one kind can set different properties, since a kind's name doesn't tell a
    // property from an attribute, or `--a` from `--A`. One that accumulates has a family to itself.
    family_key =
      (if replaces { mark.kind } else { "<{mark.value}>" }, properties_of(tag, declarations))
    family: Size? = if schema.stacks(mark) {
      none
    } else {
      @families.get_or_insert(family_key, @families.size)
    }

    @all.push(Element {
      mark,
      priority: schema.priority(mark),
      relative: relative_names(values, undone, own_effects),
      tying,
      values,
      replaces,
      undone,
      settings: parts,
      effects: own_effects,
      family,
      has_only_style: tag.attributes is [("style", _)],
      has_class: tag.get("class") is not none,
      is_plain,
    })
  }

  id
}

// In `font:9px serif;font-size:2em`, the size depends on a `font` further out. So a value that a
// relative one undoes counts as relative.
fn relative_names(values: Map<Text, Text>, undone: Set<Text>, own: Map<Text, Effect>) -> Set<Text> {
  relative = values.filter((name, value) => {
    css_values.is_relative(name, value)
      or (undone.has(name)
        and effects.parts_of(name).any(part => own.get(part)?.is_relative == true))
  })

  Set.of(relative.keys())
}

// Returns the sorted names in a kind that are properties, with their capitals. A blank one has a
// colon.
fn properties_of(tag: html.Tag, declarations: [Declaration]) -> List<Text> {
  var names = declarations.map(each => if each.is_blank() { "{each.name}:" } else { each.name })
  if tag.name == "font" and tag.get("color") is not none { names.push("color") }
  names.sorted()
}

// Returns `tag` with a style of these declarations, in the standard spelling.
pub fn restyled(tag: html.Tag, declarations: [Declaration]) -> html.Tag {
  var attributes = tag.attributes.filter(attribute => attribute.0 != "style")
  if not declarations.is_empty() { attributes.push(("style", settings.spelled(declarations))) }
  html.Tag { name: tag.name, attributes }
}

// Returns each element's place when they're sorted by kind and value.
pub fn Elements.ranks(self) -> List<Size> {
  var ids = List.filled_by(@all.size, id => id), ranks = List<Size>.filled(@all.size, 0)
  ids.sort_with((a, b) => @all[a].mark < @all[b].mark)
  for rank, id in ids { ranks[id] = rank }
  ranks
}
