// What one element does to the text inside it.

import html
import ../kinds { Schema }
import ../markup { mark_of }
import ../tree { Mark }
import ./css { Declaration }
import ./css_values
import ./effects { Effect }
import ./property_names { parts_of }
import ./settings { Setting }
import ./span_kinds { SpanKind }

pub data Element {
  mark: Mark,
  priority: Int,
  // The value of each property that its style sets.
  values: Map<Text, Text>,
  // The properties whose values are relative, and those whose values would tie a span's together.
  relative: Set<Text>,
  tying: Set<Text>,
  // The properties that its own style goes on to override, as `font-weight` does `font`.
  undone: Set<Text>,
  settings: List<Setting>,
  effects: Map<Text, Effect>,
  // Whether its kind replaces. A span whose properties are tied accumulates instead.
  replaces: Bool,
  // A number that it shares with the elements that it can take the place of, unless it stacks.
  family: Size?,
  has_only_style: Bool,
  has_class: Bool = false,
  // The values of its block that its class may override, so that a span which repeats one has to
  // stay inside it.
  masked: List<Declaration> = [],
  // Whether it's a span of a plain kind, with nothing but a style, and no blank or tying value.
  is_plain: Bool,
}

// What elements have in common if they can take each other's place. Those of one kind can set
// different properties, since a kind's name doesn't tell a property from an attribute, or `--a`
// from `--A`. One that accumulates has a family to itself.
pub data Family { name: Text, properties: List<Text> }

// The schema has to have the kind of `mark`, which is the tag's. `families` numbers the families.
pub fn Element.of_tag(
  schema: Schema,
  plain_kinds: [SpanKind],
  edit families: Map<Family, Size>,
  tag: html.Tag,
  take mark: Mark,
) -> Element {
  declarations = css.parse(tag.get("style") else "")
  var found = Element.of_style(mark, declarations, effects.of_tag(tag, declarations))
  found.priority = schema.priority(found.mark)
  found.tying = Set.of(found.values.filter(css_values.is_tying).keys())
  found.replaces = schema.replaces(found.mark) and not found.is_tied()
  found.has_only_style = tag.attributes is [("style", _)]
  found.has_class = tag.get("class") is not none
  found.is_plain = tag.attributes.size == 1
    and not found.is_tied()
    and not declarations.any(each => each.is_blank())
    and plain_kinds.first_where(kind => kind.name == found.mark.kind) is some(kind)
    and kind.keys == found.keys()

  if not schema.stacks(found.mark) {
    name = if found.replaces { found.mark.kind } else { "<{found.mark.value}>" }
    family = Family { name, properties: properties_of(tag, declarations) }
    found.family = families.get_or_insert(family, families.size)
  }

  found
}

// Returns a plain span with these declarations, whatever the schema says of its kind.
pub fn Element.remnant(declarations: [Declaration]) -> Element {
  Element.of_style(span_mark(declarations), declarations, effects.of_style(declarations))
}

// Works out what doesn't depend on the schema or on other attributes. The rest is as for a remnant.
fn Element.of_style(
  take mark: Mark,
  declarations: [Declaration],
  take own_effects: Map<Text, Effect>,
) -> Element {
  (values, undone) = (css.values(declarations), settings.undone(declarations))
  Element {
    mark,
    priority: 0,
    relative: relative_names(values, undone, own_effects),
    tying: Set(),
    values,
    undone,
    settings: settings.split(declarations),
    effects: own_effects,
    replaces: true,
    family: none,
    has_only_style: true,
    is_plain: true,
  }
}

// In `font:9px serif;font-size:2em`, the size depends on a `font` further out. So a value that a
// relative one undoes counts as relative.
fn relative_names(values: Map<Text, Text>, undone: Set<Text>, own: Map<Text, Effect>) -> Set<Text> {
  relative = values.filter((name, value) => {
    css_values.is_relative(name, value)
      or (undone.has(name) and parts_of(name).any(part => own.get(part)?.is_relative == true))
  })

  Set.of(relative.keys())
}

// Returns the sorted names in a kind that are properties, with their capitals. A blank one has a
// colon.
fn properties_of(tag: html.Tag, declarations: [Declaration]) -> List<Text> {
  var names = declarations.map(each => if each.is_blank() { "{each.name}:" } else { each.name })
  if tag.name == "font" and tag.get("color") is not none { names.push("color") }
  names.sorted()
}

pub fn Element.keys(self) -> List<Text> { @settings.map(setting => setting.key()) }

pub fn Element.declarations(self) -> List<Declaration> {
  @settings.flat_map(setting => setting.declarations)
}

pub fn Element.is_span(self) -> Bool { markup.element_name(@mark) == "span" }

// Whether it's a plain span with no compound, so that all it does is give its values.
pub fn Element.is_simple(self) -> Bool {
  @is_plain and @settings.all(setting => setting.declarations.size == 1)
}

// Returns the lines that it draws through its text, which no element further in can take away.
pub fn Element.lines(self) -> List<Declaration> {
  @declarations().filter(each => each.name.starts_with("text-decoration") and @tying.has(each.name))
}

pub fn Element.is_tied(self) -> Bool { @is_span() and not @tying.is_empty() }

pub fn Element.is_relative(self) -> Bool { not @relative.is_empty() }

// Whether it makes the size smaller or larger by default, as `small` does.
pub fn Element.scales(self) -> Bool { @effects.get("font-size")?.source == :by_default }

// Whether a style or a `font` element gives it a size, even a relative one.
pub fn Element.has_size(self) -> Bool { @effects.has("font-size") and not @scales() }

// Whether it gives one of the listed properties a value that isn't relative.
pub fn Element.fixes(self, name: Str) -> Bool { @effects.get(name)?.is_relative == false }

// Whether it does that for all that a declaration of this name would set.
pub fn Element.fixes_all(self, name: Str) -> Bool {
  parts = parts_of(name)
  not parts.is_empty() and parts.all(part => @fixes(part))
}

// Whether its effect can add to that of another of its family.
pub fn Element.may_add_up(self) -> Bool { @is_relative() or @scales() }

// Whether nothing of this element applies inside `inner`, whatever else is around them.
pub fn Element.is_hidden_by(self, schema: Schema, inner: Element) -> Bool {
  schema.clash(@mark, inner.mark)
    and (@mark.kind != inner.mark.kind or (@family == inner.family and not inner.may_add_up()))
}

// Returns the values that this element masks, and that a span repeats.
pub fn Element.masked_in(self, span: Element) -> List<Declaration> {
  @masked.filter(
    each => span.is_span() and span.has_only_style and span.values.get(each.name) == each.value
  )
}

pub fn Element.masks(self, span: Element, name: Str) -> Bool {
  @masked_in(span).any(each => each.name == name)
}

pub fn Element.disagrees_with(self, other: Element) -> Bool {
  @values.any((name, value) => other.values.get(name) is some(theirs) and theirs != value)
    or @effects.any(
      (name, own) => other.effects.get(name) is some(theirs) and theirs.value != own.value
    )
}

// Returns `tag` with a style of these declarations, in the standard spelling.
pub fn restyled(tag: html.Tag, declarations: [Declaration]) -> html.Tag {
  var attributes = tag.attributes.filter(attribute => attribute.0 != "style")
  if not declarations.is_empty() { attributes.push(("style", settings.spelled(declarations))) }
  html.Tag { name: tag.name, attributes }
}

pub fn span_mark(declarations: [Declaration]) -> Mark {
  mark_of(restyled(html.Tag { name: "span" }, declarations))
}
