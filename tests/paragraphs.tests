// Drawn schemas and styled paragraphs, and a reader for them that shares no code with the package.

import html
import random
import tidyinline { Kind, Mark, Nesting, Schema }
import tidyinline/inline_html
import ./writing { edited, nested }

// Every set of three properties.
pub const property_sets: List<Text> = [
  "color",
  "opacity",
  "width",
  "color opacity",
  "color width",
  "opacity width",
  "color opacity width",
]

// The values that are drawn for a property.
pub const absolute_values: List<Text> = ["1", "2"]
pub const relative_values: List<Text> = ["1", "2", "inherit", "unset"]
pub const tying_values: List<Text> = ["1", "2", "inherit", "1em"]

// Draws a schema. Some have every kind of span, and some have few.
pub fn drawn_kinds(edit rng: random.Rng) -> List<Kind> {
  var kinds: List<Kind> = [Kind { name: "a", priority: 1 }, Kind { name: "b" }, Kind { name: "u" }]
  rarity = 1 + rng.below(3)
  for properties in property_sets {
    if rng.below(rarity) == 0 { kinds.push(Kind { name: "span[{properties}]" }) }
    for name in ["b[", "i[", "span[class "] {
      if rng.below(10) == 0 { kinds.push(Kind { name: "{name}{properties}]" }) }
    }
  }

  kinds
}

// Draws a schema with priorities, shorthands and repeated properties, and kinds that accumulate or
// stack.
pub fn odd_kinds(edit rng: random.Rng) -> List<Kind> {
  var kinds = drawn_kinds(edit rng)
  for name in [
    "span[font]",
    "span[font-size]",
    "span[font font-size]",
    "span[color font font-size]",
    "span[color font-size]",
    "span[color color]",
    "s[font font-size]",
  ] {
    if rng.below(3) == 0 { kinds.push(Kind { name }) }
  }

  for edit kind in kinds {
    if rng.below(4) == 0 { kind.priority = rng.below(4) - 1 }
    if rng.below(8) == 0 { kind.nesting = Nesting.all[rng.below(3)] }
  }

  kinds
}

// Draws a schema such as pasted text needs, with many kinds of spans that share properties.
pub fn pasted_kinds(edit rng: random.Rng) -> List<Kind> {
  var names: List<Text> = ["a"], properties = "color left opacity top width".words().list()
  for _ in 0..6 + rng.below(15) {
    rng.shuffle(edit properties)
    element = if rng.below(5) == 0 { "b" } else { "span" }
    names.push_unique("{element}[{properties[..1 + rng.below(4)].sorted().join(" ")}]")
  }

  levels = 1 + rng.below(3)
  names.map(name => Kind { name, priority: rng.below(levels) })
}

pub fn add_exclusions(edit kinds: [Kind], edit rng: random.Rng) {
  for _ in 0..1 + rng.below(4) {
    (first, second) = (rng.below(kinds.size), rng.below(kinds.size))
    if first != second { kinds[first].excludes.push(kinds[second].name) }
  }
}

pub fn drawn_paragraph(
  kinds: [Kind],
  edit rng: random.Rng,
  values: [Text] = absolute_values,
) -> Text {
  nested(
    edit rng,
    ["x", "yy", "<br>"],
    (edit source, has_link) => drawn_element(kinds, edit source, values, has_link),
  )
}

pub fn edited_paragraph(
  kinds: [Kind],
  edit rng: random.Rng,
  values: [Text] = absolute_values,
) -> Text {
  pieces = List<Text>.filled_by(1 + rng.below(10), _ => ["x", "x", "éé", "<br>"][rng.below(4)])
  selections = rng.below(9)
  edited(
    edit rng,
    pieces,
    selections,
    (edit source, has_link) => drawn_element(kinds, edit source, values, has_link),
  )
}

// Returns the inside of a start tag. A link with no style has no address, and so sets nothing.
// tests/rival_rules.tests gives it one.
fn drawn_element(kinds: [Kind], edit rng: random.Rng, values: [Text], has_link: Bool) -> Text {
  kind = if not has_link and rng.below(4) == 0 {
    "a"
  } else {
    kinds[1 + rng.below(kinds.size - 1)].name
  }

  (name, settings) = kind.trim_suffix("]").cut('[')
  if name == "a" {
    last = values[values.size - 1]
    ["a rel=x", "a href=x style=color:1", "a href=x style=color:{last};width:1"][rng.below(3)]
  } else {
    drawn_tag(name, settings else "", edit rng, values)
  }
}

pub fn drawn_tag(
  name: Str,
  settings: Str,
  edit rng: random.Rng,
  values: [Text] = absolute_values,
) -> Text {
  var tag = copy name, declarations = List<Text>()
  for setting in settings.words() {
    value = values[rng.below(values.size)]
    if setting == "class" {
      tag.add(" class={value}")
    } else {
      declarations.push("{setting}:{value}")
    }
  }

  rng.shuffle(edit declarations)
  if declarations.is_empty() { tag } else { "{tag} style={declarations.join(";")}" }
}

// `around` has the elements around the character, outermost first.
pub data Cell { content: Text, around: List<html.Tag> }

pub fn cells(source: Str) -> List<Cell> {
  var found = List<Cell>(), around = List<html.Tag>()
  for token in html.tokenizer(source) {
    match token {
      :start(tag) if tag.name == "br" => found.push(Cell { content: "<br>", around })
      :start(tag) => around.push(tag)
      :end(_) => _ = around.pop()
      :text(text) => for c in text.chars { found.push(Cell { content: "{c}", around }) }
      :comment(_) => panic("none is drawn")
    }
  }

  found
}

pub fn declared(tag: html.Tag) -> List<(Text, Text)> {
  (tag.get("style") else "").split(';').filter_map(part => {
    (name, value) = part.cut(':')
    (copy name, copy try value)
  })
}

// Whether two of the elements that are drawn set one property by different names.
pub fn are_rivals(a: html.Tag, b: html.Tag) -> Bool { has_part_of(a, b) or has_part_of(b, a) }

fn has_part_of(tag: html.Tag, other: html.Tag) -> Bool {
  declared(other).any(pair => pair.0 == "font")
    and (tag.name is "b" | "i" or declared(tag).any(pair => pair.0 == "font-size"))
}

// A tag's kind, as README.md describes it, and its attributes. The order of a span's properties
// only counts if they overlap, as `font` and `font-size` do.
pub fn mark_of(tag: html.Tag) -> Mark {
  var attributes = tag.attributes.sorted()
  if tag.name == "span" and edit attributes.first_where(pair => pair.0 == "style") is some(style) {
    in_order = declared(tag).sorted_by(pair => pair.0.cut('-').0)
    style.1 = in_order.map(((name, value)) => "{name}:{value}").join(";")
  }

  settings = (attributes.filter(pair => pair.0 != "style") + declared(tag)).map(pair => pair.0)
  is_bare = tag.name == "a" or settings.is_empty()
  Mark {
    kind: if is_bare { tag.name } else { "{tag.name}[{settings.sorted().join(" ")}]" },
    value: tag.name + attributes.map(((name, value)) => " {name}=\"{value}\"").join(""),
  }
}

// Whether it's a span with nothing but a style, and of a kind that NOTES.md says is regrouped.
pub fn is_regrouped(kinds: [Kind], name: Str) -> Bool {
  properties = span_settings(name) else return false
  not properties.has("class") and kinds.all(kind => {
    adds_up = kind.nesting != :replaces
      and span_settings(kind.name) is some(others)
      and others.all(other => properties.has(other))
    not adds_up and not kind.excludes.has(name) and (kind.name != name or kind.excludes.is_empty())
  })
}

pub fn span_settings(kind: Str) -> List<Str>? {
  (try kind.strip_prefix("span[")).trim_suffix("]").words().list()
}

// Only the values that are drawn are known.
fn is_relative(name: Str, value: Str) -> Bool {
  value is "inherit" | "unset" or (value == "1em" and name is "font" | "font-size")
}

pub fn is_tied(tag: html.Tag) -> Bool {
  tag.name == "span"
    and Map.of_pairs(declared(tag)).any((name, value) => value == "1em" and name != "font-size")
}

// Each property's innermost value that isn't relative, and the relative ones inside that.
pub fn Cell.values(self) -> Map<Text, List<Text>> {
  var values = Map<Text, List<Text>>()
  for tag in @around {
    // Only a custom property can be set to nothing.
    set = declared(tag).filter(((name, value)) => value != "" or name.starts_with("--"))
    for name, value in Map.of_pairs(set) {
      // A shorthand overrides the parts that come before it, unless its style goes on to set them.
      if name == "font" and value is not "inherit" | "unset" {
        _ = values.swap_remove("font-family")
        last = set.last_where(pair => pair.0 is "font" | "font-size")
        if value != "1em" and last?.0 == "font" { _ = values.swap_remove("font-size") }

        // Only its size is relative, so nothing outside counts once that's overridden.
        if last is some(("font-size", size)) and not is_relative("font-size", size) {
          _ = values.swap_remove("font")
        }
      }

      edit applied = values.get_or_insert(name, [])
      if not is_relative(name, value) { applied.clear() }
      applied.push(value)
    }
  }

  values
}

pub fn Cell.link(self) -> List<(Text, Text)>? {
  (try @around.first_where(tag => tag.name == "a")).attributes
}

pub fn tidied(kinds: [Kind], source: Str) -> inline_html.Tidied {
  inline_html.tidy(Schema(kinds), source)
}
