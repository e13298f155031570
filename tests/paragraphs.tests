// Drawn schemas and styled paragraphs, and a reader for them that shares no code with the package.

import html
import random
import tidyinline { Kind, Nesting, Schema }
import tidyinline/inline_html

// Every set of three properties.
pub const property_sets: List<Text> = [
  "color",
  "opacity",
  "width",
  "color opacity",
  "color width",
  "opacity width",
  "color opacity width",
]

// Draws a schema. Some have every kind of span, and some have few.
pub fn drawn_kinds(edit rng: random.Rng) -> List<Kind> {
  var kinds: List<Kind> = [Kind { name: "a", priority: 1 }, Kind { name: "b" }, Kind { name: "u" }]
  rarity = 1 + rng.below(3)
  for properties in property_sets {
    if rng.below(rarity) == 0 { kinds.push(Kind { name: "span[{properties}]" }) }
    for name in ["b[", "i[", "span[class "] {
      if rng.below(10) == 0 { kinds.push(Kind { name: "{name}{properties}]" }) }
    }
  }

  kinds
}

// Draws a schema with priorities, shorthands and repeated properties, and kinds that accumulate or
// stack.
pub fn odd_kinds(edit rng: random.Rng) -> List<Kind> {
  var kinds = drawn_kinds(edit rng)
  for name in [
    "span[font]",
    "span[font-size]",
    "span[font font-size]",
    "span[color font font-size]",
    "span[color font-size]",
    "span[color color]",
    "s[font font-size]",
  ] {
    if rng.below(3) == 0 { kinds.push(Kind { name }) }
  }

  for edit kind in kinds {
    if rng.below(4) == 0 { kind.priority = rng.below(4) - 1 }
    if rng.below(8) == 0 { kind.nesting = Nesting.all[rng.below(3)] }
  }

  kinds
}

pub fn drawn_paragraph(
  kinds: [Kind],
  edit rng: random.Rng,
  depth: Int = 0,
  in_link: Bool = false,
) -> Text {
  var output = ""
  for _ in 0..1 + rng.below(3) {
    if rng.below(5) < depth {
      output.add(["x", "yy", "<br>"][rng.below(3)])
      continue
    }

    kind = if not in_link and rng.below(4) == 0 {
      "a"
    } else {
      kinds[1 + rng.below(kinds.size - 1)].name
    }

    (name, settings) = kind.trim_suffix("]").cut('[')
    tag = if name == "a" {
      ["a href=x", "a href=x style=color:1", "a href=x style=color:2;width:1"][rng.below(3)]
    } else {
      drawn_tag(name, settings else "", edit rng)
    }

    output.add(
      "<{tag}>{drawn_paragraph(kinds, edit rng, depth + 1, in_link or name == "a")}</{name}>"
    )
  }

  output
}

pub fn drawn_tag(name: Str, settings: Str, edit rng: random.Rng) -> Text {
  var tag = copy name, declarations = List<Text>()
  for setting in settings.words() {
    value = 1 + rng.below(2)
    if setting == "class" {
      tag.add(" class={value}")
    } else {
      declarations.push("{setting}:{value}")
    }
  }

  rng.shuffle(edit declarations)
  if declarations.is_empty() { tag } else { "{tag} style={declarations.join(";")}" }
}

// `around` has the elements around the character, outermost first.
pub data Cell { content: Text, around: List<html.Tag> }

pub fn cells(source: Str) -> List<Cell> {
  var found = List<Cell>(), around = List<html.Tag>()
  for token in html.tokenizer(source) {
    match token {
      :start(tag) if tag.name == "br" => found.push(Cell { content: "<br>", around })
      :start(tag) => around.push(tag)
      :end(_) => _ = around.pop()
      :text(text) => for c in text.chars { found.push(Cell { content: "{c}", around }) }
      :comment(_) => panic("none is drawn")
    }
  }

  found
}

pub fn declared(tag: html.Tag) -> List<(Text, Text)> {
  (tag.get("style") else "").split(';').filter_map(part => {
    (name, value) = part.cut(':')
    (copy name, copy try value)
  })
}

pub fn Cell.values(self) -> Map<Text, Text> {
  var values = Map<Text, Text>()
  for tag in @around {
    for (name, value) in declared(tag) { values[name] = value }
  }

  values
}

pub fn Cell.link(self) -> List<(Text, Text)>? {
  (try @around.first_where(tag => tag.name == "a")).attributes
}

pub fn tidied(kinds: [Kind], source: Str) -> inline_html.Tidied {
  inline_html.tidy(Schema(kinds), source)
}
