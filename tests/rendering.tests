// What a browser shows of a character, from its styles and the elements that README.md lists. It
// shares no code with the package, and only knows the values that are drawn.

import html
import ./paragraphs { Cell, cells, declared }

// Each property's value. A size also has the factors that it's multiplied by, sorted. `lines` are
// those that any element around the character draws.
data Shown {
  content: Text,
  link: Text? = none,
  values: Map<Text, Text> = Map(),
  factors: List<Text> = [],
  lines: Set<Text> = Set(),
}

table by_default(element: Str) -> (Str, Str)? {
  "b" or "strong"                    => ("font-weight", "bold")
  "i" or "em"                        => ("font-style", "italic")
  "small" or "big" or "sub" or "sup" => ("font-size", "scaled")
  "code" or "kbd" or "samp" or "tt"  => ("font-family", "monospace")
  else                               => none
}

// Returns the value that an element gives each property. Its style comes after its attributes.
fn given_by(tag: html.Tag) -> Map<Text, Text> {
  var given = Map<Text, Text>()
  if by_default(tag.name) is some((name, value)) { given[name] = value }
  if tag.name == "a" and tag.get("href") is not none { given["color"] = "link" }
  for (attribute, name) in [("color", "color"), ("face", "font-family"), ("size", "font-size")] {
    if tag.name == "font" and tag.get(attribute) is some(value) { given[name] = value }
  }

  for (name, value) in declared(tag) {
    match name {
      "font" => {
        (size, family) = value.cut(' ')
        for part in ["font-weight", "font-style", "line-height"] { given[part] = "normal" }
        given["font-size"] = size
        given["font-family"] = family else panic("a font has a family")
      }
      "background" => {
        given["background-color"] = value
        given["background-image"] = "none"
      }
      else => given[name] = value
    }
  }

  given
}

fn shown(cell: Cell, counts_repeats: Bool) -> Shown {
  var found = Shown { content: cell.content }
  for tag in cell.around {
    if tag.name == "a" { found.link = "{tag.attributes.sorted()}" }
    for name, value in given_by(tag) {
      if value == "inherit" { continue }
      if name == "text-decoration" {
        if value != "none" { found.lines.add(value) }
      } else if name == "font-size" and value is "scaled" | "2em" | "90%" {
        found.factors.push(if value == "scaled" { tag.name } else { value })
      } else {
        found.values[name] = value
        if name == "font-size" { found.factors.clear() }
      }
    }
  }

  found.factors.sort()
  if not counts_repeats { found.factors.dedup() }
  found
}

// If no other mark gives a size, it's for the schema to say whether `small` counts twice.
fn has_own_size(cell: Cell) -> Bool {
  cell.around.any(
    tag => tag.name != "p" and given_by(tag).get("font-size") is some(size) and size != "scaled"
  )
}

pub fn check_same_look(source: Str, result: Str) {
  (before, after) = (cells(source), cells(result))
  expect after.size == before.size
  for at, cell in before {
    expect shown(after[at], has_own_size(cell)) == shown(cell, has_own_size(cell))
  }
}
