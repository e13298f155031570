// Schemas for the tests of HTML.

import tidyinline { Kind, Schema }
import ./paragraphs { cells, declared, mark_of }

// A link has priority 1, and the kinds in `names` have the defaults.
pub fn schema_of(names: [Text], others: [Kind] = []) -> Schema {
  Schema([Kind { name: "a", priority: 1 }] + names.map(name => Kind { name }) + others)
}

// A schema such as an editor might have, with a kind of span for each property.
pub fn editor_schema() -> Schema {
  schema_of([
    "b",
    "i",
    "span[id]",
    "span[color]",
    "span[font-size]",
    "span[color font-size]",
    "span[text-decoration]",
    "span[color text-decoration]",
    "span[letter-spacing]",
    "span[font-size letter-spacing]",
  ])
}

// Returns a link, which comes first, and each other kind in the source. `has_singles` adds a kind
// of span for each property.
pub fn kinds_in(source: Str, has_singles: Bool = true) -> List<Kind> {
  tags = cells(source).flat_map(cell => cell.around)
  singles = tags.flat_map(declared).filter(_ => has_singles).map(pair => "span[{pair.0}]")
  names = Set.of(["a"] + tags.map(tag => mark_of(tag).kind) + singles)
  names.keys().map(name => Kind { name, priority: Int(name == "a") })
}

pub fn schema_for(source: Str) -> Schema { Schema(kinds_in(source)) }
