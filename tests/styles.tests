// Examples of HTML whose elements have style attributes.

import tidyinline { Counts, Kind, Schema }
import tidyinline/inline_html

const usual_kinds: List<Text> = [
  "b",
  "span[color]",
  "span[font-size]",
  "span[color font-size]",
  "span[font]",
  "span[font font-size]",
  "span[font-family]",
]

fn schema_of(names: [Text], others: [Kind] = []) -> Schema {
  Schema([Kind { name: "a", priority: 1 }] + names.map(name => Kind { name }) + others)
}

// Checks the result and its counts, and that the result is tidy.
fn check(source: Str, html: Str, counts: Counts, schema: Schema = schema_of(usual_kinds)) {
  expect inline_html.tidy(schema, source) == inline_html.Tidied { html, counts }
  expect inline_html.tidy(schema, html) == inline_html.Tidied { html, counts: Counts {} }
}

fn check_unchanged(source: Str, schema: Schema = schema_of(usual_kinds)) {
  check(source, source, Counts {}, schema)
}

test "a semicolon or colon in quotes is part of a value" {
  check_unchanged(`<span style="font-family:'A;b:c'">x</span>`)
}
