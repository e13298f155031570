// Examples of HTML whose elements have style attributes.

import tidyinline { Counts, Kind, Schema }
import tidyinline/inline_html

const usual_kinds: List<Text> = [
  "b",
  "span[color]",
  "span[font-size]",
  "span[color font-size]",
  "span[font]",
  "span[font font-size]",
  "span[font-family]",
]

fn schema_of(names: [Text], others: [Kind] = []) -> Schema {
  Schema([Kind { name: "a", priority: 1 }] + names.map(name => Kind { name }) + others)
}

// Checks the result and its counts, and that the result is tidy.
fn check(source: Str, html: Str, counts: Counts, schema: Schema = schema_of(usual_kinds)) {
  expect inline_html.tidy(schema, source) == inline_html.Tidied { html, counts }
  expect inline_html.tidy(schema, html) == inline_html.Tidied { html, counts: Counts {} }
}

fn check_unchanged(source: Str, schema: Schema = schema_of(usual_kinds)) {
  check(source, source, Counts {}, schema)
}

test "a semicolon or colon in quotes is part of a value" {
  check_unchanged(`<span style="font-family:'A;b:c'">x</span>`)
}

// Each of these is a whole piece of a value, as CSS reads it.
const value_pieces: List<Text> = [
  "x",
  "1 2",
  "'a;b:c'",
  "&quot;a;b:'&quot;",
  `'a\';b:c'`,
  "'/*'",
  "')'",
  "(a;b:c)",
  "[a;b:c]",
  "\{a;b:c\}",
  "f(g(;)a;b:c)",
  "(];b:c)",
  "(')';b:c)",
  " url(data:a;b:c)",
  " URL(a/*b;c:d)",
  " url(it's;b:c)",
  " url( ');b:c')",
  `\;b:c`,
  `\'`,
  `\ `,
  "x/*;b:'*/x",
]

test "a span's kind names just the properties that it sets" (first: List<u8>, second: List<u8>) {
  (color, size) = (drawn_value(first), drawn_value(second))
  check_unchanged(`<span style="` + "color:{color};font-size:{size}" + `">x</span>`)
}

fn drawn_value(picks: [u8]) -> Text {
  "x" + picks.map(pick => value_pieces[Int(pick) % value_pieces.size]).join("")
}
