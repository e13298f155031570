// The checks that the tests of HTML share. All of them check that the result is tidy.

import tidyinline { Counts, Schema }
import tidyinline/document_html { Tidied }
import tidyinline/inline_html
import ./schemas { schema_for }

pub type Call = inline | document

fn Call.tidy(self, schema: Schema, source: Str) -> Tidied {
  if self == :document { return document_html.tidy(schema, source) }
  inline_html.Tidied { html, counts } = inline_html.tidy(schema, source)
  Tidied { html, counts, undeclared: [] }
}

// Returns the result, once it has checked that tidying it again changes and counts nothing.
pub fn Call.tidy_twice(self, schema: Schema, source: Str) -> Tidied {
  once = @tidy(schema, source)
  expect @tidy(schema, once.html) == Tidied { ..once, counts: Counts {} }
  once
}

// Also checks the counts, which takes a source in which every element has an end tag.
pub fn Call.tidy_and_count(self, schema: Schema, source: Str) -> Tidied {
  once = @tidy_twice(schema, source)
  check_counts_add_up(source.count("</"), once.counts, once.html.count("</"))
  once
}

// Takes the number of wrappers before and after tidying.
pub fn check_counts_add_up(before: Int, counts: Counts, after: Int) {
  expect before - counts.removed() + counts.split == after
}

// The calls that some examples go through, and the schema for those that don't give one. If there's
// none, they get the kinds in their source.
pub data Checker { calls: List<Call>, schema: Schema? = none }

pub fn Checker.check(
  self,
  source: Str,
  html: Str,
  counts: Counts = Counts {},
  schema: Schema? = none,
  undeclared: [Text] = [],
) {
  for result in @results(source, schema) { expect result == Tidied { html, counts, undeclared } }
}

pub fn Checker.check_unchanged(self, source: Str, schema: Schema? = none, undeclared: [Text] = []) {
  @check(source, source, Counts {}, schema, undeclared)
}

// Like `check`, but the counts can be anything.
pub fn Checker.check_html(self, source: Str, html: Str, schema: Schema? = none) {
  for result in @results(source, schema) { expect result.html == html }
}

fn Checker.results(self, source: Str, schema: Schema?) -> List<Tidied> {
  chosen = schema else @schema else schema_for(source)
  @calls.map(call => call.tidy_twice(chosen, source))
}
