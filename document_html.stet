// Tidies a whole HTML page or fragment. This isn't a sanitizer: attributes, scripts and unknown
// elements come back as they went in.

pub module

import ./core/counts { sum }
import ./core/documents/document { Document, Kept }
import ./core/documents/parsing { check_nesting, parse }
import ./core/documents/writing { write }
import ./core/sealed
import ./core/styles/batches { Cursor, separator }
import ./core/styles/css { Declaration }
import ./core/styles/draft { Blocks }
import ./core/styles/repeats
import ./core/styles/styled
import ./tidyinline { Counts, Node, Schema }

pub type BadNesting = parsing.BadNesting
pub type UnclosedElement = sealed.UnclosedElement

// `undeclared` has the kinds that were kept only for being undeclared, once each, sorted as bytes.
pub data Tidied { html: Text, counts: Counts, undeclared: List<Text> }

// Blocks, elements with an `id`, links with a `name` and elements of undeclared kinds are *kept*.
// Each is one atom to the marks around it, and its contents are tidied on their own, as
// `inline_html.tidy` would tidy them. But a span there loses a `color`, `font-family` or
// `font-size` that only repeats the value in its block's own style.
pub fn tidy(schema: Schema, source: Str) -> Tidied fails BadNesting | UnclosedElement {
  tidied = rewrite(schema, source)

  // Misnested tags can make a tree that reads back as another, such as a heading in a heading.
  check_nesting(schema, tidied.html)
  tidied
}

fn rewrite(schema: Schema, source: Str) -> Tidied {
  var document = parse(schema, source), counts = Counts {}
  given = document.tags.map(tag => repeats.given_by(tag.block_style()))
  for group in Group.all {
    counts = sum(counts, tidy_contents(schema, edit document, given, group))
  }

  Tidied { html: write(document), counts, undeclared: document.undeclared.keys().sorted() }
}

// Whether a kept element's contents can set properties, and if so whether they could repeat its
// own.
type Group = unstyled | styled | in_styled_block

fn group_of(element: Kept, given: [List<Declaration>]) -> Group {
  if not element.contents.can_set_properties { return :unstyled }
  if given[element.tag].is_empty() { :styled } else { :in_styled_block }
}

// Tidies a group's contents in one call, so that what's worked out about the schema and each style
// isn't worked out again for each paragraph. `given` has the values that each tag's block gives.
fn tidy_contents(
  schema: Schema,
  edit document: Document,
  given: [List<Declaration>],
  group: Group,
) -> Counts {
  shielded = if group == :in_styled_block { document.headings_in_headings() } else { Set<Text>() }
  var joined = List<Node>(), owners = List<Size>()
  for number, edit element in document.kept {
    if element.contents.has_marks and group_of(element, given) == group {
      joined.append(replace(edit element.contents.nodes, []))
      joined.push(separator)
      owners.push(number)
    }
  }

  (nodes, counts) = {
    match group {
      :unstyled => {
        tidied = tidyinline.tidy(schema, joined)
        (tidied.nodes, tidied.counts)
      }
      :styled => styled.tidy(schema, joined)
      :in_styled_block => {
        order = owners.map(owner => document.kept[owner].tag)
        styled.tidy_in_blocks(schema, joined, Blocks { given, order, shielded })
      }
    }
  } catch e {
    panic("an element of the undeclared kind {e.name} is kept")
  }

  var cursor = Cursor(owners)
  for node in take nodes {
    if cursor.owner_of(node) is some(owner) { document.kept[owner].contents.nodes.push(node) }
  }

  counts
}
