// Tidies a whole HTML page or fragment. This isn't a sanitizer: attributes, scripts and unknown
// elements come back as they went in.

pub module

import ./core/documents/document { Kept }
import ./core/documents/parsing { check_nesting, parse }
import ./core/documents/writing { write }
import ./core/sealed
import ./core/styles/styled
import ./tidyinline { Counts, Node, Schema }

pub type BadNesting = parsing.BadNesting
pub type UnclosedElement = sealed.UnclosedElement

// `undeclared` has the kinds that were kept only for being undeclared, once each, sorted as bytes.
pub data Tidied { html: Text, counts: Counts, undeclared: List<Text> }

// Blocks, elements with an `id`, links with a `name` and elements of undeclared kinds are *kept*.
// Each is one atom to the marks around it, and its contents are tidied on their own, as
// `inline_html.tidy` would tidy them.
pub fn tidy(schema: Schema, source: Str) -> Tidied fails BadNesting | UnclosedElement {
  tidied = rewrite(schema, source)

  // Misnested tags can make a tree that reads back as another, such as a heading in a heading.
  check_nesting(schema, tidied.html)
  tidied
}

fn rewrite(schema: Schema, source: Str) -> Tidied {
  var document = parse(schema, source)
  plain = tidy_contents(schema, edit document.kept, has_styles: false)
  with_styles = tidy_contents(schema, edit document.kept, has_styles: true)
  Tidied {
    html: write(document),
    counts: sum(plain, with_styles),
    undeclared: document.undeclared.keys().sorted(),
  }
}

// No mark covers this atom, so what's on one side of it has no effect on the other.
const separator = Node.atom("")

// Tidies the contents that have styles, or those that have none. They all go through one call, so
// that what's worked out about the schema and each style isn't worked out again for each paragraph.
fn tidy_contents(schema: Schema, edit kept: [Kept], has_styles: Bool) -> Counts {
  var joined = List<Node>(), owners = List<Size>()
  for number, edit element in kept {
    if element.contents.has_marks and element.contents.has_styles == has_styles {
      joined.append(replace(edit element.contents.nodes, []))
      joined.push(separator)
      owners.push(number)
    }
  }

  (nodes, counts) = tidy_nodes(schema, joined, has_styles) catch e {
    panic("an element of the undeclared kind {e.name} is kept")
  }

  var done = 0
  for node in take nodes {
    if node == separator { done += 1 } else { kept[owners[done]].contents.nodes.push(node) }
  }

  counts
}

fn tidy_nodes(schema: Schema, nodes: [Node], has_styles: Bool) -> (List<Node>, Counts) {
  if has_styles { return styled.tidy(schema, nodes) }
  tidied = tidyinline.tidy(schema, nodes)
  (tidied.nodes, tidied.counts)
}

fn sum(a: Counts, b: Counts) -> Counts {
  Counts {
    empty: a.empty + b.empty,
    redundant: a.redundant + b.redundant,
    merged: a.merged + b.merged,
    split: a.split + b.split,
  }
}
