// Tidies inline HTML, such as the contents of one paragraph. This isn't a sanitizer: attributes and
// void elements come back as they went in, event handlers included.

pub module

import ./core/markup { element_name, escaped }
import ./core/reading { parse }
import ./core/sealed
import ./core/tree { steps }
import ./core/styles/styled
import ./tidyinline { Counts, Node, Schema, UnknownKind }

pub type UnclosedElement = sealed.UnclosedElement

pub data Tidied { html: Text, counts: Counts }

// Each element is a mark, and its attributes are the value. Its kind is its name, followed by the
// sorted names of any attributes and CSS properties that it sets, as in `b`, `span[color]` and
// `span[class lang]`. A link is always just `a`. Void elements and comments are atoms. So are
// anchors, such as `<a name="top"></a>`, and elements that aren't formatting, such as `svg` and
// `textarea`, though their kinds have to be declared, as do those of the elements inside them.
//
// Of the values that style attributes give a property, each character keeps the innermost that
// isn't relative, and the relative ones inside that, such as `80%` and `inherit`. It also keeps the
// look that `font`, links, `b` and the other elements in README.md's list gave it.
pub fn tidy(schema: Schema, source: Str) -> Tidied fails UnknownKind | UnclosedElement {
  claim terminates

  parsed = parse(schema, source)
  if parsed.can_set_properties {
    (nodes, counts) = styled.tidy(schema, parsed.tree.nodes)
    return Tidied { html: render(nodes), counts }
  }

  tidied = tidyinline.tidy(schema, parsed.tree.nodes)
  Tidied { html: render(tidied.nodes), counts: tidied.counts }
}

fn render(nodes: [Node]) -> Text {
  claim terminates

  var output = "", rest: [Node] = nodes
  var open = List<(Str, [Node])>()  // Each open element's name, and the nodes that follow it.
  loop {
    decreases steps(rest) + open.sum(element => steps(element.1) + 1)

    [node, ..] = rest else {
      (name, following) = open.pop() else return output
      output.add("</{name}>")
      rest = following
      continue
    }

    rest = rest[1..]
    match node {
      :text(text) => output.add(escaped(text))
      :atom(markup) => output.add(markup)
      :wrapper(mark, children) => {
        output.add("<{mark.value}>")
        open.push((element_name(mark), rest))
        rest = children
      }
    }
  }
}
