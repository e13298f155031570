// Writes a document as HTML.

import ../markup { element_name, escaped }
import ../tree { Node }
import ./document { Document }
import ./roles

pub fn write(document: Document) -> Text {
  var output = "", rest: [Node] = document.kept[document.kept.size - 1].contents.nodes
  var open = List<(Str, [Node])>()  // Each open element's name, and the nodes that follow it.
  loop {
    [node, ..] = rest else {
      (name, following) = open.pop() else return output
      output.add("</{name}>")
      rest = following
      continue
    }

    rest = rest[1..]
    match node {
      :text(text) => output.add(escaped(text))
      :atom(_) if document.kept_at(node) is some(kept) => {
        tag = document.tags[kept.tag]
        output.add("<{tag.mark.value}>")
        open.push((tag.name(), rest))
        rest = kept.contents.nodes
        if roles.skips_newline(tag.name()) and begins_with_newline(rest) { output.add("\n") }
      }
      :atom(markup) => output.add(markup)
      :wrapper(mark, children) => {
        output.add("<{mark.value}>")
        open.push((element_name(mark), rest))
        rest = children
      }
    }
  }
}

fn begins_with_newline(nodes: [Node]) -> Bool {
  nodes.first() is some(:text(text)) and text.starts_with("\n")
}
