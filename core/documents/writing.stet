// Writes a document as HTML.

import html
import ../markup { element_name, escaped }
import ../tree { Node }
import ./document { Document, Tag }
import ./roles

pub fn write(document: Document) -> Text {
  var output = "", rest: [Node] = document.kept[document.kept.size - 1].contents.nodes
  var open = List<(Str?, [Node])>()  // Each open element's end tag, and the nodes that follow it.
  loop {
    [node, ..] = rest else {
      (end_tag, following) = open.pop() else return output
      if end_tag is some(name) { output.add("</{name}>") }
      rest = following
      continue
    }

    rest = rest[1..]
    match node {
      :text(text) => output.add(escaped(text))
      :atom(_) if document.kept_at(node) is some(kept) => {
        tag = document.tags[kept.tag]
        if not tag.is_implied { output.add("<{tag.mark.value}>") }
        open.push((if needs_end_tag(document, tag, rest) { tag.name() } else { none }, rest))
        rest = kept.contents.nodes
        if roles.skips_newline(tag.name()) and begins_with_newline(rest) { output.add("\n") }

        // This stray end tag begins the body, so that a browser doesn't move that into the head.
        if tag.is_implied
            and tag.role == :page
            and begins_with_metadata(rest)
            and document.has_head() {
          output.add("</body>")
        }
      }
      :atom(markup) => output.add(markup)
      :wrapper(mark, children) => {
        output.add("<{mark.value}>")
        open.push((element_name(mark), rest))
        rest = children
      }
    }
  }
}

// Without its end tag, an implied row would take in the next row's cells.
fn needs_end_tag(document: Document, tag: Tag, following: [Node]) -> Bool {
  if not tag.is_implied or tag.role == :page { return not tag.is_implied }
  [node, ..] = following else return false
  next = document.tags[document.kept_at(node)?.tag else return true]
  next == tag or not roles.is_table_part(next.name())
}

fn begins_with_newline(nodes: [Node]) -> Bool {
  nodes.first() is some(:text(text)) and text.starts_with("\n")
}

fn begins_with_metadata(nodes: [Node]) -> Bool {
  first = nodes.first_where(node => match node {
    :text(text) => text.skip(0, roles.white_space) < text.size
    :atom(markup) => not markup.starts_with("<!")
    :wrapper(_, _) => true
  })

  first is some(:atom(markup))
    and html.tokenizer(markup).first() is some(:start(tag))
    and roles.is_metadata(tag.name)
}
