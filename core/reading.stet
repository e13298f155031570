// Reads inline HTML into a tree, and mends its misnested tags as a browser does.

import html
import ./builder { Builder }
import ./kinds { Schema, UnknownKind, check_declared }
import ./markup { element_name, mark_of, spelled }
import ./sealed { Sealed, UnclosedElement }
import ./tree { Mark, Node }

// The elements that a browser opens again if another's end tag closes them early.
const reopened_elements: List<Text> = [
  "a", "b", "big", "code", "em", "font", "i", "nobr", "s", "small", "strike", "strong", "tt", "u",
]

pub type Reader {
  pub readonly tree: Builder = Builder {},
  // The elements that are waiting to be opened again, outermost first.
  suspended: List<Mark> = [],
  pub readonly has_styles: Bool = false,
}

pub fn parse(schema: Schema, source: Str) -> Reader fails UnknownKind | UnclosedElement {
  var reader = Reader {}, atom = Sealed()
  for token in html.tokenizer(source) {
    if atom.is_open() or (token is :start(first) and sealed.is_sealed(first.name)) {
      if token is :start(tag) and not html.is_void(tag.name) {
        check_declared(schema, mark_of(tag))
      }

      if atom.add(token) is some(whole) { reader.add_leaf(:atom(whole)) }
      continue
    }

    match token {
      :start(tag) => reader.start(tag)
      // A browser makes elements of these two, where it ignores any other stray end tag.
      :end("br") => reader.start(html.Tag { name: "br" })
      :end("p") if reader.depth_of("p") is none => {
        reader.tree.nodes.push(:wrapper(Mark { kind: "p", value: "p" }, []))
      }
      :end(name) => reader.end(name)
      :text(text) => reader.add_leaf(:text(text))
      :comment(text) => reader.tree.nodes.push(:atom("<!--{text}-->"))
    }
  }

  if atom.is_open() { reader.add_leaf(:atom(atom.finish())) }
  reader.tree.close_to(0)
  reader
}

fn Reader.start(edit self, tag: html.Tag) {
  if tag.name is "a" | "nobr" { @end(tag.name) }  // These end an earlier one, and never nest.
  @resume()
  if html.is_void(tag.name) {
    @tree.nodes.push(:atom("<{spelled(tag)}>"))
  } else {
    @tree.begin(mark_of(tag))
    if tag.get("style") is not none { @has_styles = true }
  }
}

fn Reader.add_leaf(edit self, take leaf: Node) {
  @resume()
  @tree.nodes.push(leaf)
}

fn Reader.end(edit self, name: Str) {
  if @suspended.find_last_where(mark => element_name(mark) == name) is some(at) {
    _ = @suspended.remove(at)
  } else if @depth_of(name) is some(depth) {
    inner = @tree.open[depth + 1..].map(open => open.mark)
    @suspended = inner.filter(mark => reopened_elements.has(element_name(mark))) + @suspended
    @tree.close_to(depth)
  }
}

fn Reader.depth_of(self, name: Str) -> Size? {
  @tree.open.find_last_where(open => element_name(open.mark) == name)
}

fn Reader.resume(edit self) {
  for mark in replace(edit @suspended, []) { @tree.begin(mark) }
}
