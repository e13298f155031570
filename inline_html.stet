// Tidies inline HTML, such as the contents of one paragraph. This isn't a sanitizer: attributes and
// void elements come back as they went in, event handlers included.

pub module

import html
import ./core/builder { Builder }
import ./core/kinds { check_declared }
import ./core/markup { escaped, mark_of, spelled }
import ./core/sealed { Sealed }
import ./core/tree { steps }
import ./core/styles/styled
import ./tidyinline { Counts, Mark, Node, Schema, UnknownKind }

pub type UnclosedElement = sealed.UnclosedElement

pub data Tidied { html: Text, counts: Counts }

// Each element is a mark, and its attributes are the value. Its kind is its name, followed by the
// sorted names of any attributes and CSS properties that it sets, as in `b`, `span[color]` and
// `span[class lang]`. A link is always just `a`. Void elements and comments are atoms. So are
// elements that aren't formatting, such as `svg` and `textarea`, though their kinds have to be
// declared, as do those of the elements inside them.
//
// Each character keeps the innermost value of each property that style attributes give it.
pub fn tidy(schema: Schema, source: Str) -> Tidied fails UnknownKind | UnclosedElement {
  claim terminates

  parsed = parse(schema, source)
  if parsed.has_styles {
    (nodes, counts) = styled.tidy(schema, parsed.tree.nodes)
    return Tidied { html: render(nodes), counts }
  }

  tidied = tidyinline.tidy(schema, parsed.tree.nodes)
  Tidied { html: render(tidied.nodes), counts: tidied.counts }
}

// A mark's value is what goes between its start tag's angle brackets.
fn element_name(mark: Mark) -> Str { mark.value.cut(' ').0 }

// The elements that a browser opens again if another's end tag closes them early.
const reopened_elements: List<Text> = [
  "a", "b", "big", "code", "em", "font", "i", "nobr", "s", "small", "strike", "strong", "tt", "u",
]

type Reader {
  tree: Builder = Builder {},
  // The elements that are waiting to be opened again, outermost first.
  suspended: List<Mark> = [],
  has_styles: Bool = false,
}

fn parse(schema: Schema, source: Str) -> Reader fails UnknownKind | UnclosedElement {
  var reader = Reader {}, atom = Sealed()
  for token in html.tokenizer(source) {
    if atom.is_open() or (token is :start(first) and sealed.is_sealed(first.name)) {
      if token is :start(tag) and not html.is_void(tag.name) {
        check_declared(schema, mark_of(tag))
      }

      if atom.add(token) is some(whole) { reader.add_leaf(:atom(whole)) }
      continue
    }

    match token {
      :start(tag) => reader.start(tag)
      // A browser makes elements of these two, where it ignores any other stray end tag.
      :end("br") => reader.start(html.Tag { name: "br" })
      :end("p") if reader.depth_of("p") is none => {
        reader.tree.nodes.push(tidyinline.wrap("p", [], value: "p"))
      }
      :end(name) => reader.end(name)
      :text(text) => reader.add_leaf(:text(text))
      :comment(text) => reader.tree.nodes.push(:atom("<!--{text}-->"))
    }
  }

  if atom.is_open() { reader.add_leaf(:atom(atom.finish())) }
  reader.tree.close_to(0)
  reader
}

fn Reader.start(edit self, tag: html.Tag) {
  if tag.name is "a" | "nobr" { @end(tag.name) }  // These end an earlier one, and never nest.
  @resume()
  if html.is_void(tag.name) {
    @tree.nodes.push(:atom("<{spelled(tag)}>"))
  } else {
    @tree.begin(mark_of(tag))
    if tag.get("style") is not none { @has_styles = true }
  }
}

fn Reader.add_leaf(edit self, take leaf: Node) {
  @resume()
  @tree.nodes.push(leaf)
}

fn Reader.end(edit self, name: Str) {
  if @suspended.find_last_where(mark => element_name(mark) == name) is some(at) {
    _ = @suspended.remove(at)
  } else if @depth_of(name) is some(depth) {
    inner = @tree.open[depth + 1..].map(open => open.mark)
    @suspended = inner.filter(mark => reopened_elements.has(element_name(mark))) + @suspended
    @tree.close_to(depth)
  }
}

fn Reader.depth_of(self, name: Str) -> Size? {
  @tree.open.find_last_where(open => element_name(open.mark) == name)
}

fn Reader.resume(edit self) {
  for mark in replace(edit @suspended, []) { @tree.begin(mark) }
}

fn render(nodes: [Node]) -> Text {
  claim terminates

  var output = "", rest: [Node] = nodes
  var open = List<(Str, [Node])>()  // Each open element's name, and the nodes that follow it.
  loop {
    decreases steps(rest) + open.sum(element => steps(element.1) + 1)

    [node, ..] = rest else {
      (name, following) = open.pop() else return output
      output.add("</{name}>")
      rest = following
      continue
    }

    rest = rest[1..]
    match node {
      :text(text) => output.add(escaped(text))
      :atom(markup) => output.add(markup)
      :wrapper(mark, children) => {
        output.add("<{mark.value}>")
        open.push((element_name(mark), rest))
        rest = children
      }
    }
  }
}
