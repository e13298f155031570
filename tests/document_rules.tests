// Checks on drawn tag soup that a browser finds in a tidied document what it did in the source.

import html
import random
import tidyinline { Counts, Kind, Mark, Node, Schema }
import tidyinline/document_html { BadNesting, Tidied, UnclosedElement }
import ./checks { Call, check_counts_add_up }
import ./model
import ./standard { Dom, DomNode }

fn kinds() -> List<Kind> {
  [
    Kind { name: "a", priority: 1 },
    Kind { name: "b" },
    Kind { name: "i" },
    Kind { name: "small", nesting: :stacks },
    Kind { name: "span" },
    Kind { name: "sub", excludes: ["i"] },
    // These are kept all the same.
    Kind { name: "b[id]" },
    Kind { name: "p" },
  ]
}

fn is_mark(node: DomNode) -> Bool {
  node.name is "a" | "b" | "i" | "small" | "span" | "sub"
    and node.attributes.all(attribute => attribute.0 == "href")
}

// Returns an element's contents, in which a kept element is an atom that describes it.
fn contents(dom: Dom, parent: DomNode) -> List<Node> {
  parent.children.flat_map(child => {
    node = dom.nodes[child]
    if node.name == "#text" { return [Node.text(node.text)] }
    if node.is_implied and node.name is "head" | "body" { return contents(dom, node) }
    if not is_mark(node) { return [Node.atom(described(dom, node))] }
    [Node.wrapper(Mark { kind: node.name, value: "{node.attributes}" }, contents(dom, node))]
  })
}

// Lists a kept element's attributes, and each character in it with its formatting.
fn described(dom: Dom, node: DomNode) -> Text {
  var output = "{node.name}{node.attributes}{if node.is_implied { "?" } else { "" }}("
  for cell in model.effective(kinds(), contents(dom, node)) {
    // This is outside the body, or else the body is missing.
    if node.name == "html" and cell.marks.is_empty() and cell.leaf is :text(" " | "\n") { continue }
    if cell.leaf is :text(text) | :atom(text) { output.add(text) }
    for mark in cell.marks { output.add("+{mark.kind}{mark.value}") }
  }

  output + ")"
}

// Whether a tree's tags, written out in full, are read back as another tree.
fn is_unspellable(dom: Dom) -> Bool {
  written = tags_in(dom, dom.nodes[0])
  again = standard.parse(written)
  tags_in(again, again.nodes[0]) != written
}

fn tags_in(dom: Dom, parent: DomNode) -> Text {
  parts = parent.children.map(child => {
    node = dom.nodes[child]
    if node.name == "#text" { return "" }
    if html.is_void(node.name) { return "<{node.name} type=hidden>" }
    "<{node.name}>{tags_in(dom, node)}</{node.name}>"
  })

  parts.join("")
}

fn check_document(source: Str) {
  (schema, before) = (Schema(kinds()), standard.parse(source))
  once = document_html.tidy(schema, source) catch BadNesting { name } {
    loses_a_field = name == "form" and before.has_stray_field
    expect before.fault == name
      or (before.fault is none and (loses_a_field or is_unspellable(before)))
    return
  }

  after = standard.parse(once.html)
  expect before.fault is none and after.fault is none
  expect described(after, after.nodes[0]) == described(before, before.nodes[0])
  expect after.forms_of_fields() == before.forms_of_fields()
  expect once.html.count("<!--c-->") == source.count("<!--c-->")
  expect document_html.tidy(schema, once.html) == Tidied { ..once, counts: Counts {} }

  // As in the inline call, marks that a `nobr` would open just to close them aren't counted.
  if source.contains("<nobr>") { return }
  check_counts_add_up(before.nodes.count(is_mark), once.counts, after.nodes.count(is_mark))
}

const inline_tags = "a href=x|a href=y|a name=n|b|b id=k|i|u|small|nobr|span|sub|q|option|rt"
const block_tags = "p|div|h1|h2|ul|li|dl|dt|dd|pre|form|section|dialog|legend|marquee"
const table_tags = "table|caption|colgroup|tbody|thead|tr|td|th"
const page_tags = "html|html lang=en|head|head lang=en|body|body class=x"

// Draws a few of each group of tags, so that they often meet, and then a soup of those.
fn drawn_soup(edit rng: random.Rng, groups: [(Text, Int)], others: Str, longest: Int) -> Text {
  var pieces = others.split('|').map(piece => copy piece)
  for (group, count) in groups {
    var tags = group.split('|').list()
    rng.shuffle(edit tags)
    for tag in tags[..count] { pieces += ["<{tag}>", "</{tag.cut(' ').0}>"] }
    for tag in tags[..count] {
      if rng.below(3) == 0 { pieces.push("<{tag}>".repeat(1 + rng.below(5))) }
    }
  }

  List.filled_by(rng.below(longest), _ => pieces[rng.below(pieces.size)]).join("")
}

test "a browser finds the same in tidied blocks and marks in any order" (seed: u32) {
  set_time_limit(120s)
  var rng = random.new(seed)
  for _ in 0..5 {
    soup =
      drawn_soup(edit rng, [(inline_tags, 4), (block_tags, 3)], "x|x|\n|<br>|<hr>|<!--c-->", 30)
    check_document("<body>{soup}")
  }
}

test "a browser finds the same in tidied tables, with blocks and marks in and around them" (
  seed: u32,
) {
  set_time_limit(120s)
  var rng = random.new(seed)
  between = " |<!--c-->|<col>|</col>|<style>s</style>|<input type=hidden>|<form>|</form>|</b>|<td>x"
  for _ in 0..5 {
    var source = ""
    for _ in 0..3 {
      source.add(drawn_soup(edit rng, [(inline_tags, 2), (block_tags, 2)], "x|<table><td>", 6))
      source.add("<table>{drawn_soup(edit rng, [(table_tags, 4)], between, 8)}")
      source.add(["<td>", "<caption>", "</table>"][rng.below(3)])
    }

    check_document(source)
  }
}

test "fields keep their forms among blocks, marks and cells" (seed: u32) {
  set_time_limit(120s)
  var rng = random.new(seed)
  forms = "<form>|<form>|</form>|<input>|<input type=hidden>|<input form=f>|<fieldset>|<output>"
  cells = "<table><td>|<table><form><td>|<td>|</table>"
  for _ in 0..10 {
    others = if rng.below(2) == 0 { forms } else { "{forms}|{cells}" }
    check_document(drawn_soup(edit rng, [(inline_tags, 1), (block_tags, 2)], others, 12))
  }
}

test "a browser finds the same in a tidied page whose own tags are in any order" (seed: u32) {
  set_time_limit(120s)
  var rng = random.new(seed)
  others = "x| |\n|<!--c-->|<meta>|<style>s</style>|<b></b>|</head>|</body>|</html>|</br>"
  for _ in 0..10 {
    start = ["", "<html>", "<head>", "<html><head>", "<html><body>"][rng.below(5)]
    groups: List<(Text, Int)> = [(page_tags, rng.below(3)), (inline_tags, 1), (block_tags, 1)]
    check_document(start + drawn_soup(edit rng, groups, others, 12))
  }
}

test "a browser finds the same in a tidied table that has a page's own tags" (seed: u32) {
  set_time_limit(120s)
  var rng = random.new(seed)
  others = " |<col>|<td>x|<b>|<html>|<head>|<body>|</body>"
  for _ in 0..10 {
    check_document("<table>{drawn_soup(edit rng, [(table_tags, 3)], others, 10)}")
  }
}

test "a browser finds the same where an atom has blocks, unless the atom is refused" (seed: u32) {
  set_time_limit(120s)
  var rng = random.new(seed)
  atoms = "x|<p>|</p>|<video><p>f</p></video>|<video><li></li></video>|<video><div></div></video>"
  for _ in 0..10 {
    soup = drawn_soup(edit rng, [(inline_tags, 2), (block_tags, 2)], atoms, 10)
    check_document(soup) catch UnclosedElement { name } { expect name == "video" }
  }
}

test "dropping a repeat never changes whether a document is accepted" (seed: u32) {
  set_time_limit(120s)
  var rng = random.new(seed)
  schema = Schema(kinds() + [Kind { name: "span[color]" }])
  blocks = block_tags.split('|').map(name => "{name} style=color:red").join("|")
  others = "x|\n|<span style=color:red>|<span style=color:red>|</span>|<h1 style=color:red>|<h3>"
  for _ in 0..10 {
    soup = drawn_soup(edit rng, [(inline_tags, 1), (blocks, 2)], others, 15)
    unrepeated = soup.replace("span style=color:red", "span style=color:blue")
    _ = document_html.tidy(schema, unrepeated) catch BadNesting { .. } {
      expect document_html.tidy(schema, soup) fails BadNesting { .. }
      continue
    }

    _ = Call.document.tidy_twice(schema, soup)
  }
}
