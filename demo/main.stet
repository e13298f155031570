// Tidies a tree that an editor built, and then some HTML.

import tidyinline { Counts, Kind, Node, Schema, wrap }
import tidyinline/inline_html

fn main() {
  tidy_a_tree()
  tidy_some_html()
}

fn tidy_a_tree() {
  schema = Schema([
    Kind { name: "bold" },
    Kind { name: "code", excludes: ["bold"] },
    Kind { name: "comment", nesting: :accumulates },
    Kind { name: "link", priority: 1 },
  ])

  tangled = [
    wrap("bold", [:text("Please "), wrap("bold", [:text("read ")]), wrap("code", [])]),
    wrap("bold", [wrap("link", [:text("the ")], value: "/guide")]),
    wrap("link", [:text("guide")], value: "/guide"),
    wrap("comment", [:text(" to ")], value: "bo"),
    wrap("comment", [wrap("comment", [:text("using ")], value: "bo")], value: "al"),
    wrap("bold", [wrap("code", [:text("tidy")])]),
  ]

  tidied = tidyinline.tidy(schema, tangled)
  report(outline(tangled), outline(tidied.nodes), tidied.counts)
}

fn tidy_some_html() {
  schema = Schema([Kind { name: "b" }, Kind { name: "i" }, Kind { name: "span[color]" }])
  tangled = `<b>One <i>tangled</b> old sentence<span style="color:red"></span></i><i>.`
  tidied = inline_html.tidy(schema, tangled)
  report(tangled, tidied.html, tidied.counts)
}

fn outline(nodes: [Node]) -> Text {
  parts = nodes.map(node => match node {
    :text(text) => text
    :atom(name) => "<{name}>"
    :wrapper(mark, children) if mark.value.is_empty() => "{mark.kind}[{outline(children)}]"
    :wrapper(mark, children) => "{mark.kind}={mark.value}[{outline(children)}]"
  })

  parts.join("")
}

fn report(before: Str, after: Str, counts: Counts) {
  Console.print("before:  {before}")
  Console.print("after:   {after}")
  Console.print(
    "removed: {counts.empty} empty, {counts.redundant} redundant, {counts.merged} merged"
  )
  Console.print("added:   {counts.split} by splitting\n")
}
