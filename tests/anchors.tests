// Empty elements that links point to.

import html
import random
import tidyinline { Counts, Kind, Nesting, Schema, UnknownKind }
import tidyinline/inline_html
import ./checks { Call }
import ./paragraphs
import ./schemas { editor_schema, schema_of }
import ./styles { inline }

test "an anchor is kept, with its attributes" {
  anchor = each(
    `<a name="top"></a>`,
    `<a href="/g" id="top" style="Color: red"></a>`,
    `<span id=""></span>`,
  )
  inline.check_unchanged(
    each("{anchor}Title", "<b>{anchor}</b>", "{anchor}{anchor}"),
    editor_schema(),
  )
}

test "an anchor is an atom, so marks go on around it, and it isn't counted" {
  inline.check(
    `<a name="top"></a><b>a</b><b><span id="n"><i></i></span>b</b><a href="/g"></a>`,
    `<a name="top"></a><b>a<span id="n"></span>b</b>`,
    Counts { empty: 2, merged: 1 },
    editor_schema(),
  )
}

test "an anchor is kept even if something other than its end tag closes it" {
  inline.check("x<A NAME=top>", `x<a name="top"></a>`, Counts {})
  inline.check("<a name=top><a href=/g>x", `<a name="top"></a><a href="/g">x</a>`, Counts {})
  inline.check("<b><span id=n></b>x", `<b><span id="n"></span></b>x`, Counts {}, editor_schema())
}

test "an anchor's kind has to be declared, as do those of the elements in it" {
  expect inline_html.tidy(editor_schema(), "<i id=n></i>") fails UnknownKind { name: "i[id]" }
  expect inline_html.tidy(editor_schema(), "<a id=n><u></u></a>") fails UnknownKind { name: "u" }
}

test "an empty element that isn't an anchor is dropped" {
  empty = each(`<i class="icon"></i>`, `<i name="n"></i>`, `<a title=" id=" data-id="n"></a>`)
  inline.check("{empty}x", "x", Counts { empty: 1 }, schema_of(["i[class]", "i[name]"]))
}

test "anchors inside each other are all kept" {
  inner = `<span id="b"><span id="c"></span></span>`
  inline.check_unchanged(inner, editor_schema())
  inline.check(
    "<span id=a>{inner}</span>",
    `<span id="a"></span>` + inner,
    Counts {},
    editor_schema(),
  )
}

fn drawn_schema(edit rng: random.Rng) -> Schema {
  names = "a|b|b[id]|i|i[id]|span[id]|span[font-size]|span[font-size id]".split('|').list()
  var kinds = names.map(name => Kind {
    name,
    nesting: if rng.below(4) == 0 { Nesting.all[rng.below(3)] } else { :replaces },
    priority: rng.below(2),
  })

  if rng.below(2) == 0 { paragraphs.add_exclusions(edit kinds, edit rng) }
  Schema(kinds)
}

// Draws well-formed HTML, most of it empty. Each `#` is for a number.
fn drawn_html(edit rng: random.Rng, depth: Int = 0, in_link: Bool = false) -> Text {
  tags: List<Text> = [
    "b",
    "i",
    "b id=#",
    "i id=#",
    "span id=#",
    "span id=#",
    "span style=font-size:1px",
    "span id=# style=font-size:1px",
    "span id=# style=font-size:2em",
    "a href=x",
    "a name=#",
  ]

  List
    .filled_by(1 + rng.below(2), _ => {
      if rng.below(6) < depth { return copy ["", "", "", "x"][rng.below(4)] }
      tag = tags[rng.below(tags.size - if in_link { 2 } else { 0 })]
      name = tag.cut(' ').0
      "<{tag}>{drawn_html(edit rng, depth + 1, in_link or name == "a")}</{name}>"
    })
    .join("")
}

// Where an element with an id or a name begins and ends, in bytes of text.
data Target { name: Text, start: Int, end: Int }

fn targets(source: Str) -> List<Target> {
  var found = List<Target>(), open = List<(Text?, Int)>(), at = 0
  for token in html.tokenizer(source) {
    match token {
      :start(tag) => open.push(((tag.get("id") else tag.get("name")).map(name => copy name), at))
      :end(_) => if open.pop() is some((some(name), start)) {
        found.push(Target { name, start, end: at })
      }
      :text(text) => at += text.size
      :comment(_) => panic("none is drawn")
    }
  }

  found
}

test "a link to an element with no text still leads to the same place" (seed: u32) {
  set_time_limit(120s)
  var rng = random.new(seed), source = ""
  schema = drawn_schema(edit rng)
  for number, piece in drawn_html(edit rng).split('#').list() {
    source.add(if number == 0 { piece } else { "{number}{piece}" })
  }

  once = Call.inline.tidy_and_count(schema, source)
  after = targets(once.html)
  expect targets(source).filter(target => target.start == target.end and not after.has(target))
    == []
}
