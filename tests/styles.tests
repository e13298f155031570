// Examples of HTML whose elements have style attributes.

import tidyinline { Counts, Kind, Schema }
import tidyinline/inline_html
import ./checks { Checker }
import ./schemas { schema_of }
import ./writing { spans }

const usual_kinds: List<Text> = [
  "b",
  "span[color]",
  "span[font-size]",
  "span[color font-size]",
  "span[font]",
  "span[font font-size]",
  "span[font-family]",
]

pub const inline = Checker { calls: [:inline], schema: schema_of(usual_kinds) }

test "a semicolon or colon in quotes is part of a value" {
  inline.check_unchanged(`<span style="font-family:'A;b:c'">x</span>`)
}

// Each of these is a whole piece of a value, as CSS reads it.
const value_pieces: List<Text> = [
  "x",
  "1 2",
  "'a;b:c'",
  "&quot;a;b:'&quot;",
  `'a\';b:c'`,
  "'/*'",
  "')'",
  "(a;b:c)",
  "[a;b:c]",
  "\{a;b:c\}",
  "f(g(;)a;b:c)",
  "(];b:c)",
  "(')';b:c)",
  " url(data:a;b:c)",
  " URL(a/*b;c:d)",
  " url(it's;b:c)",
  " url( ');b:c')",
  " my-url(1 ');b:c')",
  " éurl(1 ');b:c')",
  "'\\\n;b:c'",
  "'\\&#13;;b:c'",
  "'\\&#13;\n;b:c'",
  `\;b:c`,
  `\'`,
  `\ `,
  "x/*;b:'*/x",
]

test "a span's kind names just the properties that it sets" (first: List<u8>, second: List<u8>) {
  (color, size) = (drawn_value(first), drawn_value(second))
  inline.check_unchanged(`<span style="` + "color:{color};font-size:{size}" + `">x</span>`)
}

fn drawn_value(picks: [u8]) -> Text {
  "x" + picks.map(pick => value_pieces[Int(pick) % value_pieces.size]).join("")
}

const blue_12 = `<span style="color:blue;font-size:12px">x</span>`

test "a span that sets two properties stays one span" { inline.check_unchanged(blue_12) }

test "an outer span that's wholly overridden is removed" {
  inline.check(`<span style="color:red">` + blue_12 + "</span>", blue_12, Counts { redundant: 1 })
}

test "an outer span's other properties are kept" {
  inline.check(
    `<span style="color:blue;font-size:12px"><span style="color:red">x</span></span>`,
    `<span style="color:red;font-size:12px">x</span>`,
    Counts { merged: 1 },
  )
}

test "a longer value goes outside, and the one that it overrode doesn't come back" {
  inline.check(
    `<span style="color:red;font-size:12px">a<span style="color:blue">b</span></span>`
      + `<span style="color:blue">cde</span>`,
    `<span style="color:red;font-size:12px">a</span>`
      + `<span style="color:blue"><span style="font-size:12px">b</span>cde</span>`,
    Counts { merged: 1, split: 1 },
  )
}

test "a link's value overrides a span's" {
  link = `<a href="/g" style="color:blue">x</a>`
  inline.check(`<span style="color:red">` + link + "</span>", link, Counts { redundant: 1 })
}

test "a span stays inside the link that it overrides, though its value lasts longer" {
  inline.check_unchanged(
    `<a href="/g" style="color:blue"><span style="color:red">b</span></a>`
      + `<span style="color:red">cde</span>`
  )
}

test "a value that goes on past the link that it overrides is outside a shorter mark" {
  (link, red) = (`<a href="/g" style="color:blue">`, `<span style="color:red">`)
  inline.check(
    "{link}<b>{red}x</span></b></a>{red}yy</span>",
    "{link}{red}<b>x</b></span></a>{red}yy</span>",
    Counts {},
  )
}

test "a shorthand and its part stay in their order" {
  inline.check_unchanged(`<span style="font-size:20px;font:12px serif">x</span>`)
  inline.check_unchanged(`<span style="font:12px serif;font-size:20px">x</span>`)
}

test "elements that disagree keep their order, and those that agree needn't" {
  schema = schema_of(["b[color]", "i[color]"])
  (red_i, blue_i) = (`<i style="color:red">`, `<i style="color:blue">`)
  inline.check_unchanged("{blue_i}{red_b}x</b></i>", schema)
  inline.check_unchanged("{red_b}{blue_i}x</i></b>{blue_i}yy</i>", schema)
  inline.check(
    "{red_b}{red_i}x</i></b>{red_i}yy</i>",
    "{red_i}{red_b}x</b>yy</i>",
    Counts { merged: 1 },
    schema,
  )
}

test "elements that override the same one go in the standard order, however they were nested" {
  schema = schema_of(["b[color]", "i[width]", "u[color width]"])
  (outer, wide) = (`<u style="color:blue;width:1">`, `<i style="width:2">`)
  source = outer + each("{red_b}{wide}x</i></b></u>", "{wide}{red_b}x</b></i></u>")
  inline.check(source, "{outer}{red_b}{wide}x</i></b></u>", Counts {}, schema)
  inline.check(
    "{source}{wide}y</i>",
    "{outer}{wide}{red_b}x</b></i></u>{wide}y</i>",
    Counts {},
    schema,
  )
}

test "a repeated element brings its value back" {
  (red, blue) = (`<b style="color:red">`, `<i style="color:blue">`)
  inline.check(
    "{red}1{blue}2{red}3</b></i></b>",
    "{red}1{blue}2</i></b>{blue}{red}3</b></i>",
    Counts { split: 1 },
    schema_of(["b[color]", "i[color]"]),
  )
}

test "styled kinds accumulate or stack as they're declared to, and keep their order" {
  schema = schema_of(
    ["span[color]"],
    [
      Kind { name: "span[font-size]", nesting: :stacks },
      Kind { name: "span[text-decoration]", nesting: :accumulates },
    ],
  )

  (double, half) = (`<span style="font-size:2em">`, `<span style="font-size:.5em">`)
  inline.check_unchanged("{double}{double}{half}{double}x</span></span></span></span>", schema)

  (under, over) =
    (`<span style="text-decoration:underline">`, `<span style="text-decoration:overline">`)
  both = "{under}{over}x</span></span>"
  inline.check("{over}{both}</span>", both, Counts { redundant: 1 }, schema)
}

test "spans are merged however their styles are spelled, and other elements keep their spelling" {
  inline.check(
    `<span style="font-size: 12px; COLOR: blue;">x</span>` + blue_12,
    `<span style="color:blue;font-size:12px">xx</span>`,
    Counts { merged: 1 },
  )

  inline.check_unchanged(`<a href="/g" style="font-size: 12px; COLOR: blue;">x</a>`)
}

test "a property lasts as long as its value does" {
  inline.check(
    `<span style="color:blue">a</span>` + blue_12 + `<span style="color:blue">b</span>`,
    `<span style="color:blue">a<span style="font-size:12px">x</span>b</span>`,
    Counts { merged: 2, split: 1 },
  )
}

test "a span that repeats a value is redundant" {
  inline.check(
    `<span style="color:blue;font-size:12px">x<span style="color:blue">x</span>x</span>`,
    `<span style="color:blue;font-size:12px">xxx</span>`,
    Counts { redundant: 1 },
  )
}

test "only kinds that the schema has are written" {
  inline.check_unchanged(`<span style="color:red"><span style="font-family:A">x</span></span>`)
  inline.check(
    `<span style="color:red;font-size:12px"><a href="/g" style="color:blue">x</a></span>`,
    `<a href="/g" style="color:blue">` + blue_12 + "</a>",
    Counts {},
    schema_of(["span[color font-size]"]),
  )
}

test "a span stays one span, however many properties it sets" {
  names = List.filled_by(300, number => "p{number}").sorted()
  style = names.map(name => "{name}:1").join(";")
  singles = names.map(name => "span[{name}]").first_items(each(0, 100, 300))
  inline.check_unchanged(
    "<span style=\"{style}\">x</span>",
    schema_of(["span[{names.join(" ")}]"] + singles),
  )
}

test "a shorthand and its part stay together, and what overrides one of them comes last" {
  both = `<span style="font-size:20px;font:12px serif">x</span>`
  inline.check_unchanged(`<span style="font:12px serif">yy</span>` + both)
  inline.check(
    `<span style="font-size:20px;font:12px serif"><span style="font-size:30px">x</span></span>`,
    `<span style="font:12px serif;font-size:30px">x</span>`,
    Counts { redundant: 1 },
  )
}

test "a kind of span that sets several properties has its priority" {
  inline.check_unchanged(
    `<span style="color:red;font-size:12px">1<a href="/g">2</a></span><a href="/g">345</a>`,
    schema_of(
      ["span[color]", "span[font-size]"],
      [Kind { name: "span[color font-size]", priority: 2 }],
    ),
  )
}

test "regrouping doesn't get around an exclusion, or a kind that stacks" {
  schema = schema_of(
    ["span[color font-size]", "span[color]"],
    [
      Kind { name: "code", excludes: ["span[color]"] },
      Kind { name: "span[font-size]", nesting: :stacks },
    ],
  )

  inline.check(`<span style="color:red"><code>x`, "<code>x</code>", Counts { redundant: 1 }, schema)
  inline.check_unchanged("<code>{blue_12}</code>", schema)
  inline.check_unchanged(
    `<span style="color:red;font-size:12px">a<span style="font-size:2em">b</span></span>`,
    schema,
  )
}

test "a span's property isn't overridden by one whose name only looks the same" {
  schema = schema_of(["span[color]", "span[--gap]"])
  inline.check_unchanged(`<span style="--Gap:1"><span style="--gap:2">x</span></span>`, schema)
  inline.check_unchanged(`<span color="blue"><span style="color:red">x</span></span>`, schema)
}

const red_b = `<b style="color:red">`
const blue_link = `<a href="/g" style="color:blue">`

test "a link stays inside an element that it overrides, if that holds all of it" {
  inline.check_unchanged("{red_b}{blue_link}x</a></b>", schema_of(["b[color]", "span[color]"]))
  inline.check_unchanged("{red_b}1{blue_link}2</a>3</b>", schema_of(["b[color]"]))
}

test "a link is joined around an element that it overrides, and a span brings its value back" {
  inline.check(
    "{red_b}{blue_link}x</a></b>{blue_link}y</a>",
    blue_link + red_b + `<span style="color:blue">x</span></b>y</a>`,
    Counts { merged: 1, split: 1 },
    schema_of(["b[color]", "span[color]"]),
  )
}

test "if no span can bring a link's value back, the element inside takes it, unless it accumulates" {
  source = "{red_b}{blue_link}x</a></b>{blue_link}y</a>"
  inline.check(
    source,
    blue_link + `<b style="color:blue">x</b>y</a>`,
    Counts { merged: 1 },
    schema_of(["b[color]"]),
  )
  inline.check_unchanged(source, schema_of([], [Kind { name: "b[color]", nesting: :accumulates }]))
}

test "a span with other attributes keeps them, and loses a value that a span overrides" {
  schema = schema_of(["span[class color]", "span[color]"])
  inline.check(
    `<span class="c" style="color:red"><span style="color:blue">x</span></span>`,
    `<span class="c" style="color:blue">x</span>`,
    Counts { redundant: 1 },
    schema,
  )

  inline.check_unchanged(
    `<span class="c" style="color:red">1` + blue_link + "2</a>3</span>",
    schema,
  )
}

test "a span with other attributes isn't split by a span of lower priority" {
  inline.check_unchanged(
    `<span class="c" style="color:red">1<span style="color:blue">2</span>3</span>`,
    schema_of(["span[color]"], [Kind { name: "span[class color]", priority: 1 }]),
  )
}

test "a span of higher priority isn't split where another element gives the same value" {
  inline.check_unchanged(
    spans(["color:red"], "1{red_b}2</b>3"),
    schema_of(["b[color]"], [Kind { name: "span[color]", priority: 1 }]),
  )
}

test "a span isn't taken apart into two that both set its size" {
  inline.check_unchanged(
    `<span style="color:red;font-family:A;font-size:2em">x</span>`
      + `<span style="color:red;font-size:2em">y</span>`,
    schema_of([
      "span[color font-size]",
      "span[font-family font-size]",
      "span[color font-family font-size]",
    ]),
  )
}

test "a span isn't cut in two where an element inside it repeats a value" {
  high = ["span[left top]", "span[color left top]"].map(name => Kind { name, priority: 1 })
  inline.check_unchanged(
    `<span style="color:red;left:0;top:0">x<u style="top:0">y</u></span>`,
    schema_of(["span[color]", "u[top]"], high),
  )
}

test "no element's property is overridden by one whose name only looks the same" {
  schema = schema_of(["b[color]", "b[--gap]", "span[color color]"])
  inline.check_unchanged(`<b style="--Gap:1"><b style="--gap:2">x</b></b>`, schema)
  inline.check_unchanged(`<b style="color:red"><b color="blue">x</b>y</b>`, schema)
  inline.check_unchanged(
    `<span color="1" style="color:red"><span style="color:tan;color:blue">x</span></span>`,
    schema,
  )
}

test "a font's color attribute does set the color" {
  (attribute, style) = (`<font color="blue">`, `<font style="color:red">`)
  (outer, inner) = each((attribute, style), (style, attribute))
  inline.check("{outer}{inner}x", "{inner}x</font>", Counts { redundant: 1 }, schema_of([
    "font[color]",
  ]))
}

test "a property with no value overrides nothing" {
  schema = schema_of(["b[color]", "span[color]"])
  (name, blank) = (each("b", "span"), each("color:", "color:!important"))
  inline.check_unchanged(
    "<{name} style=\"color:red\">1<{name} style=\"{blank}\">2</{name}></{name}>",
    schema,
  )
  inline.check_unchanged(
    `<span style="color:red">1<a href="/g" style="color: ;">2</a></span>`,
    schema,
  )
}

test "a span with an empty style is merged with one that has none" {
  inline.check(
    `<span class="c" style="">1</span><span class="c">2</span><span class="c" style=" ;">3</span>`,
    `<span class="c">123</span>`,
    Counts { merged: 2 },
    schema_of(["span[class]"]),
  )
}

test "a side that's named in two ways keeps its last color" {
  inline.check_unchanged(
    `<span style="border-left-color:red;border-inline-start-color:blue">x</span>`,
    schema_of(["span[border-inline-start-color border-left-color]"]),
  )
}
