// Examples of spans that repeat the values in their block's style.

import tidyinline { Counts, Kind, Schema }
import tidyinline/document_html { Tidied }
import ./checks { Checker }
import ./schemas { schema_of }
import ./writing { paragraph, red, spans }

const usual_kinds: List<Text> = [
  "b",
  "span[color]",
  "span[font-family]",
  "span[font-size]",
  "span[color font-size]",
  "span[background-color]",
]

fn usual_and(names: [Text], others: [Kind] = []) -> Schema {
  schema_of(usual_kinds + names, others)
}

const document = Checker { calls: [:document], schema: usual_and([]) }

fn in_red(inside: Str) -> Text { paragraph("color:red", inside) }

fn blue(inside: Str) -> Text { spans(["color:blue"], inside) }

test "a span with nothing left goes, and counts as redundant" {
  document.check(
    `<p style="color:red"><span style="color:red">a</span> b</p>`,
    `<p style="color:red">a b</p>`,
    Counts { redundant: 1 },
  )

  document.check(in_red(red("")), in_red(""), Counts { empty: 1 })
  document.check(
    in_red(red("<q>a</q><br>")),
    in_red("<q>a</q><br>"),
    Counts { redundant: 1 },
    undeclared: ["q"],
  )
}

test "what a dropped span held is tidied with its neighbors" {
  document.check(
    `<h2 style="font-family:Arial;font-size:20px"><b>a</b><span style="font-size:20px">`
      + `<span style="font-family:Arial"><b>b</b></span></span></h2>`,
    `<h2 style="font-family:Arial;font-size:20px"><b>ab</b></h2>`,
    Counts { redundant: 2, merged: 1 },
  )
}

test "a span that loses a repeat keeps its other properties" {
  document.check(
    `<li style="COLOR: red; margin: 0"><span style="color:red;font-size:12px">a</span>`
      + `<span style="font-size:12px">b</span></li>`,
    `<li style="COLOR: red; margin: 0"><span style="font-size:12px">ab</span></li>`,
    Counts { merged: 1 },
  )
}

test "it can take several kinds to give what's left of a span" {
  document.check(
    in_red(spans(["color:red;font-family:x;font-size:12px"], "a")),
    in_red(spans(["font-family:x", "font-size:12px"], "a")),
    Counts { split: 1 },
    usual_and(["span[color font-family font-size]"]),
  )
}

test "a span keeps its repeat if no kinds give just its other properties" {
  document.check_unchanged(
    `<p style="color:red"><span style="color:red;font-size:12px">a</span></p>`,
    Schema([Kind { name: "span[color font-size]" }]),
  )

  document.check_unchanged(
    in_red(spans(["color:red;left:0;opacity:.5;top:0"], "a")),
    schema_of(["span[color left opacity top]", "span[left opacity]", "span[opacity top]"]),
  )
}

test "a span that can't lose its repeats doesn't hold back another" {
  (both, stuck) = ("color:red;font-size:12px", "font-size:12px;top:0")
  document.check(
    paragraph(both, red("a" + spans([stuck], "b"))),
    paragraph(both, "a" + spans([stuck], "b")),
    Counts { redundant: 1 },
    usual_and(["span[font-size top]"]),
  )
}

test "a span doesn't lose just some of its repeats, unless it could have been two" {
  (both, stuck) = ("color:red;font-size:12px", "font-size:12px;top:0")
  source = paragraph(both, spans(["color:red;{stuck}"], "a"))
  names: List<Text> = ["span[color font-size top]", "span[font-size top]"]
  document.check_unchanged(source, schema_of(names))
  document.check(source, paragraph(both, spans([stuck], "a")), Counts {}, usual_and(names))
}

test "only a span's color, family or size is dropped, and only for its own block's value" {
  document.check_unchanged(
    each(
      `<p style="color:red"><span style="color:blue">a</span><span style="color:RED">b</span></p>`,
      `<div style="color:red"><p><span style="color:red">a</span></p></div>`,
      `<p style="background-color:yellow"><span style="background-color:yellow">a</span></p>`,
      `<p style="color:red"><span id="k" style="color:red">a</span></p>`,
      `<html style="color:red"><span style="color:red">a</span></html>`,
      in_red(`<b style="color:red">a</b><a href="x" style="color:red">b</a>`),
      in_red(`<button><span style="color:red">a</span></button>`),
    ),
    usual_and(["b[color]", "span[class color]"]),
  )

  (source, kept) = each(
    (`<p style="color:red"><q><span style="color:red">a</span></q></p>`, "q"),
    (`<q style="color:red"><span style="color:red">a</span></q>`, "q[color]"),
    (
      in_red(`<span class="c" style="color:red">a</span><span style="color:red;top:0">b</span>`),
      "span[color top]",
    ),
  )

  document.check_unchanged(source, usual_and(["b[color]", "span[class color]"]), [kept])
}

test "each block has its own values" {
  inside = red("a") + blue("b")
  document.check(
    `<div id="d" style="color:blue">` + "{inside}{in_red(inside)}<p>{inside}</p>{inside}</div>",
    `<div id="d" style="color:blue">`
      + "{red("a")}b{in_red("a" + blue("b"))}<p>{inside}</p>{red("a")}b</div>",
    Counts { redundant: 3 },
  )
}

test "a block's style is read as a span's is" {
  same = each(" Color /**/ : red ;; top", "color:blue;color:red", "color:red;color:")
  document.check(paragraph(same, red("a")), paragraph(same, "a"), Counts { redundant: 1 })
  document.check_unchanged(
    paragraph(each("color:red;color:blue", "color:blue!important;color:red"), red("a"))
  )
}

test "a property that a span gives twice goes if the one that wins is a repeat" {
  schema = usual_and(["span[color color]"])
  document.check(
    in_red(spans(["color:blue;color:red"], "a")),
    in_red("a"),
    Counts { redundant: 1 },
    schema,
  )
  document.check_unchanged(in_red(spans(["color:red;color:blue"], "a")), schema)
}

test "a span that a repeat overrides doesn't get its text back" {
  document.check(in_red(blue("a{red("b")}c")), in_red("{blue("a")}b{blue("c")}"), Counts {
    redundant: 1,
    split: 1,
  })

  document.check(in_red(red("a{blue("b")}")), in_red("a{blue("b")}"), Counts { redundant: 1 })
}

test "a value stays where it overrides another element's" {
  document.check_unchanged(in_red(`<a href="x" style="color:blue">` + "a{red("b")}</a>"))
  document.check(in_red(`<a rel="x">` + "{red("a")}</a>"), in_red(`<a rel="x">a</a>`), Counts {
    redundant: 1,
  })
}

test "a repeat stays where it undoes an element that sets its property by default, or has a class" {
  source = each(
    `<table><tr><td style="color:#fff;background:#036"><a href="/buy">`
      + `<span style="color:#fff">Buy now</span></a></td></tr></table>`,
    paragraph("font-size:12px", "<small>{spans(["font-size:12px"], "x")}</small>"),
    paragraph("font-family:Arial", "<code>{spans(["font-family:Arial"], "x")}</code>"),
    paragraph("font-size:12px", spans(["font:20px serif", "font-size:12px"], "x")),
    in_red(`<span class="k">` + "{red("x")}</span>"),
    in_red(`<u class="k">` + "{red("x")}</u>" + `<u class="j">` + "{red("y")}</u>"),
    in_red(`<b style="color:red"><u class="k">` + "a{red("x")}</u>b</b>"),
    in_red(
      `<font color="blue">` + "{red("x")}</font>" + `<font color="green">` + "{red("y")}</font>"
    ),
  )

  others = "small code font[color] span[font] span[class] u[class] b[color]"
  document.check_unchanged(source, usual_and(others.words().map(name => copy name)))
}

test "a repeat goes outside a link or a class, and inside an element that sets something else" {
  document.check(
    in_red("<b>{red("x")}</b>" + red(` or <a href="/g">y</a>`)),
    in_red(`<b>x</b> or <a href="/g">y</a>`),
    Counts { redundant: 2 },
  )

  (source, schema) = (`<u class="k">x</u>`, usual_and(["u[class]"]))
  document.check(in_red(red(source)), in_red(source), Counts { redundant: 1 }, schema)
}

test "a class only holds in a value that repeats the block's" {
  start = `<u class="k">`
  document.check(
    in_red("{start}{blue("x")}</u>"),
    in_red(blue("{start}x</u>")),
    Counts {},
    usual_and(["u[class]"]),
  )
}

test "a relative value is no repeat, but what it's relative to can be" {
  style = each("font-size:2em", "font-size:larger", "color:inherit")
  document.check_unchanged(paragraph(style, spans([style], "a")))
  document.check(
    paragraph("font-size:20px", spans(["font-size:20px", "font-size:80%"], "a")),
    paragraph("font-size:20px", spans(["font-size:80%"], "a")),
    Counts { redundant: 1 },
  )

  document.check_unchanged(
    paragraph(
      "font-size:20px",
      `<a style="font-size:80%">` + spans(["font-size:20px"], "a") + "</a>",
    )
  )
}

test "a size in lh or cap is relative, and so is a color that mentions currentcolor" {
  style = each("font-size:2lh", "font-size:2cap", "color:color-mix(in srgb,currentcolor,red)")
  document.check_unchanged(paragraph(style, spans([style], "x")))
  document.check_unchanged(spans([style, style], "x"))
}

test "a character that keeps its own spans loses one that has nothing left" {
  (style, inner) = ("color:red;font-family:x", "color:blue;font-family:inherit;font-size:12px")
  link = `<a style="color:1em">a</a>`
  schema = schema_of(["span[color font-family]", "span[color font-family font-size]"])
  document.check_unchanged(spans([style, inner], link), schema)
  document.check(
    paragraph(style, spans([style, inner], link)),
    paragraph(style, spans([inner], link)),
    Counts { redundant: 1 },
    schema,
  )
}

test "a tied span keeps all its values" {
  document.check_unchanged(
    in_red(spans(["color:red;text-decoration:underline"], "a")),
    usual_and(["span[text-decoration]", "span[color text-decoration]"]),
  )
}

test "a span that isn't regrouped loses its repeats too" {
  odd = each(
    Kind { name: "span[color]", nesting: :accumulates },
    Kind { name: "span[color]", nesting: :stacks },
    Kind { name: "span[color]", excludes: ["b"] },
  )

  both = Kind { ..odd, name: "span[color font-size]" }
  schema = schema_of(["b", "span[font-size]", "span[class color]"], [odd, both])
  document.check(in_red(red(red("a"))), in_red("a"), Counts { redundant: 2 }, schema)
  document.check(
    in_red(red("a{blue("b")}")),
    in_red("a{blue("b")}"),
    Counts { redundant: 1 },
    schema,
  )
  document.check(
    in_red(spans(["color:red;font-size:12px"], "a") + spans(["font-size:12px"], "b")),
    in_red(spans(["font-size:12px"], "ab")),
    Counts { merged: 1 },
    schema,
  )

  document.check_unchanged(in_red(`<a style="color:blue">` + "a{red("b")}</a>"), schema)
  document.check_unchanged(in_red(`<span class="c" style="color:red">a</span>`), schema)
  document.check_unchanged(
    in_red(spans(["color:red;font-size:12px"], "a")),
    schema_of(["b"], [both]),
  )
}

test "a span that goes still takes away what it excludes" {
  schema = schema_of(["b"], [Kind { name: "span[color]", excludes: ["b"] }])
  document.check(in_red("<b>{red("a")}</b>"), in_red("a"), Counts { redundant: 2 }, schema)
}

test "what's left of a span can have a kind that's in an exclusion, unless that would apply" {
  schema = schema_of(
    ["sub"],
    [
      Kind { name: "span[color font-size]", nesting: each(:replaces, :accumulates) },
      Kind { name: "span[font-size]", excludes: ["sub"] },
    ],
  )

  document.check_unchanged(in_red(spans(["color:red;font-size:12px"], "<sub>a</sub>")), schema)
  document.check(
    in_red(spans(["color:red;font-size:12px"], "a") + spans(["font-size:12px"], "b")),
    in_red(spans(["font-size:12px"], "ab")),
    Counts { merged: 1 },
    schema,
  )
}

test "a value that tidying turns into a repeat goes at once" {
  schema = schema_of(
    ["b", "span[color]", "span[font-size]"],
    [Kind { name: "span[color font-size]", excludes: ["b"] }],
  )

  (source, expected) =
    (spans(["color:blue;font-size:12px"], red("a")), spans(["font-size:12px"], "a"))
  document.check(in_red(source), in_red(expected), Counts { redundant: 1 }, schema)
}

test "a value stays where it undoes a shorthand" {
  schema = usual_and(["b[font]", "b[all]", "span[font]", "span[font font-size]"])
  (size, font) = ("font-size:12px", "font:20px x")
  document.check_unchanged(
    each(
      paragraph(size, spans(["{font};{size}"], "a")),
      paragraph(size, spans([font], "a" + spans([size], "b"))),
      paragraph(size, "<b style=\"{font}\">{spans([size], "a")}</b>"),
      in_red(`<b style="all:initial">` + "{red("a")}</b>"),
      paragraph("{size};{font}", spans([size], "a")),
      paragraph("{font}!important;{size}", spans([size], "a")),
    ),
    schema,
  )

  style = "{font};{size};color:red"
  inside = "a" + spans([font], red("b"))
  document.check(
    paragraph(style, spans([size], inside)),
    paragraph(style, "a" + spans([font], "b")),
    Counts { redundant: 2 },
    schema,
  )
}

test "a repeat stays where it undoes an attribute of a font element" {
  (attribute, style) =
    each(("color", "color:red"), ("face", "font-family:x"), ("size", "font-size:12px"))
  schema = schema_of(
    ["font[color]", "font[face]", "font[size]", "font[lang]"],
    [Kind { name: "span[{style.cut(':').0}]", nesting: each(:replaces, :accumulates) }],
  )

  (font, other) = ("<font {attribute}=\"7\">", `<font lang="en">`)
  document.check_unchanged(paragraph(style, "{font}{spans([style], "a")}</font>"), schema)
  document.check(
    paragraph(style, "{other}{spans([style], "a{font}b</font>")}</font>"),
    paragraph(style, "{other}a{font}b</font></font>"),
    Counts { redundant: 1 },
    schema,
  )
}

test "a span stays around a heading that would otherwise end its block" {
  start = `<h1 style="color:red">`
  document.check(
    "{start}{red("a<h2>b</h2><p>c</p>")}</h1>",
    "{start}a{red("<h2>b</h2>")}<p>c</p></h1>",
    Counts {},
  )
  document.check("{start}<b>{red("<h2>a</h2>")}</b></h1>", "{start}<b><h2>a</h2></b></h1>", Counts {
    redundant: 1,
  })

  document.check(
    `<li style="color:red">` + red("<h2>a"),
    `<li style="color:red"><h2>a</h2></li>`,
    Counts { redundant: 1 },
  )
}

test "a red paragraph's spans lose their red, as in README.md" {
  document.check(
    in_red(red("a") + spans(["color:red;font-size:9pt"], "b")),
    `<p style="color:red">a<span style="font-size:9pt">b</span></p>`,
    Counts { redundant: 1 },
  )
}

test "a size stays where it makes small inside small count twice" {
  size = "font-size:12px"
  document.check_unchanged(
    paragraph(size, spans([size], "<small><small>x</small></small>")),
    usual_and(["small"]),
  )
}
