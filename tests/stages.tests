// Examples whose answers depend on the order of the stages that core/styles goes through, or on a
// difference between two of them that's easy to take for an accident.

import tidyinline { Counts, Kind, Schema }
import tidyinline/document_html
import tidyinline/inline_html
import ./styles { schema_of, spans }

const usual_kinds: List<Text> = [
  "b",
  "b[font-weight]",
  "p",
  "small",
  "font[size]",
  "u[class]",
  "span[id]",
  "span[color]",
  "span[font-size]",
  "span[font-weight]",
]

fn check_inline(source: Str, html: Str, counts: Counts, schema: Schema = schema_of(usual_kinds)) {
  expect inline_html.tidy(schema, source) == inline_html.Tidied { html, counts }
}

fn check_document(source: Str, html: Str, counts: Counts, schema: Schema = schema_of(usual_kinds)) {
  expect document_html.tidy(schema, source) == document_html.Tidied { html, counts, undeclared: [] }
}

fn check_both(source: Str, html: Str, counts: Counts, schema: Schema = schema_of(usual_kinds)) {
  check_inline(source, html, counts, schema)
  check_document(source, html, counts, schema)
}

const link = `<a href="/g">`
const partly = `<span style="color:red">See <a href="/g">the</a></span><a href="/g"> guide</a>`
const joined = `<span style="color:red">See </span><a href="/g">the guide</a>`

fn red(inside: Str) -> Text { spans(["color:red"], inside) }

fn paragraph(style: Str, inside: Str) -> Text { "<p style=\"{style}\">{inside}</p>" }

test "a link that's partly in a color is joined, unless the color has a higher priority" {
  check_both(partly, joined, Counts { merged: 1 })
  check_both(partly, partly, Counts {}, schema_of([], [Kind { name: "span[color]", priority: 2 }]))
}

test "a link with no style takes a color from part of it, rather than be put inside it" {
  check_both(red("{link}a</a>") + "{link}{red("b")}</a>", "{link}a{red("b")}</a>", Counts {
    redundant: 1,
    merged: 1,
  })
}

test "a styled link is put inside a rival, rather than have a span bring its value back" {
  styled = `<a href="/g" style="font-weight:400">`
  check_both("<b>{styled}x</a></b>{styled}<b>y</b></a>", "<b>{styled}x<b>y</b></a></b>", Counts {
    merged: 1,
  })
}

test "a link that has no other way to stay whole is put inside a tied span" {
  tied = `<span style="color:1em">`
  check_both(
    "{link}{tied}{red("x")}</span></a>{tied}{link}y</a></span>",
    "{tied}{link}{tied}{red("x")}</span>y</a></span>",
    Counts { merged: 1 },
  )
}

test "each level of a mark that stacks is freed, and not just the outermost" {
  (bold, both) = (`<b class="j" style="color:blue">`, `<span style="color:red;font-size:9px">`)
  schema = schema_of(
    ["span[color]", "span[font-size]"],
    [
      Kind { name: "b[class color]", priority: -1 },
      Kind { name: "span[color font-size]", nesting: :stacks },
    ],
  )

  check_both(
    "{bold}{both}{bold}{both}x</span></b>y</span></b>",
    "{both}{both}{bold}{red("x")}</b></span>{bold}{red("y")}</b></span>",
    Counts { split: 2 },
    schema,
  )
}

test "a font element inside an identical one is redundant, even with a size of +1" {
  font = `<font size="+1">`
  check_both("{font}{font}x</font></font>", "{font}x</font>", Counts { redundant: 1 })
}

test "a span is redundant around an element whose style gives the same value" {
  bold = `<b style="font-weight:400">x</b>`
  check_both(spans(["font-weight:400"], bold), bold, Counts { redundant: 1 })
}

test "blocks with a style, with styled contents and with neither are tidied in one document" {
  check_document(
    paragraph("color:red", partly) + "<p>{partly}</p><p><b>a</b><b>b</b></p>",
    paragraph("color:red", "See {link}the guide</a>") + "<p>{joined}</p><p><b>ab</b></p>",
    Counts { redundant: 1, merged: 3 },
  )
}

test "a class holds a span inside it only in the block whose value the span repeats" {
  in_class = `<u class="k">` + "{red("x")}</u>"
  check_document(
    paragraph("color:red", in_class) + paragraph("color:blue", in_class),
    paragraph("color:red", in_class) + paragraph("color:blue", red(`<u class="k">x</u>`)),
    Counts {},
  )
}

test "a block's value doesn't count if the property all comes after it" {
  sized = spans(["font-size:12px"], "x")
  reset = paragraph("font-size:12px;all:initial", sized)
  check_document(reset, reset, Counts {})

  style = "all:initial;font-size:12px"
  check_document(paragraph(style, sized), paragraph(style, "x"), Counts { redundant: 1 })
}

test "a block's size doesn't make small inside small count twice" {
  check_document(
    paragraph("font-size:12px", "<small><small>x</small></small>"),
    paragraph("font-size:12px", "<small>x</small>"),
    Counts { redundant: 1 },
  )
}

test "a repeat that only a last resort can drop goes, though the first pass changes nothing" {
  size = Kind { name: "span[font-size]", excludes: ["b"] }
  check_document(
    paragraph("color:red", spans(["color:red;font-size:9px"], "x")),
    paragraph("color:red", spans(["font-size:9px"], "x")),
    Counts {},
    schema_of(["b", "span[color font-size]"], [size]),
  )
}

test "the inline call merges declared blocks, and repeats an id that it splits" {
  check_inline("<p>a</p><p>b</p>", "<p>ab</p>", Counts { merged: 1 })
  check_inline(
    `<span id="a">x<span id="b">y</span>z</span>`,
    `<span id="a">x</span><span id="b">y</span><span id="a">z</span>`,
    Counts { split: 1 },
  )
}

test "a document loses its icon links, its references and Outlook's conditions" {
  check_document(
    `<![if !mso]><p>caf&eacute;<a href="/fb" class="icon"></a></p><![endif]>`,
    "<!--[if !mso]--><p>café</p><!--[endif]-->",
    Counts { empty: 1 },
  )
}
