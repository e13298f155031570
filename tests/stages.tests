// Examples whose answers depend on the order of the stages that core/styles goes through, or on a
// difference between two of them that's easy to take for an accident.

import tidyinline { Counts, Kind, Schema }
import tidyinline/document_html
import tidyinline/inline_html
import ./checks { Checker }
import ./schemas { schema_of }
import ./writing { paragraph, red, spans }

const usual_kinds: List<Text> = [
  "b",
  "b[font-weight]",
  "p",
  "small",
  "font[size]",
  "u[class]",
  "span[id]",
  "span[color]",
  "span[font-size]",
  "span[font-weight]",
]

const inline = Checker { calls: [:inline], schema: schema_of(usual_kinds) }
const document = Checker { ..inline, calls: [:document] }
const both = Checker { ..inline, calls: [:inline, :document] }

const link = `<a href="/g">`
const partly = `<span style="color:red">See <a href="/g">the</a></span><a href="/g"> guide</a>`
const joined = `<span style="color:red">See </span><a href="/g">the guide</a>`

test "a link that's partly in a color is joined, unless the color has a higher priority" {
  both.check(partly, joined, Counts { merged: 1 })
  both.check_unchanged(partly, schema_of([], [Kind { name: "span[color]", priority: 2 }]))
}

test "a link with no style takes a color from part of it, rather than be put inside it" {
  both.check(red("{link}a</a>") + "{link}{red("b")}</a>", "{link}a{red("b")}</a>", Counts {
    redundant: 1,
    merged: 1,
  })
}

test "a styled link is put inside a rival, rather than have a span bring its value back" {
  styled = `<a href="/g" style="font-weight:400">`
  both.check("<b>{styled}x</a></b>{styled}<b>y</b></a>", "<b>{styled}x<b>y</b></a></b>", Counts {
    merged: 1,
  })
}

test "a link that has no other way to stay whole is put inside a tied span" {
  tied = `<span style="color:1em">`
  both.check(
    "{link}{tied}{red("x")}</span></a>{tied}{link}y</a></span>",
    "{tied}{link}{tied}{red("x")}</span>y</a></span>",
    Counts { merged: 1 },
  )
}

test "each level of a mark that stacks is freed, and not just the outermost" {
  (bold, span) = (`<b class="j" style="color:blue">`, `<span style="color:red;font-size:9px">`)
  schema = schema_of(
    ["span[color]", "span[font-size]"],
    [
      Kind { name: "b[class color]", priority: -1 },
      Kind { name: "span[color font-size]", nesting: :stacks },
    ],
  )

  both.check(
    "{bold}{span}{bold}{span}x</span></b>y</span></b>",
    "{span}{span}{bold}{red("x")}</b></span>{bold}{red("y")}</b></span>",
    Counts { split: 2 },
    schema,
  )
}

test "a font element inside an identical one is redundant, even with a size of +1" {
  font = `<font size="+1">`
  both.check("{font}{font}x</font></font>", "{font}x</font>", Counts { redundant: 1 })
}

test "a span is redundant around an element whose style gives the same value" {
  bold = `<b style="font-weight:400">x</b>`
  both.check(spans(["font-weight:400"], bold), bold, Counts { redundant: 1 })
}

test "blocks with a style, with styled contents and with neither are tidied in one document" {
  document.check(
    paragraph("color:red", partly) + "<p>{partly}</p><p><b>a</b><b>b</b></p>",
    paragraph("color:red", "See {link}the guide</a>") + "<p>{joined}</p><p><b>ab</b></p>",
    Counts { redundant: 1, merged: 3 },
  )
}

test "a class holds a span inside it only in the block whose value the span repeats" {
  in_class = `<u class="k">` + "{red("x")}</u>"
  document.check(
    paragraph("color:red", in_class) + paragraph("color:blue", in_class),
    paragraph("color:red", in_class) + paragraph("color:blue", red(`<u class="k">x</u>`)),
    Counts {},
  )
}

test "a block's value doesn't count if the property all comes after it" {
  sized = spans(["font-size:12px"], "x")
  reset = paragraph("font-size:12px;all:initial", sized)
  document.check_unchanged(reset)

  style = "all:initial;font-size:12px"
  document.check(paragraph(style, sized), paragraph(style, "x"), Counts { redundant: 1 })
}

test "a block's size doesn't make small inside small count twice" {
  document.check(
    paragraph("font-size:12px", "<small><small>x</small></small>"),
    paragraph("font-size:12px", "<small>x</small>"),
    Counts { redundant: 1 },
  )
}

test "a repeat that only a last resort can drop goes, though the first pass changes nothing" {
  size = Kind { name: "span[font-size]", excludes: ["b"] }
  document.check(
    paragraph("color:red", spans(["color:red;font-size:9px"], "x")),
    paragraph("color:red", spans(["font-size:9px"], "x")),
    Counts {},
    schema_of(["b", "span[color font-size]"], [size]),
  )
}

test "the inline call merges declared blocks, and repeats an id that it splits" {
  inline.check("<p>a</p><p>b</p>", "<p>ab</p>", Counts { merged: 1 })
  inline.check(
    `<span id="a">x<span id="b">y</span>z</span>`,
    `<span id="a">x</span><span id="b">y</span><span id="a">z</span>`,
    Counts { split: 1 },
  )
}

test "a document loses its icon links, its references and Outlook's conditions" {
  document.check(
    `<![if !mso]><p>caf&eacute;<a href="/fb" class="icon"></a></p><![endif]>`,
    "<!--[if !mso]--><p>café</p><!--[endif]-->",
    Counts { empty: 1 },
  )
}
