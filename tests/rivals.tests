// Examples of elements that set the same property by different names.

import tidyinline { Counts, Schema }
import tidyinline/document_html
import tidyinline/inline_html
import ./checks { Checker }
import ./paragraphs { cells, declared }
import ./rendering { check_same_look }
import ./schemas { schema_for, schema_of }
import ./writing { spans }

pub const both = Checker { calls: [:inline, :document] }

// Checks the look that both calls give, and that the result is tidy. Returns it.
pub fn check_look(source: Str, schema: Schema) -> Text {
  html = inline_html.tidy(schema, source).html
  check_same_look(source, html)
  both.check_html(source, html, schema)
  html
}

test "a font element stays inside or outside what sets the same property" {
  both.check_unchanged(
    each(
      `<span style="color:red"><font color="blue">x</font></span>`,
      `<span style="font-family:A"><font face="B">x</font></span>`,
      `<span style="font-size:9px"><font size="5">x</font></span>`,
      `<font color="red"><font color="blue" face="A">x</font></font>`,
      `<font color="blue" face="A"><font color="red">x</font></font>`,
      `<font color="red"><a href="/g">x</a></font>`,
      `<font face="A"><code>x</code></font>`,
      `<small><font size="5">x</font></small>`,
    )
  )
}

test "an element that sets a property by default keeps its order with a style that sets it" {
  (style, names) = each(
    ("font-weight:400", "b strong"),
    ("font-style:normal", "i em"),
    ("font-size:8px", "small big sub sup"),
    ("font-size:2em", "small big sub sup"),
    ("font-family:A", "code kbd samp tt"),
    ("font:8px A", "b i sup tt"),
  )

  for name in names.words() {
    both.check_unchanged(spans([style], "<{name}>x</{name}>"))
    both.check_unchanged("<{name}>{spans([style], "x")}</{name}>")
  }
}

test "a shorthand and its part on different spans keep their order" {
  (shorthand, part) = each(
    ("background:white", "background-color:yellow"),
    ("font:20px serif", "font-size:12px"),
    ("font:20px serif", "line-height:2"),
  )

  both.check_unchanged(each(spans([shorthand, part], "x"), spans([part, shorthand], "x")))
}

test "a link keeps its color, and so does the text in it" {
  both.check_unchanged(
    each(
      `<span style="color:red">See </span><a href="/g"><span style="color:red">this</span></a>`,
      `<span style="color:red">See <a href="/g">this</a> now</span>`,
      `<span style="color:red">See <a href="/g">this</a></span>`,
      `<span style="color:red"><a href="/g">this</a></span>`,
      `<b style="color:red">See <a href="/g"><span style="color:red">this</span></a></b>`,
    )
  )
}

test "elements that agree go in the standard order, as does a link with no address" {
  (source, html) = each(
    (spans(["font-weight:bold"], "<b>x</b>"), "<b>{spans(["font-weight:bold"], "x")}</b>"),
    (spans(["color:red"], "<a>x</a>"), "<a>{spans(["color:red"], "x")}</a>"),
    (
      spans(["color:red"], "<sup><small>x</small></sup>"),
      "<small>{spans(["color:red"], "<sup>x</sup>")}</small>",
    ),
  )

  both.check_html(source, html)
}

test "a span isn't dropped for a value that the element around it overrides itself" {
  (outer, inner) = each(
    ("font:12px Arial;font-weight:bold", "font:12px Arial"),
    ("font-size:12px;font:20px serif", "font-size:12px"),
    ("font:20px serif;font-weight:bold", "font:12px serif;font-style:italic"),
    ("font:20px serif", "font:12px Arial;font-size:2em"),
    ("background-color:red;background:white", "background-color:red"),
  )

  (name, inside) = (each("span", "a", "u"), each("a{spans([inner], "b")}c", spans([inner], "b")))
  source = "<{name} style=\"{outer}\">{inside}</{name}>"
  _ = check_look(source, schema_for(source))
}

test "a span that gives an overridden value again stays, whatever the shorthand" {
  (outer, inner) = each(
    ("white-space:pre;text-wrap:wrap", "white-space:pre"),
    ("color:red;all:initial", "color:red"),
  )

  name = each("span", "u")
  source = "<{name} style=\"{outer}\">a{spans([inner], "b")}c</{name}>"
  html = inline_html.tidy(schema_for(source), source).html
  last_set = cells(html).map(cell => cell.around.flat_map(declared).last())
  expect last_set == cells(source).map(cell => cell.around.flat_map(declared).last())
  both.check_html(source, html)
}

test "a span that undoes an element doesn't go on around it instead" {
  (size, element) = ("font-size:9px", `<span class="k" style="font-size:9px;font:20px A">`)
  side = spans([size], "x")
  source = "{side}{element}{spans([size, "font:12px A"], "x")}</span>{side}"
  _ = check_look(source, schema_for(source))
}

test "small inside small counts twice, if a style or a font element gives the size" {
  twice = "<small>a<small>_</small></small>"
  both.check_unchanged(
    each(
      spans(["font-size:20px"], twice.replace("_", "b")),
      `<font size="5">` + twice.replace("_", "b") + "</font>",
      twice.replace("_", spans(["font-size:2em"], "b")),
    )
  )

  source = spans(["color:red"], twice.replace("_", "b"))
  both.check_html(source, "<small>{spans(["color:red"], "ab")}</small>")
}

const link = `<a href="/g">`

// Wraps a link's first word, and the word before it, in an element.
fn partly_in(start: Str, end: Str, link_tag: Str = link) -> Text {
  "{start}See {link_tag}the</a>{end}{link_tag} guide</a>"
}

test "a link that's partly in a color stays whole, and that part goes without the color" {
  (start, end, inside) = each(
    (`<span style="color:red">`, "</span>", "the"),
    (`<font color="red">`, "</font>", "the"),
    (`<b style="color:red">`, "</b>", "<b>the</b>"),
    (`<font color="red" face="A">`, "</font>", `<font face="A">the</font>`),
    (`<span style="color:red;top:0">`, "</span>", spans(["top:0"], "the")),
  )

  schema = schema_for(`<b><font face="A">` + "{start}x")
  both.check_html(partly_in(start, end), "{start}See {end}{link}{inside} guide</a>", schema)
}

test "a color that a link hides becomes inherit if no kind is left without it" {
  (start, end, inside) = each(
    (`<font color="red" face="A">`, "</font>", `<font face="A" style="color:inherit">`),
    (`<span style="color:red;top:0">`, "</span>", `<span style="color:inherit;top:0">`),
  )

  schema = schema_of(["font[color face]", "span[color top]"])
  both.check_html(partly_in(start, end), "{start}See {end}{link}{inside}the{end} guide</a>", schema)
}

test "a color that's around all of the link stays there" {
  (outer, red) = (`<font color="blue" face="A">`, `<span style="color:red">`)
  source = "{outer}{partly_in(red, "</span>")} now</font>"
  both.check_html(source, "{outer}{red}See </span>{link}the guide</a> now</font>")
}

test "a link with a style stays whole where it's partly in a rival" {
  (start, end, style) = each(
    ("<b>", "</b>", "font-weight:400"),
    ("<small>", "</small>", "font-size:9px"),
    ("<small>", "</small>", "font-size:2em"),
    ("<code>", "</code>", "font:9px A"),
    (`<font color="red">`, "</font>", "color:inherit"),
    (`<span style="font:9px A">`, "</span>", "font-size:2em"),
  )

  source = partly_in(start, end, "<a href=\"/g\" style=\"{style}\">")
  expect check_look(source, schema_for(source)).count("</a>") == 1
}

test "a link is split rather than part a tied span" {
  both.check_unchanged(partly_in(`<span style="color:red;text-decoration:underline">`, "</span>"))
}

test "bold that's turned off and on again isn't split" {
  off = `<span style="font-weight:normal">`
  source = "<b>a{off}b<b>c</b>d</span>e</b>"
  both.check_html(source, "<b>a{off}b</span>c{off}d</span>e</b>")
}

test "the result is tidy even where the order of elements that agree hid what could be done" {
  bold = `<b style="font:1;font-size:2">x</b>`
  source =
    spans(["font-size:2;font:1"], `<span class="k" style="font-size:2">` + "{bold}</span>") + bold
  html = inline_html.tidy(schema_for(source), source).html
  both.check_html(source, html)
}
