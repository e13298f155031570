// Examples of elements that stay whole, though what's around them is overridden in part of them.

import tidyinline { Kind }
import ./rivals { both, check_look }
import ./schemas { schema_for, schema_of }
import ./writing { spans }

const big = `<span style="font-size:20px">big</span>`

fn in_smaller(inside: Str) -> Text { spans(["font-size:90%"], "See {inside} now") }

test "a link with a relative size stays whole, though part of it has a size of its own" {
  (size, inside) = (each("inherit", "1.2em"), each("the {big} guide", "{big} guide", "the {big}"))
  both.check_unchanged(in_smaller("<a href=\"/g\" style=\"font-size:{size}\">{inside}</a>"))
}

test "any element of the highest priority stays whole, though part of it has a size of its own" {
  (name, style) = each(("b", "font-size"), ("i", "font-size"), ("mark", "font-size"), ("sup", ""))
  (tag, kind) = if style == "" {
    (copy name, copy name)
  } else {
    ("{name} style=\"{style}:2em\"", "{name}[{style}]")
  }

  source = in_smaller("<{tag}>the {big} guide</{name}>")
  both.check_unchanged(source, schema_of(["span[font-size]"], [Kind { name: kind, priority: 2 }]))
}

test "a link that was chopped up around a size of its own is joined" {
  link = `<a href="/g" style="font-size:1.2em">`
  source = spans(["font-size:90%"], "See {link}the </a>")
    + "{link}{big}</a>"
    + spans(["font-size:90%"], "{link} guide</a> now")
  both.check_html(source, in_smaller("{link}the {big} guide</a>"))
}

test "a link with a line stays whole, though the line around it is repeated in part of it" {
  (name, link) = (each("span", "u"), `<a href="/g" style="text-decoration:line-through">`)
  start = "<{name} style=\"text-decoration:underline\">"
  both.check_unchanged("{start}See {link}the {start}big</{name}> guide</a> now</{name}>")
}

test "a link stays whole whatever else the span around it sets" {
  outer = each(
    `<span style="color:inherit;font-size:90%">`,
    `<span style="font-size:90%;font-weight:bold">`,
    `<span class="k" style="color:red;font-size:90%">`,
  )

  link = `<a href="/g" style="` + each("", "color:inherit;") + `font-size:2em">`
  inside = each("", "the ") + big + spans(["color:blue"], "guide")
  source = "{outer}See {link}{inside}</a> now</span>"
  expect check_look(source, schema_for(source)).count("</a>") == 1
}

test "a link stays whole where a span with a class would take a value in just part of it" {
  (start, link) =
    (`<span class="k" style="color:red;font-size:90%">`, `<a href="/g" style="font-size:2em">`)
  inner = each("{start}a</span>", spans(["color:blue"], "a"))
  both.check_unchanged(start + spans(["color:blue"], "{link}{inner}b</a>") + "</span>")
}

test "no link is put inside another to keep an element whole" {
  (link, bold) = (`<a href="/g" style="font-size:2em">`, `<b style="font-size:9px">`)
  source = "{link}{bold}a</b></a>{bold}{link}b</a></b>"
  both.check_unchanged(source, schema_of([], [Kind { name: "b[font-size]", priority: 2 }]))
}

test "an element isn't split to keep a link of lower priority whole" {
  (lined, bold) =
    (`<span style="color:red;text-decoration:underline">`, `<b style="text-decoration:overline">`)
  link = `<a href="/g" style="color:inherit">x</a>`
  source = "{lined}{bold}{link}{lined}{link}x</span></b></span>"
  kinds: List<Kind> = [Kind { name: "b[text-decoration]", priority: 2 }]
  schema = schema_of(["span[color]", "span[color text-decoration]"], kinds)
  expect check_look(source, schema).count("</b>") == 1
}

// These are known faults, and the open question in NOTES.md. Each right answer has one link.
test "a link is still split where enclosing two of its pieces keeps them from a third" {
  (link, under, bold) =
    (`<a href="x" style="font:9px B">`, `<u style="font:9px B">`, `<b style="font-weight:400">`)
  both.check_html(
    "{link}x</a><em>{link}y</a></em>{link}<em>z</em></a>",
    "{link}x</a><em>{link}y<em>z</em></a></em>",
  )

  both.check_html(
    "{link}x</a>{under}{bold}{link}y</a></b></u>{bold}{under}{link}z</a></u></b>",
    "{link}x</a>{under}{bold}{link}y{under}z</u></a></b></u>",
  )

  (font, red) = (`<font color="blue" face="A">`, `<span style="color:red">`)
  both.check_html(
    "{red}{link}w</a></span>{font}{red}{link}x</a></span>{link}{red}{font}y</font></span></a>"
      + "{red}{font}z</font></span></font>",
    "{link}w</a>{font}{red}{link}x{red}{font}y</font></span></a></span>z</font>",
  )
}

test "a link with no style is still split among spans and a font that give the same family" {
  (link, family, red) = (`<a href="x">`, `<span style="font-family:A">`, `<span style="color:red">`)
  (font, under) = (`<font color="blue" face="A">`, `<u style="font-family:A">`)
  both.check_html(
    "{link}w</a>{under}{family}{link}x</a></span></u>"
      + "{family}{font}{red}{link}{font}y</font></a></span>z</font></span>",
    "{link}w{under}x</u></a>{family}{red}{link}{font}y</font></a></span>{font}z</font></span>",
  )
}
