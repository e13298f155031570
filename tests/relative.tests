// Examples of values that are relative to the ones around them.

import tidyinline { Counts, Kind, Schema }
import tidyinline/inline_html
import ./schemas { editor_schema, schema_of }
import ./styles { inline }
import ./writing { spans }

test "a relative value keeps the one that it's relative to" {
  source = each(
    `<span style="font-size:20px"><span style="font-size:80%">x</span></span>`,
    `<span style="color:red"><span style="color:inherit">x</span></span>`,
    `<span style="font-size:20px">a<span style="font-size:80%">b</span>c</span>`,
    `<span style="font-size:20px"><span style="font-size:80%">a</span></span>`
      + `<span style="font-size:80%">bcd</span>`,
    `<span style="color:red"><a href="/g" style="color:inherit">x</a></span>`,
  )

  inline.check_unchanged(source, editor_schema())
}

test "a value that isn't relative overrides all that's outside it" {
  forty = spans(["font-size:10px", "font-size:2em", "font-size:2em"], "x")
  inline.check(spans(["font-size:20px"], forty), forty, Counts { redundant: 1 }, editor_schema())

  rem = spans(["font-size:1rem"], "x")
  inline.check(spans(["font-size:2em"], rem), rem, Counts { redundant: 1 }, editor_schema())
}

test "neighbors with the same relative values are merged" {
  sizes: List<Text> = ["font-size:20px", "font-size:80%"]
  inline.check(
    spans(sizes, "a") + spans(sizes, "b"),
    spans(sizes, "ab"),
    Counts { merged: 2 },
    editor_schema(),
  )
}

test "a span that can't be taken apart isn't given a relative value twice" {
  inline.check_unchanged(
    `<span style="color:red;font-size:12px">a<span style="font-size:2em">b</span></span>`,
    schema_of(["span[font-size]", "span[color font-size]"]),
  )
}

test "an element with a relative value doesn't replace one of its kind, or repeat it" {
  outer = each("20px", "2em")
  inline.check_unchanged(
    "<b style=\"font-size:{outer}\"><b style=\"font-size:2em\">x</b></b>",
    schema_of([], [Kind { name: "b[font-size]", nesting: each(:replaces, :accumulates) }]),
  )
}

test "an element with a relative value replaces one of its kind whose value is overridden" {
  (outer, inner) = (each("20px", "2em"), `<b style="font-size:2em">x</b>`)
  inline.check(
    "<b style=\"font-size:{outer}\">{spans(["font-size:10px"], inner)}</b>",
    spans(["font-size:10px"], inner),
    Counts { redundant: 1 },
    schema_of(["b[font-size]", "span[font-size]"]),
  )
}

test "spans are kept as they are if the schema has no other way to give their values" {
  inner: List<Text> = ["color:inherit;font-size:9px", "color:inherit;font-size:2em"]
  kept = spans(["color:red;font-size:12px"] + inner, "x")
  link = "<a href=\"/g\" style=\"top:2\">{kept}</a>"
  inline.check(spans(["top:1"], link), link, Counts { redundant: 1 }, schema_of([
    "span[color font-size]",
    "span[top]",
  ]))
}

test "a span that's kept as it is still merges with a neighbor that's regrouped" {
  compound = spans(["font:12px serif;font-size:2em"], "b")
  inline.check_unchanged(spans(["color:red;font-size:12px"], "a{compound}c"))
}

test "properties that stay together can have a relative value inside them" {
  inner = spans(["font:12px serif;font-size:14px", "font-size:2em"], "b")
  inline.check_unchanged(
    spans(["opacity:1;top:1"], "a{inner}c"),
    schema_of([
      "span[opacity]",
      "span[top]",
      "span[opacity top]",
      "span[font-size]",
      "span[font font-size]",
    ]),
  )
}

test "a span with other attributes only takes a value that isn't relative" {
  schema = schema_of(["span[class font-size]", "span[font-size]"])
  (ten, twenty) =
    (`<span class="c" style="font-size:10px">`, `<span class="c" style="font-size:20px">`)
  double = spans(["font-size:2em"], "x")
  inline.check_unchanged("{ten}{double}</span>", schema)
  inline.check(
    "{ten}{spans(["font-size:20px"], double)}</span>",
    "{twenty}{double}</span>",
    Counts { redundant: 1 },
    schema,
  )
}

test "elements of one kind that both have to stay keep their order" {
  schema = schema_of(["span[font-size lang]", "font[color]"])
  (french, english) =
    (`<span lang="fr" style="font-size:2em">`, `<span lang="en" style="font-size:2em">`)
  inline.check_unchanged("{french}{english}x</span></span>", schema)
  inline.check_unchanged(`<font color="red"><font style="color:inherit">x</font></font>`, schema)
  inline.check_unchanged(
    `<font color="red"><font style="color:inherit">x</font></font><font style="color:inherit">yy</font>`,
    schema,
  )
}

test "a relative value doesn't make more spans of those around it" {
  schema = schema_of([
    "span[color]",
    "span[font-family]",
    "span[font-size]",
    "span[color font-size]",
    "span[font-family font-size]",
  ])

  tidy = spans(["color:red;font-size:20px", "font-family:A;font-size:2em"], "x")
  inline.check_unchanged(tidy, schema)
  inline.check_unchanged(
    spans(["color:red;font-size:20px", "font-size:2em", "font-size:2em"], "x"),
    schema,
  )
  other_way = spans(["font-family:A;font-size:20px", "color:red;font-size:2em"], "x")
  expect inline_html.tidy(schema, other_way).html == tidy
}

const inheriting_link = `<a href="/g" style="color:inherit">`

test "a link with a relative value is joined, and spans inside it bring the values back" {
  inline.check(
    spans(["color:red"], "{inheriting_link}x</a>") + "{inheriting_link}y</a>",
    inheriting_link + spans(["color:red", "color:inherit"], "x") + "y</a>",
    Counts { merged: 1, split: 1 },
    editor_schema(),
  )
}

test "a link is split if its relative value would count twice otherwise" {
  link = `<a href="/g" style="font-size:80%">`
  inline.check_unchanged(spans(["font-size:2em"], "{link}x</a>") + "{link}y</a>", editor_schema())
}

test "joining a link leaves another property's relative values as they are" {
  (link, red) = (`<a href="/g" style="color:blue">`, `<b style="color:red">`)
  small = spans(["font-size:2em"], `<i style="font-size:80%">x</i>`)
  inline.check(
    "{red}{link}{small}</a></b>{link}y</a>",
    link + red + spans(["color:blue"], small) + "</b>y</a>",
    Counts { merged: 1, split: 1 },
    schema_of(["b[color]", "i[font-size]", "span[color]", "span[font-size]"]),
  )
}

test "tidy HTML counts nothing where an element has to stay inside properties that stay together" {
  var kinds = [("a", 2), ("b", 1), ("span[font-size]", 1), ("b[color font font-size]", 2)].map(
    ((name, priority)) => Kind { name, priority }
  )
  kinds += ["span[color]", "span[font]", "span[color font font-size]"].map(name => Kind { name })
  (bold, link) =
    (`<b style="font:inherit;color:inherit;font-size:1">`, `<a href="x" style="font:1">`)
  first = bold + spans(["color:inherit;font:2;font-size:1", "font:inherit"], "x") + "</b>"
  second = link + spans(["color:inherit;font:1;font-size:1"], "{bold}xx</b>") + "</a>"
  source = spans(["color:1;font-size:2;font:2", "color:inherit", "color:inherit"], "x")
    + spans(["color:inherit"], first)
    + "<b>{spans(["color:inherit"], second)}{spans(["color:inherit;font-size:2;font:2"], "x")}</b>"
  inline.check_unchanged(source, Schema(kinds))
}
