// Examples of spans whose properties depend on each other.

import tidyinline { Counts, Kind }
import ./schemas { editor_schema, schema_of }
import ./styles { inline }
import ./writing { spans }

const red_line = "color:red;text-decoration:underline"

test "a span whose properties are tied keeps them together, and keeps their values" {
  source = each(
    spans([red_line], "a") + spans(["color:blue;text-decoration:underline"], "b"),
    spans(["text-decoration:underline", "text-decoration:line-through"], "x"),
    spans([red_line, "color:blue"], "x"),
    spans(["font-size:20px;letter-spacing:.1em"], "a")
      + spans(["font-size:10px;letter-spacing:.1em"], "b"),
    spans(["color:red", "text-decoration:underline"], "x"),
    spans(["text-decoration:underline", "text-decoration:none"], "x"),
  )

  inline.check_unchanged(source, editor_schema())
}

test "a tied span is merged with an identical neighbor" {
  inline.check(
    spans([red_line], "a") + spans(["text-decoration: underline; color: red"], "b"),
    spans([red_line], "ab"),
    Counts { merged: 1 },
    editor_schema(),
  )
}

test "a tied span is split along its text" {
  link = `<a rel="next">`
  inline.check(
    spans([red_line], "a{link}b</a>") + "{link}c</a>",
    spans([red_line], "a") + link + spans([red_line], "b") + "c</a>",
    Counts { merged: 1, split: 1 },
    editor_schema(),
  )
}

test "a tied span is dropped inside an identical one, unless it stacks or has a relative value" {
  twice = spans([red_line, red_line], "x")
  inline.check(twice, spans([red_line], "x"), Counts { redundant: 1 }, editor_schema())
  inline.check_unchanged(
    twice,
    schema_of([], [Kind { name: "span[color text-decoration]", nesting: :stacks }]),
  )

  doubled = "font-size:2em;letter-spacing:.1em"
  inline.check_unchanged(spans([doubled, doubled], "x"), editor_schema())
}

test "no span takes a tied span's underline, and a tied span doesn't take another's color" {
  schema = schema_of([
    "span[class color text-decoration]",
    "span[color text-decoration]",
    "span[text-decoration]",
  ])

  inline.check_unchanged(
    spans(["color:red;text-decoration:none", "text-decoration:underline"], "x"),
    schema,
  )
  inline.check_unchanged(
    "<span class=\"c\" style=\"{red_line}\">{spans(["color:blue;text-decoration:none"], "x")}</span>",
    schema,
  )
}

test "a link is split if a span would have to take its underline" {
  span = `<span class="c" style="text-decoration:none">`
  link = `<a href="/g" style="text-decoration:underline">`
  schema = schema_of(["span[class text-decoration]", "span[text-decoration]"])
  inline.check_unchanged("{span}{link}x</a></span>{link}y</a>", schema)
}

test "an element that isn't a span can take a link's tying value, on either side of a span" {
  (bold, span) = (`<b style="top:1">`, `<span class="c" style="top:1">`)
  link = `<a href="/g" style="top:1em">`
  inline.check(
    each("{bold}{span}{link}x</a></span></b>", "{span}{bold}{link}x</a></b></span>")
      + "{link}y</a>",
    link + span + `<b style="top:1em">x</b></span>y</a>`,
    Counts { merged: 1 },
    schema_of(["b[top]", "span[class top]"]),
  )
}

test "a span with no line isn't tied" {
  inline.check(
    spans(["color:red;text-decoration:none", "color:blue"], "x"),
    spans(["color:blue;text-decoration:none"], "x"),
    Counts { merged: 1 },
    editor_schema(),
  )
}
