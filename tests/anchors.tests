// Empty elements that links point to.

import tidyinline { Counts, UnknownKind }
import tidyinline/inline_html
import ./styles { check, check_unchanged, editor_schema, schema_of }

test "an anchor is kept, with its attributes" {
  anchor = each(
    `<a name="top"></a>`,
    `<a href="/g" id="top" style="Color: red"></a>`,
    `<span id=""></span>`,
  )
  check_unchanged(each("{anchor}Title", "<b>{anchor}</b>", "{anchor}{anchor}"), editor_schema())
}

test "it's an atom, so marks go on around it, and it isn't counted" {
  check(
    `<a name="top"></a><b>a</b><b><span id="n"><i></i></span>b</b><a href="/g"></a>`,
    `<a name="top"></a><b>a<span id="n"></span>b</b>`,
    Counts { empty: 2, merged: 1 },
    editor_schema(),
  )
}

test "one that's closed by something other than its end tag is kept too" {
  check("x<A NAME=top>", `x<a name="top"></a>`, Counts {})
  check("<a name=top><a href=/g>x", `<a name="top"></a><a href="/g">x</a>`, Counts {})
  check("<b><span id=n></b>x", `<b><span id="n"></span></b>x`, Counts {}, editor_schema())
}

test "its kind has to be declared, as do those of the elements in it" {
  expect inline_html.tidy(editor_schema(), "<i id=n></i>") fails UnknownKind { name: "i[id]" }
  expect inline_html.tidy(editor_schema(), "<a id=n><u></u></a>") fails UnknownKind { name: "u" }
}

test "other empty elements are dropped" {
  empty = each(`<i class="icon"></i>`, `<i name="n"></i>`, `<a title=" id=" data-id="n"></a>`)
  check("{empty}x", "x", Counts { empty: 1 }, schema_of(["i[class]", "i[name]"]))
}

test "anchors inside each other are all kept" {
  inner = `<span id="b"><span id="c"></span></span>`
  check_unchanged(inner, editor_schema())
  check("<span id=a>{inner}</span>", `<span id="a"></span>` + inner, Counts {}, editor_schema())
}
