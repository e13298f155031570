// Examples of forms whose fields aren't all inside them.

import tidyinline/document_html { BadNesting }
import ./documents { document, tidy }

test "a document is refused if a field would lose its form" {
  source = each(
    `<table><form action="/s"><tr><td><input name="q"></td></tr></form></table>`,
    `<table><tr><td><form action="/s"><input name="q"></td><td><input type="submit"></form></td>`
      + "</tr></table>",
    "<table><form><input type=hidden></form></table>",
  )

  expect tidy(source) fails BadNesting { name: "form" }
}

test "every kind of field is refused outside its form, even in an atom" {
  field = each(
    "<button>x</button>",
    "<fieldset></fieldset>",
    "<object></object>",
    "<output>x</output>",
    "<select><option>x</select>",
    "<textarea>x</textarea>",
    "<video><input></video>",
    "<svg><foreignObject><input></foreignObject></svg>",
  )

  expect tidy("<div><form></div>{field}") fails BadNesting { name: "form" }
}

test "a form that loses no field is tidied" {
  rest = each(
    "a",
    `<img alt=""><input form="f">`,
    "<template><input></template><noscript><input></noscript>",
    "<svg><input/></svg>",
  )

  document.check(
    `<table><form action="/s">` + "<tr><td>{rest}</td></tr></form></table>",
    `<table><form action="/s"></form>` + "<tr><td>{rest}</td></tr></table>",
  )

  document.check_unchanged(
    `<form action="/s"><table><tr><td><input name="q"></td></tr></table></form><input name="r">`
  )

  document.check("<div><form><input></div></form><input>", "<div><form><input></form></div><input>")
  document.check("<form><div></form><input>", "<form><div><input></div></form>")
}
