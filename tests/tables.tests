// Tables in documents.

import tidyinline { Counts }
import tidyinline/document_html { BadNesting }
import ./documents { document, tidy }

test "unclosed bold doesn't carry on into the next cell" {
  document.check(
    "<table><tr><td><b>1<td><td>2</table>",
    "<table><tr><td><b>1</b></td><td></td><td>2</td></tr></table>",
  )
}

test "unclosed bold doesn't carry on into a table, though it goes on after it" {
  document.check(
    "<p><b>1<table> <td>2</table>3",
    "<p><b>1</b></p><table> <td>2</td></table><b>3</b>",
  )
}

test "a table is one atom to the marks around it" {
  document.check(
    "<b>1</b><b><table><td><b>2</b></b><b>3</table></b>",
    "<b>1<table><td><b>23</b></td></table></b>",
    Counts { merged: 2 },
  )
}

test "a part of a table ends those that can't hold it" {
  document.check(
    "<table><caption>c<colgroup><col><thead><tr><th>h<tbody><tr><td><p>1<tr><td><table><td>2",
    "<table><caption>c</caption><colgroup><col></colgroup><thead><tr><th>h</th></tr></thead><tbody>"
      + "<tr><td><p>1</p></td></tr><tr><td><table><td>2</td></table></td></tr></tbody></table>",
  )

  document.check("<table><tr><table>", "<table><tr></tr></table><table></table>")
}

test "a missing part of a table isn't added" {
  document.check_unchanged(
    "<table>\n<col><col>\n<td>1</td>\n<td>2</td><tr></tr>\n<tfoot></tfoot></table>"
  )
  document.check("<table><td>1</td></tr></tbody></table>", "<table><td>1</td></table>")
}

test "a missing part's end tag stays where it parts two rows, bodies or groups of columns" {
  document.check_unchanged(
    each(
      "<table><td>1</td></tr><td>2</td></table>",
      "<table><tr></tr></tbody><tr></tr></table>",
      "<table><col></colgroup><col></table>",
      "<table><td>1</td></tr> </table>",
    )
  )
}

test "what a browser leaves between cells stays there" {
  document.check_unchanged(
    `<table> <!--c--><style>s</style><tr><script></script><input type="Hidden"></tr></table>`
  )
}

test "what a browser would move out of a table is refused" {
  moved = each("x", "&nbsp;", "<b></b>", "<div>", "<br>", "</p>", "</br>", "<input>", "<svg/>")
  before = each("<table>", "<table><tr>", "<table><col>", "<table><td></td>")
  expect tidy("{before}{moved}<tr><td>y</td></tr></table>") fails BadNesting { name: "table" }
}

test "a part of a table is refused if it's in no table" {
  name = each("caption", "colgroup", "tbody", "td", "tfoot", "th", "thead", "tr")
  expect tidy("<p>a<{name}>b") fails BadNesting { name }
}
