// Examples of whole documents, and the elements that are kept in them.

import random
import tidyinline { Counts, Kind, Schema }
import tidyinline/document_html { BadNesting, Tidied, UnclosedElement }
import tidyinline/inline_html
import ./checks { Checker }
import ./paragraphs
import ./schemas { schema_of }

pub fn post_schema() -> Schema {
  schema_of(["b", "i", "p", "span[id]", "span[color]", "span[font-size]"])
}

pub fn tidy(source: Str) -> Tidied { document_html.tidy(post_schema(), source) }

pub const document = Checker { calls: [:document], schema: post_schema() }

test "each paragraph is tidied on its own, and is kept even if it's empty" {
  document.check(
    "<p><b>a</b><b>b</b></p>\n<p><b>c</b><i></i></p><p></p>",
    "<p><b>ab</b></p>\n<p><b>c</b></p><p></p>",
    Counts { empty: 1, merged: 1 },
  )
}

test "the counts cover paragraphs with styles and without" {
  document.check(
    "<p><b><b>a</b></b><i></i></p><p><span style=color:red><span style=color:red>b</span><b></b>",
    `<p><b>a</b></p><p><span style="color:red">b</span></p>`,
    Counts { empty: 2, redundant: 2 },
  )
}

test "an element of an undeclared kind is kept, and its kind is listed" {
  document.check(
    `<b><i class="icon"></i></b><b> Save <q>a</q><q><b>b</b></q></b><o:p></o:p><svg><path/></svg>`,
    `<b><i class="icon"></i> Save <q>a</q><q><b>b</b></q></b><o:p></o:p><svg><path/></svg>`,
    Counts { merged: 1 },
    undeclared: ["i[class]", "o:p", "q"],
  )
}

// This is README.md's example.
fn tidy_paste(kinds: [Kind], paste: Str) -> Text {
  undeclared = document_html.tidy(Schema(kinds), paste).undeclared
  spans = undeclared.filter(name => name == "span" or name.starts_with("span["))
  document_html.tidy(Schema(kinds + spans.map(name => Kind { name })), paste).html
}

test "the list of undeclared kinds is enough to tidy a paste's spans" {
  span = `<span style="color:red;font-size:11pt">`
  expect tidy_paste([Kind { name: "b" }], "<p>{span}a</span>{span}b</span><span></span><q></q>")
    == "<p>{span}ab</span><q></q></p>"
}

test "an element that would be kept anyway isn't listed as undeclared" {
  source = `<div class="x"><u id="u"></u><a name="n"></a><legend></legend><img alt=""></div>`
  expect document_html.tidy(Schema([]), source)
    == Tidied { html: source, counts: Counts {}, undeclared: [] }
}

test "no mark moves across a kept element's tags, or affects one on their other side" {
  document.check_unchanged(
    each(
      `<a href="/g"><div><b>a</b></div><div><b>b</b></div></a>`,
      `<span style="font-size:20px"><h1><span style="font-size:20px">x</span></h1></span>`,
      `<span id="a"><span id="b">x</span></span>`,
      `<b id="g" style="font-weight:normal;"><p style="margin: 0">x</p></b>`,
      `<a name="n">1</a><a name="n">2</a>`,
    )
  )

  schema = Schema([Kind { name: "sub", excludes: ["sup"] }, Kind { name: "sup" }])
  expect document_html.tidy(schema, "<sub><q><sup>x").html == "<sub><q><sup>x</sup></q></sub>"
}

test "a kept element's attributes are sorted and quoted, and keep their values" {
  document.check(
    `<SPAN style='Color : red;;' id=a title='"'>x`,
    `<span id="a" style="Color : red;;" title="&quot;">x</span>`,
  )
}

test "a kept element counts as one character" {
  document.check(
    "<li><b><q>long words</q><i>x</i></b><i>yz</i></li>",
    "<li><b><q>long words</q></b><i><b>x</b>yz</i></li>",
    Counts { merged: 1, split: 1 },
    undeclared: ["q"],
  )
}

test "a newline is written after pre just when its contents begin with one" {
  name = each("pre", "listing")
  document.check("<{name}>\n<b>a</b><b>  b</b>", "<{name}><b>a  b</b></{name}>", Counts {
    merged: 1,
  })

  document.check("<{name}><b></b>\nx</{name}>", "<{name}>\n\nx</{name}>", Counts { empty: 1 })
  document.check_unchanged("<{name}><b>\nx</b></{name}>")
}

test "omitted end tags are supplied" {
  document.check("<p>a<p>b<hr>c<div>d", "<p>a</p><p>b</p><hr>c<div>d</div>")
  document.check(
    "<ul><li>a<ol><li>b</ol><li><p>c<li>",
    "<ul><li>a<ol><li>b</li></ol></li><li><p>c</p></li><li></li></ul>",
  )
  document.check("<dl><dt>a<dd>b<dt>c</dl>", "<dl><dt>a</dt><dd>b</dd><dt>c</dt></dl>")
  document.check("<h1>a<h2>b</h3>c", "<h1>a</h1><h2>b</h2>c")
}

test "an image is an img, and a NUL is nothing but what follows a pre" {
  document.check("<image src=x>a", `<img src="x">a`)
  document.check("<pre>\u{0}\nx", "<pre>\n\nx</pre>")
}

test "a stray end tag means what it does in a browser" {
  document.check("a</p></br></div>b", "a<p></p><br>b")
  document.check("<q><div>a</q>b</div>c", "<q><div>ab</div>c</q>", undeclared: ["q"])
  document.check("<li><ul>a</li>b", "<li><ul>ab</ul></li>")
}

test "in a document, an atom's tags have to pair up" {
  expect tidy("<p><svg><g></svg></p>") fails UnclosedElement { name: "g" }
  document.check("<p><button><u>x", "<p><button><u>x</u></button></p>")
}

test "blocks in an atom are left alone" {
  document.check_unchanged(
    each(
      "<p><button><div><b></b></div></button></p>",
      "<p><svg><foreignobject><p></p></foreignobject></svg></p>",
      "<p><b><video><p>No video</p></video>x</b></p>",
      "<li><video><ul><li></li></ul></video></li>",
      "<table><td><template><td></td></template></td></table>",
    )
  )
}

test "a block in an atom is refused if it ends an element outside, and that would show" {
  source = each(
    "<p><video><p></p></video>x",
    "<p><video><p></p></video><div></div></p>",
    "<p><video><p></p></video><q></p>",
    "<p><span style=color:red><video><p></p></video></span></p>",
    "<li><video><li></li></video></li>",
    "<table><td><video><td></td></video></td></table>",
  )

  expect tidy(source) fails UnclosedElement { name: "video" }
  expect tidy("<form><object><form></form></object>") fails BadNesting { name: "form" }
}

test "unclosed bold carries on into the next paragraph" {
  document.check("<p><b>one<p>two</b> three", "<p><b>one</b></p><p><b>two</b> three</p>")
  document.check("<p><b id=x>1<p>2", `<p><b id="x">1</b></p><p><b id="x">2</b></p>`)
  document.check("<marquee><b>1</marquee>2", "<marquee><b>1</b></marquee>2", undeclared: [
    "marquee",
  ])
}

test "a block moves out of a mark that ends inside it, and the counts are of that tree" {
  document.check("<b>1<p>2</b>3</p>", "<b>1</b><p><b>2</b>3</p>")
  document.check("<b><i><p>1</b>2", "<i><p><b>1</b>2</p></i>", Counts { empty: 2 })
  document.check(
    "<a href=x>1<div>2<a href=y>3",
    `<a href="x">1</a><div><a href="x">2</a><a href="y">3</a></div>`,
  )
}

test "a form's end tag leaves a block or a mark inside it open" {
  document.check("<form><p>1</form>2", "<form><p>1</p></form>2")
  document.check("<form><div>1</form>2</div>3", "<form><div>12</div></form>3")
  document.check("<form><b>1</form>2<p>3</b>4", "<form><b>12</b></form><p><b>3</b>4</p>")
}

test "a form between cells is empty" {
  document.check("<table><form><td>1</td></form></table>", "<table><form></form><td>1</td></table>")
}

test "a form is refused until the last has had its end tag" {
  expect tidy(each("<form><form>", "<div><form></div><form>")) fails BadNesting { name: "form" }
  document.check_unchanged("<form></form><form></form>")
}

test "a tree that no HTML could spell is refused" {
  expect tidy("<h1><b>1<h2>2</b>3") fails BadNesting { name: "h2" }
  expect tidy("<li><form><li><b></form><li>") fails BadNesting { name: "li" }
  expect tidy("<form><div></form><form>") fails BadNesting { name: "form" }
  expect tidy("<a href=x>{"<div>".repeat(9)}<a href=y>1") fails BadNesting { name: "a" }
  document.check_unchanged("<h1><b><h2>1</h2></b></h1>")
}

// Draws tag soup that has only marks and atoms.
fn inline_soup(edit rng: random.Rng) -> Text {
  tags =
    "<b>|</b>|<u>|<u><u><u>|</u>|<nobr>|</nobr>|<span>|</span>|<a href=x>|<a style=color:1>|</a>"
  pieces = "{tags}|x|x| |</br>|<!--c-->|<meta>|<col>|<svg/>|<style>s</style>".split('|').list()
  List.filled_by(rng.below(25), _ => pieces[rng.below(pieces.size)]).join("")
}

test "inline content comes back as the inline call gives it, alone or among other blocks" (
  seed: u32,
) {
  set_time_limit(120s)
  var rng = random.new(seed), kinds = paragraphs.odd_kinds(edit rng)
  if rng.below(2) == 0 { paragraphs.add_exclusions(edit kinds, edit rng) }
  schema = Schema(kinds + ["nobr", "span", "style", "svg"].map(name => Kind { name }))

  var source = "", expected = Tidied { html: "", counts: Counts {}, undeclared: [] }
  for _ in 0..5 {
    inside = match rng.below(3) {
      0 => inline_soup(edit rng)
      1 => paragraphs.drawn_paragraph(kinds, edit rng, paragraphs.tying_values)
      else => paragraphs.edited_paragraph(kinds, edit rng, paragraphs.relative_values)
    }

    inline_html.Tidied { html, counts } = inline_html.tidy(schema, inside)
    expect document_html.tidy(schema, inside) == Tidied { html, counts, undeclared: [] }

    // No mark carries on out of a marquee.
    source.add("<div><marquee id=m>{inside}</marquee></div>")
    expected.html.add("<div><marquee id=\"m\">{html}</marquee></div>")
    expected.counts.empty += counts.empty
    expected.counts.redundant += counts.redundant
    expected.counts.merged += counts.merged
    expected.counts.split += counts.split
  }

  expect document_html.tidy(schema, source) == expected
}
