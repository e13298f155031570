import random
import ./tidyinline { Kind }

fn web_schema() -> Schema {
  plain = ["b", "i", "span", "span[color]", "span[font-size]"].map(name => Kind { name })
  Schema(plain + [Kind { name: "a", priority: 1 }, Kind { name: "small", nesting: :stacks }])
}

fn clean(source: Str) -> Text { tidy(web_schema(), source).html }

test "a chopped link is joined, however its attributes are spelled" {
  tidied = tidy(
    web_schema(),
    `<a href=x title='&#34;'>1</a><span></span><b><A TITLE="&quot;" href="x">2</A></b>`,
  )
  expect tidied.html == `<a href="x" title="&quot;">1<b>2</b></a>`
  expect tidied.counts == Counts { empty: 1, merged: 1 }
}

test "a span replaces only one that sets the same thing" {
  expect clean(`<span style="color:red"><span style="font-size:2em"><span style="COLOR: blue;">x`)
    == `<span style="color:blue"><span style="font-size:2em">x</span></span>`
}

test "an element that the schema doesn't describe is refused" {
  expect clean(`<b lang=fr style="color:red">x</b>`) fails UnknownKind { name: "b[color lang]" }
  expect clean("<script>1 < 2</script>") fails UnknownKind { name: "script" }
  expect clean(each("<p>x</p>", "x</p>y")) fails UnknownKind { name: "p" }
}

test "misnested, unclosed and stray tags mean what they do in a browser" {
  expect clean("<b>1<i>2</b>3</i>") == "<b>1<i>2</i></b><i>3</i>"
  expect clean("<b><i>1</b></i>2") == "<b><i>1</i></b>2"
  expect clean("<b>1<span>2</b>3</span>") == "<b>1<span>2</span></b>3"
  expect clean("</i>1</br><b>2") == "1<br><b>2</b>"
  expect clean("<a href=x>1<a href=y>2</a>3</a>") == `<a href="x">1</a><a href="y">2</a>3`
}

test "no more than three identical elements are reopened" {
  expect clean("<b><small><small><small><small>1</b>2")
    == "<small><small><small><b><small>1</small></b>2</small></small></small>"
}

test "a link isn't reopened around a rule" {
  expect clean("<b><a href=x>1</b><hr>") == `<a href="x"><b>1</b></a><hr>`
}

test "images, line breaks, comments and spaces are content" {
  expect clean("<b><img src=x /></b><b><br><!-- c --></b><i> </i>")
    == `<b><img src="x"><br><!-- c --></b><i> </i>`
}

test "text never turns into markup" {
  expect clean("&lt;<b></b>i&gt; &<b></b>amp; \"é\"") == "&lt;i&gt; &amp;amp; \"é\""
  expect clean("<b></b>\u{feff}&#13;&nbsp;") == "&#65279;&#13;&nbsp;"
}

test "markup never turns into text, in an element that can only hold text" {
  name = each("iframe", "noembed", "noframes", "script", "style", "xmp", "textarea", "title")
  schema = Schema([Kind { name }, Kind { name: "u" }, Kind { name: "u[color]" }])
  underline = each("<u>", `<u style="color:red">`)
  inside = if name is "textarea" | "title" { "a&gt;b&amp;&lt;u&gt;" } else { "a>b&amp;<u>" }
  expected = Tidied { html: "{underline}<{name}>{inside}</{name}></u>", counts: Counts {} }
  expect tidy(schema, "{underline}<{name}>a>b&amp;<u>") == expected
  expect tidy(schema, expected.html) == expected
  expect tidy(schema, "<{name}></{name} ><u>1</u><u>2</u>").html == "<{name}></{name}><u>12</u>"
}

const tags = "<b>|</b>|<i>|</i>|<small>|</small>|<span>|</span>|<a href=x>|</a>|<br>"
const scraps = "<a |<img |x| |<|>|/|=|\"|&|amp;|&#13;|\r|\u{0}|\u{feff}|<!--|-->|<!|-"
const fragments: List<Text> = "{tags}|{scraps}".split('|').map(part => copy part)

test "tag soup keeps its formatting, and is tidy after one pass" (picks: List<u8>) {
  source = picks.map(pick => fragments[Int(pick) % fragments.size]).join("")

  // Fragments can join into the name of an element that isn't declared, such as `<x>`.
  once = clean(source) catch UnknownKind(_) { return }
  (before, after) = (parse(web_schema(), source).tree.nodes, parse(web_schema(), once).tree.nodes)
  expect tidyinline.formatting(web_schema(), after) == tidyinline.formatting(web_schema(), before)
  expect tidy(web_schema(), once) == Tidied { html: once, counts: Counts {} }
}

test "HTML with no styles comes out the same either way that it's tidied" {
  set_time_limit(120s)
  schema = Schema([
    Kind { name: "a", priority: 2 },
    Kind { name: "b" },
    Kind { name: "i" },
    Kind { name: "q[id]", nesting: :accumulates, priority: 1 },
    Kind { name: "small", nesting: :stacks },
    Kind { name: "span[lang]" },
    Kind { name: "sub", excludes: ["i"] },
  ])

  more = "<q id=1>|<q id=2>|</q>|<span lang=en>|<span lang=fr>|<sub>|</sub>|<a href=y>|x|x|x|éé|yyy"
  pieces = "{tags}|{more}".split('|').filter(piece => piece != "<span>").map(piece => copy piece)
  var rng = random.new(1)
  for _ in 0..5000 {
    source = List.filled_by(rng.below(50), _ => pieces[rng.below(pieces.size)]).join("")
    (nodes, counts) = styled.tidy(schema, parse(schema, source).tree.nodes)
    expect Tidied { html: render(nodes), counts } == tidy(schema, source)
  }
}
