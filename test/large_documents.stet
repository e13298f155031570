// Runs long, deep and heavily misnested documents through the built package.

import tidyinline { Counts, Kind, Schema }
import tidyinline/document_html

data WrongResult { case: Text }
data TooSlow { case: Text }

// No case should take more than a few seconds, and one that's quadratic takes minutes.
const time_limit = 30s

const depth = 100_000

fn main() {
  check_long()
  check_repeats()
  check_deep()
  check_deep_soup()
}

fn check_long() {
  check("10 MB of the shortest paragraphs", "<p>x".repeat(2_500_000), "<p>x</p>".repeat(2_500_000))
  check(
    "10 MB of paragraphs with marks",
    "<p><b>a</b><b>b</b></p>\n".repeat(420_000),
    "<p><b>ab</b></p>\n".repeat(420_000),
    Counts { merged: 420_000 },
  )

  check(
    "10 MB of paragraphs with styles",
    "<p><span style=color:red><span style=font-size:1px>x</span></span>".repeat(150_000),
    `<p><span style="color:red;font-size:1px">x</span></p>`.repeat(150_000),
    Counts { merged: 150_000 },
  )

  colors = numbered(n => "<p><span style=\"color:#{n.hex(6)}\">x</span></p>")
  check("100,000 paragraphs with different styles", colors, colors)

  cells = "<table>{"<tr><td><b>1</b></td><td>2</td></tr>".repeat(280_000)}</table>"
  check("10 MB of cells", cells, cells)

  check(
    "100,000 ends of the body",
    "<body>{"</body><!--c--> x".repeat(depth)}",
    "<body>{" x".repeat(depth)}</body>{"<!--c-->".repeat(depth)}",
  )
}

fn check_repeats() {
  (block, red) = (`<p style="color:red">`, `<span style="color:red">`)
  check(
    "10 MB of paragraphs whose spans repeat them",
    "<p style=color:red><span style=color:red;font-size:1px>x</span><span style=color:red>y</span>".repeat(
      110_000
    ),
    (block + `<span style="font-size:1px">x</span>y</p>`).repeat(110_000),
    Counts { redundant: 110_000 },
  )

  needed = "{block}<a style=\"color:blue\">x{red}y</span></a></p>".repeat(120_000)
  check("10 MB of paragraphs whose repeats are needed", needed, needed)

  check(
    "100,000 paragraphs with different repeats",
    numbered(n => "<p style=color:#{n.hex(6)}><span style=color:#{n.hex(6)}>x</span>"),
    numbered(n => "<p style=\"color:#{n.hex(6)}\">x</p>"),
    Counts { redundant: depth },
  )

  check(
    "100,000 repeats inside each other",
    block + "{red}x".repeat(depth),
    "{block}{"x".repeat(depth)}</p>",
    Counts { redundant: depth },
  )

  headings = `<h1 style="color:red">` + red
  check(
    "100,000 headings with a repeat between each two",
    headings.repeat(depth),
    headings.repeat(depth).trim_suffix(red) + "</h1>" + "</span></h1>".repeat(depth - 1),
    Counts { empty: 1 },
  )
}

fn check_deep() {
  for (start, end) in [
    ("<div>", "</div>"),
    ("<div><b>x", "</b></div>"),
    (`<span style="color:red"><q>x`, "</q></span>"),
    ("<ul><li>", "</li></ul>"),
    ("<table><td>", "</td></table>"),
  ] {
    nested = start.repeat(depth)
    check("100,000 of {start} inside each other", nested, nested + end.repeat(depth))
  }

  targets = numbered(n => "<b id=\"{n}\">")
  check("100,000 ids inside each other", targets, targets + "</b>".repeat(depth))
}

// No tag may cost more for the depth that it's at, or for what's waiting to be opened again.
fn check_deep_soup() {
  (divs, targets) = ("<div>".repeat(depth), numbered(n => "<b id={n}>"))
  for (name, deep) in [
    ("divs", "<i><q>{divs}"),
    ("divs and spans", "<i>{"<div><q>".repeat(depth)}"),
    ("ids", "<p>{targets}<marquee>{divs}"),
    ("ids to reopen", "<div><i>{targets}</div><table><td>"),
  ] {
    for after in ["</i>x", "</u></q>", "</p><li></h1>", "<a href=x>x", "<form><b></form></b>"] {
      _ = tidy_in_time("{name} and then {after}", deep + after.repeat(depth))
    }
  }

  _ = tidy_in_time("ids to reopen, and then </u>", "<div>{targets}</div>{"</u>".repeat(depth)}")
  ended = "<body><div>{targets}</div>{"</b>".repeat(depth)}</body>"
  _ = tidy_in_time("ids that have ended, and then spaces", ended + " <!--c-->".repeat(depth))
}

fn numbered(piece: fn(Int) -> Text) -> Text { List.filled_by(depth, n => piece(n)).join("") }

fn check(case: Str, source: Str, expected: Str, counts: Counts = Counts {}) {
  tidied = tidy_in_time(case, source)
  if tidied.html != expected or tidied.counts != counts { fail WrongResult { case } }
}

// The schema is as large as a paste's, which mustn't add to the cost of each paragraph.
fn tidy_in_time(case: Str, source: Str) -> document_html.Tidied {
  names = ["a", "b", "i", "span[color]", "span[font-size]", "span[color font-size]"]
  unused = List.filled_by(100, n => Kind { name: "span[--{n} color]" })
  schema = Schema(names.map(name => Kind { name }) + unused)

  started = Clock.monotonic()
  tidied = document_html.tidy(schema, source)
  elapsed = Clock.monotonic() - started
  Console.print("{case}: {source.size.with_commas()} bytes in {elapsed}")
  if elapsed > time_limit { fail TooSlow { case } }
  tidied
}
