// Runs long, deep and heavily overlapping markup through the built package.

import tidyinline { Counts, Kind, Schema }
import tidyinline/inline_html

data WrongResult { case: Text }
data TooSlow { case: Text }

// No case should take much over a second, and one that's quadratic takes minutes.
const time_limit = 30s

fn main() {
  check_deep_soup()
  check(
    "a million wrappers",
    "<b>1<b>2</b><i></i><a href=x>3</a></b><a href=x>4</a> ".repeat(200_000),
    `<b>12</b><a href="x"><b>3</b>4</a> `.repeat(200_000),
    Counts { empty: 200_000, redundant: 200_000, merged: 200_000, split: 200_000 },
  )

  all_bold = "<b>{"x".repeat(1_000_000)}</b>"
  check("a million neighbors", "<b>x</b>".repeat(1_000_000), all_bold, Counts { merged: 999_999 })
  check("a million deep", "<b>x".repeat(1_000_000), all_bold, Counts { redundant: 999_999 })

  check(
    "links inside 200,000 unclosed tags",
    "<b>x<a href=x>y</a>".repeat(200_000),
    "<b>{`x<a href="x">y</a>`.repeat(200_000)}</b>",
    Counts { redundant: 199_999 },
  )

  long_link = "<a href=\"{"x".repeat(100_000)}\">{"<b>1</b>2".repeat(20_000)}</a>"
  check("a huge link around many runs", long_link, long_link, Counts {})

  pyramid = "<small>x".repeat(2000) + "</small>x".repeat(2000)
  check("two thousand marks on a character", pyramid, pyramid, Counts {})

  check_styles()
  check_dependent_styles()
  check_rivals()
  check_anchors()
}

// No tag may cost more for the depth that it's at.
fn check_deep_soup() {
  for deep in ["<b>", "<span><b>", "<i><span><b>"] {
    for after in ["</u>", "</b>x", "</i>x", "</span>x", "<a href=x>x"] {
      _ = tidy_in_time("{deep} and then {after}", deep.repeat(150_000) + after.repeat(150_000))
    }
  }
}

fn check_styles() {
  (red, blue) = (`<span style="color:red">`, `<span style="color:blue;font-size:12px">`)
  check(
    "400,000 spans to regroup",
    "{blue}{red}x</span></span> ".repeat(200_000),
    `<span style="color:red;font-size:12px">x</span> `.repeat(200_000),
    Counts { merged: 200_000 },
  )

  check(
    "a million spans deep",
    "{red}{blue}x".repeat(500_000),
    "{blue}{"x".repeat(500_000)}</span>",
    Counts { redundant: 500_000, merged: 499_999 },
  )

  colors = List
    .filled_by(100_000, n => "<span style=\"color:#{n.hex(6)};font-size:{n}px\">x</span>")
    .join("")
  check("100,000 different styles", colors, colors, Counts {})

  (bold, link) = (`<b style="color:blue">`, `<a href="x" style="color:red">`)
  check(
    "a link in 200,000 pieces",
    "{bold}{link}1</a></b>{link}2</a>".repeat(100_000),
    link + "{bold}{red}1</span></b>2".repeat(100_000) + "</a>",
    Counts { merged: 199_999, split: 100_000 },
  )

  // Each link or italic that's moved out of the bold breaks the next, which then has to move too.
  (both, italic) = (`<b style="color:blue;font-size:2">`, `<i style="font-size:1">`)
  (small, red_small) = (`<span style="font-size:1">`, `<span style="color:red;font-size:1">`)
  in_link = "{both}{red}1</span></b>{italic}{both}{red_small}2</span></b></i></a>"
  in_italic = "{italic}{both}{small}3</span></b>{link}{both}{red_small}4</span></b></a></i>"
  check(
    "a chain of 40,000 overlaps",
    "{link}0</a>{both}" + "{link}1{italic}2</i></a>{italic}3{link}4</a></i>".repeat(20_000),
    "{link}0{in_link}{in_italic}" + "{link}{in_link}{in_italic}".repeat(19_999),
    Counts { merged: 1, split: 159_999 },
  )

  long_value = "<span style=\"color:{"x".repeat(100_000)}\">{"<b>1</b>2".repeat(20_000)}</span>"
  check("a huge value around many runs", long_value, long_value, Counts {})

  pyramid =
    `<small style="color:red">x<small style="color:blue">x`.repeat(500) + "</small>x".repeat(1000)
  check("a thousand values on a character", pyramid, pyramid, Counts {})
}

fn check_dependent_styles() {
  (twenty, double) = (`<span style="font-size:20px">`, `<span style="font-size:2em">`)
  check(
    "a million relative and absolute sizes deep",
    "{twenty}{double}x".repeat(500_000),
    "{twenty}{double}{"x".repeat(500_000)}</span></span>",
    Counts { redundant: 499_999, merged: 499_999 },
  )

  pyramid = "{double}x".repeat(1000) + "</span>x".repeat(1000)
  check("a thousand relative values on a character", pyramid, pyramid, Counts {})

  mixed = "{double}x<i style=\"font-size:50%\">x".repeat(250) + "</i>x</span>x".repeat(250)
  check("five hundred, from spans and other elements in turn", mixed, mixed, Counts {})

  kept = `<span style="left:0;top:0"><span style="top:1em">` + pyramid + "</span></span>"
  check("a thousand that can't be regrouped", kept, kept, Counts {})

  (smaller, relative_link) = (`<span style="font-size:90%">`, `<a href="x" style="font-size:2em">`)
  whole = "{smaller}0{relative_link}{"1{twenty}2</span>".repeat(200_000)}</a></span>"
  check("a whole link that overrides its size 200,000 times", whole, whole, Counts {})

  lined = `<span style="color:red;text-decoration:underline">`
  check(
    "200,000 tied spans",
    "{lined}{lined}x</span></span>".repeat(100_000),
    "{lined}{"x".repeat(100_000)}</span>",
    Counts { redundant: 100_000, merged: 99_999 },
  )

  (red, link) = (`<span style="color:red">`, `<a href="x" style="color:red">2</a>`)
  check(
    "a span that goes on through 200,000 links",
    "{red}1</span>{link}".repeat(200_000),
    red + "1{link}".repeat(199_999) + "1</span>{link}",
    Counts { merged: 199_999 },
  )

  one_sided = "{red}1</span><b style=\"color:red\">{"2<br>".repeat(200_000)}</b>"
  check("one that stops before 400,000 leaves of its color", one_sided, one_sided, Counts {})
}

fn check_rivals() {
  (red, plain) = (`<span style="color:red">`, `<span style="font-weight:400">`)
  check(
    "a million repeats of sub in a color",
    red + "<sub>x".repeat(1_000_000),
    "{red}<sub>{"x".repeat(1_000_000)}</sub></span>",
    Counts { redundant: 999_999 },
  )

  check(
    "a million rivals deep",
    "{plain}<b>x".repeat(500_000),
    "{plain}<b>{"x".repeat(500_000)}</b></span>",
    Counts { merged: 999_998 },
  )

  link = `<a href="x">`
  check(
    "a link in 200,000 pieces, half of them in a color",
    "{red}{link}1</a></span>{link}2</a>".repeat(100_000),
    "{link}{"12".repeat(100_000)}</a>",
    Counts { redundant: 100_000, merged: 199_999 },
  )

  check(
    "a link with 400,000 leaves in a color",
    "{red}{link}{"1<br>".repeat(200_000)}</a></span>{link}2</a>",
    "{link}{"1<br>".repeat(200_000)}2</a>",
    Counts { redundant: 1, merged: 1 },
  )

  colors = List.filled_by(100_000, n => "<font color=\"#{n.hex(6)}\">{red}x</span></font>").join("")
  check("100,000 different rivals", colors, colors, Counts {})

  pyramid = `<span style="font-size:2em">x<sub>x`.repeat(250) + "</sub>x</span>x".repeat(250)
  check("five hundred rivals on a character", pyramid, pyramid, Counts {})
}

fn check_anchors() {
  anchors = List.filled_by(200_000, n => "<a name=\"{n}\"></a><b>x</b>").join("")
  check("200,000 anchors", anchors, anchors, Counts {})

  pairs = List.filled_by(100_000, n => "<span id=\"a{n}\"><span id=\"b{n}\">")
  check(
    "200,000 anchors inside each other",
    pairs.join(""),
    pairs.map(pair => "{pair}</span></span>").join(""),
    Counts {},
  )
}

fn check(case: Str, source: Str, expected: Str, counts: Counts) {
  tidied = tidy_in_time(case, source)
  if tidied.html != expected or tidied.counts != counts { fail WrongResult { case } }
}

fn tidy_in_time(case: Str, source: Str) -> inline_html.Tidied {
  schema = Schema([
    Kind { name: "a", priority: 1 },
    Kind { name: "b" },
    Kind { name: "i" },
    Kind { name: "span" },
    Kind { name: "small", nesting: :stacks },
    Kind { name: "b[color]" },
    Kind { name: "b[color font-size]" },
    Kind { name: "i[font-size]", priority: 1 },
    Kind { name: "small[color]", nesting: :stacks },
    Kind { name: "sub" },
    Kind { name: "font[color]" },
    Kind { name: "span[font-weight]" },
    Kind { name: "span[id]" },
    Kind { name: "span[top]" },
    Kind { name: "span[left top]" },
    Kind { name: "span[color]" },
    Kind { name: "span[color text-decoration]" },
    Kind { name: "span[font-size]" },
    Kind { name: "span[color font-size]" },
  ])

  started = Clock.monotonic()
  tidied = inline_html.tidy(schema, source)
  elapsed = Clock.monotonic() - started
  Console.print("{case}: {source.size.with_commas()} bytes in {elapsed}")
  if elapsed > time_limit { fail TooSlow { case } }
  tidied
}
