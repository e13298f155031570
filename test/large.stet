// Runs long, deep and heavily overlapping markup through the built package.

import tidyinline { Counts, Kind, Schema }
import tidyinline/inline_html

data WrongResult { case: Text }

fn main() {
  check(
    "a million wrappers",
    "<b>1<b>2</b><i></i><a href=x>3</a></b><a href=x>4</a> ".repeat(200_000),
    `<b>12</b><a href="x"><b>3</b>4</a> `.repeat(200_000),
    Counts { empty: 200_000, redundant: 200_000, merged: 200_000, split: 200_000 },
  )

  all_bold = "<b>{"x".repeat(1_000_000)}</b>"
  check("a million neighbors", "<b>x</b>".repeat(1_000_000), all_bold, Counts { merged: 999_999 })
  check("a million deep", "<b>x".repeat(1_000_000), all_bold, Counts { redundant: 999_999 })

  long_link = "<a href=\"{"x".repeat(100_000)}\">{"<b>1</b>2".repeat(20_000)}</a>"
  check("a huge link around many runs", long_link, long_link, Counts {})

  pyramid = "<small>x".repeat(2000) + "</small>x".repeat(2000)
  check("two thousand marks on a character", pyramid, pyramid, Counts {})
}

fn check(case: Str, source: Str, expected: Str, counts: Counts) {
  schema = Schema([
    Kind { name: "a", priority: 1 },
    Kind { name: "b" },
    Kind { name: "i" },
    Kind { name: "small", nesting: :stacks },
  ])

  started = Clock.monotonic()
  tidied = inline_html.tidy(schema, source)
  Console.print("{case}: {source.size.with_commas()} bytes in {Clock.monotonic() - started}")
  if tidied.html != expected or tidied.counts != counts { fail WrongResult { case } }
}
