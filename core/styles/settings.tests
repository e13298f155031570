fn respelled(style: Str) -> Text { spelled(css.parse(style)) }

test "declarations that don't affect each other are sorted" {
  expect respelled("font-size:1; Color : 2 ;font-family:3;") == "color:2;font-family:3;font-size:1"
  expect respelled("margin-top:1;margin-left:2;--a-b:3;--a:4")
    == "--a:4;--a-b:3;margin-left:2;margin-top:1"
}

test "declarations that set the same thing keep their order" {
  pair = each(
    "font font-size",
    "font line-height",
    "color color",
    "all color",
    "border border-top-color",
    "border-color border-top",
    "border-radius border-top-left-radius",
    "inset top",
    "margin-inline-start margin-left",
    "-webkit-box-shadow box-shadow",
    "-webkit-text-decoration text-decoration-line",
    "white-space text-wrap-mode",
  )

  [a, b] = pair.words().list() else panic("each is two names")
  expect respelled("z-index:0;{a}:2;{b}:1").contains("{a}:2;{b}:1")
  expect respelled("{b}:1;{a}:2") == "{b}:1;{a}:2"
}

// Each of these lists properties that can all set one thing.
const same_targets: List<Text> = [
  "font font-stretch font-width",
  "font font-variant font-variant-caps",
  "vertical-align alignment-baseline",
  "vertical-align baseline-shift",
  "vertical-align baseline-source",
  "white-space text-wrap text-wrap-mode",
  "word-wrap overflow-wrap",
  "color-adjust print-color-adjust -webkit-print-color-adjust",
  "border-radius border-top-left-radius border-start-start-radius",
  "border-spacing -webkit-border-horizontal-spacing",
  "overflow overflow-x overflow-inline",
  "gap grid-gap row-gap grid-row-gap",
  "gap grid-gap column-gap grid-column-gap",
  "contain-intrinsic-size contain-intrinsic-width contain-intrinsic-inline-size",
  "break-after page-break-after -webkit-column-break-after",
  "break-before page-break-before -webkit-column-break-before",
  "break-inside page-break-inside -webkit-column-break-inside",
]

fn check_order_is_kept(names: Str) {
  for a in names.words() {
    for b in names.words() { expect respelled("{a}:1;{b}:2") == "{a}:1;{b}:2" }
  }
}

test "any two ways to set one thing keep their order" {
  for names in same_targets { check_order_is_kept(names) }
}

// Depending on how the text is written, any of its edges can be on any side of the page.
test "any two ways to name a side keep their order" {
  side = each("top", "right", "bottom", "left")
  (axis, edge, webkit) = each(
    ("inline", "start", "start"),
    ("inline", "end", "end"),
    ("block", "start", "before"),
    ("block", "end", "after"),
  )

  ways = "@# @-{side}# @-{axis}# @-{axis}-{edge}# -webkit-@-{webkit}# "
  for box in ["margin", "padding"] { check_order_is_kept(ways.replace("@", box).replace("#", "")) }
  for part in ["-color", "-style", "-width"] {
    check_order_is_kept((ways.replace("#", "") + ways.replace("#", part)).replace("@", "border"))
  }

  check_order_is_kept("inset {side} inset-{axis} inset-{axis}-{edge}")
}

test "any two ways to name a size keep their order" {
  (bound, size) = (each("", "min-", "max-"), each("width", "height"))
  (axis, webkit) = each(("inline", "width"), ("block", "height"))
  check_order_is_kept("{bound}{size} {bound}{axis}-size -webkit-{bound}logical-{webkit}")
}

test "different edges of the text are still sorted" {
  expect respelled("margin-inline-start:1;margin-inline-end:2;margin-block:3")
    == "margin-block:3;margin-inline-end:2;margin-inline-start:1"
}
