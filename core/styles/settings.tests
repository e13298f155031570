fn respelled(style: Str) -> Text { spelled(css.parse(style)) }

test "declarations that don't affect each other are sorted" {
  expect respelled("font-size:1; Color : 2 ;font-family:3;") == "color:2;font-family:3;font-size:1"
  expect respelled("margin-top:1;margin-left:2;--a-b:3;--a:4")
    == "--a:4;--a-b:3;margin-left:2;margin-top:1"
}

test "declarations that set the same thing keep their order" {
  pair = each(
    "font font-size",
    "font line-height",
    "color color",
    "all color",
    "border border-top-color",
    "border-color border-top",
    "border-radius border-top-left-radius",
    "inset top",
    "margin-inline-start margin-left",
    "-webkit-box-shadow box-shadow",
    "-webkit-text-decoration text-decoration-line",
    "white-space text-wrap-mode",
  )

  [a, b] = pair.words().list() else panic("each is two names")
  expect respelled("z-index:0;{a}:2;{b}:1").contains("{a}:2;{b}:1")
  expect respelled("{b}:1;{a}:2") == "{b}:1;{a}:2"
}
