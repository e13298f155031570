test is_relative {
  "top", "inherit"                       => true
  "--gap", "UNSET"                       => true
  "color", "Inherit /* ! */ ! IMPORTANT" => true
  "color", "initial"                     => false
  "font", "12px inherit"                 => false
  "color", "currentColor"                => true
  "background-color", "currentcolor"     => false
  "font-weight", "BOLDER"                => true
  "font-weight", "lighter!important"     => true
  "font-weight", "bold"                  => false
  "font", "bolder 12px serif"            => false
  "font-size", "larger"                  => true
  "font", "italic Smaller serif"         => true
  "font-size", "large"                   => false
  "width", "80%"                         => false
  "font", "12px/120% serif"              => true
  "font-size", "calc(1rem + 2em)"        => true
  "font-size", "calc(1rem*2 - 1px)"      => false
}

// These are all the font units of CSS Values 4. Each has a twin that measures the root's font.
test "a size is relative in just the units of the font around it, however its number is written" {
  number = each("2", "0", ".5", "+1.25", "-1", "1e2", "1E-2")
  unit = each("em", "EX", "Ch", "cap", "ic", "lh")
  expect is_relative("font-size", number + unit) and is_relative("font-size", "{number}%")
  for other in ["", "px", "pt", "vw", "cqw", "r{unit}", "{unit}u", " {unit}"] {
    expect not is_relative("font-size", number + other)
  }
}

test "a color is relative wherever it mentions currentcolor" {
  form = each("_", "color-mix(in srgb,_,red)", "rgb(from _ r g b)", "light-dark(red,var(--a, _))")
  expect is_relative("color", form.replace("_", each("currentcolor", "CurrentColor")))
  expect not is_relative("color", form.replace("_", each("red", "var(--currentcolor)")))
}

test "what only looks like a relative size isn't one" {
  rest = each(
    `"2em"`,
    `'a\' larger'`,
    "a2em",
    "a-2em",
    "é2em",
    "larger-sans",
    "var(--2em)",
    "/* 2em */a",
    "#2em",
    "url(a/2em)",
  )
  expect not is_relative("font", "12px {rest}")
  expect is_relative("font", "{rest} 2em")
}

test is_tying {
  "text-decoration", "underline"       => true
  "text-decoration-color", "red"       => true
  "text-decoration", "None !important" => false
  "border", "0"                        => true
  "border-left-style", "none"          => false
  "border", "1px none"                 => true
  "outline-offset", "1px"              => true
  "text-shadow", "1px 1px"             => false
  "text-shadow", "1px -.1EM"           => true
  "top", "calc(1px + 2ex)"             => true
  "--gap", "1ch"                       => true
  "top", "1rem"                        => false
  "background", "url(2em.png)"         => false
  "font-size", "2em"                   => false
  "font", "2em serif"                  => true
  "line-height", "120%"                => true
  "line-height", "1.2"                 => false
  "width", "120%"                      => false
}
