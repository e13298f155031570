test "each answer knows the shorthands that the more exact ones do" {
  shorthand = each("font", "background")
  for part in parts_of(shorthand) {
    expect is_shorthand_for(shorthand, part)
    expect other_names(part).has(shorthand)
  }
}

test "the property all resets a block's value and keeps its order, but has no parts" {
  name = each("color", "font-family", "font-size")
  expect is_shorthand_for("all", name) and other_names(name).has("all")
  expect parts_of("all") == []
}

test "a shorthand that isn't in README.md's table only counts within one style" {
  expect other_names("margin-left").has("margin")
  expect parts_of("margin") == [] and parts_of("margin-left") == []
}

test "a property is no shorthand for itself, and font is none for color" {
  expect not is_shorthand_for("color", "color") and not is_shorthand_for("font", "color")
}
