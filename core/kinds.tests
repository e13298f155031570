test "a kind can't be declared twice" {
  expect Schema([
    Kind { name: "b" },
    Kind { name: "b", priority: 1 },
  ]) fails SchemaError.declared_twice("b")
}

test "a misspelled exclusion is refused" {
  expect Schema([Kind { name: "sub", excludes: ["spu"] }, Kind { name: "sup" }]) fails UnknownKind {
    name: "spu",
  }
}

test "a kind may exclude itself only if it doesn't accumulate" {
  _ = Schema([Kind { name: "a", excludes: ["a"] }])
  expect Schema([
    Kind { name: "a", nesting: each(:accumulates, :stacks), excludes: ["a"] },
  ]) fails SchemaError.accumulates_and_excludes_itself("a")
}

test "an exclusion holds both ways, and can name a later kind" {
  schema =
    Schema([Kind { name: "sub", excludes: ["sup"] }, Kind { name: "sup" }, Kind { name: "b" }])
  (sub, sup) = (Mark { kind: "sub" }, Mark { kind: "sup" })
  expect schema.clash(sub, sup) and schema.clash(sup, sub)
  expect not schema.clash(sub, Mark { kind: "b" })
}

test "two values of a kind clash unless it accumulates or stacks" {
  nesting = each(Nesting.all)
  schema = Schema([Kind { name: "color", nesting }])
  red = Mark { kind: "color", value: "red" }
  expect schema.clash(red, Mark { kind: "color", value: "blue" }) == (nesting == :replaces)
  expect not schema.clash(red, red)
}
