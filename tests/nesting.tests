import tidyinline { Kind, Schema, tidy, wrap }
import ./samples { parse, sample_schema, show }

fn tidied(notation: Str, schema: Schema = sample_schema()) -> Text {
  show(tidy(schema, parse(notation)).nodes)
}

test "neighbors are merged, but only if their values match" {
  expect tidied("link=x(a) link=x(b(b)) i() link=x(c) link=y(d)") == "link=x(a b(b) c) link=y(d)"
  expect tidied("b(i(a)) i(b(b))") == "b(i(ab))"
}

test "empty and redundant wrappers are dropped" {
  expect tidied("b(a b(b) i(u()) c)") == "b(abc)"
  expect tidied("color=red(color=blue(a))") == "color=blue(a)"
  expect tidy(sample_schema(), [wrap("b", [:text("")])]).nodes == []
}

test "a wrapper around an atom isn't empty, and atoms aren't merged" {
  expect tidied("link=x(#img) link=x(#img #)") == "link=x(#img #img #)"
}

test "the mark that lasts longer goes outside" {
  expect tidied("b(i(a)) i(b)") == "i(b(a) b)"
  expect tidied("i(a) b(i(b))") == "i(a b(b))"
  expect tidied("b(a) link=x(b(b)) b(c)") == "b(a link=x(b) c)"
}

test "of two crossing marks, the one with the lower priority is split, however long it is" {
  expect tidied("b(aaaa link=x(b)) link=x(c)") == "b(aaaa) link=x(b(b) c)"
  expect tidied("link=x(a) b(link=x(b) cccc)") == "link=x(a b(b)) b(cccc)"
  expect tidied("link=x(a) b(link=x(b) c link=y(d)) link=y(e)")
    == "link=x(a b(b)) b(c) link=y(b(d) e)"
}

test "at equal priority the shorter is split, and then the later" {
  expect tidied("b(a i(b)) i(cc)") == "b(a) i(b(b) cc)"
  expect tidied("i(a) b(i(b) c)") == "i(a b(b)) b(c)"
}

test "length counts characters, and not bytes or runs" {
  expect tidied("b(éé i(b)) i(ccc)") == "b(éé) i(b(b) ccc)"
  expect tidied("b(#image #image i(b)) i(ccc)") == "b(#image #image) i(b(b) ccc)"
}

test "a split mark splits only those below it" {
  expect tidied("note(a) b(note(b link(c)) link(d) e)") == "note(a b(b)) b(link(note(c) d) e)"
}

test "around the same text, the longer mark is outside, then the higher priority, then by name" {
  expect tidied("b(a link(note(b))) link(c)") == "b(a) link(b(note(b)) c)"
  expect tidied("i(b(note=2(note=1(link(a)))))") == "link(note=1(note=2(b(i(a)))))"
}

test "each level of a stacking mark is kept" {
  expect tidied("small(small(a)) small(b) small(small(c))") == "small(small(a) b small(c))"
  expect tidied("small(small(a link(b))) link(c)") == "small(small(a)) link(small(small(b)) c)"
}

test "marks that clash end up side by side" {
  expect tidied("link=x(a link=y(b) c)") == "link=x(a) link=y(b) link=x(c)"
}

test "priorities can be any Int" {
  schema = Schema([
    Kind { name: "low", priority: Int.min_value() },
    Kind { name: "top", priority: Int.max_value() },
  ])
  expect tidied("low(aa top(b)) top(c)", schema) == "low(aa) top(low(b) c)"
  expect tidied("low(top(a))", schema) == "top(low(a))"
}
