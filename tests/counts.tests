import tidyinline { Counts, tidy }
import ./samples { parse, sample_schema }

fn counted(notation: Str) -> Counts { tidy(sample_schema(), parse(notation)).counts }

test "a wrapper that holds only empty wrappers is empty, even if it's also a repeat" {
  expect counted("b(a b(i() u()))") == Counts { empty: 3 }
}

test "a repeated or overridden wrapper is redundant, unless it stacks" {
  expect counted("b(a b(b) c)") == Counts { redundant: 1 }
  expect counted("color=red(color=blue(a)) sub(sup(b))") == Counts { redundant: 2 }
  expect counted("small(small(a))") == Counts {}
}

test "a link in three pieces loses two" {
  expect counted("link=x(a) b(link=x(b)) link=x(c)") == Counts { merged: 2 }
}

test "a split is counted, and doesn't cancel a merge elsewhere" {
  expect counted("b(a link(b)) link(c) d b(e) b(f)") == Counts { merged: 2, split: 1 }
}

test "an interrupted wrapper is split, and its pieces can be merged with others" {
  expect counted("link=x(a link=y(b) c)") == Counts { split: 1 }
  expect counted("link=x(a link=y(b) c) link=x(d)") == Counts { merged: 1, split: 1 }
  expect counted("link=x(a link=y(link=x(b)) c)") == Counts { redundant: 1, merged: 1 }
}

test "a split that was already there isn't counted" {
  expect counted("b(a) link(b(b) c)") == Counts {}
}
