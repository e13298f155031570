import random
import tidyinline { Kind, Mark, Node, Run, Schema, UnknownKind, formatting }
import ./model
import ./samples {
  Step, drawn_kinds, generated, parse, sample_kinds, sample_schema, show_mark, tangled,
}

fn runs_of(notation: Str) -> Text {
  formatting(sample_schema(), parse(notation)).map(show_run).join(" ")
}

fn show_run(run: Run) -> Text {
  marks = run.marks.map(mark => show_mark(mark)).join(",")
  match run.content {
    :text(text) => "{text}[{marks}]"
    :atom(atom) => "#{atom}[{marks}]"
  }
}

test "neighboring text with the same formatting is one run" {
  expect runs_of("b(i(x)) u() i(b(y b(z)))") == "xyz[b,i]"
  expect runs_of("b(x #br #br y)") == "x[b] #br[b] #br[b] y[b]"
  expect runs_of("") == ""
}

test "a mark replaces, accumulates or stacks inside its own kind" {
  expect runs_of("color=red(x color=blue(y) z)") == "x[color=red] y[color=blue] z[color=red]"
  expect runs_of("note=2(note=1(note=2(x)))") == "x[note=1,note=2]"
  expect runs_of("small(x small(y))") == "x[small] y[small,small]"
}

test "of marks that exclude each other, the inner one wins" {
  expect runs_of("sub(sup(x))") == "x[sup]"
  expect runs_of("sup(sup(b(sub(x)) y))") == "x[b,sub] y[sup,sup]"
}

test "an overridden mark doesn't come back when the one that overrode it is overridden" {
  expect runs_of("sub(sup(code(x)))") == "x[code]"
}

test "an undeclared kind is refused, even in an empty wrapper" {
  expect runs_of("b(x blink())") fails UnknownKind { name: "blink" }
}

test "the formatting is what the model says" (steps: List<Step>, seed: u32) {
  set_time_limit(120s)
  var rng = random.new(seed)
  check_formatting(sample_kinds(), generated(steps))
  check_formatting(drawn_kinds(edit rng), tangled(edit rng))
}

fn check_formatting(kinds: [Kind], nodes: [Node]) {
  cells = formatting(Schema(kinds), nodes).flat_map(run => {
    leaf: Node = match run.content {
      :text(text) => :text(text)
      :atom(atom) => :atom(atom)
    }

    model.cells([leaf], run.marks.map(mark => Mark { kind: mark.kind, value: mark.value }))
  })

  expect cells == model.effective(kinds, nodes)
}
