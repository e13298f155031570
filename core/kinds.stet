// The user's kinds of marks, and what happens when one mark is inside another.

import ./tree { Mark }

// What a mark does inside another of its own kind.
// - `replaces`: only the inner one applies, as with colors and links.
// - `accumulates`: each different value applies once, as with comments.
// - `stacks`: all of them apply, and repeats add up, as with small inside small.
pub type Nesting = replaces | accumulates | stacks

pub data Kind {
  name: Text,
  nesting: Nesting = :replaces,
  // The kinds that can't share a character with this one. It's enough for either of the two to name
  // the other, and the inner mark wins.
  excludes: List<Text> = [],
  // The priority for staying whole. Where two marks cross, the one with the lower number is split.
  priority: Int = 0,
}

// Each case holds the name of the kind that's at fault.
pub type SchemaError = declared_twice(Text) | accumulates_and_excludes_itself(Text)

pub SchemaError is Shown {
  fn text(self) -> Text {
    match self {
      :declared_twice(name) => "the kind '{name}' is declared twice"
      :accumulates_and_excludes_itself(name) => "the kind '{name}' accumulates, but excludes itself"
    }
  }
}

pub data UnknownKind { name: Text }

pub UnknownKind is Shown {
  fn text(self) -> Text { "the schema has no kind called '{@name}'" }
}

pub type Schema { kinds: Map<Text, Kind> }

pub fn Schema.new(kinds: [Kind]) -> Schema fails SchemaError | UnknownKind {
  claim succeeds == are_valid(kinds)

  // The schema has just the kinds that were declared.
  claim if succeeds { kinds.all(kind => result.declared(kind.name) == kind) }
  claim if succeeds { result.kinds.size == kinds.size }

  var by_name = Map<Text, Kind>()
  for done, kind in kinds {
    invariant every name: Text {
      by_name.has(name) == kinds[..done].any(each => each.name == name)
    }

    if by_name.has(kind.name) { fail SchemaError.declared_twice(kind.name) }
    if kind.nesting != :replaces and kind.excludes.has(kind.name) {
      fail SchemaError.accumulates_and_excludes_itself(kind.name)
    }

    by_name[kind.name] = kind
  }

  for kind in kinds {
    for name in kind.excludes {
      if not by_name.has(name) { fail UnknownKind { name } }
    }
  }

  Schema { kinds: by_name }
}

pub spec fn are_valid(kinds: [Kind]) -> Bool {
  every at, kind in kinds {
    (every earlier in 0..at { kinds[earlier].name != kind.name })
      and (kind.nesting == :replaces or not kind.excludes.has(kind.name))
      and every name in kind.excludes { kinds.any(other => other.name == name) }
  }
}

pub spec fn Schema.declared(self, name: Text) -> Kind? { @kinds.get(name) }

internal fn Schema.all(self) -> List<Kind> { @kinds.values() }

internal fn Schema.knows(self, mark: Mark) -> Bool { @kinds.has(mark.kind) }

pub fn check_declared(schema: Schema, mark: Mark) fails UnknownKind {
  if not schema.knows(mark) { fail UnknownKind { name: mark.kind } }
}

internal fn Schema.priority(self, mark: Mark) -> Int {
  @kinds.get(mark.kind)?.priority else panic("a mark's kind is checked when it's read")
}

internal fn Schema.replaces(self, mark: Mark) -> Bool {
  @kinds.get(mark.kind)?.nesting == :replaces
}

// Whether the mark applies once more each time that it's repeated.
internal fn Schema.stacks(self, mark: Mark) -> Bool { @kinds.get(mark.kind)?.nesting == :stacks }

// Whether two marks can't both apply to a character.
internal fn Schema.clash(self, a: Mark, b: Mark) -> Bool {
  if a.kind == b.kind {
    a.value != b.value and @kinds.get(a.kind)?.nesting == :replaces
  } else {
    @excludes(a, b) or @excludes(b, a)
  }
}

fn Schema.excludes(self, mark: Mark, other: Mark) -> Bool {
  @kinds.get(mark.kind) is some(kind) and kind.excludes.has(other.kind)
}
