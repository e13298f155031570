// Chooses among the schema's kinds of spans, so that what's written is accepted when it's read.

import ../kinds { Kind, Schema }
import ./css { Declaration }
import ./settings

// `keys` are those of the settings that a span of this kind has.
pub data SpanKind { name: Text, priority: Int, keys: List<Text> }

// Returns the *plain* kinds, whose spans can be taken apart and regrouped. That would get around
// what the schema says of a kind that's in an exclusion, or that sets all that a kind that
// accumulates or stacks does. The result is sorted by name.
pub fn plain_kinds(schema: Schema) -> List<SpanKind> {
  kinds = schema.all().sorted_by(kind => kind.name[..])
  excluded = Set.of(kinds.flat_map(kind => kind.excludes))
  adding_up = kinds.filter(kind => kind.nesting != :replaces).filter_map(kind => properties(kind))
  kinds.filter_map(kind => {
    names = try properties(kind)
    if not kind.excludes.is_empty() or excluded.has(kind.name) { return none }
    if adding_up.any(others => others.all(name => names.has(name))) { return none }
    parts = settings.split(names.map(name => Declaration { name, value: "" }))
    SpanKind { name: kind.name, priority: kind.priority, keys: parts.map(part => part.key()) }
  })
}

// Returns none unless a span's style could have this kind.
fn properties(kind: Kind) -> List<Text>? {
  listed = try (try kind.name.strip_prefix("span[")).strip_suffix("]")
  names = listed.lower_ascii().words().map(name => copy name).sorted()
  if names.is_empty() or names.join(" ") != listed { none } else { names }
}

// Returns kinds that have every `needed` key between them, and no key that isn't `available`. Each
// has a needed key that the others lack. It prefers small kinds, so that each property can last as
// long as its value does, and `join` puts them together again.
pub fn cover(kinds: [SpanKind], needed: Set<Text>, available: Set<Text>) -> List<SpanKind>? {
  var fitting = kinds.filter(kind => kind.keys.all(key => available.has(key)))
  fitting.sort_by(
    kind => (kind.keys.any(key => not needed.has(key)), -i128(kind.priority), kind.keys.size)
  )

  var chosen = List<SpanKind>(), uses = Map<Text, Int>()
  for kind in fitting {
    if kind.keys.all(key => uses.has(key) or not needed.has(key)) { continue }
    for key in kind.keys { uses.increment(key) }
    chosen.push(kind)
  }

  if needed.any(key => not uses.has(key)) { return none }
  var kept = List<SpanKind>()
  for kind in reverse chosen {
    if kind.keys.any(key => needed.has(key) and uses.get(key) == 1) {
      kept.push(kind)
    } else {
      for key in kind.keys { uses.get_or_insert(key, 0) -= 1 }
    }
  }

  kept.sorted_by(kind => kind.name[..])
}

// Takes the keys of each of some spans around the same text. Returns the groups of them that can be
// written as one span, as indexes in order.
pub fn join(kinds: [SpanKind], spans: [List<Text>]) -> List<List<Size>> {
  var groups = List<List<Size>>(), left = List<Size>.filled_by(spans.size, index => index)
  for kind in kinds.sorted_by(kind => -kind.keys.size) {
    keys = Set.of(kind.keys)
    group = left.filter(index => spans[index].all(key => keys.has(key)))
    if group.size > 1 and Set.of(group.flat_map(index => spans[index])) == keys {
      left.retain(index => not spans[index].all(key => keys.has(key)))
      groups.push(group)
    }
  }

  groups
}
