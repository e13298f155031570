// Chooses among the schema's kinds of spans, so that what's written is accepted when it's read.

import ../kinds { Kind, Schema }
import ./css { Declaration }
import ./settings

// `keys` are those of the settings that a span of this kind has.
pub data SpanKind { name: Text, priority: Int, keys: List<Text> }

// Returns the *plain* kinds, whose spans can be taken apart and regrouped. That would get around
// what the schema says of a kind that's in an exclusion, or that sets all that a kind that
// accumulates or stacks does. The result is sorted by name.
pub fn plain_kinds(schema: Schema) -> List<SpanKind> {
  kinds = schema.all().sorted_by(kind => kind.name[..])
  excluded = Set.of(kinds.flat_map(kind => kind.excludes))
  adding_up = kinds.filter(kind => kind.nesting != :replaces).filter_map(kind => properties(kind))
  kinds.filter_map(kind => {
    names = try properties(kind)
    if not kind.excludes.is_empty() or excluded.has(kind.name) { return none }
    if adding_up.any(others => others.all(name => names.has(name))) { return none }
    parts = settings.split(names.map(name => Declaration { name, value: "" }))
    SpanKind { name: kind.name, priority: kind.priority, keys: parts.map(part => part.key()) }
  })
}

// Returns none unless a span's style could have this kind.
fn properties(kind: Kind) -> List<Text>? {
  listed = try (try kind.name.strip_prefix("span[")).strip_suffix("]")
  names = listed.lower_ascii().words().map(name => copy name).sorted()
  if names.is_empty() or names.join(" ") != listed { none } else { names }
}

// Returns kinds that have as many of the `wanted` keys between them as any can, and no key that
// isn't `available`. Each has a wanted key that the others lack.
//
// A key that's had twice, or that isn't wanted, is a *repeat*. There are as few as can be, since a
// value such as an opacity counts again each time. After that it prefers high priorities, and then
// small kinds, so that each property can last as long as its value does. `join` puts them together
// again.
pub fn cover(kinds: [SpanKind], wanted: Set<Text>, available: Set<Text>) -> List<SpanKind> {
  var fitting = kinds.filter(kind => kind.keys.all(key => available.has(key)))
  needed = wanted.filter(key => fitting.any(kind => kind.keys.has(key)))
  fitting.sort_by(kind => (-i128(kind.priority), kind.keys.size))
  chosen = best_cover(fitting, needed) else greedy_cover(fitting, needed)
  chosen.sorted_by(kind => kind.name[..])
}

// The search can take exponential time, so it gives up after this many steps.
const max_search_steps = 1000

// `singles` are the keys that have kinds of their own, and so never take a repeat.
type Search { kinds: [SpanKind], singles: Set<Text>, steps_left: Size = max_search_steps }

// Returns the earliest of `kinds` that cover `needed` with the fewest repeats, unless it gives up.
fn best_cover(kinds: [SpanKind], needed: Set<Text>) -> List<SpanKind>? {
  singles = Set.of(kinds.filter(kind => kind.keys.size == 1).flat_map(kind => kind.keys))
  var search = Search { kinds, singles }, goal = Goal { keys: needed, repeats: 0 }
  for repeats in 0..max_search_steps {
    goal.repeats = repeats
    if search.can_reach(goal) { break }
    if search.steps_left == 0 { return none }
  }

  var chosen = List<SpanKind>()
  for kind in kinds {
    if goal.after(kind) is some(rest) and search.can_reach(rest) {
      chosen.push(kind)
      goal = rest
    }
  }

  if goal.keys.is_empty() { chosen } else { none }
}

// The keys that are still to be covered, and the repeats that may be used on them.
data Goal { keys: Set<Text>, repeats: Int }

// Returns what's left if a kind is chosen, or none if it adds nothing or has too many repeats.
fn Goal.after(self, kind: SpanKind) -> Goal? {
  repeats = kind.keys.count(key => not @keys.has(key))
  if repeats == kind.keys.size or repeats > @repeats { return none }
  Goal { keys: @keys.difference(Set.of(kind.keys)), repeats: @repeats - repeats }
}

fn Search.can_reach(edit self, goal: Goal) -> Bool {
  if @singles.has_all(goal.keys) { return true }
  var pending: List<Goal> = [goal]
  while pending.pop() is some(next) {
    decreases @steps_left

    // The key with the fewest kinds to choose from shows a dead end soonest.
    grouped = next.keys.difference(@singles).keys()
    rarest = grouped.min_by(key => @kinds.count(kind => kind.keys.has(key))) else return true
    if @steps_left == 0 { return false }
    @steps_left -= 1
    for kind in @kinds {
      if kind.keys.has(rarest) and next.after(kind) is some(rest) { pending.push(rest) }
    }
  }

  false
}

// Takes each of `kinds` that adds a needed key, and then drops those that later ones made needless.
fn greedy_cover(kinds: [SpanKind], needed: Set<Text>) -> List<SpanKind> {
  var chosen = List<SpanKind>(), uses = Map<Text, Int>()
  for kind in kinds {
    if kind.keys.all(key => uses.has(key) or not needed.has(key)) { continue }
    for key in kind.keys { uses.increment(key) }
    chosen.push(kind)
  }

  var kept = List<SpanKind>()
  for kind in reverse chosen {
    if kind.keys.any(key => needed.has(key) and uses.get(key) == 1) {
      kept.push(kind)
    } else {
      for key in kind.keys { uses.get_or_insert(key, 0) -= 1 }
    }
  }

  kept
}

// Takes the keys of each of some spans around the same text. Returns the groups of them that can be
// written as one span, as indexes in order.
pub fn join(kinds: [SpanKind], spans: [List<Text>]) -> List<List<Size>> {
  var groups = List<List<Size>>(), left = List<Size>.filled_by(spans.size, index => index)
  for kind in kinds.sorted_by(kind => -kind.keys.size) {
    keys = Set.of(kind.keys)
    group = left.filter(index => spans[index].all(key => keys.has(key)))
    if group.size > 1 and Set.of(group.flat_map(index => spans[index])) == keys {
      left.retain(index => not spans[index].all(key => keys.has(key)))
      groups.push(group)
    }
  }

  groups
}
