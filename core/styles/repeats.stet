// Takes from a character's spans the values that only repeat its block's.

import ../kinds { Schema }
import ../tree { Mark }
import ./css { Declaration }
import ./css_values
import ./element { Element, span_mark }
import ./elements { Elements }
import ./look { Look }
import ./looks { Looks }
import ./paths { Applied }
import ./property_names { is_shorthand_for }
import ./span_kinds

// Returns the values in a block's style that a span needn't repeat. A relative one would count
// again.
pub fn given_by(style: Str) -> List<Declaration> {
  declarations = css.parse(style)
  values = css.values(declarations)
  ["color", "font-family", "font-size"].filter_map(name => {
    value = try values.get(name)
    contenders = declarations.map(each => {
      if is_shorthand_for(each.name, name) { Declaration { ..each, name } } else { copy each }
    })

    if css_values.is_relative(name, value) or css.values(contenders).get(name) != value {
      return none
    }

    Declaration { name, value }
  })
}

// Whether an element may set a property by another name, which a span's value may be there to undo.
fn sets_indirectly(element: Element, name: Str) -> Bool {
  element.has_class
    or element.values.any((other, _) => is_shorthand_for(other, name))
    or element.effects.get(name)?.source is some(:by_default | :attribute)
}

// A character's new look. `sources` has the position in the old path of each element in the new.
pub data Reduced { look: Size, sources: List<Size> }

// Returns none if there's nothing to drop. `is_tidy` says that the look was read from tidied HTML,
// so that its spans are no longer grouped as the input had them.
pub fn reduced(
  schema: Schema,
  edit elements: Elements,
  edit looks: Looks,
  look: Size,
  given: [Declaration],
  is_tidy: Bool,
) -> Reduced? {
  // Without a span's size, `small` inside `small` might only count once.
  needs_size =
    not paths.needs_all(elements, looks.all[look].path.filter(id => elements.all[id].scales()))
  droppable = given.filter(each => each.name != "font-size" or not needs_size)
  intact_done = reduce_intact(schema, edit elements, looks.all[look], droppable, is_tidy)
  rest = reduce_plain(schema, edit elements, edit looks, intact_done, droppable)
  after = look_of(schema, edit elements, edit looks, rest)
  if after == look {
    none
  } else {
    Reduced { look: after, sources: rest.map(each => each.wrapper) }
  }
}

fn look_of(schema: Schema, edit elements: Elements, edit looks: Looks, path: [Applied]) -> Size {
  looks.of_path(schema, edit elements, path.map(each => each.element))
}

// Takes the repeats from the spans that aren't regrouped, one span at a time. The result's wrappers
// are positions in the look's path.
fn reduce_intact(
  schema: Schema,
  edit elements: Elements,
  look: Look,
  given: [Declaration],
  is_tidy: Bool,
) -> List<Applied> {
  var rest = List<Applied>(), inherited = copy given, kinds = Map<Text, Int>()
  for id in look.path { kinds.increment(elements.all[id].mark.kind) }
  for at, id in look.path {
    kinds.get_or_insert(elements.all[id].mark.kind, 0) -= 1
    inherited.retain(each => not sets_indirectly(elements.all[id], each.name))
    var left = id
    if without_repeats(elements.all[id], inherited) is some(others) {
      // Regrouping never drops a compound, such as `color:red;color:red`.
      is_intact = not (look.is_regrouped and elements.all[id].is_plain)
      if others.is_empty() and (is_intact or not elements.all[id].is_simple()) { continue }
      mark = span_mark(others)
      if (is_intact or (is_tidy and can_become_intact(elements, look.path, at, mark)))
          and fits_among(schema, mark, kinds) {
        left = elements.declared_span(schema, others)
      }
    }

    kinds.increment(elements.all[left].mark.kind)
    rest.push(Applied { element: left, wrapper: at })
    values = elements.all[left].values
    inherited.retain(each => not values.has(each.name) or values.get(each.name) == each.value)
  }

  rest
}

// Returns a span's other declarations, if it has repeats that it may lose.
fn without_repeats(element: Element, inherited: [Declaration]) -> List<Declaration>? {
  if not element.is_span() or not element.has_only_style or not element.tying.is_empty() {
    return none
  }

  repeats = inherited.filter(each => element.values.get(each.name) == each.value)
  if repeats.is_empty() { return none }
  element.declarations().filter(each => not repeats.any(repeat => repeat.name == each.name))
}

// Whether a plain span can give way to one of a kind that regrouping never chooses. No other
// element may share its properties, or regrouping might bring it back.
fn can_become_intact(elements: Elements, path: [Size], at: Size, mark: Mark) -> Bool {
  mark.kind != "span"
    and not elements.plain_kinds.any(kind => kind.name == mark.kind)
    and elements.all[path[at]].values.all((name, _) => {
      path.count(id => elements.all[id].values.has(name)) == 1
    })
}

// Whether a mark's kind is declared, and is in no exclusion with any that `kinds` counts.
fn fits_among(schema: Schema, mark: Mark, kinds: Map<Text, Int>) -> Bool {
  schema.knows(mark) and kinds.all((kind, count) => {
    count == 0 or kind == mark.kind or not schema.clash(mark, Mark { kind })
  })
}

// Takes the repeats from the plain spans. That's done for them all at once, so that the result
// doesn't depend on how they were nested or grouped.
fn reduce_plain(
  schema: Schema,
  edit elements: Elements,
  edit looks: Looks,
  path: [Applied],
  given: [Declaration],
) -> List<Applied> {
  repeats = given.filter_map(declaration => plain_repeat(elements, path, declaration))
  before = look_of(schema, edit elements, edit looks, path)
  for chosen in choices(repeats) {
    is_partial = chosen.size < repeats.size
    if is_partial and not chosen.all(repeat => can_shed(elements, path, repeats, repeat.name)) {
      continue
    }

    rest = without(edit elements, path, chosen)
    after = look_of(schema, edit elements, edit looks, rest)
    if can_replace(elements, looks.all[before], looks.all[after]) { return rest }
  }

  path
}

// A property that the spans in a path can lose, up to the one at `base`.
data Repeat { name: Text, base: Size }

// The spans that the base overrides lose the property too, or else their values would show.
fn plain_repeat(elements: Elements, path: [Applied], given: Declaration) -> Repeat? {
  Declaration { name, value } = given
  base = try path.find_last_where(each => gives_base(elements.all[each.element], name))
  is_repeat = elements.all[path[base].element].values.get(name) == value
    and path[..=base].all(each => {
      element = elements.all[each.element]
      (element.is_plain or not element.values.has(name)) and not sets_indirectly(element, name)
    })

  if is_repeat { Repeat { name, base } } else { none }
}

fn gives_base(element: Element, name: Str) -> Bool {
  element.values.has(name) and not element.relative.has(name)
}

// Returns each way to choose some of a character's repeats, largest first. There are at most seven.
fn choices(repeats: [Repeat]) -> List<List<Repeat>> {
  var found: List<List<Repeat>> = [[]]
  for repeat in repeats { found += found.map(chosen => chosen + [copy repeat]) }
  found[1..].sorted_by(chosen => -chosen.size)
}

// Whether the character could get a repeat from a span that can lose all of its own. This asks the
// schema, and not the input, so that the answer doesn't depend on how the spans were grouped.
fn can_shed(elements: Elements, path: [Applied], repeats: [Repeat], name: Str) -> Bool {
  available = Set.of(path.flat_map(each => elements.all[each.element].keys()))
  elements.plain_kinds.any(kind => {
    if not kind.keys.any(key => sets_only(key, name)) { return false }
    others = Set.of(kind.keys.filter(key => not repeats.any(each => sets_only(key, each.name))))
    kind.keys.all(key => available.has(key))
      and Set.of(span_kinds.cover(elements.plain_kinds, others, others).flat_map(each => each.keys))
        == others
  })
}

fn sets_only(key: Str, name: Str) -> Bool { key.split(';').all(part => part == name) }

fn without(edit elements: Elements, path: [Applied], repeats: [Repeat]) -> List<Applied> {
  var rest = List<Applied>()
  for at, each in path {
    if not elements.all[each.element].is_plain {
      rest.push(each)
      continue
    }

    others = elements.all[each.element].declarations().filter(declaration => {
      not repeats.any(repeat => repeat.name == declaration.name and at <= repeat.base)
    })

    if not others.is_empty() {
      rest.push(Applied { ..each, element: elements.remnant(others) })
    }
  }

  rest
}

// Whether the schema's kinds give what's left of a look. They mustn't set a property more often,
// since a value such as an opacity counts each time.
fn can_replace(elements: Elements, before: Look, after: Look) -> Bool {
  limits = times_set(elements, before)
  after.is_regrouped
    and times_set(elements, after).all((name, times) => times <= (limits.get(name) else 0))
}

fn times_set(elements: Elements, look: Look) -> Map<Text, Int> {
  var times = Map<Text, Int>()
  for slot in look.slots {
    for name, _ in elements.all[slot.element].values { times.increment(name) }
  }

  times
}
