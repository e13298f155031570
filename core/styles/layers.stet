// Works out which elements to write around a character. Plain spans are forgotten, and new ones are
// chosen for the values that the other elements don't give it. So the choice can't depend on how
// the spans were nested or grouped.

import ../kinds { Schema }
import ./chains { Chain }
import ./css { Declaration }
import ./element { Element }
import ./elements { Elements }
import ./paths
import ./property_names { parts_of }
import ./regrouping { Compound, Style }
import ./rivals
import ./settings

// An element, and the positions in the path of the input's wrappers that it stands for.
pub data Layer { element: Size, sources: List<Size> }

// `layers` is outermost first. If the schema lacks the kinds to regroup them, the path's own spans
// are kept, and then they mustn't be joined either, or a second tidying would keep other ones.
pub data Layers { layers: List<Layer>, is_regrouped: Bool }

pub fn each_of(path: [Size]) -> List<Layer> {
  List.filled_by(path.size, at => Layer { element: path[at], sources: [at] })
}

pub fn Layers.path(self) -> List<Size> { @layers.map(layer => layer.element) }

// Returns these layers, whose sources are positions among `earlier`, with the sources of those.
pub fn Layers.traced_through(take self, earlier: [Layer]) -> Layers {
  for edit layer in @layers {
    layer.sources = layer.sources.flat_map(at => earlier[at].sources)
  }

  self
}

pub fn of_path(schema: Schema, edit elements: Elements, path: [Size]) -> Layers {
  var found = regrouped(schema, edit elements, path)
  if found.path() == path or not rivals.has_stakes(elements, path) { return found }

  // Once a rival has gone, the span that undid it may be needless.
  for _ in path {
    before = found.path()
    found = regrouped(schema, edit elements, before).traced_through(found.layers)
    if found.path().sorted() == before.sorted() { break }
  }

  found
}

// A compound stays together, which it can't always do among rivals.
fn regrouped(schema: Schema, edit elements: Elements, path: [Size]) -> Layers {
  style = style_of(schema, edit elements, path, keeps_order: true)
  if regrouping.layers(schema, edit elements, style) is some(layers)
      and rivals.look_alike(elements, path, layers.map(layer => layer.element)) {
    return Layers { layers, is_regrouped: true }
  }

  Layers { layers: without_needless_spans(elements, style), is_regrouped: false }
}

// Like `of_path`, but no element other than a new span is inside one of lower priority. Returns
// none if the character's values can't be kept that way.
pub fn by_priority(schema: Schema, edit elements: Elements, path: [Size]) -> List<Layer>? {
  var style = style_of(schema, edit elements, path, keeps_order: false), moved = Set<Size>()
  wanted = copy style.chains
  if reordered(schema, edit elements, path, style, wanted, moved) is some(layers) { return layers }

  // No span can bring the values back, so the elements that moved inward have to give them.
  top = try style.intact
    .map(at => elements.all[style.path[at]])
    .filter(each => not each.values.is_empty())
    .max_by(each => each.priority)?.priority
  contested = rivals.contested(elements, path)
  for at in style.intact {
    element = elements.all[style.path[at]]
    if element.priority < top
        and can_take_all(element, wanted)
        and not element.values.any((name, _) => parts_of(name).any(part => contested.has(part))) {
      declarations = overriding(wanted, at, element.declarations(), _ => true)
      style.path[at] = elements.with_values(schema, style.path[at], declarations)
      moved.add(at)
    }
  }

  reordered(schema, edit elements, path, style, wanted, moved)
}

// If an element took only some values, its order among those that it had agreed with would matter.
fn can_take_all(element: Element, wanted: Map<Text, Chain>) -> Bool {
  keeps_lines = element.lines().all(line => chain_of(wanted, line.name).base()?.value == line.value)
  element.replaces
    and element.mark.kind != "a"
    and keeps_lines
    and element.values.all((name, _) => {
      chain_of(wanted, name).steps.last() is some(winner)
        and not winner.is_relative
        and not (winner.is_tying and element.is_span())
    })
}

// Sorts a style's elements by priority, with those that have `moved` after their equals, and adds
// spans to bring back the `wanted` values, which are those of the `original` path.
fn reordered(
  schema: Schema,
  edit elements: Elements,
  original: [Size],
  take style: Style,
  wanted: Map<Text, Chain>,
  moved: Set<Size>,
) -> List<Layer>? {
  ranks = List.filled_by(
    style.path.size,
    at => (-i128(elements.all[style.path[at]].priority), moved.has(at)),
  )
  span_rank = (-i128(elements.plain_kinds.map(kind => kind.priority).min() else 0), false)
  style.intact = Set.of(style.intact.keys().sorted_by(at => ranks[at]))
  style.chains = chains.of_path(elements, style.path)
  for name, edit chain in style.chains {
    chain.steps = chain.needed()
      .sorted_by(step => if step.giver is :intact(at) { ranks[at] } else { span_rank })
    if not chain.restore(chain_of(wanted, name)) { return none }
  }

  // An element whose value is now overridden might be dropped or changed by a second tidying.
  found = try regrouping.layers(schema, edit elements, style)
  path = found.map(layer => layer.element)
  again = of_path(schema, edit elements, path).path()
  is_tidy = again == path and paths.needs_all(elements, path)
  if is_tidy and rivals.look_alike(elements, original, path) { found } else { none }
}

// A span that isn't taken apart takes the values of the plain spans that override it, unless its
// priority says that they mustn't split it.
fn style_of(schema: Schema, edit elements: Elements, path: [Size], keeps_order: Bool) -> Style {
  var style = Style {
    path,
    intact: Set(),
    chains: chains.of_path(elements, path),
    compounds: Map(),
  }

  for at, id in path {
    if not elements.all[id].is_plain {
      style.intact.add(at)
      continue
    }

    for setting in elements.all[id].settings {
      if setting.declarations.size > 1 {
        declarations = overriding(style.chains, at, setting.declarations, name => {
          not chain_of(style.chains, name)
            .applied()
            .any(step => step.is_relative and step.giver == :span(at))
        })

        style.compounds[setting.key()] = Compound { declarations, source: at }
      }
    }
  }

  for at in style.intact {
    element = elements.all[path[at]]
    if element.is_span()
        and element.replaces
        and not (keeps_order and holds_in_another(elements, path, at))
        and elements.plain_kinds.all(kind => kind.priority >= element.priority) {
      declarations = overriding(style.chains, at, element.declarations(), name => {
        can_take(style, name, at) and not passes_rival(elements, style, name, at)
      })

      style.path[at] = elements.with_values(schema, path[at], declarations)
    }
  }

  if style.path != path { style.chains = chains.of_path(elements, style.path) }
  style
}

// A value is only taken if a span overrides it, and nothing else will set the property.
fn can_take(style: Style, name: Str, at: Size) -> Bool {
  chain = chain_of(style.chains, name)
  chain.steps.all(step => step.giver is :span(_) or step.giver == :intact(at))
    and chain.applied().all(step => step.giver is :span(_))
    and not style.compounds.any((_, each) => each.declarations.any(part => part.name == name))
}

// Whether an element with a relative value has one of higher priority that has to stay inside it.
// That one would be split wherever it took a value.
fn holds_in_another(elements: Elements, path: [Size], at: Size) -> Bool {
  element = elements.all[path[at]]
  element.is_relative() and path[at + 1..].any(id => {
    inner = elements.all[id]
    inner.priority > element.priority and not inner.is_plain and inner.disagrees_with(element)
  })
}

// Whether a property's base would move outside a rival, if the element at `taker` took it. One that
// agrees with that element can be on either side of it.
fn passes_rival(elements: Elements, style: Style, name: Str, taker: Size) -> Bool {
  base = chain_of(style.chains, name).base() else return false
  (span, own) = (elements.all[style.path[base.at]], elements.all[style.path[taker]])
  for at, id in style.path[..base.at] {
    if rivals.undoes(span, name, elements.all[id])
        and (at > taker or (at < taker and not rivals.undoes(own, name, elements.all[id]))) {
      return true
    }
  }

  false
}

fn chain_of(all: Map<Text, Chain>, name: Str) -> read Chain {
  from all

  all.get(name) else panic("each property in the path has a chain")
}

// Gives each of `declarations` that may change its property's base. Those that do change go last,
// since they came from further in, and a shorthand would otherwise undo them. So does one that's
// given again further in than the rest, if the element at `at` had undone it.
fn overriding(
  all: Map<Text, Chain>,
  at: Size,
  declarations: [Declaration],
  may_change: fn(Str) -> Bool,
) -> List<Declaration> {
  (values, undone) = (css.values(declarations), settings.undone(declarations))
  innermost = values.filter_map((name, _) => chain_of(all, name).base()?.at).max()
  var kept = List<Declaration>(), changed = List<(Size, Declaration)>()
  for declaration in declarations {
    name = declaration.name
    if not declaration.is_blank()
        and chain_of(all, name).base() is some(base)
        and (values.get(name) != base.value
          or (undone.has(name)
            and base.undoes_rival_or_class
            and base.at > at
            and base.at == innermost))
        and may_change(name) {
      changed.push((base.order, Declaration { name, value: base.value }))
    } else {
      kept.push(declaration)
    }
  }

  kept + changed.sorted_by(pair => pair.0).map(pair => pair.1)
}

// Returns the path's own elements, without the plain spans that make no difference. A compound is
// always kept, since a shorthand sets more than the property that it's named for.
fn without_needless_spans(elements: Elements, style: Style) -> List<Layer> {
  wanted = chains.values(elements, style.path)
  var positions = List<Size>.filled_by(style.path.size, at => at)
  var needed = Set<Size>()
  for _, chain in style.chains {
    needed.extend(
      chain.applied()
        .filter(step => step.is_relative or step.undoes_rival_or_class)
        .map(step => step.at)
    )
  }

  var suspects =
    positions.filter(at => elements.all[style.path[at]].is_simple() and not needed.has(at))
  for _ in 0..suspects.size {
    needless = suspects.find_last_where(suspect => {
      rest = positions.filter(at => at != suspect).map(at => style.path[at])
      chains.values(elements, rest) == wanted and rivals.look_alike(elements, style.path, rest)
    }) else break

    dropped = suspects.remove(needless)
    positions.retain(at => at != dropped)
  }

  positions.map(at => Layer { element: style.path[at], sources: [at] })
}
