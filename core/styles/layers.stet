// Works out which elements to write around a character. Plain spans are forgotten, and new ones are
// chosen for the values that the other elements don't give it. So the choice can't depend on how
// the spans were nested or grouped.

import ../kinds { Schema }
import ./css { Declaration }
import ./elements { Elements }
import ./settings { Setting }
import ./span_kinds { SpanKind }

// An element, and the positions in the path of the input's wrappers that it stands for.
pub data Layer { element: Size, sources: List<Size> }

// Returns the layers for a path, outermost first.
pub fn layers(schema: Schema, edit elements: Elements, path: [Size]) -> List<Layer> {
  style = Style(elements, path)
  whole = style.whole_layers(schema, edit elements, path)
  spans = style.spans_inside(schema, edit elements, whole)
  whole + (spans else panic("the path's own spans have all the settings that are needed"))
}

// Like `layers`, but no element other than a new span is inside one of lower priority. Returns none
// if the character's values can't be kept that way.
pub fn by_priority(schema: Schema, edit elements: Elements, path: [Size]) -> List<Layer>? {
  style = Style(elements, path)
  var whole = style.whole_layers(schema, edit elements, path)
  whole.sort_by(layer => -i128(elements.all[layer.element].priority))
  if style.spans_inside(schema, edit elements, whole) is some(spans) { return whole + spans }

  // No span can bring the values back, so the elements that moved inward have to give them.
  top = try whole
    .map(layer => elements.all[layer.element])
    .first_where(each => not each.values.is_empty())?.priority
  var moved = Set<Size>()
  for edit layer in whole {
    element = elements.all[layer.element]
    if element.priority < top and element.mark.kind != "a" and schema.replaces(element.mark) {
      layer.element =
        elements.id_with(schema, layer.element, style.overriding(element.declarations(), _ => true))
      moved.add(layer.element)
    }
  }

  whole.sort_by(layer => (-i128(elements.all[layer.element].priority), moved.has(layer.element)))
  whole + try style.spans_inside(schema, edit elements, whole)
}

// A property's innermost value. `order` counts the values before it in the path, and `source` is
// the position of the plain span that it's credited to, if any.
data Winner { value: Text, order: Size, source: Size? }

// A setting of several declarations, which stay together.
data Compound { setting: Setting, source: Size }

// What a path gives a character. `compounds` has the plain spans', by key.
data Style { winners: Map<Text, Winner>, compounds: Map<Text, Compound> }

fn Style.new(elements: Elements, path: [Size]) -> Style {
  var winners = Map<Text, Winner>(), compounds = Map<Text, Compound>(), order = 0
  for at, id in path {
    element = elements.all[id]
    for name, value in element.values {
      // Of two plain spans that give the same value, the inner one is the redundant one.
      repeated = if winners.get(name) is some(outer) and outer.value == value {
        outer.source
      } else {
        none
      }

      winners[name] = Winner {
        value,
        order,
        source: if element.is_plain { repeated else at } else { none },
      }

      order += 1
    }

    for setting in element.settings {
      if element.is_plain and setting.declarations.size > 1 {
        compounds[setting.key()] = Compound { setting, source: at }
      }
    }
  }

  Style { winners, compounds }
}

// Returns the elements that aren't taken apart. A span among them takes the values of the plain
// spans that override it, unless its priority says that they mustn't split it.
fn Style.whole_layers(self, schema: Schema, edit elements: Elements, path: [Size]) -> List<Layer> {
  // A value is only taken where nothing else will set the property. Written twice, a relative value
  // such as 2em would count twice.
  var whole = List<Layer>(), setters = Map<Text, Int>()
  for _, compound in @compounds {
    for declaration in compound.setting.declarations { setters.increment(declaration.name) }
  }

  for at, id in path {
    if elements.all[id].is_plain { continue }
    whole.push(Layer { element: id, sources: [at] })
    for name, _ in elements.all[id].values { setters.increment(name) }
  }

  for edit layer in whole {
    element = elements.all[layer.element]
    if element.mark.kind.starts_with("span[")
        and schema.replaces(element.mark)
        and elements.plain_kinds.all(kind => kind.priority >= element.priority) {
      declarations = @overriding(element.declarations(), name => setters.get(name) == 1)
      layer.element = elements.id_with(schema, layer.element, declarations)
    }
  }

  whole
}

// Returns the spans that give the character its values if they go inside `whole`, or none if the
// schema doesn't have the kinds.
fn Style.spans_inside(
  self,
  schema: Schema,
  edit elements: Elements,
  whole: [Layer],
) -> List<Layer>? {
  var given = Map<Text, Text>()
  for layer in whole {
    for name, value in elements.all[layer.element].values { given[name] = value }
  }

  var sources = Map<Text, Size?>()  // This has each key that's needed.
  for key, compound in @compounds {
    sources[key] = compound.source
    for Declaration { name, .. } in compound.setting.declarations {
      given[name] = @winner(name).value
    }
  }

  for name, winner in @winners {
    if given.get(name) != winner.value { sources[name] = winner.source }
  }

  if sources.is_empty() { return [] }
  available = Set.of(@winners.keys() + @compounds.keys())
  kinds = try span_kinds.cover(elements.plain_kinds, Set.of(sources.keys()), available)
  var spans = List<Layer>()
  for index, credited in credit(kinds, sources) {
    declarations = kinds[index].keys.flat_map(key => @declarations(key))
    spans.push(Layer { element: elements.id_of_span(schema, declarations), sources: credited })
  }

  spans
}

fn Style.winner(self, name: Str) -> read Winner {
  from self

  @winners.get(name) else panic("each property in the path has a winner")
}

fn Style.declarations(self, key: Str) -> List<Declaration> {
  if @compounds.get(key) is some(compound) {
    return @overriding(compound.setting.declarations, _ => true)
  }

  [Declaration { name: key, value: @winner(key).value }]
}

// Gives each of `declarations` that may change its winning value. Those that do change go last,
// since they came from further in, and a shorthand would otherwise undo them.
fn Style.overriding(
  self,
  declarations: [Declaration],
  may_change: fn(Str) -> Bool,
) -> List<Declaration> {
  values = css.values(declarations)
  var kept = List<Declaration>(), changed = List<Declaration>()
  for declaration in declarations {
    if declaration.is_blank() {
      kept.push(declaration)
      continue
    }

    value = @winner(declaration.name).value
    if values.get(declaration.name) != value and may_change(declaration.name) {
      changed.push(Declaration { name: declaration.name, value })
    } else {
      kept.push(declaration)
    }
  }

  kept + changed.sorted_by(each => @winner(each.name).order)
}

// Returns the sources that each new span stands for. A source is credited just once, to the first
// span that alone has one of its keys if there is one, so that tidy HTML is credited to itself.
fn credit(kinds: [SpanKind], sources: Map<Text, Size?>) -> List<List<Size>> {
  var uses = Map<Text, Int>(), seen = Set<Size>(), credited = List.filled(kinds.size, List<Size>())
  for key in kinds.flat_map(kind => kind.keys) { uses.increment(key) }
  for may_share in [false, true] {
    for index, kind in kinds {
      for key in kind.keys {
        if sources.get(key) is some(some(source))
            and (may_share or uses.get(key) == 1)
            and not seen.has(source) {
          seen.add(source)
          credited[index].push(source)
        }
      }
    }
  }

  credited
}
