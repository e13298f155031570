// Works out which of a character's elements have to be inside which.

import ../kinds { Schema }
import ./bridges
import ./element { Element }
import ./elements { Elements }
import ./enclosing { Outer }
import ./layers { Layer, Layers }
import ./loosening
import ./paths
import ./rivals

// One element that a character needs.
//
// The elements that set a property form *bands*, from the outside in, with a new band wherever
// the value changes. The members of a band can be nested in any order, but they all have to stay
// inside the band before.
pub data Slot {
  element: Size,
  // Two slots have the same identity if they're the same element, inside the same identities. Only
  // then can they share a wrapper.
  identity: Size,
  // The identity that it would have if it didn't have to be inside anything.
  bare_identity: Size,
  // The bands that it belongs to, and those that it has to be inside.
  bands: List<Size>,
  outer_bands: List<Size>,
  // Whether it has to be inside an element of lower priority that isn't just a rival, where
  // `by_priority` may free it.
  is_confined: Bool,
  // The positions in the path of the input's wrappers that it stands for.
  sources: List<Size>,
}

pub fn Slot.layer(self) -> Layer { Layer { element: @element, sources: @sources } }

// What's made of a path. A slot comes after those that it has to be inside.
pub data Look {
  path: List<Size>,
  slots: List<Slot>,
  band_count: Size,
  is_regrouped: Bool,
  has_stakes: Bool,
}

pub fn Look.has(self, identity: Size) -> Bool { @slots.any(slot => slot.identity == identity) }

// Returns the index of the slot for the same element, whatever that's inside here.
pub fn Look.find_like(self, other: Slot) -> Size? {
  @slots.find_where(slot => slot.bare_identity == other.bare_identity)
}

pub fn Look.is_confined(self) -> Bool { @slots.any(slot => slot.is_confined) }

pub fn Look.elements(self) -> List<Size> { @slots.map(slot => slot.element) }

// Returns the identities of all that a slot has to be inside.
pub fn Look.outer_identities(self, index: Size) -> Set<Size> {
  var bands = Set.of(@slots[index].outer_bands), found = Set<Size>()
  for slot in reverse @slots[..index] {
    if slot.bands.any(band => bands.has(band)) {
      found.add(slot.identity)
      bands.extend(slot.outer_bands)
    }
  }

  found
}

// Counts the slots of higher priority that have to be inside one.
fn Look.higher_inside(self, elements: Elements, index: Size) -> Int {
  priority = elements.all[@slots[index].element].priority
  var bands = Set.of(@slots[index].bands), found = 0
  for slot in @slots[index + 1..] {
    if slot.outer_bands.any(band => bands.has(band)) {
      element = elements.all[slot.element]
      found += Int(element.priority > priority and not element.is_plain)
      bands.extend(slot.bands)
    }
  }

  found
}

// Most text shares its path with other text, so each path's look is kept.
pub type Looks {
  pub readonly all: List<Look>,
  // Whether any is *fragile*: it needed loosening or enclosing, or else it has rivals, and has a
  // compound or couldn't be regrouped. What's made of it can then depend on the order of elements
  // that agree, which tidying may change.
  pub readonly has_fragile: Bool = false,
  by_path: Map<List<Size>, Size>,
  reordered: Map<Size, Size?>,
  loosened_ones: Map<(Size, Size, List<Size>), Size?>,
  enclosed_ones: Map<(Size, Size, List<Outer>), Size?>,
  bridged: Map<(Size, Size), Size?>,
  // The numbers that stand for identities, and for sets of them.
  identities: Map<(Size, List<Size>, Size), Size>,
  sets: Map<List<Size>, Size>,
}

pub fn Looks.new() -> Looks {
  Looks {
    all: [],
    by_path: Map(),
    reordered: Map(),
    loosened_ones: Map(),
    enclosed_ones: Map(),
    bridged: Map(),
    identities: Map(),
    sets: Map(),
  }
}

pub fn Looks.identity_count(self) -> Size { @identities.size }

// Returns the index in `all` of a path's look.
pub fn Looks.of_path(edit self, schema: Schema, edit elements: Elements, path: [Size]) -> Size {
  if @by_path.get(path) is some(index) { return index }
  needed = layers.of_path(schema, edit elements, path)
  index = @add(elements, path, needed)
  @by_path[copy path] = index
  index
}

// Returns a look with the same values in which no slot is confined, if there is one.
pub fn Looks.by_priority(edit self, schema: Schema, edit elements: Elements, look: Size) -> Size? {
  if @reordered.get(look) is some(known) { return known }
  path = copy @all[look].path
  var index: Size? = none

  // Some rivals in the path may have been dropped or loosened since.
  start = if rivals.contested(elements, path).is_empty() {
    layers.each_of(path)
  } else {
    @all[look].slots.map(slot => slot.layer())
  }

  if layers.by_priority(schema, edit elements, start.map(layer => layer.element)) is some(needed) {
    // An element with a relative value may still have to be inside a compound.
    added =
      @add(elements, path, Layers { layers: needed, is_regrouped: true }.traced_through(start))
    if not @all[added].is_confined() { index = added }
  }

  @reordered[look] = index
  index
}

// Returns a look that's alike, in which a slot isn't inside the identities that are `in_way`.
pub fn Looks.loosened(
  edit self,
  schema: Schema,
  edit elements: Elements,
  look: Size,
  slot: Size,
  in_way: Set<Size>,
) -> Size? {
  key = (look, slot, in_way.keys().sorted())
  if @loosened_ones.get(key) is some(known) { return known }
  var index: Size? = none
  may_help = @all[look].has_stakes or @all[look].slots[slot].is_confined
  if may_help { @has_fragile = true }
  if may_help
      and loosening.loosened(schema, edit elements, @all[look], slot, in_way) is some(needed) {
    added = @add(elements, copy @all[look].path, needed)
    may_stay = @all[look].outer_identities(slot).difference(in_way)
    if @all[added].find_like(@all[look].slots[slot]) is some(moved)
        and may_stay.has_all(@all[added].outer_identities(moved))
        and @all[added].higher_inside(elements, moved) <= @all[look].higher_inside(elements, slot) {
      index = added
    }
  }

  @loosened_ones[key] = index
  index
}

// Returns a look in which a slot is inside `outers`, if that would be read back as `look` would.
pub fn Looks.enclosed(
  edit self,
  schema: Schema,
  edit elements: Elements,
  look: Size,
  slot: Size,
  outers: [Outer],
) -> Size? {
  key = (look, slot, copy outers)
  if @enclosed_ones.get(key) is some(known) { return known }
  var index: Size? = none
  if enclosing.layers_in(schema, edit elements, @all[look], slot, outers) is some(needed) {
    nested = Layers { layers: needed, is_regrouped: @all[look].is_regrouped }
    wanted = @read_back(schema, edit elements, @all[look].elements())
    if @read_back(schema, edit elements, nested.path()) == wanted {
      index = @add(elements, copy @all[look].path, nested)
      @has_fragile = true
    }
  }

  @enclosed_ones[key] = index
  index
}

// Returns the identities that a second tidying would find inside these elements.
fn Looks.read_back(
  edit self,
  schema: Schema,
  edit elements: Elements,
  nested: [Size],
) -> Set<Size> {
  path = paths.read_back(schema, elements, nested).map(each => each.element)
  look = @of_path(schema, edit elements, path)
  Set.of(@all[look].slots.map(slot => slot.identity))
}

// Returns a look with the same values as `look` that also has one of the slots of `side`, if that's
// a span that can go on through it.
pub fn Looks.with_slot(edit self, elements: Elements, look: Size, side: Size, slot: Size) -> Size? {
  identity = @all[side].slots[slot].identity
  if @bridged.get((look, identity)) is some(known) { return known }
  var index: Size? = none
  if bridges.layers_with(elements, @all[look], @all[side], slot) is some(needed) {
    added = @add(elements, copy @all[look].path, Layers { layers: needed, is_regrouped: true })
    if @all[added].has(identity) { index = added }
  }

  @bridged[(look, identity)] = index
  index
}

type Band {
  value: Str,
  members: List<Size> = [],
  least_priority: Int,
  // The band before, and the number that stands for the set of its members.
  outer: (Size, Size)?,
  // Whether a member goes on to override the value, so that a span has to give it again inside.
  is_undone: Bool = false,
}

// Adds the look that keeps the order of those layers that disagree.
fn Looks.add(edit self, elements: Elements, path: [Size], nested: Layers) -> Size {
  var slots = List<Slot>(), bands = List<Band>(), innermost = Map<Topic, Size>()
  var repeats = Map<(Size, List<Size>), Int>()  // These tell the levels of a stacking mark apart.
  var bare_repeats = Map<Size, Int>()
  stakes = rivals.stakes(elements, nested.path())
  has_stakes = stakes.any(each => not each.is_empty())
  has_compound = nested.layers.any(layer => not elements.all[layer.element].undone.is_empty())
  if has_stakes and (has_compound or not nested.is_regrouped) { @has_fragile = true }
  for index, layer in nested.layers {
    element = elements.all[layer.element]
    var own = List<Size>(), is_confined = false
    for (topic, value) in topics(element, stakes[index]) {
      last = innermost.get(topic)
      if last is some(band)
          and bands[band].value == value
          and not (bands[band].is_undone and element.is_simple()) {
        own.push(band)
      } else {
        outer = last.map(band => (band, number_of(edit @sets, bands[band].members.sorted())))
        own.push(bands.size)
        innermost[topic] = bands.size
        bands.push(Band { value, least_priority: element.priority, outer })
      }

      current = own[own.size - 1]
      if topic is :property(name) and element.undone.has(name) { bands[current].is_undone = true }
      if topic is not :contested(_) and bands[current].outer is some((band, _)) {
        is_confined = is_confined or bands[band].least_priority < element.priority
      }
    }

    outers = own.filter_map(band => bands[band].outer)
    var outer_sets = outers.map(outer => outer.1).sorted()
    outer_sets.dedup()
    edit level = repeats.get_or_insert((layer.element, outer_sets), 0)
    level += 1
    identity = number_of(edit @identities, (layer.element, outer_sets, level))
    edit bare_level = bare_repeats.get_or_insert(layer.element, 0)
    bare_level += 1
    bare_identity = number_of(edit @identities, (layer.element, List<Size>(), bare_level))
    for band in own {
      bands[band].members.push(identity)
      bands[band].least_priority = min(bands[band].least_priority, element.priority)
    }

    slots.push(Slot {
      element: layer.element,
      identity,
      bare_identity,
      bands: own,
      outer_bands: outers.map(outer => outer.0),
      is_confined: is_confined and not element.is_plain,
      sources: layer.sources,
    })
  }

  @all.push(Look {
    path,
    slots,
    band_count: bands.size,
    is_regrouped: nested.is_regrouped,
    has_stakes,
  })

  @all.size - 1
}

// What elements can disagree about. Two of one family can both apply, if the inner one has a
// relative value, and it still has to override the other's attributes.
type Topic = property(Text) | contested(Text) | family(Size)

fn topics(element: Element, stakes: [(Text, Text)]) -> List<(Topic, Str)> {
  from element, stakes

  var found = element.values.map((name, value) => (Topic.property(name), value[..]))
  for (name, value) in stakes { found.push((:contested(name), value)) }
  if element.family is some(family) and not element.is_plain {
    found.push((:family(family), element.mark.value))
  }

  found
}

fn number_of<K: Key + Copy + Owned>(edit numbers: Map<K, Size>, key: K) -> Size {
  numbers.get_or_insert(key, numbers.size)
}
