// Numbers the different looks of a piece of HTML.

import ../kinds { Schema }
import ./bridges
import ./elements { Elements }
import ./enclosing { Outer }
import ./identities { Identities }
import ./layers { Layers }
import ./look { Look }
import ./loosening
import ./paths
import ./rivals

// Most text shares its path with other text, so each path's look is kept.
pub type Looks {
  pub readonly all: List<Look>,
  // Whether any is *fragile*: it needed loosening or enclosing, or else it has rivals, and has a
  // compound or couldn't be regrouped. What's made of it can then depend on the order of elements
  // that agree, which tidying may change.
  pub readonly has_fragile: Bool = false,
  by_path: Map<List<Size>, Size>,
  reordered: Map<Size, Size?>,
  loosened_ones: Map<(Size, Size, List<Size>), Size?>,
  enclosed_ones: Map<(Size, Size, List<Outer>), Size?>,
  bridged: Map<(Size, Size), Size?>,
  identities: Identities,
}

pub fn Looks.new() -> Looks {
  Looks {
    all: [],
    by_path: Map(),
    reordered: Map(),
    loosened_ones: Map(),
    enclosed_ones: Map(),
    bridged: Map(),
    identities: Identities(),
  }
}

pub fn Looks.identity_count(self) -> Size { @identities.count() }

// Returns the index in `all` of a path's look.
pub fn Looks.of_path(edit self, schema: Schema, edit elements: Elements, path: [Size]) -> Size {
  if @by_path.get(path) is some(index) { return index }
  needed = layers.of_path(schema, edit elements, path)
  index = @add(elements, path, needed)
  @by_path[copy path] = index
  index
}

// Returns a look with the same values in which no slot is confined, if there is one.
pub fn Looks.by_priority(edit self, schema: Schema, edit elements: Elements, look: Size) -> Size? {
  if @reordered.get(look) is some(known) { return known }
  path = copy @all[look].path
  var index: Size? = none

  // Some rivals in the path may have been dropped or loosened since.
  start = if rivals.contested(elements, path).is_empty() {
    layers.each_of(path)
  } else {
    @all[look].slots.map(slot => slot.layer())
  }

  if layers.by_priority(schema, edit elements, start.map(layer => layer.element)) is some(needed) {
    // An element with a relative value may still have to be inside a compound.
    added =
      @add(elements, path, Layers { layers: needed, is_regrouped: true }.traced_through(start))
    if not @all[added].is_confined() { index = added }
  }

  @reordered[look] = index
  index
}

// Returns a look that's alike, in which a slot isn't inside the identities that are `in_way`.
pub fn Looks.loosened(
  edit self,
  schema: Schema,
  edit elements: Elements,
  look: Size,
  slot: Size,
  in_way: Set<Size>,
) -> Size? {
  key = (look, slot, in_way.keys().sorted())
  if @loosened_ones.get(key) is some(known) { return known }
  var index: Size? = none
  may_help = @all[look].has_stakes or @all[look].slots[slot].is_confined
  if may_help { @has_fragile = true }
  if may_help
      and loosening.loosened(schema, edit elements, @all[look], slot, in_way) is some(needed) {
    added = @add(elements, copy @all[look].path, needed)
    may_stay = @all[look].outer_identities(slot).difference(in_way)
    if @all[added].find_like(@all[look].slots[slot]) is some(moved)
        and may_stay.has_all(@all[added].outer_identities(moved))
        and @all[added].higher_inside(elements, moved) <= @all[look].higher_inside(elements, slot) {
      index = added
    }
  }

  @loosened_ones[key] = index
  index
}

// Returns a look in which a slot is inside `outers`, if that would be read back as `look` would.
pub fn Looks.enclosed(
  edit self,
  schema: Schema,
  edit elements: Elements,
  look: Size,
  slot: Size,
  outers: [Outer],
) -> Size? {
  key = (look, slot, copy outers)
  if @enclosed_ones.get(key) is some(known) { return known }
  var index: Size? = none
  if enclosing.layers_in(schema, edit elements, @all[look], slot, outers) is some(needed) {
    nested = Layers { layers: needed, is_regrouped: @all[look].is_regrouped }
    wanted = @read_back(schema, edit elements, @all[look].elements())
    if @read_back(schema, edit elements, nested.path()) == wanted {
      index = @add(elements, copy @all[look].path, nested)
      @has_fragile = true
    }
  }

  @enclosed_ones[key] = index
  index
}

// Returns the identities that a second tidying would find inside these elements.
fn Looks.read_back(
  edit self,
  schema: Schema,
  edit elements: Elements,
  nested: [Size],
) -> Set<Size> {
  path = paths.read_back(schema, elements, nested).map(each => each.element)
  look = @of_path(schema, edit elements, path)
  Set.of(@all[look].slots.map(slot => slot.identity))
}

// Returns a look with the same values as `look` that also has one of the slots of `side`, if that's
// a span that can go on through it.
pub fn Looks.with_slot(edit self, elements: Elements, look: Size, side: Size, slot: Size) -> Size? {
  identity = @all[side].slots[slot].identity
  if @bridged.get((look, identity)) is some(known) { return known }
  var index: Size? = none
  if bridges.layers_with(elements, @all[look], @all[side], slot) is some(needed) {
    added = @add(elements, copy @all[look].path, Layers { layers: needed, is_regrouped: true })
    if @all[added].has(identity) { index = added }
  }

  @bridged[(look, identity)] = index
  index
}

// Adds the look that keeps the order of those layers that disagree.
fn Looks.add(edit self, elements: Elements, path: [Size], nested: Layers) -> Size {
  look = Look(elements, edit @identities, path, nested)
  has_compound = nested.layers.any(layer => not elements.all[layer.element].undone.is_empty())
  if look.has_stakes and (has_compound or not nested.is_regrouped) { @has_fragile = true }
  @all.push(look)
  @all.size - 1
}
