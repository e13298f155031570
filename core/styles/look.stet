// The elements that a character needs, and which of them have to be inside which.

import ./bands { Bands, Place }
import ./elements { Elements }
import ./identities { Identities }
import ./layers { Layer, Layers }
import ./rivals

// One element that a character needs, and what it has to be inside.
pub data Slot {
  element: Size,
  // Two slots can only share a wrapper if they have the same identity.
  identity: Size,
  // The identity that it would have if it didn't have to be inside anything.
  bare_identity: Size,
  // The bands that it belongs to, and those that it has to be inside.
  bands: List<Size>,
  outer_bands: List<Size>,
  // Whether it isn't a plain span, and has to be inside an element of lower priority for more than
  // a stake.
  is_confined: Bool,
  // The positions in the path of the input's wrappers that it stands for.
  sources: List<Size>,
}

pub fn Slot.layer(self) -> Layer { Layer { element: @element, sources: @sources } }

// What's made of a path. A slot comes after those that it has to be inside.
pub data Look {
  path: List<Size>,
  slots: List<Slot>,
  band_count: Size,
  is_regrouped: Bool,
  has_stakes: Bool,
  // Whether it has stakes, and either a style that overrides part of itself, or spans that couldn't
  // be regrouped.
  is_fragile: Bool,
}

// Returns the look that keeps the order of those layers that disagree.
pub fn Look.new(
  elements: Elements,
  edit identities: Identities,
  path: [Size],
  nested: Layers,
) -> Look {
  ids = nested.path()
  stakes = rivals.stakes(elements, ids)
  var banded = Bands(elements, ids, stakes), slots = List<Slot>()
  (inside, bare) = (identities.inside_bands(ids, banded), identities.bare(ids))
  for at, layer in nested.layers {
    is_confined = banded.confines(at, elements.all[layer.element])
    Place { own, outer } = replace(edit banded.places[at], Place {})
    slots.push(Slot {
      element: layer.element,
      identity: inside[at],
      bare_identity: bare[at],
      bands: own,
      outer_bands: outer,
      is_confined,
      sources: layer.sources,
    })
  }

  has_stakes = stakes.any(each => not each.is_empty())
  has_undone = ids.any(id => not elements.all[id].undone.is_empty())
  Look {
    path,
    slots,
    band_count: banded.all.size,
    is_regrouped: nested.is_regrouped,
    has_stakes,
    is_fragile: has_stakes and (has_undone or not nested.is_regrouped),
  }
}

pub fn Look.has(self, identity: Size) -> Bool { @slots.any(slot => slot.identity == identity) }

// Returns the index of the slot for the same element, whatever that's inside here.
pub fn Look.find_like(self, other: Slot) -> Size? {
  @slots.find_where(slot => slot.bare_identity == other.bare_identity)
}

pub fn Look.is_confined(self) -> Bool { @slots.any(slot => slot.is_confined) }

pub fn Look.identities(self) -> Set<Size> { Set.of(@slots.map(slot => slot.identity)) }

pub fn Look.elements(self) -> List<Size> { @slots.map(slot => slot.element) }

// Returns the identities of all that a slot has to be inside.
pub fn Look.outer_identities(self, index: Size) -> Set<Size> {
  var bands = Set.of(@slots[index].outer_bands), found = Set<Size>()
  for slot in reverse @slots[..index] {
    if slot.bands.any(band => bands.has(band)) {
      found.add(slot.identity)
      bands.extend(slot.outer_bands)
    }
  }

  found
}

// Counts the slots of higher priority that have to be inside one.
pub fn Look.higher_inside(self, elements: Elements, index: Size) -> Int {
  priority = elements.all[@slots[index].element].priority
  var bands = Set.of(@slots[index].bands), found = 0
  for slot in @slots[index + 1..] {
    if slot.outer_bands.any(band => bands.has(band)) {
      element = elements.all[slot.element]
      found += Int(element.priority > priority and not element.is_plain)
      bands.extend(slot.bands)
    }
  }

  found
}
