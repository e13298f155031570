// Numbers *identities*. Two slots have the same one if they're the same element, and have to be
// inside the same identities.

import ./bands { Bands }

// `outer_sets` has a number for the identities in each band that the element is directly inside.
// `level` tells apart the repeats of a mark that stacks.
data Identity { element: Size, outer_sets: List<Size>, level: Int }

// Bare identities are only compared with each other, so they're numbered apart.
pub type Identities {
  numbers: Map<Identity, Size> = Map(),
  bare_numbers: Map<(Size, Int), Size> = Map(),
  sets: Map<List<Size>, Size> = Map(),
}

pub fn Identities.new() -> Identities { Identities {} }

// Every identity is less than this.
pub fn Identities.count(self) -> Size { max(@numbers.size, @bare_numbers.size) }

// Returns the identity of each element of a path.
pub fn Identities.inside_bands(edit self, path: [Size], bands: Bands) -> List<Size> {
  var found = List<Size>(), levels = Map<(Size, List<Size>), Int>()
  var band_sets = List<Size?>.filled(bands.all.size, none)
  for at, element in path {
    var outer_sets = List<Size>()
    for band in bands.places[at].outer {
      set = band_sets[band]
        else number_of(edit @sets, bands.all[band].members.map(member => found[member]).sorted())
      band_sets[band] = set
      outer_sets.push(set)
    }

    outer_sets.sort()
    outer_sets.dedup()
    edit level = levels.get_or_insert((element, outer_sets), 0)
    level += 1
    found.push(number_of(edit @numbers, Identity { element, outer_sets, level }))
  }

  found
}

// Returns the identities that a path's elements would have if none had to be inside another.
pub fn Identities.bare(edit self, path: [Size]) -> List<Size> {
  var levels = Map<Size, Int>()
  path.map(element => {
    edit level = levels.get_or_insert(element, 0)
    level += 1
    number_of(edit @bare_numbers, (element, level))
  })
}

fn number_of<K: Key + Copy + Owned>(edit numbers: Map<K, Size>, key: K) -> Size {
  numbers.get_or_insert(key, numbers.size)
}
