// Works out which of a character's elements have to be inside which.
//
// The elements that have a say on one topic form *bands*, from the outside in, with a new band
// wherever the value changes. The members of a band can be nested in any order, but they all have
// to stay inside the band before.

import ./element { Element }
import ./elements { Elements }
import ./rivals { Stake, Subject }

// What elements can disagree about. Two of one family can both apply, if the inner one has a
// relative value, and it still has to override the other's attributes.
type Topic = property(Text) | stake(Subject) | family(Size)

pub type Band {
  // The positions of its elements in the path.
  pub readonly members: List<Size> = [],
  value: Str?,
  is_for_stake: Bool,
  least_priority: Int,
  // The band before.
  outer: Size?,
  // Whether a member goes on to override the value, so that a span has to give it again inside.
  is_undone: Bool = false,
}

// The bands that an element belongs to, and those that it has to be directly inside.
pub data Place { own: List<Size> = [], outer: List<Size> = [] }

// `places` has one for each position in the path, with indexes in `all`.
pub data Bands { all: List<Band>, places: List<Place> }

pub fn Bands.new(elements: Elements, path: [Size], stakes: [List<Stake>]) -> Bands {
  from elements, stakes

  var all = List<Band>(), places = List<Place>(), innermost = Map<Topic, Size>()
  for at, id in path {
    element = elements.all[id]
    var place = Place {}
    for (topic, value) in topics(element, stakes[at]) {
      edit index = innermost.get_or_insert(topic, all.size)
      if index == all.size or not all[index].admits(element, value) {
        outer: Size? = if index == all.size { none } else { index }
        index = all.size
        all.push(Band {
          value,
          is_for_stake: topic is :stake(_),
          least_priority: element.priority,
          outer,
        })
      }

      edit band = all[index]
      place.own.push(index)
      if band.outer is some(before) { place.outer.push(before) }
      band.members.push(at)
      band.least_priority = min(band.least_priority, element.priority)
      if topic is :property(name) and element.undone.has(name) { band.is_undone = true }
    }

    places.push(place)
  }

  Bands { all, places }
}

fn topics(element: Element, stakes: [Stake]) -> List<(Topic, Str?)> {
  from element, stakes

  var found = element.values.map((name, value) => (Topic.property(name), some(value[..])))
  for stake in stakes { found.push((:stake(stake.subject), stake.value)) }
  if element.family is some(family) and not element.is_plain {
    found.push((:family(family), element.mark.value))
  }

  found
}

fn Band.admits(self, element: Element, value: Str?) -> Bool {
  @value == value and not (@is_undone and element.is_simple())
}

// Whether the element at a position isn't a plain span, and has to be inside one of lower priority
// for more than a stake.
pub fn Bands.confines(self, at: Size, element: Element) -> Bool {
  not element.is_plain and @places[at].own.any(index => {
    not @all[index].is_for_stake
      and @all[index].outer is some(outer)
      and @all[outer].least_priority < element.priority
  })
}
