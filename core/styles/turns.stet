// Keeps rivals in their order while a character's spans are regrouped.

import ./css { Declaration }
import ./effects
import ./elements { Elements }
import ./regrouping { Style }
import ./rivals { Stake, Subject }

// An element that's kept intact, or the setting of a span that has this key, at a position in the
// path.
pub data Item { at: Size, key: Text? = none }

// Neighbors that give a property the same value, and so can be placed in any order.
type Turn { value: Text?, items: List<Item>, unplaced: Int }

pub type Turns {
  // Each contested property's turns, innermost first, without those that are over.
  left: Map<Subject, List<Turn>> = Map(),
  // Each item's contested properties, and for how many of them it isn't yet its turn.
  properties: Map<Item, List<Subject>> = Map(),
  waits: Map<Item, Int> = Map(),
}

pub fn Turns.new(edit elements: Elements, style: Style) -> Turns {
  var turns = Turns {}
  if not rivals.has_stakes(elements, style.path) { return turns }
  items = items_of(edit elements, style)
  for index, stakes in rivals.stakes(elements, items.map(pair => pair.1)) {
    item = items[index].0
    for Stake { subject, value } in stakes {
      edit all = turns.left.get_or_insert(subject, [])
      if all.is_empty() or all[all.size - 1].value != value {
        all.push(Turn { value, items: [], unplaced: 0 })
      }

      all[all.size - 1].items.push(item)
      all[all.size - 1].unplaced += 1
      turns.waits.get_or_insert(item, 0) += Int(all.size > 1)
      turns.properties.get_or_insert(item, []).push(subject)
    }
  }

  for _, edit all in turns.left { all.reverse() }
  turns
}

// Returns what has to be placed, outermost first, each with an element that sets just what it does.
fn items_of(edit elements: Elements, style: Style) -> List<(Item, Size)> {
  var found = style.intact.keys().map(at => (Item { at }, style.path[at])), together = Set<Text>()
  for key, compound in style.compounds {
    found.push((Item { at: compound.source, key }, elements.remnant(compound.declarations)))
    together.extend(css.values(compound.declarations).keys())
  }

  for name, chain in style.chains {
    for step in chain.needed() {
      if step.giver is :span(_) and (step.is_relative or not together.has(name)) {
        span = elements.remnant([Declaration { name, value: step.value }])
        found.push((Item { at: step.at, key: name }, span))
      }
    }
  }

  found.sorted_by(pair => pair.0.at)
}

pub fn Turns.is_due(self, item: Item) -> Bool { (@waits.get(item) else 0) == 0 }

// Whether a span that isn't needed would only give the values whose turn it is.
pub fn Turns.can_repeat(self, declarations: [Declaration]) -> Bool {
  @left.is_empty() or effects.of_style(declarations).all((name, effect) => {
    @left.get(:contested(name)) is not some(turns) or turns.last()?.value == effect.value
  })
}

// Notes that an item is placed, and returns those that are now due. The last turn is never over.
pub fn Turns.place(edit self, item: Item) -> List<Item> {
  var due = List<Item>()
  for name in @properties.swap_remove(item) else [] {
    edit turns = @left.get(name) else panic("each contested property has turns")
    turns[turns.size - 1].unplaced -= 1
    if turns[turns.size - 1].unplaced > 0 or turns.size == 1 { continue }
    _ = turns.pop()
    for next in turns[turns.size - 1].items {
      edit waits = @waits.get_or_insert(next, 0)
      waits -= 1
      if waits == 0 { due.push(next) }
    }
  }

  due
}
