// Keeps an element whole by putting all of a character's elements in order of priority. Spans
// further in bring back the values that this would change.

import ../kinds { Schema }
import ./elements { Elements }
import ./layers { Layers }
import ./looks { Looks }
import ./rivals

// Returns a look with the same values in which no slot is confined, if there is one.
pub fn freed(schema: Schema, edit elements: Elements, edit looks: Looks, look: Size) -> Size? {
  looks.revised(look, :freed, (edit known) => {
    // Some rivals in the path may have been dropped or loosened since.
    start = if rivals.contested(elements, known.all[look].path).is_empty() {
      layers.each_of(known.all[look].path)
    } else {
      known.all[look].slots.map(slot => slot.layer())
    }

    sorted = try layers.by_priority(schema, edit elements, start.map(layer => layer.element))
    needed = Layers { layers: sorted, is_regrouped: true }.traced_through(start)
    added = known.with_layers(elements, look, needed)

    // An element with a relative value may still have to be inside a compound.
    if known.all[added].is_confined() { none } else { added }
  })
}
