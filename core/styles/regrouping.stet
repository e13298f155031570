// Chooses new spans for the values that a character's other elements don't give it, and puts them
// among those elements. It's done in rounds, from the outside in, since a relative value has to be
// inside the one before, and so does a rival. With neither there's one round, and the spans go
// innermost.

import ../kinds { Schema }
import ./chains { Chain }
import ./css { Declaration }
import ./elements { Elements }
import ./layers { Layer }
import ./progress { Offer, Progress }
import ./span_kinds { SpanKind }

// A span's setting of several declarations, which stay together.
pub data Compound { declarations: List<Declaration>, source: Size }

// What a character needs. `intact` has the positions in `path` of the elements that aren't taken
// apart, in the order that they go in. `compounds` is by key.
pub data Style {
  path: List<Size>,
  intact: Set<Size>,
  chains: Map<Text, Chain>,
  compounds: Map<Text, Compound>,
}

// Returns the layers, outermost first, or none if it finds no kinds of spans that will do.
pub fn layers(schema: Schema, edit elements: Elements, style: Style) -> List<Layer>? {
  var progress = Progress(edit elements, style)
  var found = List<Layer>()
  var claims = List<Claims>()
  for _ in 0..=progress.values_left {
    for at in progress.place_intact(elements, style) {
      found.push(Layer { element: style.path[at], sources: [at] })
    }

    if progress.values_left == 0 { break }
    offers = progress.offers(style)
    round = try chosen_kinds(elements.plain_kinds, offers)
    for kind in round {
      var declarations = List<Declaration>(), sources = List<(Text, Size)>()
      for key in kind.keys {
        offer = offers.get(key) else panic("a kind is only chosen if its keys are on offer")
        declarations.extend(offer.declarations)
        if offer.source is some(source) { sources.push((key, source)) }
      }

      claims.push(Claims { layer: found.size, sources })
      found.push(Layer { element: elements.declared_span(schema, declarations), sources: [] })
    }

    for key in Set.of(round.flat_map(kind => kind.keys)) {
      if offers.get(key) is some(offer) and offer.needed_at is some(at) {
        progress.place_span(key, at, offer)
      }
    }
  }

  // If the elements were put in another order, they may each be waiting for the other.
  if progress.any_intact_waits() { return none }
  claims.sort_by(each => elements.all[found[each.layer].element].mark.kind[..])
  credit(edit found, claims)
  found
}

// Returns none if no needed key can be given. One that can't yet is left for a later round.
fn chosen_kinds(kinds: [SpanKind], offers: Map<Text, Offer>) -> List<SpanKind>? {
  var chosen = List<SpanKind>(), used_up = Set<Text>()
  needed = Set.of(offers.filter_map((key, offer) => offer.needed_at.map(_ => copy key)))
  for kind in span_kinds.cover(kinds, needed, Set.of(offers.keys())) {
    if kind.keys.any(key => used_up.has(key)) { continue }
    used_up.extend(kind.keys.filter(key => offers.get(key)?.is_relative == true))
    chosen.push(kind)
  }

  if chosen.is_empty() { none } else { chosen }
}

// The keys that a new span gives, with the positions of the input's spans that gave them.
data Claims { layer: Size, sources: List<(Text, Size)> }

// Notes the sources that each new span stands for. A source is credited just once, to the first
// span that alone has one of its keys if there is one, so that tidy HTML is credited to itself.
fn credit(edit found: [Layer], claims: [Claims]) {
  var uses = Map<(Text, Size), Int>(), seen = Set<Size>()
  for pair in claims.flat_map(each => each.sources) { uses.increment(pair) }
  for may_share in [false, true] {
    for Claims { layer, sources } in claims {
      for pair in sources {
        if (may_share or uses.get(pair) == 1) and not seen.has(pair.1) {
          seen.add(pair.1)
          found[layer].sources.push(pair.1)
        }
      }
    }
  }
}
