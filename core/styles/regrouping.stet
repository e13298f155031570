// Chooses new spans for the values that a character's other elements don't give it, and puts them
// among those elements. It's done in rounds, from the outside in, since a relative value has to be
// inside the one before, and so does a rival. With neither there's one round, and the spans go
// innermost.

import ../kinds { Schema }
import ./chains { Chain }
import ./css { Declaration }
import ./elements { Elements }
import ./layers { Layer }
import ./span_kinds { SpanKind }
import ./turns { Item, Turns }

// A span's setting of several declarations, which stay together.
pub data Compound { declarations: List<Declaration>, source: Size }

// What a character needs. `intact` has the positions in `path` of the elements that aren't taken
// apart, in the order that they go in. `compounds` is by key.
pub data Style {
  path: List<Size>,
  intact: Set<Size>,
  chains: Map<Text, Chain>,
  compounds: Map<Text, Compound>,
}

// Returns the layers, outermost first, or none if it finds no kinds of spans that will do.
pub fn layers(schema: Schema, edit elements: Elements, style: Style) -> List<Layer>? {
  var progress = Progress(style, Turns(edit elements, style))
  var found = List<Layer>()
  var claims = List<Claims>()
  for _ in 0..=progress.values_left {
    for at in progress.place_intact(elements, style) {
      found.push(Layer { element: style.path[at], sources: [at] })
    }

    if progress.values_left == 0 { break }
    offers = progress.offers(style)
    round = try chosen_kinds(elements.plain_kinds, offers)
    for kind in round {
      var declarations = List<Declaration>(), sources = List<(Text, Size)>()
      for key in kind.keys {
        offer = offers.get(key) else panic("a kind is only chosen if its keys are on offer")
        declarations.extend(offer.declarations)
        if offer.source is some(source) { sources.push((key, source)) }
      }

      claims.push(Claims { layer: found.size, sources })
      found.push(Layer { element: elements.declared_span(schema, declarations), sources: [] })
    }

    for key in Set.of(round.flat_map(kind => kind.keys)) {
      if offers.get(key) is some(offer) and offer.needed_at is some(at) {
        progress.place_span(key, at, offer)
      }
    }
  }

  // If the elements were put in another order, they may each be waiting for the other.
  if progress.waits.any(count => count > 0) { return none }
  claims.sort_by(each => elements.all[found[each.layer].element].mark.kind[..])
  credit(edit found, claims)
  found
}

// What a span may set in this round. Unless it's needed, for a position in the path, it only
// repeats a base.
data Offer { declarations: List<Declaration>, needed_at: Size?, is_relative: Bool, source: Size? }

// Returns none if no needed key can be given. One that can't yet is left for a later round.
fn chosen_kinds(kinds: [SpanKind], offers: Map<Text, Offer>) -> List<SpanKind>? {
  var chosen = List<SpanKind>(), used_up = Set<Text>()
  needed = Set.of(offers.filter_map((key, offer) => offer.needed_at.map(_ => copy key)))
  for kind in span_kinds.cover(kinds, needed, Set.of(offers.keys())) {
    if kind.keys.any(key => used_up.has(key)) { continue }
    used_up.extend(kind.keys.filter(key => offers.get(key)?.is_relative == true))
    chosen.push(kind)
  }

  if chosen.is_empty() { none } else { chosen }
}

// Neighbors in a chain that have the same value, and so can be placed in any order. `spans` has the
// sources and positions of those that spans still have to give, innermost first.
type Band {
  value: Text,
  is_relative: Bool,
  is_tying: Bool,
  intact: List<Size>,
  spans: List<(Size?, Size)>,
  unplaced: Int,
}

type Progress {
  // Each property's bands, innermost first, without those that have been passed.
  bands: Map<Text, List<Band>>,
  compounds_left: Set<Text>,
  // How many values and compounds spans still have to give.
  values_left: Size,
  turns: Turns,
  // How many things the element at each position is waiting for, and those that no longer wait.
  waits: List<Int>,
  ready: List<Size>,
}

fn Progress.new(style: Style, take turns: Turns) -> Progress {
  var bands = Map<Text, List<Band>>(), waits = List.filled(style.path.size, 0)
  var values_left = style.compounds.size
  var compounds_with = Map<Text, Int>()
  for _, compound in style.compounds {
    for name, _ in css.values(compound.declarations) { compounds_with.increment(name) }
  }

  for name, chain in style.chains {
    var own = List<Band>()
    for step in chain.needed() {
      if own.last()?.value != step.value {
        own.push(Band {
          value: step.value,
          is_relative: step.is_relative,
          is_tying: step.is_tying,
          intact: [],
          spans: [],
          unplaced: 0,
        })
      }

      is_first = own.size == 1
      edit band = own[own.size - 1]
      match step.giver {
        :intact(at) => {
          band.intact.push(at)
          waits[at] += Int(not is_first)
        }
        :span(_) if compounds_with.has(name) and not step.is_relative => continue
        :span(source) => {
          band.spans.push((source, step.at))
          values_left += 1
        }
      }

      band.unplaced += 1
    }

    // A compound gives the base, so relative values wait for it.
    if compounds_with.get(name) is some(count)
        and edit own.last_where(band => not band.is_relative) is some(base) {
      base.unplaced += count
    }

    for edit band in own { band.spans.reverse() }
    own.reverse()
    bands[name] = own
  }

  for at in style.intact { waits[at] += Int(not turns.is_due(Item { at })) }
  ready = style.intact.keys().filter(at => waits[at] == 0)
  Progress {
    bands,
    compounds_left: Set.of(style.compounds.keys()),
    values_left,
    turns,
    waits,
    ready,
  }
}

// Places all the elements that can come before the next span, and returns their positions. They go
// in the style's order, except that one waits for its rivals.
fn Progress.place_intact(edit self, elements: Elements, style: Style) -> List<Size> {
  var placed = List<Size>()
  var queue = Heap<(Size, Size)>()
  for _ in style.intact {
    for at in replace(edit @ready, []) {
      rank = style.intact.position(at) else panic("only an intact element waits")
      queue.push((rank, at), (a, b) => a < b)
    }

    (_, at) = queue.pop((a, b) => a < b) else break
    placed.push(at)
    for name, _ in elements.all[style.path[at]].values { @place(name) }
    @end_turn(Item { at })
  }

  placed
}

fn Progress.place_span(edit self, key: Str, at: Size, offer: Offer) {
  @values_left -= 1
  if not @compounds_left.swap_remove(key) { _ = @current(key).spans.pop() }
  for name, _ in css.values(offer.declarations) { @place(name) }
  @end_turn(Item { at, key })
}

fn Progress.end_turn(edit self, item: Item) {
  for next in @turns.place(item) {
    if next.key is none { @release(next.at) }
  }
}

fn Progress.release(edit self, at: Size) {
  @waits[at] -= 1
  if @waits[at] == 0 { @ready.push(at) }
}

// Notes that one of a property's values is placed. The last band stays, so its base can be
// repeated.
fn Progress.place(edit self, name: Str) {
  edit bands = @bands.get(name) else panic("each property has bands")
  bands[bands.size - 1].unplaced -= 1
  if bands[bands.size - 1].unplaced > 0 or bands.size == 1 { return }
  _ = bands.pop()
  for at in copy bands[bands.size - 1].intact { @release(at) }
}

fn Progress.current(self, name: Str) -> edit Band {
  (@bands.get(name) else panic("each property has bands")).last() else panic("the last one stays")
}

// A tying value is never on offer, since a new span would draw a second line, or measure by another
// font.
fn Progress.offers(self, style: Style) -> Map<Text, Offer> {
  var offers = Map<Text, Offer>()
  for name, bands in @bands {
    Band { value, is_relative, is_tying, spans, .. } = bands[bands.size - 1]
    is_base = not is_relative and bands[..bands.size - 1].all(inner => inner.is_relative)
    if is_tying or (spans.is_empty() and not is_base) { continue }
    offers[name] = Offer {
      declarations: [Declaration { name, value }],
      needed_at: spans.last()?.1,
      is_relative,
      source: spans.last()?.0,
    }
  }

  // A compound can only give bases.
  for key, Compound { declarations, source } in style.compounds {
    if css.values(declarations).all((name, value) => {
      offers.get(name) is some(offer)
        and not offer.is_relative
        and offer.declarations[0].value == value
    }) {
      needed_at: Size? = if @compounds_left.has(key) { source } else { none }
      offers[key] = Offer { declarations, needed_at, is_relative: false, source }
    }
  }

  offers.retain((key, offer) => match offer.needed_at {
    some(at) => @turns.is_due(Item { at, key })
    none => @turns.can_repeat(offer.declarations)
  })

  offers
}

// The keys that a new span gives, with the positions of the input's spans that gave them.
data Claims { layer: Size, sources: List<(Text, Size)> }

// Notes the sources that each new span stands for. A source is credited just once, to the first
// span that alone has one of its keys if there is one, so that tidy HTML is credited to itself.
fn credit(edit found: [Layer], claims: [Claims]) {
  var uses = Map<(Text, Size), Int>(), seen = Set<Size>()
  for pair in claims.flat_map(each => each.sources) { uses.increment(pair) }
  for may_share in [false, true] {
    for Claims { layer, sources } in claims {
      for pair in sources {
        if (may_share or uses.get(pair) == 1) and not seen.has(pair.1) {
          seen.add(pair.1)
          found[layer].sources.push(pair.1)
        }
      }
    }
  }
}
