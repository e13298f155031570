// Follows what can be placed next, while a character's spans are regrouped.

import ./chains { Chain }
import ./css { Declaration }
import ./effects
import ./elements { Elements }
import ./regrouping { Compound, Style }
import ./rivals { Stake, Subject }
import ./turns { Item, Queue, Turn, Waits }

// What a span may set in this round. Unless it's needed, for a position in the path, it only
// repeats a base.
pub data Offer {
  declarations: List<Declaration>,
  needed_at: Size?,
  is_relative: Bool,
  source: Size?,
}

// What a band of a chain gives. `spans` has the sources and positions of the steps that spans still
// have to give, innermost first. Those needn't wait, since only the current turn's are on offer.
type Given { value: Text, is_relative: Bool, is_tying: Bool, spans: List<(Size?, Size)> = [] }

pub type Progress {
  // How many values and compounds spans still have to give.
  pub readonly values_left: Size,
  compounds_left: Set<Text>,
  // One queue keeps each property's values in order, and one the elements with each stake.
  by_property: Map<Text, Queue<Given>> = Map(),
  by_subject: Map<Subject, Queue<Text?>> = Map(),
  // The subjects of each item that isn't placed yet.
  subjects: Map<Item, List<Subject>> = Map(),
  waits: Waits,
}

pub fn Progress.new(edit elements: Elements, style: Style) -> Progress {
  var progress = Progress {
    values_left: style.compounds.size,
    compounds_left: Set.of(style.compounds.keys()),
    waits: Waits(style.path.size),
  }

  var compounds_with = Map<Text, Int>()
  for _, compound in style.compounds {
    for name, _ in css.values(compound.declarations) { compounds_with.increment(name) }
  }

  for name, chain in style.chains { progress.queue_values(name, chain, compounds_with.get(name)) }
  if rivals.has_stakes(elements, style.path) { progress.queue_stakes(edit elements, style) }
  progress.waits.start(style.intact)
  progress
}

// `compounds` is how many of those set the property, if any do.
fn Progress.queue_values(edit self, name: Str, chain: Chain, compounds: Int?) {
  var turns = List<Turn<Given>>()
  for step in chain.needed() {
    if turns.last()?.value.value != step.value {
      given = Given { value: step.value, is_relative: step.is_relative, is_tying: step.is_tying }
      turns.push(Turn { value: given })
    }

    edit turn = turns[turns.size - 1]
    match step.giver {
      :intact(at) => turn.items.push(Item { at })
      :span(_) if compounds is not none and not step.is_relative => continue
      :span(source) => {
        turn.value.spans.push((source, step.at))
        @values_left += 1
      }
    }

    turn.unplaced += 1
  }

  // A compound gives the base, so relative values wait for it.
  if compounds is some(count)
      and edit turns.last_where(turn => not turn.value.is_relative) is some(base) {
    base.unplaced += count
  }

  for edit turn in turns { turn.value.spans.reverse() }
  @by_property[name] = Queue(turns, edit @waits)
}

fn Progress.queue_stakes(edit self, edit elements: Elements, style: Style) {
  var all = Map<Subject, List<Turn<Text?>>>()
  items = items_of(edit elements, style)
  for index, stakes in rivals.stakes(elements, items.map(pair => pair.1)) {
    item = items[index].0
    for Stake { subject, value } in stakes {
      edit turns = all.get_or_insert(subject, [])
      if not (turns.last() is some(last) and last.value == value) { turns.push(Turn { value }) }
      turns[turns.size - 1].items.push(item)
      turns[turns.size - 1].unplaced += 1
      @subjects.get_or_insert(item, []).push(subject)
    }
  }

  for subject, edit turns in all {
    @by_subject[subject] = Queue(replace(edit turns, []), edit @waits)
  }
}

// Returns what has to be placed, outermost first, each with an element that sets just what it does.
fn items_of(edit elements: Elements, style: Style) -> List<(Item, Size)> {
  var found = style.intact.keys().map(at => (Item { at }, style.path[at])), together = Set<Text>()
  for key, compound in style.compounds {
    found.push((Item { at: compound.source, key }, elements.remnant(compound.declarations)))
    together.extend(css.values(compound.declarations).keys())
  }

  for name, chain in style.chains {
    for step in chain.needed() {
      if step.giver is :span(_) and (step.is_relative or not together.has(name)) {
        span = elements.remnant([Declaration { name, value: step.value }])
        found.push((Item { at: step.at, key: name }, span))
      }
    }
  }

  found.sorted_by(pair => pair.0.at)
}

pub fn Progress.any_intact_waits(self) -> Bool { @waits.any_intact_waits() }

// Places all the elements that can come before the next span, and returns their positions. They go
// in the style's order, except that one waits for its rivals.
pub fn Progress.place_intact(edit self, elements: Elements, style: Style) -> List<Size> {
  var placed = List<Size>(), by_rank = Heap<(Size, Size)>()
  for _ in style.intact {
    for at in @waits.take_newly_due() {
      rank = style.intact.position(at) else panic("only an intact element is newly due")
      by_rank.push((rank, at), (a, b) => a < b)
    }

    (_, at) = by_rank.pop((a, b) => a < b) else break
    placed.push(at)
    @place(Item { at }, elements.all[style.path[at]].values)
  }

  placed
}

pub fn Progress.place_span(edit self, key: Str, at: Size, offer: Offer) {
  @values_left -= 1
  if not @compounds_left.swap_remove(key) {
    edit queue = @by_property.get(key) else panic("each property has a queue")
    _ = queue.current().spans.pop()
  }

  @place(Item { at, key }, css.values(offer.declarations))
}

// Advances all the queues that an item is in. `values` are those that it gives.
fn Progress.place(edit self, item: Item, values: Map<Text, Text>) {
  for name, _ in values {
    edit queue = @by_property.get(name) else panic("each property has a queue")
    queue.advance(edit @waits)
  }

  for subject in @subjects.swap_remove(item) else [] {
    edit queue = @by_subject.get(subject) else panic("each subject has a queue")
    queue.advance(edit @waits)
  }
}

// A tying value is never on offer, since a new span would draw a second line, or measure by another
// font.
pub fn Progress.offers(self, style: Style) -> Map<Text, Offer> {
  var offers = Map<Text, Offer>()
  for name, queue in @by_property {
    Given { value, is_relative, is_tying, spans } = queue.current()
    is_base = not is_relative and queue.all_later(inner => inner.is_relative)
    if is_tying or (spans.is_empty() and not is_base) { continue }
    offers[name] = Offer {
      declarations: [Declaration { name, value }],
      needed_at: spans.last()?.1,
      is_relative,
      source: spans.last()?.0,
    }
  }

  // A compound can only give bases.
  for key, Compound { declarations, source } in style.compounds {
    if css.values(declarations).all((name, value) => {
      offers.get(name) is some(offer)
        and not offer.is_relative
        and offer.declarations[0].value == value
    }) {
      needed_at: Size? = if @compounds_left.has(key) { source } else { none }
      offers[key] = Offer { declarations, needed_at, is_relative: false, source }
    }
  }

  offers.retain((key, offer) => match offer.needed_at {
    some(at) => @waits.is_due(Item { at, key })
    none => @can_repeat(offer.declarations)
  })

  offers
}

// Whether a span that isn't needed would only give the values whose turn it is among rivals.
fn Progress.can_repeat(self, declarations: [Declaration]) -> Bool {
  @by_subject.is_empty() or effects.of_style(declarations).all((name, effect) => {
    @by_subject.get(:contested(name)) is not some(queue) or queue.current() == effect.value
  })
}
