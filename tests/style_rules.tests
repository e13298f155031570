// Checks the rules for styled HTML on drawn paragraphs, with a reader that shares no code with the
// package.

import html
import random
import tidyinline { Counts, Kind, Mark, Schema, UnknownKind }
import tidyinline/inline_html
import ./checks { Call }
import ./model
import ./paragraphs {
  Cell, cells, declared, drawn_kinds, drawn_paragraph, drawn_tag, mark_of, odd_kinds, property_sets,
  tidied,
}
import ./writing { wrapped, written }

// Calls `check` with many schemas, and a paragraph for each.
fn for_drawn_paragraphs<E>(check: fn([Kind], Str) fails E) fails E {
  var rng = random.new(1)
  for _ in 0..2000 {
    kinds = drawn_kinds(edit rng)
    check(kinds, drawn_paragraph(kinds, edit rng))
  }
}

test "every character keeps its values, and its link's attributes" {
  set_time_limit(120s)
  for_drawn_paragraphs(check_values)
}

pub fn check_values(kinds: [Kind], source: Str) {
  (before, after) = (cells(source), cells(tidied(kinds, source).html))
  expect after.map(cell => (cell.content, cell.values(), cell.link()))
    == before.map(cell => (cell.content, cell.values(), cell.link()))
}

test "the result is accepted and tidy, and the counts account for every wrapper" {
  set_time_limit(120s)
  for_drawn_paragraphs(check_tidy)
}

fn check_tidy(kinds: [Kind], source: Str) {
  once = Call.inline.tidy_and_count(Schema(kinds), source)

  // No neighbors could be merged.
  var open = List<html.Tag>(), just_closed: html.Tag? = none
  for token in html.tokenizer(once.html) {
    if token is :start(tag) and tag.name != "br" {
      expect just_closed?.name != tag.name or just_closed?.attributes != tag.attributes
      open.push(tag)
    }

    just_closed = if token is :end(_) { open.pop() } else { none }
  }
}

test "a link is whole among drawn styles" {
  set_time_limit(120s)
  for_drawn_paragraphs(check_links)
}

pub fn check_links(kinds: [Kind], source: Str) {
  links = cells(source).map(cell => cell.link())
  expect tidied(kinds, source).html.count("</a>")
    == links.chunks_by(link => link).count(chunk => chunk[0] is not none)
}

test "spans that give the same text the same values come back identical" {
  set_time_limit(120s)
  var rng = random.new(2)
  for_drawn_paragraphs((kinds, source) => {
    regrouped = cells(source).map(cell => respanned(cell, kinds, edit rng)).join("")
    expect tidied(kinds, regrouped).html == tidied(kinds, source).html
  })
}

// Writes a character in its other elements, and then in a new choice of spans that gives it the
// same values. The spans around all of that have values that are overridden.
fn respanned(cell: Cell, kinds: [Kind], edit rng: random.Rng) -> Text {
  values = Map.of(cell.values().entry_list(), entry => (entry.key, entry.value[0]))
  var sets = property_sets.filter(properties => {
    properties.words().all(name => values.has(name))
      and kinds.any(kind => kind.name == "span[{properties}]")
  })

  rng.shuffle(edit sets)
  var output = copy cell.content, missing = Set.of(values.keys())
  for properties in sets {
    if not properties.words().any(name => missing.has(name)) { continue }
    missing.retain(name => not properties.words().has(name))
    style =
      properties.words().map(name => "{name.upper_ascii()} : {values.get(name) else ""}; ").join("")
    output = wrapped("span style='{style}'", output)
  }

  output =
    written(output, cell.around.filter(tag => tag.name != "span" or tag.get("class") is not none))
  if sets.first() is some(properties) and rng.below(2) == 0 {
    output = wrapped(drawn_tag("span", properties, edit rng), output)
  }

  output
}

test "the values are kept and the result is tidy, whatever else a schema says" {
  set_time_limit(120s)
  var rng = random.new(3)
  for _ in 0..4000 {
    var kinds = odd_kinds(edit rng)
    source = drawn_paragraph(kinds, edit rng)
    check_values(kinds, source)
    check_tidy(kinds, source)

    // An exclusion takes values away, as it's meant to.
    (first, second) = (rng.below(kinds.size), rng.below(kinds.size))
    if first != second { kinds[first].excludes.push(kinds[second].name) }
    check_tidy(kinds, source)
  }
}

test "relative values are kept, in order, and the result is tidy" (seed: u32) {
  set_time_limit(120s)
  check_drawn_values(seed, paragraphs.relative_values)
}

test "each character keeps just the tied spans that it had, each with all its values" (seed: u32) {
  set_time_limit(120s)
  check_drawn_values(seed, paragraphs.tying_values)
}

fn tied_spans(cell: Cell) -> Set<Mark> {
  Set.of(cell.around.filter(paragraphs.is_tied).map(mark_of))
}

// An exclusion takes values away, as it's meant to, so they're compared without any.
pub fn check_dependent_values(excluding: [Kind], source: Str) {
  kinds = excluding.map(kind => Kind { ..kind, excludes: [] })
  check_values(kinds, source)
  expect cells(tidied(kinds, source).html).map(tied_spans) == cells(source).map(tied_spans)
  check_tidy(kinds, source)
  check_tidy(excluding, source)
}

fn check_drawn_values(seed: u32, values: [Text]) {
  var rng = random.new(seed)
  for drawn in [odd_kinds(edit rng), paragraphs.pasted_kinds(edit rng)] {
    var excluding = copy drawn
    paragraphs.add_exclusions(edit excluding, edit rng)
    for source in [
      drawn_paragraph(drawn, edit rng, values),
      paragraphs.edited_paragraph(drawn, edit rng, values),
    ] {
      check_dependent_values(excluding, source)
    }
  }
}

test "a link is whole, if any relative values can be given again inside it" (seed: u32) {
  set_time_limit(120s)
  var rng = random.new(seed), kinds = drawn_kinds(edit rng)
  for name in ["color", "opacity", "width"] { kinds.push_unique(Kind { name: "span[{name}]" }) }
  source = "<span style=color:1><span style=width:1><span style=opacity:1>"
    + paragraphs.edited_paragraph(kinds, edit rng, paragraphs.relative_values)
  if not cells(source).any(cell => has_twins_outside_link(kinds, cell)) {
    check_links(kinds, source)
  }
}

// Whether two elements of one kind that isn't regrouped are around a link with a relative value.
fn has_twins_outside_link(kinds: [Kind], cell: Cell) -> Bool {
  link = cell.around.find_where(tag => tag.name == "a") else return false
  styled = cell.around[..link].filter(tag => not declared(tag).is_empty())
  names =
    styled.map(tag => mark_of(tag).kind).filter(name => not paragraphs.is_regrouped(kinds, name))
  Set.of(names).size < names.size and cell.around[link].get("style") == "color:unset;width:1"
}

test "spans that give the same relative values come back identical" (seed: u32) {
  set_time_limit(120s)
  var rng = random.new(seed)
  var kinds: List<Kind> = [Kind { name: "a", priority: 1 }, Kind { name: "b" }]
  for properties in property_sets {
    if not properties.contains(" ") or rng.below(2) == 0 {
      kinds.push(Kind { name: "span[{properties}]", priority: rng.below(3) })
    }
  }

  source = paragraphs.edited_paragraph(kinds, edit rng, paragraphs.relative_values)
  parted = cells(source).map(cell => with_spans_parted(cell, edit rng)).join("")
  expect tidied(kinds, parted).html == tidied(kinds, source).html
}

// Writes a character with a span for each property that its spans set, in a new order.
fn with_spans_parted(cell: Cell, edit rng: random.Rng) -> Text {
  around = cell.around.flat_map(tag => {
    if tag.name != "span" { return [copy tag] }
    declared(tag)
      .map(((name, value)) => html.Tag { name: "span", attributes: [("style", "{name}:{value}")] })
  })

  reordered(Cell { ..cell, around }, edit rng)
}

test "a property is only set twice on a character if the input set one twice" (seed: u32) {
  set_time_limit(120s)
  var rng = random.new(seed)
  for kinds in [odd_kinds(edit rng), paragraphs.pasted_kinds(edit rng)] {
    check_set_twice(kinds, paragraphs.edited_paragraph(kinds, edit rng))
  }
}

pub fn check_set_twice(kinds: [Kind], source: Str) {
  (before, after) = (cells(source), cells(tidied(kinds, source).html))
  for at, cell in after {
    // A span's value can go on through another element, to text that a span gives it to.
    expect not set_twice(before[at]).is_empty()
      or has_rivals(before[at])
      or set_twice(cell).all(name => {
        [after[..at].reversed(), after[at + 1..]].all(side => reaches_span(side, name, cell))
      })
  }

  check_values(kinds, source)
  check_tidy(kinds, source)
}

fn has_rivals(cell: Cell) -> Bool {
  cell.around.any(
    tag => cell.around.any(other => other != tag and paragraphs.are_rivals(tag, other))
  )
}

// If two elements set a property such as opacity, it counts twice.
fn set_twice(cell: Cell) -> List<Text> {
  names = cell.around.flat_map(tag => Map.of_pairs(declared(tag)).keys())
  names.filter(name => names.count(other => other == name) > 1)
}

// Whether a character's value lasts into some of `side` that has it from a span.
fn reaches_span(side: [Cell], name: Str, start: Cell) -> Bool {
  for cell in side {
    if cell.values().get(name) != start.values().get(name) { break }
    if cell.around.any(tag => tag.name == "span" and Map.of_pairs(declared(tag)).has(name)) {
      return true
    }
  }

  false
}

// An odd number of properties can't be divided into pairs, but there are many ways to try.
test "the values are kept and the result is tidy, where the search for kinds gives up" {
  names = List.filled_by(15, number => "p{number.zero_pad(2)}")
  var kinds = List<Kind>(), source = "x"
  for at, name in names {
    for later in names[at + 1..] { kinds.push(Kind { name: "span[{name} {later}]" }) }
    if at > 0 {
      source = "<span style={names[at - 1]}:1;{name}:1>{source}</span>"
    }
  }

  check_values(kinds, source)
  check_tidy(kinds, source)

  kinds.push(Kind { name: "span[{names.join(" ")}]" })
  expect tidied(kinds, source).html.count("</span>") == 1
}

test "an exclusion takes away the outer element, and nothing else" (seed: u32) {
  set_time_limit(120s)
  var rng = random.new(seed)
  var kinds = odd_kinds(edit rng)
  paragraphs.add_exclusions(edit kinds, edit rng)
  for source in [drawn_paragraph(kinds, edit rng), paragraphs.edited_paragraph(kinds, edit rng)] {
    // The result is read as a browser would, which knows nothing of the exclusions.
    before = cells(source).map(cell => without_hidden(kinds, cell))
    after = cells(tidied(kinds, source).html)
    expect after.map(cell => (cell.content, cell.values(), kept_elements(kinds, cell)))
      == before.map(cell => (cell.content, cell.values(), kept_elements(kinds, cell)))
    check_tidy(kinds, source)
  }
}

fn without_hidden(kinds: [Kind], cell: Cell) -> Cell {
  marks = cell.around.map(mark_of)
  var around = List<html.Tag>()
  for depth, tag in cell.around {
    if not marks[depth + 1..].any(inner => model.hides(kinds, inner, marks[depth])) {
      around.push(tag)
    }
  }

  Cell { content: cell.content, around }
}

// The elements that aren't regrouped. Their styles are left out where they may take another's
// value.
fn kept_elements(kinds: [Kind], cell: Cell) -> List<Mark> {
  var kept = List<Mark>()
  for depth, tag in cell.around {
    mark = mark_of(tag)
    if paragraphs.is_regrouped(kinds, mark.kind) { continue }

    // One that's replaced or repeated may stay, to keep an element between the two whole.
    same_kind = cell.around[depth + 1..].map(mark_of).filter(inner => inner.kind == mark.kind)
    if same_kind.any(inner => model.hides(kinds, inner, mark)) { continue }
    keeps_style = tag.name == "a" or model.kind_of(kinds, mark).nesting != :replaces
    attributes = tag.attributes.filter(pair => keeps_style or pair.0 != "style")
    kept.push(Mark { kind: mark.kind, value: mark_of(html.Tag { ..tag, attributes }).value })
  }

  kept.sorted()
}

test "the order of elements that don't disagree makes no difference" (seed: u32) {
  set_time_limit(120s)
  var rng = random.new(seed)
  var kinds = odd_kinds(edit rng)
  if rng.below(2) == 0 { paragraphs.add_exclusions(edit kinds, edit rng) }
  source = paragraphs.edited_paragraph(kinds, edit rng)
  expected = tidied(kinds, source).html
  pieces = cells(source).map(cell => reordered(without_hidden(kinds, cell), edit rng))
  rng.shuffle(edit kinds)
  expect tidied(kinds, pieces.join("")).html == expected
}

// Writes a character in its elements, after swapping some neighbors whose order doesn't show.
fn reordered(cell: Cell, edit rng: random.Rng) -> Text {
  var around = copy cell.around
  for _ in 0..3 {
    for at in 1..around.size {
      if rng.below(2) == 0 and can_swap(around[at - 1], around[at]) { around.swap(at - 1, at) }
    }
  }

  written(cell.content, around)
}

fn can_swap(a: html.Tag, b: html.Tag) -> Bool {
  not paragraphs.are_rivals(a, b) and declared(a).all(first => declared(b)
    .all(second => { first == second or first.0.cut('-').0 != second.0.cut('-').0 }))
}

test "styled HTML is refused just when it has an element of an undeclared kind" (seed: u32) {
  set_time_limit(120s)
  var rng = random.new(seed)
  var kinds = odd_kinds(edit rng)
  source = drawn_paragraph(kinds, edit rng)
  missing = kinds.remove(rng.below(kinds.size)).name
  var refused: Text? = none
  _ = tidied(kinds, source) catch UnknownKind { name } { refused = name }
  is_used = cells(source).any(cell => cell.around.any(tag => mark_of(tag).kind == missing))
  expect refused == if is_used { some(missing) } else { none }
}

test "elements other than spans are kept as they are, given a kind of span for each property" {
  set_time_limit(120s)
  for_drawn_paragraphs((drawn, source) => {
    var kinds = copy drawn
    for name in ["color", "opacity", "width"] { kinds.push_unique(Kind { name: "span[{name}]" }) }
    expect cells(tidied(kinds, source).html).map(others_of) == cells(source).map(others_of)
  })
}

// The elements other than spans that apply. Of those that set the same properties, the inner one
// does.
fn others_of(cell: Cell) -> Map<(Text, List<Text>), List<(Text, Text)>> {
  var others = Map<(Text, List<Text>), List<(Text, Text)>>()
  for tag in cell.around {
    if tag.name != "span" {
      others[(tag.name, declared(tag).map(pair => pair.0).sorted())] = tag.attributes
    }
  }

  others
}

const style_scraps =
  `a:|a:|b:|a-b:|--A:|--a:|-x-a:|all:|1|2|;|;|;|:| |'|&quot;|\|(|)|url(|/*|*/|!important|é|&#13;`

test "styles of any spelling are tidy after one pass" {
  set_time_limit(120s)
  scraps = style_scraps.split('|').list()
  var rng = random.new(4)
  for _ in 0..3000 {
    var source = ""
    for _ in 0..rng.below(8) {
      name = ["span", "span", "span", "b", "a"][rng.below(5)]
      style = List.filled_by(rng.below(7), _ => scraps[rng.below(scraps.size)]).join("")
      source.add("<{name} style=\"{style}\">")
      source.add(["", "x", "x</{name}>"][rng.below(3)])
    }

    _ = Call.inline.tidy_twice(Schema(kinds_for(source)), source)
  }
}

// Declares each kind when it's refused.
fn kinds_for(source: Str) -> List<Kind> {
  var kinds: List<Kind> = [Kind { name: "a", priority: 1 }]
  loop {
    _ = tidied(kinds, source) catch UnknownKind { name } {
      kinds.push(Kind { name })
      continue
    }

    return kinds
  }
}

test "values are kept where elements of one kind set different things" (seed: u32) {
  set_time_limit(120s)
  var rng = random.new(seed)
  for _ in 0..10 {
    source = drawn_lookalikes(edit rng)
    kinds = kinds_for(source)
    check_values(kinds, source)
    check_tidy(kinds, source)
  }
}

test "what sets nothing in a span's style makes no difference" (seed: u32) {
  set_time_limit(120s)
  var rng = random.new(seed), padded = ""
  source = drawn_lookalikes(edit rng)
  for cell in cells(source) {
    padded.add(written(cell.content, cell.around.map(tag => with_padding(tag, edit rng))))
  }

  kinds = kinds_for(source)
  expect tidied(kinds, padded).html == tidied(kinds, source).html
}

fn with_padding(tag: html.Tag, edit rng: random.Rng) -> html.Tag {
  if tag.name != "span" { return tag }
  style = ["", " ", ";", "/**/", "junk;"][rng.below(5)] + (tag.get("style") else "")
  var attributes = tag.attributes.filter(pair => pair.0 != "style")
  if style != "" { attributes.push(("style", style)) }
  html.Tag { ..tag, attributes }
}

fn drawn_lookalikes(edit rng: random.Rng) -> Text {
  declarations = "top:1 top:2 top: --a:1 --A:2 --a:".words().list()
  var source = ""
  for _ in 0..rng.below(8) {
    name = ["span", "b"][rng.below(2)]
    attribute = ["", " top=1", " top=2"][rng.below(3)]
    style = List.filled_by(rng.below(3), _ => declarations[rng.below(declarations.size)]).join(";")
    source = "<{name}{attribute} style='{style}'>{source}{["", "x"][rng.below(2)]}</{name}>"
  }

  source
}
