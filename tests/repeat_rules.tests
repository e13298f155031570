// Checks on drawn paragraphs that spans lose just the values that repeat their block's.

import html
import random
import tidyinline { Counts, Kind, Nesting, Schema }
import tidyinline/document_html { Tidied }
import ./checks { Call }
import ./paragraphs { Cell, cells, declared, is_regrouped, is_tied, mark_of, span_settings }
import ./writing { written }

const droppable: List<Text> = ["color", "font-family", "font-size"]
const properties: List<Text> = ["color", "font-family", "font-size", "width"]

// Draws a schema whose spans are all regrouped. Some have every kind of span, and some have few.
fn span_kinds(edit rng: random.Rng) -> List<Kind> {
  var kinds: List<Kind> = [Kind { name: "a", priority: 1 }, Kind { name: "b" }]
  rarity = 1 + rng.below(4)
  for bits in 1..16 {
    names = [0, 1, 2, 3].filter(at => (bits >> at) & 1 == 1).map(at => properties[at])
    if rng.below(rarity) == 0 {
      kinds.push(Kind { name: "span[{names.join(" ")}]", priority: Int(rng.below(6) == 0) })
    }
  }

  kinds
}

// Adds other styled elements, shorthands, and kinds that accumulate or stack.
fn odd_kinds(edit rng: random.Rng) -> List<Kind> {
  var kinds = span_kinds(edit rng)
  others = "b[color]|i[color font-size]|span[class color]|span[font]|span[font font-size]|"
    + "span[color font font-size]|span[color color]"
  for name in others.split('|') {
    if rng.below(4) == 0 { kinds.push(Kind { name }) }
  }

  for edit kind in kinds {
    if rng.below(6) == 0 { kind.priority = rng.below(4) - 1 }
    if rng.below(12) == 0 { kind.nesting = Nesting.all[rng.below(3)] }
  }

  kinds
}

fn drawn_block(edit rng: random.Rng, values: [Text]) -> Text {
  names = properties.filter(_ => rng.below(4) > 0)
  "<p style=\"{names.map(name => "{name}:{values[rng.below(values.size)]}").join(";")}\">"
}

fn drawn_contents(kinds: [Kind], edit rng: random.Rng, values: [Text]) -> Text {
  if rng.below(2) == 0 {
    paragraphs.drawn_paragraph(kinds, edit rng, values)
  } else {
    paragraphs.edited_paragraph(kinds, edit rng, values)
  }
}

fn tidied(kinds: [Kind], block: Str, inside: Str) -> Tidied {
  document_html.tidy(Schema(kinds), "{block}{inside}</p>")
}

// A reader takes the block to be a character's outermost element.
fn appearance(source: Str) -> List<(Text, Map<Text, List<Text>>, List<(Text, Text)>?, Set<Text>)> {
  cells(source).map(cell => {
    tied = Set.of(cell.around.filter(is_tied).map(tag => "{declared(tag).sorted()}"))
    (cell.content, cell.values(), cell.link(), tied)
  })
}

pub fn check_paragraph(kinds: [Kind], block: Str, inside: Str) {
  once = Call.document.tidy_and_count(Schema(kinds), "{block}{inside}</p>")
  expect once.html.starts_with(block)

  // An exclusion takes values away, as it's meant to.
  has_exclusions = kinds.any(kind => not kind.excludes.is_empty())
  before = if has_exclusions { paragraphs.tidied(kinds, inside).html } else { copy inside }
  expect appearance(once.html) == appearance(block + before)
  for cell in cells(once.html) { expect not has_needless_span(cell) }
}

// Whether a span gives only what the block does, with nothing between them that may set it.
fn has_needless_span(cell: Cell) -> Bool {
  // Where values are relative, one can stay for want of kinds, as NOTES.md says. The model below
  // covers those where no kind is wanting.
  if cell.around[1..].flat_map(declared).any(pair => pair.1 is "inherit" | "1em") { return false }
  given = declared(cell.around[0]).filter(pair => droppable.has(pair.0))
  var set = Set<Text>()
  for tag in cell.around[1..] {
    if tag.name == "span"
        and tag.attributes.size == 1
        and not set.has("font")
        and declared(tag).all(pair => given.has(pair) and not set.has(pair.0)) {
      return true
    }

    if tag.get("class") is not none { return false }
    set.extend(declared(tag).map(pair => pair.0))
  }

  false
}

test "in a styled block the look is kept, the result is tidy, and no needless span is left" (
  seed: u32,
) {
  set_time_limit(120s)
  var rng = random.new(seed), kinds = odd_kinds(edit rng)
  if rng.below(3) == 0 { paragraphs.add_exclusions(edit kinds, edit rng) }
  for values in [paragraphs.absolute_values, paragraphs.tying_values] {
    check_paragraph(kinds, drawn_block(edit rng, values), drawn_contents(kinds, edit rng, values))
  }
}

test "with a kind for each property, it's as if the repeats had never been there" (seed: u32) {
  set_time_limit(120s)
  var rng = random.new(seed), kinds = span_kinds(edit rng)
  for name in properties {
    if not kinds.any(kind => kind.name == "span[{name}]") {
      kinds.push(Kind { name: "span[{name}]" })
    }
  }

  values = paragraphs.relative_values
  (block, inside) = (drawn_block(edit rng, values), drawn_contents(kinds, edit rng, values))
  bare = cells(block + inside).map(without_repeats).join("")
  expect tidied(kinds, block, inside).html == "{block}{paragraphs.tidied(kinds, bare).html}</p>"
}

// Writes a character with a span for each of its spans' values, less those that it can do without.
fn without_repeats(cell: Cell) -> Text {
  var around = cell.around.flat_map(tag => {
    if tag.name == "span" { declared(tag).map(pair => span_of([pair])) } else { [copy tag] }
  })

  for name in droppable {
    sets = around.map(tag => Map.of_pairs(declared(tag)).get(name) else "")
    base = sets.find_last_where(value => value is "1" | "2") else continue
    outer = List.filled_by(base + 1, at => at).filter(at => at > 0 and sets[at] != "")
    if sets[base] == sets[0] and outer.all(at => around[at].name == "span") {
      for at in reverse outer { _ = around.remove(at) }
    }
  }

  written(cell.content, around[1..])
}

fn span_of(pairs: [(Text, Text)]) -> html.Tag {
  style = pairs.map(((name, value)) => "{name}:{value}").join(";")
  html.Tag { name: "span", attributes: [("style", style)] }
}

test "in a styled block, spans that give the same text the same values come back identical" (
  seed: u32,
) {
  set_time_limit(120s)
  var rng = random.new(seed)
  (kinds, values) = (span_kinds(edit rng), paragraphs.absolute_values)
  (block, inside) = (drawn_block(edit rng, values), drawn_contents(kinds, edit rng, values))
  regrouped = cells(inside).map(cell => respanned(cell, kinds, edit rng)).join("")
  expect tidied(kinds, block, regrouped).html == tidied(kinds, block, inside).html
}

// Writes a character in its other elements, and then in every span that agrees with its values.
fn respanned(cell: Cell, kinds: [Kind], edit rng: random.Rng) -> Text {
  values = cell.values()
  var spans = kinds.filter_map(kind => {
    names = try span_settings(kind.name)
    pairs = names.filter_map(name => (copy name, (try values.get(name))[0]))
    if pairs.size == names.size { span_of(pairs) } else { none }
  })

  rng.shuffle(edit spans)
  written(cell.content, cell.around.filter(tag => tag.name != "span") + spans)
}

test "a lone span loses its repeats if one kind gives the rest" (seed: u32) {
  set_time_limit(120s)
  var rng = random.new(seed), kinds = span_kinds(edit rng)
  if rng.below(2) == 0 { paragraphs.add_exclusions(edit kinds, edit rng) }
  block = drawn_block(edit rng, paragraphs.absolute_values)
  for kind in kinds {
    settings = (span_settings(kind.name) else continue).join(" ")
    inside = "<{paragraphs.drawn_tag("span", settings, edit rng)}>x</span>"
    around = cells(block + inside)[0].around
    rest = declared(around[1]).filter(pair => {
      not droppable.has(pair.0) or not declared(around[0]).has(pair)
    })

    rest_kind = mark_of(span_of(rest)).kind
    if not rest.is_empty() and not kinds.any(other => other.name == rest_kind) { continue }

    // Kinds that are regrouped come before one that isn't, even if they only drop some of the
    // repeats. Otherwise the answer would depend on how the spans were grouped.
    is_last_resort =
      not rest.is_empty() and is_regrouped(kinds, kind.name) and not is_regrouped(kinds, rest_kind)
    if is_last_resort and declared(around[1]).size > rest.size + 1 { continue }
    result = tidied(kinds, block, inside).html
    expect cells(result)[0].around[1..].flat_map(declared).sorted() == rest.sorted()
    if not is_last_resort {
      bare = written("x", if rest.is_empty() { [] } else { [span_of(rest)] })
      expect result == "{block}{paragraphs.tidied(kinds, bare).html}</p>"
    }
  }
}

test "among other blocks, one whose values nothing repeats changes nothing" (seed: u32) {
  set_time_limit(120s)
  var rng = random.new(seed)
  (kinds, values) = (odd_kinds(edit rng), paragraphs.tying_values)
  (block, inside) = (drawn_block(edit rng, ["3"]), drawn_contents(kinds, edit rng, values))
  (other, before) = (drawn_block(edit rng, values), drawn_contents(kinds, edit rng, values))
  (first, second) = (tidied(kinds, other, before), paragraphs.tidied(kinds, inside))
  both = tidied(kinds, "{other}{before}</p>{block}", inside)
  expect both.html == "{first.html}{block}{second.html}</p>"
  expect both.counts.removed() == first.counts.removed() + second.counts.removed()
}
