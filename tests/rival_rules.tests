// Checks on drawn mail that each character looks as it did.

import random
import tidyinline { Counts, Kind, Nesting, Schema }
import tidyinline/document_html
import tidyinline/inline_html
import ./checks { Call }
import ./paragraphs { Cell, cells, declared, mark_of, tidied }
import ./rendering { check_same_look }
import ./schemas { kinds_in }
import ./writing { edited, nested, wrapped }

// Each line has elements that set one property, by any name.
const rival_groups: List<Text> = [
  "span color:red|span color:blue|span color:inherit|font color=red|font color=blue|u color:red"
    + "|font color=blue face=A|span color:red;font-size:9px|span class=k color:blue",
  "b|strong|span font-weight:400|span font-weight:bold|i font-weight:400|b font-weight:400"
    + "|span font:9px A|span color:red;font-weight:400|b color:blue",
  "i|em|span font-style:normal|span font:9px A|span font:20px B|u font:9px B",
  "small|big|sup|span font-size:9px|span font-size:20px|span font-size:2em|font size=5|b font-size:90%"
    + "|span font:20px B|span font:2em A|small color:red|span class=k font-size:9px",
  "code|tt|span font-family:A|span font-family:B|font face=B|span font:9px A|u font-family:A",
  "span background:white|span background:red|span background-color:yellow|u background-color:red",
]

// In these, an element may override part of its own style.
const compound_groups: List<Text> = [
  "span font:9px A;font-weight:bold|span font-weight:bold;font:9px A|span font:9px A|b|small"
    + "|span font:20px B;font-style:italic|span font-size:9px;font:20px B|span font-size:9px"
    + "|span font:9px A;font-size:2em|span font:2em A"
    + "|span font-weight:bold|u font:9px A;font-size:20px|span class=k font-size:9px;font:20px B",
  "span background:white;background-color:red|span background-color:red;background:white"
    + "|span background:white|span background-color:red|u background:white;background-color:red",
]

const links = "a href=x|a href=x|a href=x|a href=y|a href=x color:blue|a href=x color:inherit"
  + "|a href=x font-size:2em|a href=x font-size:9px;font-weight:400|a href=x font:9px B"

// Turns `b class=k color:red` into a start tag's inside.
fn tag_from(short: Str) -> Text {
  first = short.find(':') else return short
  start = short[..first].find_last(' ') else panic("a name comes before a style")
  "{short[..start]} style=\"{short[start + 1..]}\""
}

// Draws a few elements from one or two groups, so that they often meet.
fn drawn_tags(groups: [Text], edit rng: random.Rng) -> List<Text> {
  var tags = List<Text>()
  for _ in 0..1 + rng.below(2) {
    group = groups[rng.below(groups.size)].split('|').list()
    for _ in 0..2 + rng.below(3) { tags.push(tag_from(group[rng.below(group.size)])) }
  }

  choices = links.split('|').list()
  for _ in 0..rng.below(3) { tags.push(tag_from(choices[rng.below(choices.size)])) }
  tags
}

fn one_of(tags: [Text], edit rng: random.Rng) -> Text { tags[rng.below(tags.size)] }

fn edited_with(tags: [Text], edit rng: random.Rng) -> Text {
  (pieces, selections) = (List<Text>.filled(1 + rng.below(7), "x"), rng.below(8))
  edited(edit rng, pieces, selections, (edit source, _) => one_of(tags, edit source))
}

fn nested_with(tags: [Text], edit rng: random.Rng, depth: Int = 0) -> Text {
  nested(edit rng, ["x", "yy"], (edit source, _) => one_of(tags, edit source), depth)
}

fn drawn_mail(groups: [Text], edit rng: random.Rng) -> Text {
  tags = drawn_tags(groups, edit rng)
  if rng.below(2) == 0 { nested_with(tags, edit rng) } else { edited_with(tags, edit rng) }
}

fn odd_kinds_in(source: Str, edit rng: random.Rng) -> List<Kind> {
  var kinds = kinds_in(source, has_singles: rng.below(2) == 0)
  for edit kind in kinds {
    if rng.below(3) == 0 { kind.priority = rng.below(4) - 1 }
    if rng.below(8) == 0 { kind.nesting = Nesting.all[rng.below(3)] }
  }

  kinds
}

// Returns the result.
fn check_mail(kinds: [Kind], source: Str) -> Text {
  once = Call.inline.tidy_and_count(Schema(kinds), source)
  check_same_look(source, once.html)
  once.html
}

fn check_drawn(groups: [Text], seed: u32) {
  var rng = random.new(seed)
  for _ in 0..5 {
    source = drawn_mail(groups, edit rng)
    _ = check_mail(kinds_in(source), source)
    _ = check_mail(odd_kinds_in(source, edit rng), source)
  }
}

test "every character keeps its look, and the result is tidy, whatever the schema" (seed: u32) {
  set_time_limit(120s)
  check_drawn(rival_groups, seed)
}

test "every character keeps its look where a style has a shorthand and its part" (seed: u32) {
  set_time_limit(120s)
  check_drawn(compound_groups, seed)
}

test "links keep their colors among pasted styles" (seed: u32) {
  set_time_limit(120s)
  var rng = random.new(seed)
  kinds = paragraphs.pasted_kinds(edit rng)
  values = each(paragraphs.absolute_values, paragraphs.tying_values)
  _ = check_mail(
    kinds,
    paragraphs.edited_paragraph(kinds, edit rng, values).replace("rel=", "href="),
  )
}

test "a link is never split for its color, whatever kinds there are" (seed: u32) {
  set_time_limit(120s)
  var rng = random.new(seed)
  for _ in 0..5 {
    tags = drawn_tags(rival_groups[..1], edit rng).filter(tag => not tag.starts_with("a "))
    source = edited_with(tags + ["a href=x"], edit rng)
    html = check_mail(kinds_in(source, has_singles: rng.below(2) == 0), source)
    expect html.count("</a>") == whole_links(source)
  }
}

fn whole_links(source: Str) -> Int {
  cells(source).chunks_by(cell => cell.link()).count(chunk => chunk[0].link() is not none)
}

// Draws mail whose links could all stay whole, since their values aren't relative.
fn drawn_linked_mail(edit rng: random.Rng) -> Text {
  tags = drawn_tags(rival_groups, edit rng).filter(tag => {
    not tag.contains("font:2em") and not (tag.starts_with("a ") and is_relative(tag))
  })

  edited_with(tags + ["a href=x"], edit rng)
}

test "every character keeps its look where links cross their rivals" (seed: u32) {
  set_time_limit(120s)
  var rng = random.new(seed)
  for _ in 0..5 {
    source = drawn_linked_mail(edit rng)
    _ = check_mail(kinds_in(source), source)
  }
}

// There should be none. About one mail in 2,000 meets the known faults that are first in NOTES.md,
// so the draws are fixed, and those are counted exactly.
test "a link isn't split for a rival, apart from the known faults" {
  set_time_limit(120s)
  var rng = random.new(1), split = List<Text>()
  for _ in 0..20_000 {
    source = drawn_linked_mail(edit rng)
    if tidied(kinds_in(source), source).html.count("</a>") != whole_links(source) {
      split.push(source)
    }
  }

  expect split.size == 8
}

fn is_relative(tag: Str) -> Bool { tag.contains("2em") or tag.contains("inherit") }

const block = `<p style="color:red;font-family:A;font-size:9px">`

// Returns the result.
fn check_in_block(kinds: [Kind], inside: Str) -> Text {
  source = "{block}{inside}</p>"
  once = Call.document.tidy_and_count(Schema(kinds), source)
  check_same_look(source, once.html)
  once.html
}

test "every character keeps its look in a block whose values its spans repeat" (seed: u32) {
  set_time_limit(120s)
  var rng = random.new(seed)
  for _ in 0..5 {
    source = drawn_mail(rival_groups + compound_groups, edit rng)
    _ = check_in_block(kinds_in(source), source)
    _ = check_in_block(odd_kinds_in(source, edit rng), source)
  }
}

test "no class gets to override a value that repeats the block's" (seed: u32) {
  set_time_limit(120s)
  var rng = random.new(seed)
  group = "span class=k|u class=j|i class=j|b|span color:red|span color:red|span color:blue"
    + "|span font-size:9px|span color:red;font-size:9px|span font-family:A;top:0"
  for _ in 0..5 {
    tags = drawn_tags([group], edit rng).filter(tag => not tag.starts_with("a "))
    source = if rng.below(2) == 0 {
      nested_with(tags, edit rng)
    } else {
      edited_with(tags, edit rng)
    }

    after = cells(check_in_block(odd_kinds_in(source, edit rng), source))
    for at, cell in cells(block + source) {
      expect safe_from_classes(after[at]).has_all(safe_from_classes(cell))
    }
  }
}

// Returns the block's values that a character has, whatever its classes set.
fn safe_from_classes(cell: Cell) -> Set<(Text, Text)> {
  var values = Map<Text, Text>()
  for tag in cell.around {
    if tag.get("class") is not none { values.clear() }
    for (name, value) in declared(tag) { values[name] = value }
  }

  Set.of(declared(cell.around[0]).filter(((name, value)) => values.get(name) == value))
}

// These values depend on what's around them, or add to it.
const dependent_groups: List<Text> = [
  "span font-size:90%|span font-size:2em|span font-size:inherit|span font-size:20px|small|font size=5"
    + "|span color:blue|span color:inherit|span color:red;font-size:90%|span font:20px B"
    + "|span class=k color:red;font-size:90%|u font-size:90%|u font-size:20px",
  "span text-decoration:underline|span text-decoration:overline|span text-decoration:none"
    + "|span color:red;text-decoration:underline|span color:blue|u text-decoration:underline",
]

test "an element of the highest priority stays whole if it was" (seed: u32) {
  set_time_limit(120s)
  var rng = random.new(seed)
  styles =
    "font-size:2em font-size:inherit color:inherit;font-size:90% text-decoration:line-through"
  for style in styles.words() {
    name = ["a", "b", "i", "mark"][rng.below(4)]
    tag = tag_from(if name == "a" { "a href=x {style}" } else { "{name} {style}" })
    others = drawn_tags(dependent_groups, edit rng).filter(other => not other.starts_with("a "))
    var source = wrapped(tag, nested_with(others, edit rng, depth: 2))
    for _ in 0..rng.below(4) {
      source = wrapped(others[rng.below(others.size)], ["", "x"][rng.below(2)] + source)
    }

    var kinds = kinds_in(source)
    for edit kind in kinds { kind.priority = Int(kind.name.cut('[').0 == name) }
    expect check_mail(kinds, source).count("</{name}>") == 1
  }
}
