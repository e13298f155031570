// Divides a style into the parts that can be reordered, and spells it in one standard way.

import ./css { Declaration }

// One declaration, or else all those of a style whose order matters, such as `font` and
// `font-size`.
pub data Setting { declarations: List<Declaration> }

// The sorted names of its properties.
pub fn Setting.key(self) -> Text { @declarations.map(each => each.name).sorted().join(";") }

// Returns a style's settings, sorted by key.
pub fn split(declarations: [Declaration]) -> List<Setting> {
  bound = overlapping(declarations.map(each => unprefixed(each.name)))
  var settings = List<Setting>(), together = List<Declaration>()
  for declaration in declarations {
    if bound.has(unprefixed(declaration.name)) {
      together.push(declaration)
    } else {
      settings.push(Setting { declarations: [declaration] })
    }
  }

  if not together.is_empty() { settings.push(Setting { declarations: together }) }
  settings.sort_by(setting => setting.key())
  settings
}

pub fn spelled(declarations: [Declaration]) -> Text {
  split(declarations)
    .flat_map(setting => setting.declarations.map(each => "{each.name}:{each.value}"))
    .join(";")
}

// Returns the properties that a later declaration overrides by another name, wholly or in part.
pub fn undone(declarations: [Declaration]) -> Set<Text> {
  var found = Set<Text>(), seen = Set<Text>(), later = Set<Text>(), their_others = Set<Text>()
  if declarations.size < 2 { return found }
  for declaration in reverse declarations {
    if declaration.is_blank() or seen.has(declaration.name) { continue }
    name = unprefixed(declaration.name)
    others = other_names(name)
    if later.has(name) or their_others.has(name) or others.any(other => later.has(other)) {
      found.add(declaration.name)
    }

    seen.add(declaration.name)
    later.add(name)
    for other in others { their_others.add(other) }
  }

  found
}

// Returns those of `names` that may set the same thing as another does. If it takes two to overlap
// that don't, they only stay together when they needn't.
fn overlapping(names: [Str]) -> Set<Text> {
  var seen = Set<Text>(), found = Set<Text>(), namings = Map<Text, List<Naming>>()
  if names.size < 2 { return found }
  for name in names {
    if seen.has(name) { found.add(name) }
    seen.add(name)
    namings.get_or_insert(name.cut('-').0, []).push_unique(naming_of(name))
  }

  for name in names {
    if namings.get(name.cut('-').0) is some(used) and used.size > 1 { found.add(name) }
    for other in other_names(name) {
      if other != name and seen.has(other) { found.extend([copy name, copy other]) }
    }
  }

  found
}

// A side or a size can be named by the page, as in `margin-left`, by the flow of the text, as in
// `margin-inline-start`, or in WebKit's older way, as in `margin-start`. Which of them are the same
// depends on how the text is written.
type Naming = by_page | by_flow | older

fn naming_of(name: Str) -> Naming {
  if name.starts_with("--") or name.starts_with("break-") { return :by_page }
  if name.split('-').any(word => word is "block" | "inline") { return :by_flow }
  second_word = name.split('-').get(1)
  if second_word is some("start" | "end" | "before" | "after" | "logical") {
    :older
  } else {
    :by_page
  }
}

// Turns `-webkit-box-shadow` into `box-shadow`.
fn unprefixed(name: Str) -> Str {
  if name.starts_with("--") or not name.starts_with("-") { return name }
  name[1..].cut('-').1 else name
}

// Returns the shorthands for a property, and the other names for it.
fn other_names(name: Str) -> List<Str> {
  if name.starts_with("--") { return [] }
  var found: List<Str> = ["all"], rest = name
  while rest.cut_last('-') is (shorthand, some(_)) {
    decreases rest.size

    found.push(shorthand)
    rest = shorthand
  }

  for (start, end, others) in irregular_names {
    if name.starts_with(start) and name.ends_with(end) { found += others.words().list() }
  }

  found
}

// Most shorthands are the first words of a property's name. These are the others, for the
// properties whose names have a given start and end.
const irregular_names: List<(Text, Text, Text)> = [
  ("line-height", "", "font"),
  ("font-stretch", "", "font-width"),
  ("alignment-baseline", "", "vertical-align"),
  ("baseline-", "", "vertical-align"),
  ("color-adjust", "", "print-color-adjust"),
  ("text-wrap", "", "white-space"),
  ("word-wrap", "", "overflow-wrap"),
  ("border-", "-color", "border-color"),
  ("border-", "-style", "border-style"),
  ("border-", "-width", "border-width"),
  ("border-", "-radius", "border-radius"),
  ("border-top", "", "border-color border-style border-width"),
  ("border-right", "", "border-color border-style border-width"),
  ("border-bottom", "", "border-color border-style border-width"),
  ("border-left", "", "border-color border-style border-width"),
  ("border-block-start", "", "border-block-color border-block-style border-block-width"),
  ("border-block-end", "", "border-block-color border-block-style border-block-width"),
  ("border-inline-start", "", "border-inline-color border-inline-style border-inline-width"),
  ("border-inline-end", "", "border-inline-color border-inline-style border-inline-width"),
  ("border-", "-spacing", "border-spacing"),
  ("inset", "", "top right bottom left"),
  ("block-size", "", "height width logical-height"),
  ("inline-size", "", "height width logical-width"),
  ("logical-", "", "height width"),
  ("contain-intrinsic-", "", "contain-intrinsic-size"),
  ("", "-break-after", "break-after page-break-after"),
  ("", "-break-before", "break-before page-break-before"),
  ("", "-break-inside", "break-inside page-break-inside"),
  ("", "-gap", "gap grid-gap"),
  ("grid-row-gap", "", "row-gap"),
  ("grid-column-gap", "", "column-gap"),
  ("flex-", "", "flex-flow"),
  ("column-", "", "columns"),
  ("grid-", "", "grid-area"),
  ("", "-content", "place-content"),
  ("", "-items", "place-items"),
  ("", "-self", "place-self"),
]
