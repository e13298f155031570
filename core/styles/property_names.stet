// Says which CSS names set the same property. There are three answers, since a wrong one costs
// something different in each place.
//
// - `parts_of` compares different elements. A name too many would keep elements from being
//   reordered, or drop a value that shows, so it's exact. It only knows the properties in
//   README.md's table, and leaves `all` to the schema.
// - `is_shorthand_for` decides whether a value can be trusted to repeat its block's. A name too few
//   would drop a span that shows, so it adds `all` to those.
// - `overlapping` and `other_names` compare the declarations of one style. A name too many only
//   keeps two of them in their order, so they take in every shorthand and alias, and guess from the
//   spelling.

const font_parts =
  "font-family font-size font-style font-weight line-height font-stretch font-width font-kerning "
    + "font-variant font-variant-alternates font-variant-caps font-variant-east-asian "
    + "font-variant-emoji font-variant-ligatures font-variant-numeric font-variant-position "
    + "font-feature-settings font-language-override font-optical-sizing font-size-adjust "
    + "font-variation-settings"

const background_parts =
  "background-attachment background-clip background-color background-image background-origin "
    + "background-position background-position-x background-position-y background-repeat "
    + "background-size"

const listed: Set<Text> =
  Set.of("color {font_parts} {background_parts}".words().map(name => copy name))

table parts_of_shorthand(name: Str) -> Str? {
  "font"       => font_parts
  "background" => background_parts
  else         => none
}

// Returns those of the listed properties that a declaration of this name sets.
pub fn parts_of(name: Str) -> List<Str> {
  if parts_of_shorthand(name) is some(parts) { return parts.words().list() }
  if listed.has(name) { [name] } else { [] }
}

// Whether a declaration of this name sets one of the listed properties, among others.
pub fn is_shorthand_for(name: Str, property: Str) -> Bool {
  name == "all" or (parts_of_shorthand(name) is some(parts) and parts.words().has(property))
}

// Returns those of `names` that may set the same thing as another does. If it takes two to overlap
// that don't, they only stay together when they needn't.
pub fn overlapping(names: [Str]) -> Set<Text> {
  var seen = Set<Text>(), found = Set<Text>(), namings = Map<Text, List<Naming>>()
  if names.size < 2 { return found }
  for name in names {
    if seen.has(name) { found.add(name) }
    seen.add(name)
    namings.get_or_insert(name.cut('-').0, []).push_unique(naming_of(name))
  }

  for name in names {
    if namings.get(name.cut('-').0) is some(used) and used.size > 1 { found.add(name) }
    for other in other_names(name) {
      if other != name and seen.has(other) { found.extend([copy name, copy other]) }
    }
  }

  found
}

// A side or a size can be named by the page, as in `margin-left`, by the flow of the text, as in
// `margin-inline-start`, or in WebKit's older way, as in `margin-start`. Which of them are the same
// depends on how the text is written.
type Naming = by_page | by_flow | older

fn naming_of(name: Str) -> Naming {
  if name.starts_with("--") or name.starts_with("break-") { return :by_page }
  if name.split('-').any(word => word is "block" | "inline") { return :by_flow }
  second_word = name.split('-').get(1)
  if second_word is some("start" | "end" | "before" | "after" | "logical") {
    :older
  } else {
    :by_page
  }
}

// Turns `-webkit-box-shadow` into `box-shadow`.
pub fn unprefixed(name: Str) -> Str {
  if name.starts_with("--") or not name.starts_with("-") { return name }
  name[1..].cut('-').1 else name
}

// Returns the names that may be shorthands for a property, and the other names for it.
pub fn other_names(name: Str) -> List<Str> {
  if name.starts_with("--") { return [] }
  var found: List<Str> = ["all"], rest = name
  while rest.cut_last('-') is (shorthand, some(_)) {
    decreases rest.size

    found.push(shorthand)
    rest = shorthand
  }

  for (start, end, others) in irregular_names {
    if name.starts_with(start) and name.ends_with(end) { found += others.words().list() }
  }

  found
}

// Most shorthands are the first words of a property's name. These are the others, for the
// properties whose names have a given start and end.
const irregular_names: List<(Text, Text, Text)> = [
  ("line-height", "", "font"),
  ("font-stretch", "", "font-width"),
  ("alignment-baseline", "", "vertical-align"),
  ("baseline-", "", "vertical-align"),
  ("color-adjust", "", "print-color-adjust"),
  ("text-wrap", "", "white-space"),
  ("word-wrap", "", "overflow-wrap"),
  ("border-", "-color", "border-color"),
  ("border-", "-style", "border-style"),
  ("border-", "-width", "border-width"),
  ("border-", "-radius", "border-radius"),
  ("border-top", "", "border-color border-style border-width"),
  ("border-right", "", "border-color border-style border-width"),
  ("border-bottom", "", "border-color border-style border-width"),
  ("border-left", "", "border-color border-style border-width"),
  ("border-block-start", "", "border-block-color border-block-style border-block-width"),
  ("border-block-end", "", "border-block-color border-block-style border-block-width"),
  ("border-inline-start", "", "border-inline-color border-inline-style border-inline-width"),
  ("border-inline-end", "", "border-inline-color border-inline-style border-inline-width"),
  ("border-", "-spacing", "border-spacing"),
  ("inset", "", "top right bottom left"),
  ("block-size", "", "height width logical-height"),
  ("inline-size", "", "height width logical-width"),
  ("logical-", "", "height width"),
  ("contain-intrinsic-", "", "contain-intrinsic-size"),
  ("", "-break-after", "break-after page-break-after"),
  ("", "-break-before", "break-before page-break-before"),
  ("", "-break-inside", "break-inside page-break-inside"),
  ("", "-gap", "gap grid-gap"),
  ("grid-row-gap", "", "row-gap"),
  ("grid-column-gap", "", "column-gap"),
  ("flex-", "", "flex-flow"),
  ("column-", "", "columns"),
  ("grid-", "", "grid-area"),
  ("", "-content", "place-content"),
  ("", "-items", "place-items"),
  ("", "-self", "place-self"),
]
