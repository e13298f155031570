// Divides a style into the parts that can be reordered, and spells it in one standard way.

import ./css { Declaration }
import ./property_names { other_names, overlapping, unprefixed }

// One declaration, or else all those of a style whose order matters, such as `font` and
// `font-size`.
pub data Setting { declarations: List<Declaration> }

// The sorted names of its properties.
pub fn Setting.key(self) -> Text { @declarations.map(each => each.name).sorted().join(";") }

// Returns a style's settings, sorted by key.
pub fn split(declarations: [Declaration]) -> List<Setting> {
  bound = overlapping(declarations.map(each => unprefixed(each.name)))
  var settings = List<Setting>(), together = List<Declaration>()
  for declaration in declarations {
    if bound.has(unprefixed(declaration.name)) {
      together.push(declaration)
    } else {
      settings.push(Setting { declarations: [declaration] })
    }
  }

  if not together.is_empty() { settings.push(Setting { declarations: together }) }
  settings.sort_by(setting => setting.key())
  settings
}

pub fn spelled(declarations: [Declaration]) -> Text {
  split(declarations)
    .flat_map(setting => setting.declarations.map(each => "{each.name}:{each.value}"))
    .join(";")
}

// Returns the properties that a later declaration overrides by another name, wholly or in part.
pub fn undone(declarations: [Declaration]) -> Set<Text> {
  var found = Set<Text>(), seen = Set<Text>(), later = Set<Text>(), their_others = Set<Text>()
  if declarations.size < 2 { return found }
  for declaration in reverse declarations {
    if declaration.is_blank() or seen.has(declaration.name) { continue }
    name = unprefixed(declaration.name)
    others = other_names(name)
    if later.has(name) or their_others.has(name) or others.any(other => later.has(other)) {
      found.add(declaration.name)
    }

    seen.add(declaration.name)
    later.add(name)
    for other in others { their_others.add(other) }
  }

  found
}
