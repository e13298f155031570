// Works out what an element does to the properties that can be set by more than one name.

import html
import ./css { Declaration }
import ./css_values
import ./property_names

// What sets a property: a browser's default style, an attribute of `font`, or a declaration of this
// name.
pub type Source = by_default | attribute | style(Text)

// A shorthand isn't taken apart, so each of its parts has all of its value, after its name.
pub data Effect { value: Text, source: Source, is_relative: Bool = false }

// The elements that scale the size all have one value, since their order makes no difference.
table default_of(element: Str) -> (Str, Str)? {
  "b" or "strong"                    => ("font-weight", "bold")
  "i" or "em"                        => ("font-style", "italic")
  "small" or "big" or "sub" or "sup" => ("font-size", "<scaled>")
  "code" or "kbd" or "samp" or "tt"  => ("font-family", "monospace")
  else                               => none
}

// Returns an element's effect on each property. `declarations` are those of its style.
pub fn of_tag(tag: html.Tag, declarations: [Declaration]) -> Map<Text, Effect> {
  var found = Map<Text, Effect>()
  if default_of(tag.name) is some((name, value)) {
    found[name] = Effect { value, source: :by_default, is_relative: name == "font-size" }
  }

  if tag.name == "a" and tag.get("href") is not none {
    found["color"] = Effect { value: "<link>", source: :by_default }
  }

  // Even `size="+1"` doesn't depend on what's around it.
  for (attribute, name) in [("color", "color"), ("face", "font-family"), ("size", "font-size")] {
    if tag.name == "font" and tag.get(attribute) is some(value) {
      found[name] = Effect { value, source: :attribute }
    }
  }

  for name, effect in of_style(declarations) { found[name] = effect }
  found
}

pub fn of_style(declarations: [Declaration]) -> Map<Text, Effect> {
  var found = Map<Text, Effect>()
  for declaration in declarations {
    if declaration.is_blank() { continue }
    Declaration { name, value } = declaration
    parts = property_names.parts_of(name)
    is_relative = not parts.is_empty() and css_values.is_relative(name, value)
    for part in parts {
      if found.get(part) is some(earlier) and css.outranks(earlier.value, value) { continue }
      found[part] = Effect {
        value: if part == name { value } else { "{name}:{value}" },
        source: :style(name),
        is_relative: is_relative and css_values.is_relative(part, value),
      }
    }
  }

  found
}
