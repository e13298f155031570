// Turns HTML start tags into marks, and spells HTML in one standard way.

import html
import ./styles/css
import ./tree { Mark }

pub fn mark_of(tag: html.Tag) -> Mark { Mark { kind: kind_of(tag), value: spelled(tag) } }

// Whether an element's attributes can set a CSS property. Content that has such an element is
// tidied by core/styles, and other content as any tree is.
pub fn can_set_properties(tag: html.Tag) -> Bool {
  tag.get("style") is not none or tag.name == "font"
}

// A mark's value is what goes between its start tag's angle brackets.
pub fn element_name(mark: Mark) -> Str { mark.value.cut(' ').0 }

pub fn tag_of(mark: Mark) -> html.Tag {
  source = "<{mark.value}>"
  some(:start(tag)) = html.tokenizer(source).first() else panic("a mark is spelled as a start tag")
  tag
}

// If all spans were one kind, an inner one that sets the size would replace an outer one that sets
// the color. Links can't be nested, so they run no such risk.
fn kind_of(tag: html.Tag) -> Text {
  if tag.name == "a" { return tag.name }
  var settings = List<Text>()
  for (name, value) in tag.attributes {
    if name == "style" { settings += style_properties(value) } else { settings.push(name) }
  }

  if settings.is_empty() { tag.name } else { "{tag.name}[{settings.sorted().join(" ")}]" }
}

fn style_properties(style: Str) -> List<Text> {
  css.parse(style).map(declaration => declaration.name.lower_ascii())
}

// Returns a tag's name and attributes in one standard spelling.
pub fn spelled(tag: html.Tag) -> Text {
  var output = copy tag.name
  for (name, value) in tag.attributes.sorted() {
    output.add(" {name}=\"{escaped(value).replace("\"", "&quot;")}\"")
  }

  output
}

pub fn escaped(text: Str) -> Text {
  var output = ""
  for character in text.chars {
    match character {
      '&' => output.add("&amp;")
      '<' => output.add("&lt;")
      '>' => output.add("&gt;")
      '\u{a0}' => output.add("&nbsp;")
      // A reader would turn a bare CR into LF, and drop a byte order mark at the start.
      '\r' | '\u{feff}' => output.add("&#{Int(character)};")
      else => output.push_char(character)
    }
  }

  output
}
