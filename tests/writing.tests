// Writes the HTML that tests give the package.

import html
import random

// Writes `inside` in a span for each of the styles, outermost first.
pub fn spans(styles: [Text], inside: Str) -> Text {
  styles.map(style => "<span style=\"{style}\">").join("") + inside + "</span>".repeat(styles.size)
}

pub fn red(inside: Str) -> Text { spans(["color:red"], inside) }

pub fn paragraph(style: Str, inside: Str) -> Text { "<p style=\"{style}\">{inside}</p>" }

// `tag` is the inside of a start tag. Links can't be nested, so one is left out around another.
pub fn wrapped(tag: Str, inside: Str) -> Text {
  if tag.starts_with("a ") and inside.contains("</a>") { return inside }
  "<{tag}>{inside}</{tag.cut(' ').0}>"
}

// Writes a character in the elements around it, which are outermost first.
pub fn written(content: Str, around: [html.Tag]) -> Text {
  var output = copy content
  for tag in reverse around {
    attributes = tag.attributes.map(((name, value)) => " {name}='{value}'").join("")
    output = wrapped(tag.name + attributes, output)
  }

  output
}

// Draws nested elements around some of `leaves`. `draw_tag` returns the inside of a start tag, and
// is told whether the text has a link already.
pub fn nested(
  edit rng: random.Rng,
  leaves: [Text],
  draw_tag: fn(edit random.Rng, Bool) -> Text,
  depth: Int = 0,
  in_link: Bool = false,
) -> Text {
  var output = ""
  for _ in 0..1 + rng.below(3) {
    if rng.below(5) < depth {
      output.add(leaves[rng.below(leaves.size)])
      continue
    }

    tag = draw_tag(edit rng, in_link)
    output.add(
      wrapped(tag, nested(edit rng, leaves, draw_tag, depth + 1, in_link or tag.starts_with("a ")))
    )
  }

  output
}

// Returns a text after someone has formatted some selections of it, with each of its `pieces`
// wrapped separately. Elements cross far more often here than when they're nested.
pub fn edited(
  edit rng: random.Rng,
  take pieces: List<Text>,
  selections: Int,
  draw_tag: fn(edit random.Rng, Bool) -> Text,
) -> Text {
  for _ in 0..selections {
    (a, b) = (rng.below(pieces.size), rng.below(pieces.size))
    edit selection = pieces[min(a, b)..=max(a, b)]
    tag = draw_tag(edit rng, selection.any(piece => piece.contains("</a>")))
    for edit piece in selection { piece = wrapped(tag, piece) }
  }

  pieces.join("")
}
