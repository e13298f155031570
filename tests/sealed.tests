// Inline elements that aren't formatting, such as icons, formulas and form controls.

import random
import tidyinline { Counts, Kind, Schema, UnknownKind }
import tidyinline/inline_html { Tidied, UnclosedElement }

const names =
  "b b[color] i audio button canvas datalist map math meter noscript object picture progress ruby "
    + "select svg template video mfrac mn option path[d] rt plaintext script textarea"

fn tidy(source: Str) -> Tidied {
  inline_html.tidy(Schema(names.words().map(name => Kind { name })), source)
}

test "an icon, a formula or a control comes back as it was" {
  source = each(
    `<svg><path d="M0 0h1"/></svg>Save`,
    "<svg/>Save",
    "<math><mfrac><mn>1</mn><mn>2</mn></mfrac></math>",
    "<select><option>a</option><option>b</option></select>",
    "<button>Yes</button><button>No</button>",
    "<canvas></canvas>",
  )

  expect tidy(source) == Tidied { html: source, counts: Counts {} }
}

test "an element that no end tag closes is refused, since those that are added would be text" {
  expect tidy("<b><plaintext>x<i>") fails UnclosedElement { name: "plaintext" }
  expect tidy("<b><script><!--<script>x") fails UnclosedElement { name: "script" }
}

test "an element whose tags don't pair up is refused" {
  expect tidy("<b><button>1</b>2</button>") fails UnclosedElement { name: "button" }
  expect tidy("<button><b>1</button>2</b>") fails UnclosedElement { name: "b" }
}

test "an end tag that's optional or needless is no fault" {
  source = each("<select><option>a<option>b</select>c", "<object><embed></embed></object>c")
  expect tidy(source).html == source
}

test "a tag inside an icon or a control reopens no mark around it" {
  expect tidy("<b><i>1</b><template><br></template>").html
    == "<b><i>1</i></b><template><br></template>"
}

test "every kind inside an icon or a control has to be declared" {
  expect tidy("<svg><circle/></svg>") fails UnknownKind { name: "circle" }
}

const holders = "audio button canvas datalist map meter noscript object picture progress ruby select template video"

// Draws one well-formed element in the standard spelling, full of things that look untidy.
fn drawn_element(edit rng: random.Rng, depth: Int = 0) -> Text {
  is_foreign = rng.below(4) == 0
  choices = (if is_foreign { "svg math" } else { holders }).words().list()
  name = choices[rng.below(choices.size)]
  pieces: List<Text> = if is_foreign {
    [`<path d="1"/>`, `<path d="1"></path>`, "<mn>1</mn>", "<script>&lt;</script>", "<svg/>"]
  } else {
    ["&lt;", "<b>x</b>", "<i></i>", "<br>", "<!--c-->", "<rt>x", "<script><b>&</{name}></script>"]
  }

  inside = List.filled_by(rng.below(5), _ => {
    nests = not is_foreign and depth < 2 and rng.below(5) == 0
    if nests { drawn_element(edit rng, depth + 1) } else { pieces[rng.below(pieces.size)] }
  })

  "<{name}>{inside.join("")}</{name}>"
}

test "an icon or a control is tidied just as an image in its place would be" (seed: u32) {
  set_time_limit(120s)
  var rng = random.new(seed)
  pieces = "<img>|<img>|x|<b>|<b style=color:red>|</b>|<i>|</i>".split('|').list()
  source = List.filled_by(rng.below(20), _ => pieces[rng.below(pieces.size)]).join("")
  element = drawn_element(edit rng)

  // A browser reopens misnested marks for an image, but not for a template or a meta.
  stand_in = if element.starts_with("<template>") { "<meta>" } else { "<img>" }
  expected = tidy(source.replace("<img>", stand_in))
  expect tidy(source.replace("<img>", element))
    == Tidied { html: expected.html.replace(stand_in, element), counts: expected.counts }
}

test "wherever an icon or a control is cut short, the result is closed and tidy" (seed: u32) {
  set_time_limit(120s)
  var rng = random.new(seed)
  source = "<b>{drawn_element(edit rng)}"
  once = tidy(source[..rng.below(source.size)]).html
  expect tidy("{once}<i></i>") == Tidied { html: once, counts: Counts { empty: 1 } }
}
