// Inline elements that aren't formatting, such as icons, formulas and form controls.

import tidyinline { Counts, Kind, Schema }
import tidyinline/inline_html { Tidied }

const names =
  "b b[color] i audio button canvas datalist map math meter noscript object picture progress ruby "
    + "select svg template mfrac mn option path[d] rt plaintext script textarea"

fn tidy(source: Str) -> Tidied {
  inline_html.tidy(Schema(names.words().map(name => Kind { name })), source)
}

test "an icon, a formula or a control comes back as it was" {
  source = each(
    `<svg><path d="M0 0h1"/></svg>Save`,
    "<svg/>Save",
    "<math><mfrac><mn>1</mn><mn>2</mn></mfrac></math>",
    "<select><option>a</option><option>b</option></select>",
    "<button>Yes</button><button>No</button>",
    "<canvas></canvas>",
  )

  expect tidy(source) == Tidied { html: source, counts: Counts {} }
}

test "an element that no end tag closes is refused, since those that are added would be text" {
  expect tidy(each("<b><plaintext>x<i>", "<b><script><!--<script>x")) fails _
}
