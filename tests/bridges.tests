// Examples of a span's value going on through other elements that give the same one.

import random
import tidyinline { Counts, Kind }
import ./paragraphs { Cell, cells }
import ./schemas { editor_schema, schema_of }
import ./styles { inline }
import ./writing { red, spans }

const red_link = `<a href="/g" style="color:red">two</a>`

test "a span's value goes on through a link that gives the same one" {
  whole = red("one {red_link} three")
  inline.check_unchanged(whole, editor_schema())
  inline.check(red("one ") + red_link + red(" three"), whole, Counts { merged: 1 }, editor_schema())
}

test "a span doesn't go on through a link if its text is on only one side" {
  inline.check(red("one {red_link}"), red("one ") + red_link, Counts {}, editor_schema())
  inline.check(red("{red_link} three"), red_link + red(" three"), Counts {}, editor_schema())
}

test "a span doesn't go on past text that lacks its value, or if the value is relative" {
  inline.check_unchanged(red("one") + red_link + " " + red("three"), editor_schema())
  inheriting = spans(["color:inherit"], "x")
  inline.check_unchanged(inheriting + `<a href="/g" style="color:inherit">y</a>` + inheriting)
}

test "a span with several properties stays whole, whatever kinds there are" {
  singles: List<Text> =
    each([], ["span[color]"], ["span[font-size]"], ["span[color]", "span[font-size]"])
  schema = schema_of(singles, [Kind { name: "span[color font-size]", priority: each(0, 2) }])
  link = each(red_link, `<a href="/g" style="color:red;font-size:12px">two</a>`)
  inline.check_unchanged(spans(["color:red;font-size:12px"], "one {link} three"), schema)
}

test "a span's value goes on through a link however the spans were grouped" {
  inline.check(
    spans(["color:red;font-size:12px"], "one ") + red_link + red(" three"),
    red(spans(["font-size:12px"], "one ") + "{red_link} three"),
    Counts { merged: 1, split: 1 },
    editor_schema(),
  )
}

test "a span goes on through several elements, a tied span, and overridden or relative values" {
  between = each(
    `<b style="color:red">x</b>` + red_link,
    spans(["color:red;text-decoration:underline"], "x"),
    `<b style="color:blue">` + red_link + "</b>",
    `<b style="color:red">` + spans(["color:inherit"], "x") + "</b>",
  )

  schema = schema_of(["b[color]", "span[color]", "span[color text-decoration]"])
  inline.check_unchanged(red("one {between} three"), schema)
  inline.check_unchanged(
    `<span class="c" style="color:blue">0` + red("1{red_link}3") + "</span>",
    schema_of(["span[color]"], [Kind { name: "span[class color]", priority: 1 }]),
  )
}

test "a span lasts through the elements that give its value, so a shorter mark is split for it" {
  (left, right) = (`<b style="color:red">two</b>`, red("three"))
  inline.check(
    red("one ") + "<i>{left}{right}.</i>",
    red("one <i>{left}three</i>") + "<i>.</i>",
    Counts { merged: 1, split: 1 },
    schema_of(["b[color]", "i", "span[color]"]),
  )
}

// Which elements give a character its value of a property.
type Giver = nothing | spans_alone | spans_inside_others | others

fn giver(cell: Cell, name: Str) -> Giver {
  value = cell.values().get(name) else return :nothing
  others = Cell { ..cell, around: cell.around.filter(tag => tag.name != "span") }
  match others.values().get(name) {
    none => :spans_alone
    some(theirs) => if theirs == value { :others } else { :spans_inside_others }
  }
}

test "a span's value goes on through other elements just where it's on both sides" (seed: u32) {
  set_time_limit(120s)
  var rng = random.new(seed)
  names =
    "a|b|b[color]|i[color]|u[color width]|span[color]|span[color]|span[width]|span[color width]"
  choices = names.split('|').map(name => Kind { name })
  var kinds = copy choices
  kinds.dedup()
  for _ in 0..10 {
    source = paragraphs.edited_paragraph(choices, edit rng, ["1", "1", "1", "2"])
    (before, after) = (cells(source), cells(paragraphs.tidied(kinds, source).html))
    for at in 0..before.size {
      if giver(before[at], "color") != :others { continue }
      color = before[at].values().get("color")
      has_span = after[at].around.any(
        tag => tag.name == "span" and Map.of_pairs(paragraphs.declared(tag)).has("color")
      )
      sides = [before[..at].reversed(), before[at..]].map(side => {
        next = side.first_where(
          cell => giver(cell, "color") != :others or cell.values().get("color") != color
        )
        if next is some(cell) and cell.values().get("color") == color {
          giver(cell, "color")
        } else {
          :nothing
        }
      })

      // A span that has to be inside another element may end with it.
      if sides.all(side => side == :spans_alone) { expect has_span }
      if sides.has(:nothing) { expect not has_span }
    }
  }
}
