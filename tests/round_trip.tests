// Checks that tidied HTML means what its source did, as read by other code than the package's.

import random
import tidyinline { Counts, Kind, Schema, UnknownKind }
import tidyinline/inline_html
import ./browser
import ./model

// A browser reopens all of these but the last three.
const names = "a b big code em font i nobr s small strike strong tt u span sub q"

fn web_kinds() -> List<Kind> {
  names.words().map(name => match name {
    "a" => Kind { name, priority: 1 }
    "small" | "q" => Kind { name, nesting: :stacks }
    "sub" => Kind { name, excludes: ["code"] }
    else => Kind { name }
  })
}

fn check_round_trip(source: Str) {
  schema = Schema(web_kinds() + [Kind { name: "small[id]", nesting: :stacks }])
  once = inline_html.tidy(schema, source).html
  after = browser.read_any(once)
  expect browser.read_tidy(once) == after
  expect model.effective(web_kinds(), after)
    == model.effective(web_kinds(), browser.read_any(source))
  expect inline_html.tidy(schema, once) == inline_html.Tidied { html: once, counts: Counts {} }
}

fn drawn_source(pieces: [Text], edit rng: random.Rng) -> Text {
  List.filled_by(rng.below(30), _ => pieces[rng.below(pieces.size)]).join("")
}

const contents = "x|x|é|<br>|</br>|<!--c-->|<a href=x>|<a href=y style=color:red>|</a>"

test "misnested tags keep the formatting that a browser gives them" (seed: u32) {
  set_time_limit(120s)
  var rng = random.new(seed), chosen = names.words().list()
  for _ in 0..10 {
    rng.shuffle(edit chosen)
    tags =
      chosen[..4].map(name => "<{name}>|<{name.upper_ascii()}/>|</{name}>|</{name} >").join("|")
    check_round_trip(
      drawn_source("{contents}|{tags}".split('|').map(piece => copy piece), edit rng)
    )
  }
}

test "formatting is kept among many repeats of one tag, and void elements that reopen nothing" (
  seed: u32,
) {
  set_time_limit(120s)
  var rng = random.new(seed)
  repeats =
    "<small>|<small><small>|<small><small><small><small>|<small id=1>|</small>|</small></small>"
  others = "<span>|</span>|<b>|</b>|x|x|<hr>|<link>|<meta>|<source>"
  pieces = "{repeats}|{repeats}|{others}".split('|').map(piece => copy piece)
  for _ in 0..10 { check_round_trip(drawn_source(pieces, edit rng)) }
}

const scraps =
  "<b>|</b>|<i>|</i>|<a |<a title=\"|<a style='|<img |\">|'>|y=| |<|>|>|/|=|\"|'|&|amp;|lt"
    + "|&quot;|&nbsp;|&#13;|\r|\n|\u{0}|\u{feff}|<!--|-->|<!|<?|-|!"

test "text, attributes and comments survive any spelling" (seed: u32) {
  set_time_limit(120s)
  var rng = random.new(seed)
  pieces = "{contents}|{scraps}".split('|').map(piece => copy piece)
  for _ in 0..10 {
    // Scraps can join into the name of an element that isn't declared, such as `<x>`.
    check_round_trip(drawn_source(pieces, edit rng)) catch UnknownKind { name } {
      expect not names.words().has(name)
    }
  }
}
