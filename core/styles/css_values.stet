// Says which CSS values depend on others.

import html/css_syntax { name_size, skip_token }

// Whether a value is worked out from the one that's around it, and so overrides nothing.
pub fn is_relative(name: Str, value: Str) -> Bool {
  parts = tokens(value)
  if parts is [:word("inherit" | "unset")] { return true }
  match name {
    "color" => parts.has(:word("currentcolor"))
    "font-weight" => parts is [:word("bolder" | "lighter")]
    "font-size" | "font" => parts.any(part => {
      part is :word("larger" | "smaller")
        | :number_in("%" | "em" | "ex" | "ch" | "cap" | "ic" | "lh")
    })
    else => false
  }
}

// Whether a value depends on the other properties of the span that has it, as an underline does on
// its color, so that they're *tied*.
pub fn is_tying(name: Str, value: Str) -> Bool {
  parts = tokens(value)
  if ["text-decoration", "border", "outline"].any(start => name.starts_with(start)) {
    return parts is not [:word("none")]
  }

  parts.any(part => match part {
    :number_in("em" | "ex" | "ch") => name != "font-size"
    :number_in("%") => name == "line-height"
    else => false
  })
}

type Token = word(Text) | number_in(Text) | bang | other

// Returns a value's tokens in lowercase, without spaces, comments or `!important`.
fn tokens(value: Str) -> List<Token> {
  text = value.lower_ascii()
  var found = List<Token>(), at = 0
  while at < text.size {
    decreases text.size - at

    (token, size) = first_token(text.bytes[at..])
    if token is some(part) { found.push(part) }
    at += size
  }

  if found.last_items(2) is [:bang, :word("important")] { found.truncate(found.size - 2) }
  found
}

// Returns the token that `css` starts with, or none for a space or a comment, and its size.
fn first_token(css: [u8]) -> (Token?, Int) {
  require not css.is_empty()
  claim result.1 > 0

  if css[0].is_space() { return (none, 1) }
  if css.starts_with("/*") {
    return (none, css[2..].find_bytes("*/").map(size => size + 4) else css.size)
  }

  number = number_size(css)
  if number > 0 {
    end = number + if css.get(number) == '%' { 1 } else { name_size(css[number..]) }
    return (:number_in(css[number..end].utf8_lossy()), end)
  }

  if css.starts_with("url(") and css[4..].trim_start().first() is not some('"' | '\'') {
    return (:other, 4 + css[4..].find_or_end(')'))
  }

  name = name_size(css)
  if name > 0 { return (:word(css[..name].utf8_lossy()), name) }
  match css[0] {
    '!' => (:bang, 1)
    '#' | '@' => (:other, 1 + name_size(css[1..]))
    else => (:other, skip_token(css, 0))
  }
}

const digits = ascii_set("0123456789")

// Returns the size of the number that `css` starts with, as in `-1.5e3`, or else 0.
fn number_size(css: [u8]) -> Size {
  start = Int(css.first() is some('+' | '-'))
  var end = css.skip(start, digits)
  if css.get(end) == '.' and has_digit(css, end + 1) { end = css.skip(end + 1, digits) }
  if end == start { return 0 }
  exponent = end + 1 + Int(css.get(end + 1) is some('+' | '-'))
  if css.get(end) == 'e' and has_digit(css, exponent) { css.skip(exponent, digits) } else { end }
}

fn has_digit(css: [u8], at: Int) -> Bool { css.get(at) is some(byte) and byte.is_digit() }
