// Reads the contents of a style attribute. html/css_syntax doesn't split it, since it takes a quote
// or a `/*` in an unquoted `url(…)` to start a string or a comment.

import html/css_syntax { is_ident_byte, strip_comments }

// The name is in lowercase, unless it's a custom property's, where case matters.
pub data Declaration { name: Text, value: Text }

// A browser skips a declaration that has no value, unless it's a custom property's.
pub fn Declaration.is_blank(self) -> Bool {
  (@value.is_empty() or @value.starts_with("!")) and not @name.starts_with("--")
}

// Returns the declarations in order. Like a browser, it ignores a part that has no colon.
pub fn parse(style: Str) -> List<Declaration> {
  var declarations = List<Declaration>(), at = 0
  while at < style.size {
    name = read_until(style, edit at, ascii_set(":;"))
    if style.get(at) == ':' {
      at += 1
      declarations.push(Declaration {
        name: if name.starts_with("--") { name } else { name.lower_ascii() },
        value: read_until(style, edit at, ";"),
      })
    }

    at += 1
  }

  declarations
}

// Returns the value of each property. Of repeats, the last important one wins, or else the last.
pub fn values(declarations: [Declaration]) -> Map<Text, Text> {
  var found = Map<Text, Text>()
  for declaration in declarations {
    if declaration.is_blank() { continue }
    Declaration { name, value } = declaration
    if found.get(name) is some(earlier) and outranks(earlier, value) { continue }
    found[name] = value
  }

  found
}

// Whether a value wins over a later one in the same style.
pub fn outranks(earlier: Str, later: Str) -> Bool {
  is_important(earlier) and not is_important(later)
}

// The value is also tried as it is, in case it has a `/*` in an unquoted `url(…)`.
fn is_important(value: Str) -> Bool {
  [copy value, strip_comments(value)].any(text => {
    text.cut_last('!').1 is some(word) and word.trim().equals_no_case_ascii("important")
  })
}

// Reads up to one of `stops` that's outside quotes and brackets, and trims spaces and comments.
// What's still open at the end is closed, so that the text can't swallow what's written after it.
fn read_until(style: Str, edit at: Int, stops: AsciiSet) -> Text {
  claim at >= old at

  var closers = List<u8>(), is_in_url = false, start: Int? = none, end = at
  while style.get(at) is some(byte) and not (closers.is_empty() and stops.has(byte)) {
    decreases style.size - at

    is_in_string = closers.last() is some('"' | '\'')
    is_literal = is_in_string or is_in_url
    if not is_literal and style.bytes[at..].starts_with("/*") {
      at = style.bytes[at + 2..].find_bytes("*/").map(size => at + size + 4) else style.size
      continue
    }

    at += 1
    if (not is_literal and byte.is_space()) or (byte == '\\' and at == style.size) { continue }
    start = start else (at - 1)
    if byte == '\\' {
      at += if style.bytes[at..].starts_with("\r\n") { 2 } else { 1 }
    } else if closers.last() == byte or (is_in_string and byte is '\n' | '\r' | '\u{c}') {
      _ = closers.pop()
      is_in_url = false
    } else if not is_literal and closer_of(byte) is some(closer) {
      closers.push(closer)
      is_in_url = starts_unquoted_url(style.bytes[..at], style.bytes[at..])
    }

    end = at
  }

  var text = copy style[(start else end)..end]
  for closer in reverse closers { text.push(closer) }
  text
}

table closer_of(byte: u8) -> u8? {
  '('  => ')'
  '['  => ']'
  '{'  => '}'
  '"'  => '"'
  '\'' => '\''
  else => none
}

fn starts_unquoted_url(before: [u8], after: [u8]) -> Bool {
  before.last_items(4).equals_no_case_ascii("url(")
    and not (before.get(before.size - 5) is some(byte) and is_ident_byte(byte))
    and after.trim_start().first() is not some('"' | '\'')
}
