// Sorts elements by what the HTML standard's parser does with their tags.

import ../reading { formatting_elements, unformatted_elements }

// - `is_block`: it's kept, whatever the schema says.
// - `is_special`: in the standard's sense. A misnested inline end tag can't close it.
// - `ends_paragraph`: its start tag closes an open `p`.
// - `bounds_scope`: no tag inside it closes an element outside, apart from a table's own.
pub table Role | is_block: Bool | is_special: Bool | ends_paragraph: Bool | bounds_scope: Bool {
  page         | true           | true             | false                | true
  flow         | true           | true             | true                 | false
  heading      | true           | true             | true                 | false
  item         | true           | true             | true                 | false
  dialog       | true           | false            | true                 | false
  legend       | true           | false            | false                | false
  table        | true           | true             | true                 | true
  table_part   | true           | true             | false                | false
  cell         | true           | true             | false                | true
  marquee      | false          | true             | false                | true
  block_atom   | false          | true             | true                 | false
  formatting   | false          | false            | false                | false
  other        | false          | false            | false                | false
}

pub const white_space = ascii_set(" \t\n\r\u{c}")

pub const headings: List<Text> = ["h1", "h2", "h3", "h4", "h5", "h6"]

const flow_blocks =
  "address article aside blockquote center details dir div dl fieldset figcaption figure footer "
    + "form header hgroup listing main menu nav ol p pre search section summary ul"

const roles: Map<Text, Role> = by_name([
  (:page, "body head html"),
  (:flow, flow_blocks),
  (:heading, headings.join(" ")),
  (:item, "dd dt li"),
  (:dialog, "dialog"),
  (:legend, "legend"),
  (:table, "table"),
  (:table_part, "colgroup tbody tfoot thead tr"),
  (:cell, "caption td th"),
  (:marquee, "applet marquee"),
  (:block_atom, "hr plaintext xmp"),
  (:formatting, formatting_elements.join(" ")),
])

fn by_name(groups: [(Role, Text)]) -> Map<Text, Role> {
  Map.of_pairs(groups.flat_map(((role, names)) => names.words().map(name => (copy name, role))))
}

pub fn role_of(name: Str) -> Role { roles.get(name) else :other }

pub fn is_table_part(name: Str) -> Bool { name == "col" or role_of(name) is :table_part | :cell }

// Whether an element goes in the head if the body hasn't begun.
pub fn is_metadata(name: Str) -> Bool {
  name is "base" | "basefont" | "bgsound" | "link" | "meta" | "noframes" | "script" | "style"
    | "template" | "title"
}

// Whether it's one of the standard's listed elements, which belong to a form.
pub fn is_field(name: Str) -> Bool {
  name is "button" | "fieldset" | "input" | "object" | "output" | "select" | "textarea"
}

pub fn has_implied_end(name: Str) -> Bool {
  name is "dd" | "dt" | "li" | "optgroup" | "option" | "p" | "rb" | "rp" | "rt" | "rtc"
}

// Whether an `li`, a `dd` or a `dt` inside this element leaves one that's outside it open.
pub fn shields_items(name: Str) -> Bool {
  role_of(name).is_special and name is not "address" | "div" | "p"
}

// Whether a start tag opens the formatting elements that were closed early.
pub fn reopens_formatting(name: Str) -> Bool {
  (name == "legend" or not role_of(name).is_block)
    and not unformatted_elements.has(name)
    and name is not "frameset" | "rb" | "rp" | "rt" | "rtc"
}

// Whether a browser ignores a newline just after this element's start tag.
pub fn skips_newline(name: Str) -> Bool { name is "listing" | "pre" }
