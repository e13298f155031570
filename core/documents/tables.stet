// Reads the tags of tables. What a browser would move out of one is refused.

part of parsing

// The elements that a part of a table goes in, outermost first.
table parents_of(name: Str) -> Str {
  "col"        => "colgroup"
  "tr"         => "tbody"
  "td" or "th" => "tbody tr"
  else         => ""
}

// Whether the current element is a table or a part of one, other than a cell or a caption.
fn Parser.is_between_cells(self) -> Bool { @current().role is :table | :table_part }

// Closes all but a part's parents in the innermost table, and opens those that are missing. Returns
// false for a `col` that's in no table, which is an atom like any other.
fn Parser.make_way_for_part(edit self, name: Str) -> Bool fails BadNesting {
  var parent = @stack.innermost("table") else {
    if name == "col" { return false }
    fail BadNesting { name }
  }

  for wanted in parents_of(name).words() {
    parent = if @stack.special_inside(parent) is some(child)
        and serves_as(@stack.tag(child).name(), wanted) {
      child
    } else {
      @close_inside(parent)
      @stack.open(@schema, html.Tag { name: wanted }, is_implied: true)
    }
  }

  @close_inside(parent)
  true
}

fn serves_as(name: Str, wanted: Str) -> Bool {
  name == wanted or (wanted == "tbody" and name is "tfoot" | "thead")
}

// Takes a start tag that comes between cells, and isn't a part's.
fn Parser.make_way_between_cells(edit self, tag: html.Tag) fails BadNesting {
  is_hidden_input = tag.name == "input" and (tag.get("type") else "").equals_no_case_ascii("hidden")
  if not is_hidden_input and tag.name is not "form" | "script" | "style" | "template" {
    fail BadNesting { name: "table" }
  }

  if tag.name != "template" { @end_column_group() }
}

// Almost any tag ends one that's current.
fn Parser.end_column_group(edit self) {
  if @current().name() == "colgroup" { @close(@stack.current()) }
}

// Returns the innermost table, or its open part of this name.
fn Parser.in_table(self, name: Str) -> Size? {
  (table, id) = (try @stack.innermost("table"), try @stack.innermost(name))
  if id >= table { id } else { none }
}
