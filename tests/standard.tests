// The HTML standard's tree construction, step by step, without quirks. It shares only Stet's
// tokenizer with the package, and leaves out the elements that the tests don't draw.

import html

// A text has the name "#text". An element that the source had no tag for is implied. `form` is the
// one that the parser gave a field, until the two are moved apart.
pub data DomNode {
  name: Text,
  attributes: List<(Text, Text)> = [],
  text: Text = "",
  children: List<Size> = [],
  is_implied: Bool = false,
  form: Size? = none,
}

// The first node is the document. `fault` names the first table that something was moved out of, or
// block whose start tag was ignored, and nothing after that is read. An `html`, a `head` or a
// `body` with no attributes is no fault. A *stray* field was given a form that it wasn't inside.
pub data Dom { nodes: List<DomNode>, fault: Text? = none, has_stray_field: Bool = false }

fn DomNode.is_field(self) -> Bool {
  is_in(@name, "button fieldset input object output select textarea")
    and not @attributes.any(attribute => attribute.0 == "form")
}

// Returns a node and all that's inside it, in order.
fn Dom.subtree(self, node: Size) -> List<Size> {
  [node] + @nodes[node].children.flat_map(child => @subtree(child))
}

// Returns each field's form, as its place among the forms.
pub fn Dom.forms_of_fields(self) -> List<Size?> {
  forms = @subtree(0).filter(node => @nodes[node].name == "form")
  @subtree(0).filter(node => @nodes[node].is_field()).map(field => {
    @nodes[field].form.map(form => place(forms, form))
      else forms.find_last_where(form => @subtree(form).has(field))
  })
}

// A field that's taken out of the tree without its form loses that form.
fn Dom.note_removal(edit self, node: Size) {
  removed = @subtree(node)
  for inner in removed {
    if @nodes[inner].form is some(form) and not removed.has(form) { @nodes[inner].form = none }
  }
}

type Mode = before_html | before_head | in_head | after_head | in_body

// A marker in `active` is the document's number.
type Parser {
  dom: Dom = Dom { nodes: [DomNode { name: "#document" }] },
  mode: Mode = :before_html,
  open: List<Size> = [0],
  active: List<Size> = [],
  form: Size? = none,
}

const headings = "h1 h2 h3 h4 h5 h6"

const grouping =
  "address article aside blockquote center details dir div dl fieldset figcaption figure footer "
    + "header hgroup main menu nav ol search section summary ul listing pre"

const table_parts = "caption col colgroup tbody td tfoot th thead tr"

const special =
  "{headings} {grouping} {table_parts} applet body dd dt form head html li marquee p table"

const formatting = "a b big code em font i nobr s small strike strong tt u"
const scope = "applet caption html table td th marquee"

fn is_in(name: Str, names: Str) -> Bool { names.words().has(name) }

pub fn parse(source: Str) -> Dom {
  var parser = Parser {}, is_after_pre = false
  for token in html.tokenizer(source) {
    match token {
      :text(text) => for at, character in text.char_list() {
        if not (is_after_pre and at == 0 and character == '\n') {
          parser.take_token(:text("{character}"))
        }
      }
      :comment(_) => {}
      else => parser.take_token(token)
    }

    is_after_pre = token is :start(tag) and is_in(tag.name, "pre listing")
    if parser.dom.fault is not none { return parser.dom }
  }

  if parser.mode != :in_body { parser.take_token(:end("body")) }
  parser.dom
}

fn Parser.name(self, node: Size) -> Str { @dom.nodes[node].name }

fn Parser.current(self) -> Size { @open[@open.size - 1] }

fn Parser.is_at(self, names: Str) -> Bool { is_in(@name(@current()), names) }

fn Parser.create(edit self, take node: DomNode) -> Size {
  @dom.nodes.push(node)
  @dom.nodes.size - 1
}

fn Parser.copy_of(edit self, node: Size) -> Size {
  @create(DomNode { ..@dom.nodes[node], children: [] })
}

fn Parser.move(edit self, node: Size, parent: Size) {
  @dom.note_removal(node)
  for edit other in @dom.nodes { other.children.retain(child => child != node) }
  @dom.nodes[parent].children.push(node)
}

fn Parser.append(edit self, take node: DomNode) -> Size {
  id = @create(node)
  @dom.nodes[@current()].children.push(id)
  id
}

fn Parser.insert(edit self, tag: html.Tag) {
  id = @append(DomNode { name: tag.name, attributes: tag.attributes.sorted() })
  if @dom.nodes[id].is_field() and @form is some(form) {
    @dom.nodes[id].form = form
    if not @dom.subtree(form).has(id) { @dom.has_stray_field = true }
  }

  if not html.is_void(tag.name) { @open.push(id) }
}

fn Parser.imply(edit self, name: Str) { @open.push(@append(DomNode { name, is_implied: true })) }

fn Parser.has_in_scope(self, names: Str, bounds: Str = scope) -> Bool {
  found = @open.last_where(node => is_in(@name(node), names) or is_in(@name(node), bounds))
  found is some(node) and is_in(@name(node), names)
}

fn Parser.pop_to(edit self, names: Str) {
  while not @is_at(names) { _ = @open.pop() }
}

fn Parser.pop_through(edit self, names: Str) {
  @pop_to(names)
  _ = @open.pop()
}

fn Parser.clear_to_marker(edit self) {
  @active.truncate(@active.find_last_where(node => node == 0) else 0)
}

fn Parser.after_marker(self) -> List<Size> {
  copy @active[(@active.find_last_where(node => node == 0) else -1) + 1..]
}

fn is_space(token: html.Token) -> Bool { token is :text(" " | "\n" | "\t" | "\r" | "\u{c}") }

fn starts(token: html.Token, names: Str) -> Bool { token is :start(tag) and is_in(tag.name, names) }

fn ends(token: html.Token, names: Str) -> Bool { token is :end(name) and is_in(name, names) }

fn Parser.take_token(edit self, token: html.Token) {
  if @is_at("style") {
    if token is :text(text) {
      _ = @append(DomNode { name: "#text", text })
    } else {
      _ = @open.pop()
    }
  } else if @mode != :in_body {
    @before_body(token)
  } else if @open.last_where(node => is_in(@name(node), "table {table_parts}")) is some(part) {
    @in_table(@name(part), token)
  } else {
    @in_body(token)
  }
}

fn Parser.before_body(edit self, token: html.Token) {
  if token is :text(text) and is_space(token) {
    if @mode is :in_head | :after_head { _ = @append(DomNode { name: "#text", text }) }
    return
  }

  if token is :end(_)
      and not ends(token, "body html br")
      and (@mode == :after_head or not ends(token, "head")) {
    return
  }

  (wanted, next) = match @mode {
    :before_html => ("html", Mode.before_head)
    :before_head => ("head", Mode.in_head)
    :in_head => ("", Mode.after_head)
    else => ("body", Mode.in_body)
  }

  if token is :start(tag) {
    if tag.name == wanted {
      @mode = next
      return @insert(tag)
    }

    if tag.name == "html" or (tag.name == "head" and @mode != :before_html) { return @ignore(tag) }

    if is_in(tag.name, "meta style") and @mode is :in_head | :after_head {
      @insert(tag)
      head = @dom.nodes.find_where(node => node.name == "head") else panic("it's been opened")
      return @move(@dom.nodes.size - 1, head)
    }
  }

  if @mode == :in_head { _ = @open.pop() } else { @imply(wanted) }
  @mode = next
  @take_token(token)
}

fn Parser.fail_at(edit self, name: Str) { @dom.fault = name }

fn Parser.ignore(edit self, tag: html.Tag) {
  if not is_in(tag.name, "html head body") or not tag.attributes.is_empty() { @fail_at(tag.name) }
}

// `part` is the innermost, which decides the insertion mode.
fn Parser.in_table(edit self, part: Text, token: html.Token) {
  is_closed_by_end =
    token is :end(name) and is_in(name, "table {table_parts}") and @has_in_scope(name, "table")
  is_cell = is_in(part, "caption td th")
  is_left = match part {
    "caption" | "td" | "th" => starts(token, table_parts) or is_closed_by_end
    "colgroup" => not is_space(token) and not starts(token, "col html") and not ends(token, "col")
    "tr" => starts(token, "caption col colgroup tbody tfoot thead tr") or is_closed_by_end
    "table" => ends(token, "table")
    else => starts(token, "caption col colgroup tbody tfoot thead") or is_closed_by_end
  }

  if is_left {
    @pop_through(part)
    if is_cell { @clear_to_marker() }
    if not ends(token, part) { @take_token(token) }
    return
  }

  if is_cell { return @in_body(token) }
  match token {
    :text(text) if is_space(token) => _ = @append(DomNode { name: "#text", text })
    :start(tag) if is_in(tag.name, table_parts) => {
      if tag.name == "col" and part == "table" {
        @imply("colgroup")
      } else if is_in(tag.name, "tr td th") and part == "table" {
        @imply("tbody")
      }

      if is_in(tag.name, "td th") and part != "tr" { @imply("tr") }
      @insert(tag)
      if is_in(tag.name, "caption td th") { @active.push(0) }
    }
    :start(tag) if tag.name == "table" => {
      @pop_through("table")
      @take_token(token)
    }
    :start(tag) if tag.name == "style" or tag.get("type") == "hidden" => @insert(tag)
    :start(tag) if tag.name == "form" and @form is none => {
      @insert(tag)
      @form = @open.pop()
    }
    :start(tag) if is_in(tag.name, "form html head body") => @ignore(tag)
    :end(name) if not is_in(name, "p br") => @in_body(token)
    else => @fail_at("table")
  }
}

// The modes after `</body>` and `</html>` only differ from this one for comments.
fn Parser.in_body(edit self, token: html.Token) {
  match token {
    :text(text) => {
      @reconstruct()
      _ = @append(DomNode { name: "#text", text })
    }
    :start(tag) => @start(tag)
    :end("br") => @start(html.Tag { name: "br" })
    :end(name) => @end(name)
    :comment(_) => {}
  }
}

fn Parser.start(edit self, tag: html.Tag) {
  name = tag.name
  if name == "col" { return }
  if is_in(name, "html head body {table_parts}") or (name == "form" and @form is not none) {
    return @ignore(tag)
  }

  if is_in(name, "li dd dt") {
    items = if name == "li" { "li" } else { "dd dt" }
    stop = @open.last_where(
      node => is_in(@name(node), special) and not is_in(@name(node), "address div p")
    )
    if stop is some(node) and is_in(@name(node), items) { @pop_through(items) }
  }

  if is_in(name, "{grouping} {headings} dialog p form li dd dt table hr") {
    if @has_in_scope("p") { @pop_through("p") }
    if is_in(name, headings) and @is_at(headings) { _ = @open.pop() }
  } else if not is_in(name, "meta style rt") {
    if name == "option" and @is_at("option") { _ = @open.pop() }
    if name == "a" and @after_marker().last_where(node => @name(node) == "a") is some(earlier) {
      @adopt("a")
      @active.retain(node => node != earlier)
      @open.retain(node => node != earlier)
    }

    @reconstruct()
    if name == "nobr" and @has_in_scope("nobr") {
      @adopt("nobr")
      @reconstruct()
    }
  }

  @insert(tag)
  if name == "form" { @form = @current() }
  if is_in(name, "applet marquee") { @active.push(0) }
  if is_in(name, formatting) {
    same = @after_marker().filter(
      node => @name(node) == name and @dom.nodes[node].attributes == tag.attributes.sorted()
    )
    if same is [earliest, _, _] { @active.retain(node => node != earliest) }
    @active.push(@current())
  }
}

fn Parser.end(edit self, name: Str) {
  if is_in(name, "body html") { return }
  if is_in(name, formatting) { return @adopt(name) }
  if name == "form" {
    form = @form.take() else return
    at = @open.find(form) else return
    if @open[at..].any(node => is_in(@name(node), scope)) { return }
    while @is_at("dd dt li option p rt") { _ = @open.pop() }
    return @open.retain(node => node != form)
  }

  if name == "p" and not @has_in_scope("p") { @insert(html.Tag { name }) }
  if not is_in(name, "{grouping} {headings} dialog p li dd dt applet marquee") {
    return @end_other(name)
  }

  names = if is_in(name, headings) { headings[..] } else { name }
  if not @has_in_scope(names, if name == "li" { "{scope} ol ul" } else { scope }) { return }
  @pop_through(names)
  if is_in(name, "applet marquee") { @clear_to_marker() }
}

fn Parser.end_other(edit self, name: Str) {
  if @has_in_scope(name, special) { @pop_through(name) }
}

fn Parser.reconstruct(edit self) {
  first = (@active.find_last_where(node => @open.has(node)) else -1) + 1
  for at in first..@active.size {
    @active[at] = @append(DomNode { ..@dom.nodes[@active[at]], children: [] })
    @open.push(@active[at])
  }
}

// The adoption agency algorithm.
fn Parser.adopt(edit self, name: Str) {
  if @is_at(name) and not @active.has(@current()) { return @pop_through(name) }
  for _ in 0..8 {
    element = @after_marker().last_where(node => @name(node) == name) else return @end_other(name)
    at = @open.find(element) else return @active.retain(node => node != element)
    if @open[at..].any(node => is_in(@name(node), scope)) { return }
    block = @open[at..].first_where(node => is_in(@name(node), special)) else {
      @open.truncate(at)
      return @active.retain(node => node != element)
    }

    // The new element goes after the bookmark in the list.
    var bookmark = element, last = block
    for step, node in @open[at + 1..place(@open, block)].reversed() {
      if step >= 3 { @active.retain(other => other != node) }
      if not @active.has(node) {
        @open.retain(other => other != node)
        continue
      }

      again = @copy_of(node)
      @active[place(@active, node)] = again
      @open[place(@open, node)] = again
      if last == block { bookmark = again }
      @move(last, again)
      last = again
    }

    @move(last, @open[at - 1])
    inner = @copy_of(element)
    for child in copy @dom.nodes[block].children { @dom.note_removal(child) }
    @dom.nodes[inner].children = replace(edit @dom.nodes[block].children, [inner])
    @active.insert(place(@active, bookmark) + 1, inner)
    @active.retain(node => node != element)
    _ = @open.remove(at)
    @open.insert(place(@open, block) + 1, inner)
  }
}

fn place(nodes: [Size], node: Size) -> Size { nodes.find(node) else panic("it's in the list") }

test "the tests' reader gets the standard's own example of misnested tags right" {
  nodes = parse("<b>1<p>2</b>3</p>").nodes
  outline = nodes.map(node => "{node.name}{node.text}{node.children}").join(" ")
  expect outline
    == "#document[1] html[2, 3] head[] body[4, 6] b[5] #text1[] p[8, 9] #text2[] b[7] #text3[]"
}
