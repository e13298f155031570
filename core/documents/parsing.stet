// Reads a page or a fragment as the HTML standard's tree construction does.

import html
import ../kinds { Schema }
import ../markup { spelled }
import ../sealed { Sealed, UnclosedElement }
import ../tree { Node }
import ./active { Active }
import ./document { Document, Tag }
import ./roles { headings, role_of, white_space }
import ./stack { Stack, root }

part atoms, pages, tables

// A browser would move something out of this table, or would ignore this block's start tag. Or else
// misnested tags have left this element where no HTML could put it, or a field outside its form.
pub data BadNesting { name: Text }

pub BadNesting is Shown {
  fn text(self) -> Text {
    "a browser wouldn't nest the element '{@name}' as it's written"
  }
}

type Parser {
  schema: read Schema,
  stack: Stack = Stack(),
  active: Active = Active(),
  page: Page = Page {},
  atom: Atom = Atom {},
  cut: CutParagraph? = none,
  // The last form, even if it's closed, until there's an end tag for it.
  form: Size? = none,
  has_stray_field: Bool = false,
  // The name of the first start tag that ended another element.
  first_to_end_another: Text? = none,
}

pub fn parse(schema: Schema, source: Str) -> Document fails BadNesting | UnclosedElement {
  read_tokens(schema, source).finish()
}

// Takes HTML whose tags pair up, and fails unless a browser would nest them just as they're
// written.
pub fn check_nesting(schema: Schema, source: Str) fails BadNesting | UnclosedElement {
  if read_tokens(schema, source).first_to_end_another is some(name) { fail BadNesting { name } }
}

fn read_tokens(schema: Schema, source: Str) -> Parser {
  from schema

  var parser = Parser { schema }, tokens = html.tokenizer(source)
  var is_after_pre = false
  loop {
    start = tokens.position
    token = tokens.next() else break
    written = source[start..tokens.position]

    // The tokenizer drops a NUL, but a browser takes that to be what follows the tag.
    skips_newline = replace(edit is_after_pre, false) and not written.starts_with("\u{0}")
    if parser.atom.sealed.is_open() or (token is :start(first) and sealed.is_sealed(first.name)) {
      parser.add_to_atom(token)
      continue
    }

    match token {
      :start(tag) if tag.name == "image" => parser.start(html.Tag { ..tag, name: "img" })
      :start(tag) => {
        parser.start(tag)
        is_after_pre = roles.skips_newline(tag.name)
      }
      :end(name) => parser.end(name)
      :text(text) => parser.text(if skips_newline { text.trim_prefix("\n") } else { text })
      :comment(text) => parser.comment(text, written)
    }
  }

  if parser.atom.sealed.is_open() { parser.add_atom(parser.atom.sealed.finish()) }
  parser.refuse_if_cut()
  if parser.has_stray_field { fail BadNesting { name: "form" } }
  parser
}

fn Parser.current(self) -> read Tag { @stack.tag(@stack.current()) }

fn Parser.text(edit self, whole: Str) {
  text = @text_for_body(whole)
  if text.is_empty() { return }
  if text.skip(0, white_space) < text.size {
    if @is_between_cells() { fail BadNesting { name: "table" } }
    @enter_body()
  }

  if not @is_between_cells() { @resume() }
  @stack.add(:text(text))
}

fn Parser.start(edit self, tag: html.Tag) {
  if role_of(tag.name) == :page { return @start_page_part(tag) }
  @make_way(tag)
  @note_field(tag)
  if html.is_void(tag.name) { return @add_atom("<{spelled(tag)}>") }
  is_between_cells = @is_between_cells()
  id = @stack.open(@schema, tag)
  role = @stack.tag(id).role
  if role == :formatting { @active.add(id, tag.name, @stack.tag_number(id)) }
  if role is :cell | :marquee { @active.add_marker() }
  if tag.name == "form" { @form = id }
  if tag.name == "form" and is_between_cells { @close(id) }
}

// A field belongs to the last form until that has had its end tag, even if it has been closed. The
// result has the end tag where the form was closed, so it would leave such a field out.
fn Parser.note_field(edit self, tag: html.Tag) {
  if @form is some(form)
      and not @stack.is_open(form)
      and roles.is_field(tag.name)
      and tag.get("form") is none {
    @has_stray_field = true
  }
}

// Closes the elements that a start tag ends, and opens those that go on around it.
fn Parser.make_way(edit self, tag: html.Tag) {
  ended = @stack.ended
  @make_way_in_page(tag)
  if @stack.ended == ended { return }
  @refuse_if_cut()
  if @first_to_end_another is none { @first_to_end_another = tag.name }
}

fn Parser.make_way_in_page(edit self, tag: html.Tag) {
  if @is_for_head(tag.name) { return @page.reach(:in_head) }
  if tag.name == "form" and @form is not none { fail BadNesting { name: "form" } }
  @enter_body()
  if roles.is_table_part(tag.name) and @make_way_for_part(tag.name) { return }
  if tag.name == "table" and @is_between_cells() and @in_table("table") is some(id) { @close(id) }
  if @is_between_cells() { return @make_way_between_cells(tag) }

  role = role_of(tag.name)
  if role == :item and @stack.item_ended_by(tag.name) is some(item) { @close(item) }
  if role.ends_paragraph and @stack.in_scope("p") is some(paragraph) { @close(paragraph) }

  current = @current()
  if (role == :heading and current.role == :heading)
      or (tag.name is "optgroup" | "option" and current.name() == "option") {
    @close(@stack.current())
  }

  // The standard opens elements just to close them here. The inline call doesn't count such marks,
  // so that's only done for the sake of a kept element.
  if tag.name == "nobr" and @active.suspended().any(id => @stack.tag(id).is_kept) { @resume() }
  if tag.name == "nobr" and (@active.last("nobr") else @stack.in_scope("nobr")) is not none {
    @end_formatting("nobr")
  }

  if tag.name == "a" and @active.last("a") is not none { @end_formatting("a") }
  if roles.reopens_formatting(tag.name) { @resume() }
}

fn Parser.resume(edit self) {
  for id in @active.resume() { @stack.reopen(id) }
}

fn Parser.end(edit self, name: Str) {
  @check_end_if_cut(name)
  if name is not "col" | "colgroup" | "template" { @end_column_group() }
  if role_of(name) == :page { return @end_page_part(name) }
  if @page.stage != :in_body and name != "br" { return @page.reach(:before_html) }

  // A browser makes elements of these two, where it ignores any other stray end tag.
  if name == "br" or (name == "p" and @stack.in_scope("p") is none) { @start(html.Tag { name }) }
  if role_of(name) == :formatting { return @end_formatting(name) }
  if name == "form" { return @end_form() }
  id = @ended_by(name) else return
  @close(id)
  if role_of(name) == :marquee { @active.clear_to_marker() }
}

// Unlike other end tags, this leaves most of what's inside the element open.
fn Parser.end_form(edit self) {
  form = @form.take() else return
  if not @stack.is_in_scope(form) { return }
  while roles.has_implied_end(@current().name()) { @close(@stack.current()) }
  @stack.remove(form)
}

// The standard's adoption agency algorithm, whose limits of eight blocks and three copies these
// are.
fn Parser.end_formatting(edit self, name: Str) {
  current = @stack.current()
  if @stack.tag(current).name() == name and not @active.has(current) { return @close(current) }
  id = @active.last(name) else {
    if @ended_by(name) is some(inactive) { @close(inactive) }
    return
  }

  if @stack.is_open(id) and not @stack.is_in_scope(id) { return }
  for _ in 0..8 {
    if not @stack.is_open(id) or not @stack.holds_special(id) {
      @active.remove(id)
      return @close(id)
    }

    between = @stack.before_special(id)
    for other in between[min(3, between.size)..] { @active.remove(other) }
    @stack.move_into_special(id, copied: between.filter(other => @active.has(other)))
  }
}

fn Parser.ended_by(self, name: Str) -> Size? {
  role = role_of(name)
  if role == :heading {
    return headings.filter_map(heading => @stack.in_scope(heading)).max()
  }

  if role is :table | :table_part | :cell { return @in_table(name) }
  if name == "li" { return @stack.in_scope(name, bounds: ["ol", "ul"]) }
  if role.is_special or role == :dialog { return @stack.in_scope(name) }
  id = try @stack.innermost(name)
  if @stack.holds_special(id) { none } else { id }
}

// Closes an element, and those inside it.
fn Parser.close(edit self, id: Size) {
  while @stack.is_open(id) {
    if @current().role == :cell { @active.clear_to_marker() }
    @active.suspend(@stack.current())
    @stack.close()
  }
}

fn Parser.close_inside(edit self, id: Size) {
  while @stack.current() != id { @close(@stack.current()) }
}
