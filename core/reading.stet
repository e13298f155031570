// Reads inline HTML into a tree, and mends its misnested tags as a browser does.

import html
import ./anchors
import ./builder { Builder }
import ./kinds { Schema, UnknownKind, check_declared }
import ./markup { element_name, mark_of, spelled }
import ./sealed { Sealed, UnclosedElement }
import ./tree { Mark, Node }

// One of these is *active* unless three identical ones have begun inside it. If another's end tag
// closes an active element early, a browser opens it again for what follows.
pub const formatting_elements: List<Text> = [
  "a", "b", "big", "code", "em", "font", "i", "nobr", "s", "small", "strike", "strong", "tt", "u",
]

// Nothing is opened again for one of these.
pub const unformatted_elements: List<Text> = [
  "base", "basefont", "bgsound", "col", "frame", "hr", "iframe", "link", "meta", "noembed",
  "noframes", "param", "script", "source", "style", "template", "textarea", "title", "track",
]

// The depths of the open elements of one name. One that's no longer active stays in `maybe_active`
// until a search has passed over it.
type Depths { open: List<Size> = [], maybe_active: List<Size> = [] }

pub type Reader {
  pub readonly tree: Builder = Builder {},
  // The elements that are waiting to be opened again, outermost first.
  suspended: List<Mark> = [],
  // The depths of the active elements that are open, by their start tags.
  active: Map<Text, List<Size>> = Map(),
  by_name: Map<Text, Depths> = Map(),
  pub readonly can_set_properties: Bool = false,
  // Whether a link can point to an element that has no text or atom directly in it.
  may_have_anchors: Bool = false,
}

pub fn parse(schema: Schema, source: Str) -> Reader fails UnknownKind | UnclosedElement {
  var reader = Reader {}, atom = Sealed()
  for token in html.tokenizer(source) {
    if atom.is_open() or (token is :start(first) and sealed.is_sealed(first.name)) {
      if token is :start(tag) {
        if not html.is_void(tag.name) { check_declared(schema, mark_of(tag)) }
        if not atom.is_open() { reader.resume_for(tag) }
      }

      if atom.add(token) is some(whole) { reader.tree.nodes.push(:atom(whole)) }
      continue
    }

    match token {
      :start(tag) => reader.start(tag)
      // A browser makes elements of these two, where it ignores any other stray end tag.
      :end("br") => reader.start(html.Tag { name: "br" })
      :end("p") if reader.depth_of("p") is none => {
        reader.tree.nodes.push(:wrapper(Mark { kind: "p", value: "p" }, []))
      }
      :end(name) => reader.end(name)
      :text(text) => {
        reader.resume()
        reader.tree.nodes.push(:text(text))
      }
      :comment(text) => reader.tree.nodes.push(:atom("<!--{text}-->"))
    }
  }

  if atom.is_open() { reader.tree.nodes.push(:atom(atom.finish())) }
  for _ in 0..reader.tree.open.size { reader.close() }
  if reader.may_have_anchors {
    reader.tree.nodes = anchors.as_atoms(schema, reader.tree.nodes)
  }

  reader
}

fn Reader.start(edit self, tag: html.Tag) {
  if tag.name is "a" | "nobr" { @end(tag.name) }  // These end an earlier one, and never nest.
  @resume_for(tag)
  if html.is_void(tag.name) {
    @tree.nodes.push(:atom("<{spelled(tag)}>"))
  } else {
    @begin(mark_of(tag))
    if markup.can_set_properties(tag) { @can_set_properties = true }
  }
}

fn Reader.end(edit self, name: Str) {
  innermost = @depth_of(name)
  if innermost is some(depth) and depth == @tree.open.size - 1 and not @is_active(depth) {
    @close()
  } else if @suspended.find_last_where(mark => element_name(mark) == name) is some(at) {
    _ = @suspended.remove(at)
  } else if (@active_depth_of(name) else innermost) is some(depth) {
    var closed_early = List<Mark>()
    for inner in reverse depth + 1..@tree.open.size {
      if @is_active(inner) { closed_early.push(@tree.open[inner].mark) }
      @close()
    }

    @close()
    if not closed_early.is_empty() { @suspended = closed_early.reversed() + @suspended }
  }
}

fn Reader.resume_for(edit self, tag: html.Tag) {
  if not @suspended.is_empty() and not unformatted_elements.has(tag.name) { @resume() }
}

fn Reader.resume(edit self) {
  for mark in replace(edit @suspended, []) { @begin(mark) }
}

fn Reader.begin(edit self, take mark: Mark) {
  depth = @tree.open.size
  edit depths = @by_name.get_or_insert(element_name(mark), Depths {})
  depths.open.push(depth)
  if formatting_elements.has(element_name(mark)) {
    depths.maybe_active.push(depth)
    edit identical = @active.get_or_insert(mark.value, [])
    if identical.size == 3 { _ = identical.remove(0) }
    identical.push(depth)
  }

  @tree.begin(mark)
}

// Closes the innermost element.
fn Reader.close(edit self) {
  depth = @tree.open.size - 1
  mark = @tree.open[depth].mark
  edit depths = @by_name.get_or_insert(element_name(mark), Depths {})
  _ = depths.open.pop()
  if depths.maybe_active.last() == depth { _ = depths.maybe_active.pop() }
  if edit @active.get(mark.value) is some(identical) { _ = identical.pop() }
  if @tree.nodes.all(node => node is :wrapper(_, _) | :text("")) and anchors.is_target(mark) {
    @may_have_anchors = true
  }

  @tree.close_to(depth)
}

fn Reader.is_active(self, depth: Size) -> Bool {
  @active.get(@tree.open[depth].mark.value) is some(identical) and identical.has(depth)
}

fn Reader.depth_of(self, name: Str) -> Size? { try (try @by_name.get(name)).open.last() }

fn Reader.active_depth_of(edit self, name: Str) -> Size? {
  last = (try @by_name.get(name)).maybe_active.find_last_where(depth => @is_active(depth)) else -1
  edit depths = @by_name.get_or_insert(name, Depths {})
  depths.maybe_active.truncate(last + 1)
  try depths.maybe_active.last()
}
