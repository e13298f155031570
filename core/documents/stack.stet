// The standard's stack of open elements, which builds the document as they're closed. No question
// that it answers costs more for the depth.

import html
import ../kinds { Schema }
import ../tree { Mark, Node }
import ./document { Contents, Document, Kept, Tag }
import ./roles

// The id of the document itself, which stays open.
pub const root = 0

// `level` is the index of its frame, or none once it's closed. One that's *removed* is out of the
// standard's stack, and is only here to hold what was open inside it.
type Element { tag: Size, level: Size?, is_removed: Bool = false, contents: Contents = Contents {} }

// A special element, and the others that are open inside it up to the next special one. `scope` and
// `item_floor` are the levels of the nearest frames that bound scope and that shield items.
type Frame { special: Size, inlines: Deque<Size> = Deque(), scope: Size, item_floor: Size }

// An element's id is its index in `elements`, and a copy that takes its place has the same id.
pub type Stack {
  document: Document,
  elements: List<Element>,
  frames: List<Frame>,
  // The open elements of each name, outermost first. A list can hold closed ones, but not last.
  by_name: Map<Text, List<Size>>,
  // How many elements have ended, apart from implied ones.
  pub readonly ended: Size = 0,
}

pub fn Stack.new() -> Stack {
  no_tag = Tag { mark: Mark { kind: "" }, role: :page, is_kept: true }
  Stack {
    document: Document { tags: [no_tag] },
    elements: [Element { tag: 0, level: 0 }],
    frames: [Frame { special: root, scope: 0, item_floor: 0 }],
    by_name: Map(),
  }
}

pub fn Stack.tag(self, id: Size) -> read Tag { @document.tags[@elements[id].tag] }

pub fn Stack.tag_number(self, id: Size) -> Size { @elements[id].tag }

pub fn Stack.is_open(self, id: Size) -> Bool { @elements[id].level is not none }

fn Stack.level(self, id: Size) -> Size { @elements[id].level else panic("the element is open") }

fn Stack.top(self) -> read Frame { @frames[@frames.size - 1] }

fn Frame.last(self) -> Size { @inlines.last() else @special }

pub fn Stack.current(self) -> Size { @top().last() }

pub fn Stack.innermost(self, name: Str) -> Size? { try (try @by_name.get(name)).last() }

// Returns the innermost element of a name, if it's in scope. `bounds` narrow that further.
pub fn Stack.in_scope(self, name: Str, bounds: [Text] = []) -> Size? {
  id = try @innermost(name)
  is_hidden = bounds.any(bound => @innermost(bound) is some(other) and @level(other) > @level(id))
  if @is_in_scope(id) and not is_hidden { id } else { none }
}

pub fn Stack.is_in_scope(self, id: Size) -> Bool {
  @elements[id].level is some(level) and level >= @top().scope
}

// Whether a special element is open inside this one.
pub fn Stack.holds_special(self, id: Size) -> Bool { @level(id) < @frames.size - 1 }

// Returns the outermost of those.
pub fn Stack.special_inside(self, id: Size) -> Size? { @frames.get(@level(id) + 1)?.special }

// Returns the item that the start tag of an `li`, a `dd` or a `dt` closes.
pub fn Stack.item_ended_by(self, name: Str) -> Size? {
  id = @frames[@top().item_floor].special
  if @tag(id).role == :item and (@tag(id).name() == "li") == (name == "li") { id } else { none }
}

pub fn Stack.add(edit self, take leaf: Node) { @elements[@current()].contents.nodes.push(leaf) }

// The last element to be closed has to be a kept one.
pub fn Stack.add_to_last_closed(edit self, take leaf: Node) {
  @document.kept[@document.kept.size - 1].contents.nodes.push(leaf)
}

// Opens an element inside the current one, and returns its id.
pub fn Stack.open(edit self, schema: Schema, tag: html.Tag, is_implied: Bool = false) -> Size {
  id = @elements.size
  @elements.push(Element { tag: @document.number_of(schema, tag, is_implied), level: none })
  @reopen(id)
  id
}

// Opens a copy of a closed element.
pub fn Stack.reopen(edit self, id: Size) {
  @by_name.get_or_insert(@document.tags[@elements[id].tag].name(), []).push(id)
  @place(id)
}

fn Stack.place(edit self, id: Size) {
  level = @frames.size
  if not @tag(id).role.is_special or @elements[id].is_removed {
    @frames[level - 1].inlines.push_back(id)
    @elements[id].level = level - 1
    return
  }

  scope = if @tag(id).role.bounds_scope { level } else { @top().scope }
  item_floor = if roles.shields_items(@tag(id).name()) { level } else { @top().item_floor }
  @frames.push(Frame { special: id, scope, item_floor })
  @elements[id].level = level
}

// Closes the current element.
pub fn Stack.close(edit self) {
  @forget(@end_last(@frames.size - 1))
  @end_removed(@frames.size - 1)
}

// Takes a special element out, and leaves those inside it open. It ends when they do.
pub fn Stack.remove(edit self, id: Size) {
  @elements[id].is_removed = true
  for frame in @frames.split_off(@level(id)) {
    @place(frame.special)
    for inline in frame.inlines { @place(inline) }
  }

  @end_removed(@frames.size - 1)
}

fn Stack.end_removed(edit self, level: Size) {
  while @elements[@frames[level].last()].is_removed { @forget(@end_last(level)) }
}

// Takes the last element from a frame, and gives it to its parent. Returns its id.
fn Stack.end_last(edit self, level: Size) -> Size {
  id = @frames[level].last()
  if @frames[level].inlines.pop_back() is none { _ = @frames.pop() }
  parent = @frames[min(level, @frames.size - 1)].last()
  contents = replace(edit @elements[id].contents, Contents {})
  @document.attach(@elements[id].tag, contents, edit @elements[parent].contents)
  if not @tag(id).is_implied { @ended += 1 }
  id
}

fn Stack.forget(edit self, id: Size) {
  @elements[id].level = none
  edit named = @by_name.get_or_insert(@document.tags[@elements[id].tag].name(), [])
  named.truncate((named.find_last_where(other => @elements[other].level is not none) else -1) + 1)
}

// Returns the elements between this one and the next special one, innermost first.
pub fn Stack.before_special(self, id: Size) -> List<Size> {
  inlines = @frames[@level(id)].inlines
  var between = List<Size>()
  for at in reverse 0..inlines.size {
    if inlines[at] == id { break }
    if not @elements[inlines[at]].is_removed { between.push(inlines[at]) }
  }

  between
}

// Ends a formatting element before the next special one, and opens a copy of it inside that, around
// all that it holds. The elements between them end too, and those in `copied` begin again around
// the special one. They're listed innermost first.
pub fn Stack.move_into_special(edit self, id: Size, copied: [Size]) {
  require @holds_special(id)

  level = @level(id)
  while @frames[level].last() != id {
    other = @end_last(level)
    if not copied.has(other) { @forget(other) }
  }

  _ = @end_last(level)
  @end_removed(level)
  for other in reverse copied { @frames[level].inlines.push_back(other) }
  @frames[level + 1].inlines.push_front(id)
  @elements[id].level = level + 1
  @elements[id].contents = replace(edit @elements[@frames[level + 1].special].contents, Contents {})
}

pub fn Stack.finish(take self) -> Document {
  require @current() == root

  @document.kept.push(Kept {
    tag: 0,
    contents: replace(edit @elements[root].contents, Contents {}),
  })

  @document
}
