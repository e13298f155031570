// Two readers of HTML that call none of the package's code. One follows the standard's steps for
// inline content, and the other reads only the one spelling that tidied HTML may have.

import html
import tidyinline { Mark, Node }
import ./samples { Event, tree_of }

// A kind is just a name here, so these tests only give attributes to links, images and what stacks.
fn mark_of(name: Str, attributes: [(Text, Text)]) -> Mark {
  parts = attributes.sorted().map(((key, value)) => "{key.size}:{key}{value.size}:{value}")
  Mark { kind: name, value: parts.join("") }
}

fn is_void(name: Str) -> Bool { name is "br" | "img" | "hr" | "link" | "meta" | "source" }

fn void_element(mark: Mark) -> Event { :leaf(:atom("{mark.kind} {mark.value}")) }

const formatting_names = "a b big code em font i nobr s small strike strong tt u"

// An element that's opened again keeps its id.
data Element { id: Int, mark: Mark }

// `open` and `active` are the standard's stack of open elements, and its list of active formatting
// elements.
type Browser { events: List<Event> = [], open: List<Element> = [], active: List<Element> = [] }

pub fn read_any(source: Str) -> List<Node> {
  var browser = Browser {}
  for token in html.tokenizer(source) {
    match token {
      :start(tag) => browser.start(mark_of(tag.name, tag.attributes))
      :end("br") => browser.start(mark_of("br", []))
      :end(name) => browser.end(name)
      :text(text) => {
        browser.reconstruct()
        browser.events.push(:leaf(:text(text)))
      }
      :comment(text) => browser.events.push(:leaf(:atom("comment {text}")))
    }
  }

  tree_of(browser.events)
}

fn Browser.start(edit self, mark: Mark) {
  if mark.kind == "a" and @active.any(element => element.mark.kind == "a") { @end("a") }
  if mark.kind is not "hr" | "link" | "meta" | "source" { @reconstruct() }
  if mark.kind == "nobr" and @open.any(element => element.mark.kind == "nobr") {
    @end("nobr")
    @reconstruct()
  }

  if is_void(mark.kind) { return @events.push(void_element(mark)) }
  element = Element { id: @events.size, mark }
  @insert(element)
  if not formatting_names.words().has(mark.kind) { return }
  if @active.filter(other => other.mark == mark) is [earliest, _, _] {
    @active.retain(other => other != earliest)
  }

  @active.push(element)
}

// With no block elements, this is all that's left of the adoption agency algorithm.
fn Browser.end(edit self, name: Str) {
  if @open.last() is some(current) and current.mark.kind == name and not @active.has(current) {
    @pop_to(@open.size - 1)
  } else if @active.find_last_where(element => element.mark.kind == name) is some(at) {
    element = @active.remove(at)
    if @open.find(element) is some(depth) { @pop_to(depth) }
  } else if @open.find_last_where(element => element.mark.kind == name) is some(depth) {
    @pop_to(depth)
  }
}

fn Browser.reconstruct(edit self) {
  last_open = @active.find_last_where(element => @open.has(element)) else -1
  for element in copy @active[last_open + 1..] { @insert(element) }
}

fn Browser.insert(edit self, element: Element) {
  @events.push(:open(element.mark))
  @open.push(element)
}

fn Browser.pop_to(edit self, depth: Size) {
  @events.grow_by(@open.size - depth, :close)
  @open.truncate(depth)
}

// Returns none unless every element is closed in order, attributes are sorted and in double quotes,
// and just the characters that need it are escaped.
pub fn read_tidy(source: Str) -> List<Node>? {
  var events = List<Event>(), open = List<Str>(), rest: Str = source
  loop {
    (text, markup) = rest.cut('<')
    if text != "" { events.push(:leaf(:text(try unescaped(text)))) }
    rest = markup else break
    if rest.strip_prefix("!--") is some(comment) {
      (inside, after) = comment.cut_text("-->")
      events.push(:leaf(:atom("comment {inside}")))
      rest = try after
      continue
    }

    (tag, after) = rest.cut('>')
    rest = try after
    if tag.strip_prefix("/") is some(name) {
      if open.pop() != name { return none }
      events.push(:close)
      continue
    }

    name = tag.cut(' ').0
    mark = mark_of(name, try attributes_of(tag[name.size..]))
    if not is_void(name) { open.push(name) }
    events.push(if is_void(name) { void_element(mark) } else { :open(mark) })
  }

  if open.is_empty() { tree_of(events) } else { none }
}

fn attributes_of(source: Str) -> List<(Text, Text)>? {
  var attributes = List<(Text, Text)>(), rest: Str = source
  while rest != "" {
    // A name's first character may be an equals sign.
    named = try rest.strip_prefix(" ")
    size = 1 + try (try named.bytes.slice(1, named.size)).find('=')
    (value, after) = (try named[size..].strip_prefix("=\"")).cut('"')
    attributes.push((named[..size], try unescaped(value.replace("&quot;", "\""))))
    rest = try after
  }

  if attributes.is_sorted() { attributes } else { none }
}

const escapes: List<(Text, Text)> = [
  ("amp", "&"),
  ("lt", "<"),
  ("gt", ">"),
  ("nbsp", "\u{a0}"),
  ("#13", "\r"),
  ("#65279", "\u{feff}"),
]

fn unescaped(source: Str) -> Text? {
  if escapes.any(((_, bare)) => bare != "&" and source.contains(bare)) { return none }
  parts = source.split('&').list()
  var text = copy parts[0]
  for part in parts[1..] {
    (name, after) = part.cut(';')
    text.add((try escapes.first_where(pair => pair.0 == name)).1)
    text.add(try after)
  }

  text
}
