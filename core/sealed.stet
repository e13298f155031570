// Reads a *sealed* element as one atom. Such an element isn't formatting, so tidying it would
// damage it: an icon's shapes are all empty, and a fraction's two numbers look like neighbors.

import html
import ./markup { escaped, spelled }

// It isn't clear where this element ends, or no end tag could end it.
pub data UnclosedElement { name: Text }

pub UnclosedElement is Shown {
  fn text(self) -> Text { "the element '{@name}' isn't properly closed" }
}

// A tag inside one of these is read as text, so no mark can go there.
const escapable_text_elements: List<Text> = ["textarea", "title"]

const raw_text_elements: List<Text> = [
  "iframe", "noembed", "noframes", "plaintext", "script", "style", "xmp",
]

const structured_elements: List<Text> = [
  "audio", "button", "canvas", "datalist", "map", "math", "meter", "noscript", "object", "picture",
  "progress", "ruby", "select", "svg", "template", "video",
]

const optional_end_tags: List<Text> = ["optgroup", "option", "rb", "rp", "rt", "rtc"]

pub fn is_sealed(name: Str) -> Bool {
  escapable_text_elements.has(name) or raw_text_elements.has(name) or structured_elements.has(name)
}

type Open { name: Text, holds_raw_text: Bool }

// The HTML of a sealed element so far, with the elements that are open there, outermost first.
pub type Sealed { source: Text, open: List<Open> }

pub fn Sealed.new() -> Sealed { Sealed { source: "", open: [] } }

pub fn Sealed.is_open(self) -> Bool { not @open.is_empty() }

pub fn Sealed.depth(self) -> Size { @open.size }

// Adds the element's next token. After its last, returns all its HTML, and is ready for another.
pub fn Sealed.add(edit self, token: html.Token) -> Text? fails UnclosedElement {
  match token {
    :start(tag) => @start(tag)
    :end(name) => @end(name)
    :text(text) if @open.last()?.holds_raw_text == true => @source.add(text)
    :text(text) => @source.add(escaped(text))
    :comment(text) => @source.add("<!--{text}-->")
  }

  if @is_open() { none } else { replace(edit @source, "") }
}

fn Sealed.start(edit self, tag: html.Tag) {
  is_foreign = tag.foreign or tag.name is "math" | "svg"
  if is_foreign and tag.is_self_closing { return @source.add("<{spelled(tag)}/>") }
  @source.add("<{spelled(tag)}>")
  if is_foreign or not html.is_void(tag.name) {
    holds_raw_text = not is_foreign and raw_text_elements.has(tag.name)
    @open.push(Open { name: tag.name, holds_raw_text })
  }
}

// A misnested end tag is refused. A browser might end the element there, or carry a mark out of it.
fn Sealed.end(edit self, name: Str) fails UnclosedElement {
  @source.add("</{name}>")
  if html.is_void(name) and @open.last()?.name != name { return }
  while @open.pop() is some(inner) and inner.name != name {
    decreases @open.size

    if not optional_end_tags.has(inner.name) { fail UnclosedElement { name: inner.name } }
  }
}

// Returns the HTML of an element that the input ended in, with the end tags that it lacks.
pub fn Sealed.finish(self) -> Text fails UnclosedElement {
  closed = @source + @open.reversed().map(element => "</{element.name}>").join("")

  // They'd only be more text in `plaintext`, or in a script that stops inside `<!--<script>`.
  if @open.last() is some(inner) and html.tokenizer(closed).last() is not some(:end(_)) {
    fail UnclosedElement { name: inner.name }
  }

  closed
}
