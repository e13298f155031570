// Reads what's outside a page's body: its doctype, its head, and what follows its end tags.

part of parsing

// These only go forward. A fragment goes through them too, though it lacks the tags.
type Stage = start | before_html | before_head | in_head | after_head | in_body

// A node that follows `</body>` or `</html>`, and the element that it's for.
type Trailer { parent: Size, node: Node }

// The ids are those of elements that have start tags.
type Page {
  stage: Stage = :start,
  html: Size? = none,
  head: Size? = none,
  body: Size? = none,
  // Where white space and comments go after an end tag, until there's more for the body.
  outside: Size? = none,
  // What has gone there since, and the comments that went there earlier.
  trailers: List<Trailer> = [],
  earlier_trailers: List<Trailer> = [],
}

fn Page.is_past(self, stage: Stage) -> Bool { Int(@stage) > Int(stage) }

fn Page.reach(edit self, stage: Stage) {
  if not @is_past(stage) { @stage = stage }
}

// `written` is the source since the last token, which may begin with a `</>`.
fn Parser.comment(edit self, text: Str, written: Str) {
  var markup: Str = written
  while markup.starts_with("</>") { markup = markup[3..] }
  if @page.stage == :start and markup.first_bytes(9).equals_no_case_ascii("<!doctype") {
    @page.reach(:before_html)
    return @stack.add(:atom(markup))
  }

  node = Node.atom("<!--{text}-->")
  if @page.outside is some(parent) {
    @page.trailers.push(Trailer { parent, node })
  } else {
    @stack.add(node)
  }
}

// Takes the white space that's outside the body, and returns the rest of a text.
fn Parser.text_for_body(edit self, text: Str) -> Str {
  from text

  spaces = text.skip(0, white_space)
  if @page.stage != :in_body {
    if spaces > 0 { @stack.add(:text(text[..spaces])) }
    return text[spaces..]
  }

  // A browser adds it to any element that's still open in the body, or that it opens again.
  if 0 < spaces == text.size
      and @page.outside is some(parent)
      and @current().role == :page
      and @active.suspended().is_empty() {
    @page.trailers.push(Trailer { parent, node: :text(text) })
    return ""
  }

  text
}

fn Parser.start_page_part(edit self, tag: html.Tag) fails BadNesting {
  match tag.name {
    "html" if not @page.is_past(:before_html) => {
      @page.html = @stack.open(@schema, tag)
      @page.reach(:before_head)
    }
    "head" if not @page.is_past(:before_head) => {
      @page.head = @stack.open(@schema, tag)
      @page.reach(:in_head)
    }
    "body" if not @page.is_past(:after_head) => {
      @end_head()
      @page.body = @stack.open(@schema, tag)
      @page.reach(:in_body)
    }
    // A browser makes no element of a second or late tag, but may copy its attributes to the first.
    _ if not tag.attributes.is_empty() => fail BadNesting { name: tag.name }
    "head" | "body" if @page.stage == :in_body => {
      @enter_body()
      @end_column_group()
    }
    else => {}
  }
}

fn Parser.end_page_part(edit self, name: Str) {
  if name == "head" { return @end_head() }
  @begin_body()
  if @stack.in_scope("body") is none { return }

  // The end tag of an element that has no start tag isn't written, so nothing can follow it.
  if name == "html" and (@page.html else @page.body) is not none { @page.outside = root }
  if name == "body" and @page.body is not none {
    @page.outside = @page.outside else @page.html else root
  }
}

fn Parser.end_head(edit self) {
  if @page.head is some(head) { @close(head) }
  @page.reach(:after_head)
}

// Whether an element goes in the head. Even after `</head>`, all but a `noscript` do.
fn Parser.is_for_head(self, name: Str) -> Bool {
  if name == "noscript" { return not @page.is_past(:in_head) }
  @page.stage != :in_body and roles.is_metadata(name)
}

fn Parser.add_atom(edit self, take markup: Text) {
  if @page.stage == :after_head and @page.head is not none {
    @stack.add_to_last_closed(:atom(markup))
  } else {
    @stack.add(:atom(markup))
  }
}

fn Parser.begin_body(edit self) {
  if @page.stage == :in_body { return }
  @end_head()
  _ = @stack.open(@schema, html.Tag { name: "body" }, is_implied: true)
  @page.reach(:in_body)
}

// Gets ready for more of the body. If that had ended, the white space since then is part of it.
fn Parser.enter_body(edit self) {
  @begin_body()
  @page.outside = none
  for trailer in replace(edit @page.trailers, []) {
    if trailer.node is :text(_) {
      @stack.add(trailer.node)
    } else {
      @page.earlier_trailers.push(trailer)
    }
  }
}

fn Parser.finish(take self) -> Document {
  trailers = @page.earlier_trailers + @page.trailers
  for parent in [@page.html, root] {
    id = parent else continue
    @close_inside(id)
    for trailer in trailers {
      if trailer.parent == id { @stack.add(trailer.node) }
    }
  }

  @stack.finish()
}
