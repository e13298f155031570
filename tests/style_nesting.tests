// Checks rules 3 and 5 on drawn styled HTML, whatever the priorities are.

import html
import random
import tidyinline { Kind, Mark, Nesting, Node, Schema }
import ./model { Span }
import ./paragraphs { declared, is_regrouped, mark_of, span_settings, tidied }
import ./samples { Event, tree_of }

fn tree_of_html(source: Str) -> List<Node> {
  tree_of(html.tokenizer(source).map(token => match token {
    :start(tag) if tag.name == "br" => Event.leaf(:atom("br"))
    :start(tag) => Event.open(mark_of(tag))
    :end(_) => Event.close
    :text(text) => Event.leaf(:text(text))
    :comment(_) => panic("none is drawn")
  }))
}

fn tag_of(mark: Mark) -> html.Tag {
  [:start(tag)] = html.tokens("<{mark.value}>") else panic("a mark's value is a start tag's inside")
  tag
}

fn declarations(mark: Mark) -> List<(Text, Text)> { declared(tag_of(mark)) }

fn disagree(a: Mark, b: Mark) -> Bool {
  if paragraphs.are_rivals(tag_of(a), tag_of(b)) { return true }
  theirs = Map.of_pairs(declarations(b))
  Map.of_pairs(declarations(a))
    .any((name, value) => theirs.get(name) is some(other) and other != value)
}

// `wrappers` has each before those that it holds.
data Result { kinds: List<Kind>, html: Text, text: List<model.Cell>, wrappers: List<Span> }

fn result_of(kinds: [Kind], source: Str) -> Result {
  output = tidied(kinds, source).html
  nodes = tree_of_html(output)
  Result { kinds, html: output, text: model.cells(nodes), wrappers: model.wrappers(nodes) }
}

fn drawn_result(seed: u32) -> Result {
  var rng = random.new(seed)
  var kinds = paragraphs.odd_kinds(edit rng)
  if rng.below(2) == 0 {
    for edit kind in kinds { kind.priority = rng.below(4) }
  }

  if rng.below(4) == 0 { paragraphs.add_exclusions(edit kinds, edit rng) }
  source = if rng.below(4) == 0 {
    paragraphs.drawn_paragraph(kinds, edit rng)
  } else {
    paragraphs.edited_paragraph(kinds, edit rng)
  }

  result_of(kinds, source)
}

fn Result.priority(self, mark: Mark) -> Int { model.kind_of(@kinds, mark).priority }

// A regrouped span may have been joined from smaller ones, which had their own priorities.
fn Result.priorities(self, mark: Mark) -> List<Int> {
  if not is_regrouped(@kinds, mark.kind) { return [@priority(mark)] }
  names = declarations(mark).map(pair => pair.0)
  @kinds
    .filter(
      kind => is_regrouped(@kinds, kind.name)
        and span_settings(kind.name) is some(settings)
        and settings.all(name => names.has(name))
    )
    .map(kind => kind.priority)
}

test "an element is only split for one of at least its priority, or to keep a value" (seed: u32) {
  set_time_limit(120s)
  expect drawn_result(seed).needless_splits() == []
}

fn Result.needless_splits(self) -> List<Span> {
  var found = List<Span>()
  for first, left in @wrappers {
    for second, right in @wrappers {
      if (left.end, left.mark, left.level) != (right.start, right.mark, right.level) { continue }
      joined = Span { ..left, end: right.end }
      has_cause = @is_crossed(joined)
        or @is_confined(first, joined, left.end - 1)
        or @is_confined(second, joined, right.start)
        or @hands_over_a_value(joined, left.end)
      if not has_cause { found.push(joined) }
    }
  }

  found
}

fn Result.is_crossed(self, joined: Span) -> Bool {
  @wrappers.any(
    other => other.crosses(joined)
      and @priorities(other.mark).any(theirs => @priorities(joined.mark).any(own => theirs >= own))
  )
}

// Whether a piece has to stay inside an element that it overrides at the character `at`.
fn Result.is_confined(self, piece: Size, joined: Span, at: Int) -> Bool {
  @wrappers[..piece].any(outer => {
    outer.holds(@wrappers[piece])
      and not outer.holds(joined)
      and disagree(outer.mark, joined.mark)
      and (@priority(outer.mark) >= @priority(joined.mark)
        or is_regrouped(@kinds, joined.mark.kind)
        or paragraphs.are_rivals(tag_of(outer.mark), tag_of(joined.mark))
        or @text[at].marks.any(mark => @has_fixed_value(mark)))
  })
}

// Whether an element can't take another's value, and no span can override just that value.
fn Result.has_fixed_value(self, mark: Mark) -> Bool {
  (mark.kind == "a" or model.kind_of(@kinds, mark).nesting != :replaces)
    and @lacks_single_spans(mark)
}

// A span's value is dropped where another element gives it. If the schema can't spell what's left,
// the span is written again there.
fn Result.hands_over_a_value(self, joined: Span, gap: Int) -> Bool {
  is_regrouped(@kinds, joined.mark.kind)
    and @lacks_single_spans(joined.mark)
    and @wrappers.any(other => {
      (other.start == gap or other.end == gap)
        and other.mark != joined.mark
        and (not is_regrouped(@kinds, other.mark.kind) or has_overlapping_properties(other.mark))
        and declarations(other.mark).any(declaration => declarations(joined.mark).has(declaration))
    })
}

// These stay together, so they give their values as an element that isn't regrouped does.
fn has_overlapping_properties(mark: Mark) -> Bool {
  mark.kind.contains("color color") or mark.kind.contains("font font-size")
}

fn Result.lacks_single_spans(self, mark: Mark) -> Bool {
  declarations(mark).any(((name, _)) => {
    not @kinds.any(kind => kind.name == "span[{name}]" and is_regrouped(@kinds, kind.name))
  })
}

test "a longer element is outside, unless that would take a split or lose a value" (seed: u32) {
  set_time_limit(120s)
  expect drawn_result(seed).needlessly_inside() == []
}

fn Result.needlessly_inside(self) -> List<Span> {
  var found = List<Span>()
  for at, outer in @wrappers {
    held = @wrappers[at..].filter(span => outer.holds(span))
    reach = @longest_reach(outer)
    for depth, inner in held {
      stretch = model.stretch_of(inner, @text)
      if stretch.length() <= reach { continue }
      is_piece = inner != stretch and inner.length() < outer.length()
      overrides =
        held[..depth].any(other => other.holds(inner) and disagree(other.mark, inner.mark))
      is_respelled = [inner.start, inner.end].any(gap => @hands_over_a_value(inner, gap))
      if not (is_piece or overrides or (is_respelled and inner != stretch)) { found.push(inner) }
    }
  }

  found
}

// How long a wrapper's mark lasts. A regrouped span's values may go on in other groupings.
fn Result.longest_reach(self, wrapper: Span) -> Int {
  if not is_regrouped(@kinds, wrapper.mark.kind) {
    return model.stretch_of(wrapper, @text).length()
  }

  lengths = declarations(wrapper.mark).map(declaration => {
    var start = wrapper.start, end = wrapper.end
    while @has_span_with(declaration, start - 1) { start -= 1 }
    while @has_span_with(declaration, end) { end += 1 }
    end - start
  })

  // A span goes where its shortest value belongs. But a longer one may have had to go further in,
  // to override an element around the same text, and then takes the others with it.
  overrides = @wrappers.any(other => {
    other.holds(wrapper) and wrapper.holds(other) and disagree(other.mark, wrapper.mark)
  })

  (if overrides { lengths.max() } else { lengths.min() }) else panic("a regrouped span has a style")
}

fn Result.has_span_with(self, declaration: (Text, Text), at: Int) -> Bool {
  @text.get(at) is some(cell)
    and cell.marks.any(
      mark => is_regrouped(@kinds, mark.kind) and declarations(mark).has(declaration)
    )
}

test "priorities and lengths decide the nesting where many kinds of spans share properties" (
  seed: u32,
) {
  set_time_limit(120s)
  var rng = random.new(seed)
  kinds = paragraphs.pasted_kinds(edit rng)
  check_splits_and_order(kinds, paragraphs.edited_paragraph(kinds, edit rng))
}

pub fn check_splits(kinds: [Kind], source: Str) {
  expect result_of(kinds, source).needless_splits() == []
}

pub fn check_splits_and_order(kinds: [Kind], source: Str) {
  check_splits(kinds, source)
  expect result_of(kinds, source).needlessly_inside() == []
}

test "styles that share no property are tidied just as any other marks are" (seed: u32) {
  set_time_limit(120s)
  var rng = random.new(seed), kinds = List<Kind>()
  for name in [
    "a", "b", "b[top]", "i[left right]", "span[opacity]", "span[flex]", "span[class gap]",
  ] {
    // Two styled elements of one kind would share their properties if both applied.
    nesting = if name == "b" { Nesting.all[rng.below(3)] } else { :replaces }
    kinds.push(Kind { name, nesting, priority: rng.below(3) })
  }

  if rng.below(2) == 0 { paragraphs.add_exclusions(edit kinds, edit rng) }
  for source in [
    paragraphs.drawn_paragraph(kinds, edit rng),
    paragraphs.edited_paragraph(kinds, edit rng),
  ] {
    (styled, plain) = (tidied(kinds, source), tidyinline.tidy(Schema(kinds), tree_of_html(source)))
    expect tree_of_html(styled.html) == plain.nodes
    expect styled.counts == plain.counts
  }
}
