# tidyinline

After years of editing, rich text fills up with bold inside bold, empty spans and links that are
chopped into pieces. This Stet package rebuilds such markup into one standard nesting. It merges
neighbors, drops empty and redundant wrappers, and chooses which of two overlapping marks to split.
It takes inline HTML, a whole HTML document, or a tree in any other format.

## Getting started

You describe your kinds of marks in a *schema*, and pass that with the markup. In your project's
folder, run `stet add PATH text/tidyinline`, where PATH is this package's folder. Then save this as
src/main.stet, and run it with `stet run src/main.stet`. It prints what its comments show.

```stet
import text/tidyinline { Kind, Schema }
import text/tidyinline/inline_html

fn main() {
  schema = Schema([Kind { name: "b" }, Kind { name: "i" }, Kind { name: "a", priority: 1 }])
  tangled = "<b>Please <b>read</b> <i></i><a href=/g>the</a></b><a href=/g> guide</a>"
  tidied = inline_html.tidy(schema, tangled)
  Console.print(tidied.html)  // <b>Please read </b><a href="/g"><b>the</b> guide</a>
  Console.print("{tidied.counts.removed()} removed, {tidied.counts.split} added")  // 3 removed, 1 added
}
```

For a whole post, mail or paste, call `document_html.tidy` instead (see Whole documents). Read
Limits before you tidy HTML that you didn't write.

For any other format, pass a tree. A node is a `:text`, an `:atom` such as an image, or a
`:wrapper(mark, children)`. A mark has a kind, and a value such as a link's address.

```stet
import text/tidyinline { Kind, Schema, wrap }

test "the longer mark goes outside" {
  schema = Schema([Kind { name: "bold" }, Kind { name: "link" }])
  tidied = tidyinline.tidy(schema, [
    wrap("bold", [wrap("link", [:text("one")], value: "/a")]),
    wrap("link", [:text(" two")], value: "/a"),
  ])

  expect tidied.nodes == [wrap("link", [wrap("bold", [:text("one")]), :text(" two")], value: "/a")]
  expect tidied.counts.merged == 1
}
```

`counts` has the wrappers that were removed (`empty`, `redundant`, `merged`) and added (`split`).
`tidyinline.formatting(schema, nodes)` lists the text with the marks that really apply to it. These
calls, and the inline one, fail with `UnknownKind` if a mark's kind isn't in the schema.
To see more examples, run `stet run demo/main.stet` in this folder.

## Describing your marks

| In a `Kind` | Meaning |
|-|-|
| `nesting: :replaces` (default) | The innermost value applies, as with bold, colors and links. |
| `nesting: :accumulates` | Each different value applies once, as with comments. |
| `nesting: :stacks` | All values apply, and repeats add up, as with small inside small. |
| `excludes: ["sub"]` | The two kinds never share a character, and the inner one wins. |
| `priority: 1` (default 0) | Where two marks cross, the higher priority stays whole. |

A mark that holds another entirely goes outside it, whatever their priorities. Where marks of equal
priority cross, the shorter is split. Formatting is *which* marks apply, and not their order, so if
two kinds override each other where you display them, say so with `excludes`. HTML's style
properties don't need that (see below).

In HTML, an element's kind is its name, with the sorted names of any attributes and CSS properties
that it sets: `b`, `span[color]`, `span[class lang]`. A link is always just `a`. Void elements and
comments are atoms.

## Inline HTML

`inline_html.tidy` takes inline content, such as the inside of a paragraph.

An *anchor* is kept where it stands, as an atom. That's an element with no text or atom in it that
has an `id`, or is an `a` with a `name`. It isn't counted, but its kind has to be declared. Every
other empty element is dropped.

Embedded content, controls and elements that only hold text are atoms too, such as `svg`, `math`,
`video`, `ruby`, `button`, `select`, `textarea` and `style`. Nothing in one is tidied, but its kind
and the kinds inside it have to be declared. If its tags don't pair up, or no end tag could close
it, `inline_html.tidy` fails with `UnclosedElement`.

## Whole documents

`document_html.tidy` takes a page or a fragment. It returns the HTML, the counts for all of it, and
a list of undeclared kinds.

```stet
import text/tidyinline { Kind, Schema }
import text/tidyinline/document_html

fn main() {
  tidied = document_html.tidy(Schema([Kind { name: "b" }]), "<p><b>a</b><b>b<p>c</b> <q>d</q>")
  Console.print(tidied.html)  // <p><b>ab</b></p><p><b>c</b> <q>d</q></p>
  Console.print(tidied.undeclared.join(", "))  // q
}
```

Blocks, elements with an `id` and an `a` with a `name` are *kept*, whether or not they're declared.
So is any element of an undeclared kind, which is how to protect icons or quotations. The blocks are
`address article aside blockquote body caption center colgroup dd details dialog dir div dl dt
fieldset figcaption figure footer form h1 h2 h3 h4 h5 h6 head header hgroup html legend li listing
main menu nav ol p pre search section summary table tbody td tfoot th thead tr ul`.

A kept element is never dropped, merged, split or counted, even when it's empty. Its attributes are
sorted and quoted, and their values are unchanged, `style` included. To the marks around it, it's
one atom. Its contents are tidied on their own, so no mark moves into or out of it, and nothing
outside it overrides anything inside. Void elements, comments, embedded content and controls are
atoms, and neither they nor anything in them needs declaring.

### Styles that only repeat the block's

A span loses its `color`, `font-family` or `font-size` where that only repeats the value in its
block's own `style`, so the text follows when you restyle the block. Its block is the nearest kept
element around it, if that's a block. Those further out don't count.

```html
<p style="color:red"><span style="color:red">a</span><span style="color:red;font-size:9pt">b</span></p>
<p style="color:red">a<span style="font-size:9pt">b</span></p>   <!-- the same, tidied -->
```

- The block's style is read as a span's is, so spaces and the case of a name don't matter, but `red`
  isn't `RED`. The block's own attributes don't change.
- A span with nothing left goes, and counts as redundant. What it held is tidied with its neighbors.
- A span with other properties keeps those, if your schema has kinds that give just those. Otherwise
  it's tidied as usual, so declare a kind of span for each property.
- A value stays if it does more than repeat: if it's relative, such as `2em`, if its span's
  properties are tied, or if it undoes another element. That's one that sets the property, as a
  link does `color` (see Styles in HTML), or that has a `class`. So a button's white span stays
  inside its link, in a white cell.
- Other properties, other elements, kept spans and spans with other attributes lose nothing this
  way. Nor does anything in the inline call or in a tree.

### Tidying a paste's spans

`undeclared` has the kinds that were kept only for being undeclared, once each, sorted as bytes. So
declare the spans that it lists, and tidy the paste again:

```stet
fn tidy_paste(kinds: [Kind], paste: Str) -> Text {
  undeclared = document_html.tidy(Schema(kinds), paste).undeclared
  spans = undeclared.filter(name => name == "span" or name.starts_with("span["))
  document_html.tidy(Schema(kinds + spans.map(name => Kind { name })), paste).html
}
```

Leave out of `spans` any kind that has to stay though it's empty, such as an icon's `span[class]`.
Spans are regrouped best if `kinds` has one for each common property, such as `span[color]`.

### Reading and writing

Tags are read as the HTML standard says. So omitted end tags are supplied, and unclosed bold carries
on into the next paragraph, but not into the next cell. The counts are of the tree as it's read. A
missing `html`, `head`, `body`, `tbody`, `tr` or `colgroup` isn't added. A doctype comes back as
written, if only white space or comments come before it. White space stays where it is, even outside
`body`, but the newline that a browser ignores after `<pre>` or `<listing>` is written just when the
contents begin with one. A second or late `html`, `head` or `body` start tag with no attributes is
left out, and isn't counted, so a paste can begin `<meta charset="utf-8"><html>`. NOTES.md has rarer
cases.

| It fails with | If | Its `name` is |
|-|-|-|
| `BadNesting` | A browser would move anything out of a table | `table` |
| `BadNesting` | A browser would ignore a block's start tag, as with `td` in no table, or a second or late `html`, `head` or `body` has attributes | That block |
| `BadNesting` | Misnested tags leave an element where no HTML can put it, as in `<h1><b><h2></b>` | That element |
| `BadNesting` | A field belongs to a form that it isn't inside, as in `<table><form><tr><td><input>`, and would lose it | `form` |
| `UnclosedElement` | An atom's tags don't pair up, or a block in it ends an element around it | The unclosed element |

## Styles in HTML

Where nested elements set the same property in their `style` attributes, each character keeps the
innermost value that isn't relative, the relative ones inside that, and the outer elements' other
properties. That comes before putting the longer mark outside. Spans lose their overridden
properties, and are regrouped:

```html
<span style="color:blue;font-size:12px"><span style="color:red">x</span></span>
<span style="color:red;font-size:12px">x</span>   <!-- the same, tidied -->
```

A span's value is dropped where another element gives the same one, unless it isn't relative and
spans give it to the text on both sides. Then it goes on through, so a red link doesn't split a red
sentence.

### Other ways to set a property

These elements and shorthands are taken to set a property, as they do in a browser by default:

| This | Sets |
|-|-|
| The `color`, `face` and `size` of `font` | `color`, `font-family` and `font-size` |
| A link with an `href` | `color` |
| `b` and `strong` | `font-weight` |
| `i` and `em` | `font-style` |
| `small`, `big`, `sub` and `sup` | `font-size`, relative to what's outside |
| `code`, `kbd`, `samp` and `tt` | `font-family` |
| The shorthands `font` and `background` | Their parts |

Where one shares a property with a style or a `font` element, each character keeps the look that
their order gave it, and that comes before staying whole. But a link that's only partly inside a
color stays whole, and that part goes without the color, which the link hid. Only a tied span (see
below) splits it instead.

```html
<span style="color:red">See <a href="/g">the</a></span><a href="/g"> guide</a>
<span style="color:red">See </span><a href="/g">the guide</a>   <!-- the same, tidied -->
```

### Relative values

A *relative* value overrides nothing, so `80%` inside `20px` keeps both, and `2em` inside `2em`
counts twice. Letter case doesn't matter in any of them.
- `inherit` and `unset` are always relative.
- A `color` is relative if it mentions `currentcolor`, and a `font-weight` is if it's `bolder` or
  `lighter`.
- A `font-size` or a `font` is relative if it has `larger`, `smaller`, or a number in `%`, `em`,
  `ex`, `ch`, `cap`, `ic` or `lh`.

### Tied properties

A span's properties are *tied*, and stay together, in three cases:
- It gives a value other than `none` to a property that begins with `text-decoration`, `border` or
  `outline`.
- It gives a length in `em`, `ex` or `ch` to any property but `font-size`.
- It gives a percentage to `line-height`.

Such a span accumulates, unless it's declared to stack. It's never parted, joined with another
span's properties or given another's value. It can be split along its text, merged with an identical
neighbor, or dropped inside an identical span if that loses no relative value.

### The kinds that a schema needs

Declare the kind of each element to be tidied, such as `span[color font-size]` or `b[color]`, with
no exclusions between them. A link is `a` whatever its style. The result only has kinds that you
declared, so nothing more is required. But also declare a kind of span for each single property,
such as `span[color]` and `span[font-size]`. Without those, the result is less neat:
- A span that can't drop an overridden property repeats the winning value, with as few repeats as
  the kinds allow, whatever their priorities. A value that's relative or ties is never repeated, so
  spans may be left as they were.
- An element such as `b[color]` that has to move inside a link takes the link's value.
- A link with a style is split if it's partly inside an element that it undoes, such as `b`.

## Limits

Neither HTML call is a sanitizer, so scripts and event handlers come back as they went in. The other
limits can change what a reader sees, with no warning, or cost a lot of time and memory.

### Styles and attributes

- Only properties of the same name are compared, and those in the table under Styles in HTML. Other
  ways to override are the schema's job, with `excludes`, such as a class, the background of `mark`,
  or `margin` against `margin-left` on different elements. An exclusion drops the whole outer
  element, and spans of a kind that's in one aren't regrouped.
- An underline, a class, `dir` or `lang` can change places with another element. So an underline can
  move outside a color that a different element sets, and of two elements with a `dir`, the outer
  one can end up inside. Only a span's properties are ever tied.
- An inner value overrides an outer one even where a browser shows both. So a yellow background
  around a `transparent` one is lost, and hidden text appears where `display:none` was around
  `display:inline`, or `opacity:0` around `opacity:1`. Any value that isn't listed as relative
  overrides, even one that's invalid.
- A value can go on through an element that has it too, and then count twice. So a link at
  `opacity:.5`, between two spans at `opacity:.5`, becomes paler.
- Boxes are treated as text formatting, so two neighbors with `display:block` become one line.
- A `var(…)` can be taken for a repeat, though its variable has another value there.
- Rarely, a link is split though it has the highest priority and could stay whole. That's a known
  fault, and NOTES.md says when it happens.
- `b` and `strong` can't be declared the same, so they're never merged with each other.
- `tidy_paste` loses the outer of two nested classes, since the kinds that it declares replace.

### Elements

- An empty icon, such as `<i class="icon"></i>`, is dropped, unless it's in a document and its kind
  is undeclared. Every link has the kind `a`, so empty icon links are dropped if that's declared.
- The inline call can repeat or lose an `id`, since an element that has an `id` and text is a mark
  like any other there. One that's split has its `id` twice, and an inner one replaces it unless its
  kind accumulates.
- Don't declare blocks for the inline call, which merges and reorders them like any mark. It makes
  one paragraph of `<p>a</p><p>b</p>`, and turns a list or a table inside out.

### Reading

- References such as `&eacute;` become raw characters, whatever the page's charset, and a leading
  byte order mark is dropped. So serve the result as UTF-8.
- Outlook's `<![if …]>` and `<![endif]>` become comments, which hide nothing from Outlook.
- There's no quirks mode, so a table ends the paragraph around it even if there's no doctype.

### Time and memory

Input is never refused for its size, its depth or what it would cost, so limit the size of untrusted
input.

- 10 MB of inline HTML with a million wrappers takes about a second, and 100,000 different styles
  take one or two. 10 MB of short paragraphs takes from one to five seconds, and up to 750 MB, and
  100,000 nested `div`s take a tenth of a second.
- Each text and wrapper costs as much as the marks around it. So time and memory are quadratic if
  thousands of different marks, stacking marks or relative values apply at once. Nested `small`s
  count among those where a style gives the size. 70 KB with 10,000 nested marks that stack takes
  800 MB.
- They're also quadratic if thousands of different elements are reopened, after misnested tags or in
  every paragraph. 60 KB that reopens 2,000 elements 2,000 times takes 550 MB.
- `tidy_paste` is slow with hundreds of kinds of span, and the paste chooses how many there are. A
  hostile paste of 1 MB can take minutes.

## What's proved

**Trees.** For every schema and tree, `tidyinline.tidy` is proved to keep these rules:

- The text and atoms are kept, and every character keeps exactly the formatting that it had. That
  means which marks apply to it and how many times, and not which is inside which.
- Two inputs with the same text and formatting give identical trees. So tidying a second time never
  gives a different tree (proved.stet).
- In the finished tree, a mark is only split if one with at least its priority crosses it.
- It always ends, and refuses a tree exactly when it has a mark of an undeclared kind.

`tidyinline.formatting` refuses the same trees, and otherwise lists just that text and formatting.

core/meaning.stet and core/wholeness.stet define "formatting" and "split" from the kinds that you
declare, without using the code that tidies.

**Schemas.** A schema is refused exactly when a kind is declared twice, excludes an undeclared one,
or excludes itself though it accumulates or stacks.

**HTML.** None of the rules for trees is proved from the HTML that you pass to the HTML that you get
back, except that `inline_html.tidy` always ends. Both HTML calls read a tree, tidy it and write it
out. Reading, writing and choosing how to tidy are only tested. What's proved of the middle step
depends on the content, which in a document is each kept element's:

- If no mark has a `style` attribute or is a `font`, all the rules for trees are proved.
- Otherwise it's only proved that the text and atoms are kept, in order, and that the tree isn't
  refused if its kinds are all declared.
- In a document's block whose style gives a color, a font family or a size, such content is tidied
  until nothing changes. Then only each pass is proved to keep the text and atoms, and it isn't
  proved that the passes end.

So with styles or `font`, it isn't proved that formatting or the look is kept, or that a link stays
whole.

One rule is checked on every call instead: `document_html.tidy` reads its own result again, and
fails if a start tag there would end another element.

The proofs don't rule out a panic. Some indexes, and a few facts such as that a regrouped span's
kind is declared, are checked at run time.

## What's only tested

- In a tree, it's tested that longer marks are outside, that the right one of two equal priorities
  is split, that a crossed mark is split no more than it has to be, that nothing is left to merge or
  drop, that the result is accepted again, and that the counts are right. These are checked against
  a plain model, on drawn trees and schemas, and on every placement of four marks on four characters
  (tests/rules.tests).
- To test reading and writing HTML, drawn tag soup is compared with a reader that follows the
  standard's steps, which shares only Stet's tokenizer with the package. The result is also read by
  one that shares nothing (tests/round_trip.tests). Nothing has been compared with a real browser.
- It's tested that embedded content and controls come back whole (tests/sealed.tests), and that
  anchors are kept (tests/anchors.tests).
- All the formatting of HTML that has a `style` attribute is tested on drawn paragraphs and schemas:
  - Each character keeps its values, relative ones included, and its elements, apart from those that
    an exclusion takes away. It keeps just the tied spans that it had. Regrouped spans and reordered
    elements come back identical, the result is accepted and tidy, and an undeclared kind is
    refused. A property is only set twice on a character if the input set one twice there, or a span
    goes on through it (tests/style_rules.tests).
  - A span's value goes on through other elements if it's on both sides (tests/bridges.tests).
  - Higher priorities stay whole and longer elements are outside, with the exceptions in NOTES.md.
    Where values are relative, that's only checked of links here, and where they tie, by examples.
    Styles that share no property come out just as `tidyinline.tidy` would give them
    (tests/style_nesting.tests).
- Each character's look is compared with a small model of a browser, on drawn mail with some of each
  row's elements, alone and in a block that it repeats. The result is tidy, a link isn't split for a
  color, a whole element of the highest priority stays whole, and a repeat stays inside a class
  (tests/rival_rules.tests). That a link isn't split for any other rival is tested on 20,000 fixed
  draws, eight of which meet the known fault that's under Limits.
- To test documents, drawn tag soup and its result are both read by the standard's steps, written
  out apart from the package's (tests/standard.tests). They have the same kept elements, text and
  formatting, each field has the same form, the counts add up, the result is tidy, and a refusal has
  a cause (tests/document_rules.tests). That soup has no styles. Drawn inline content, with styles,
  comes back as the inline call gives it (tests/documents.tests). Doctypes, white space outside the
  body, and fields in atoms only have examples.
- Styles that repeat a block's are tested on drawn paragraphs and schemas. Each character keeps its
  values, counting the block's, and its link and tied spans. The result is tidy, the counts add up,
  and regrouped spans come back identical. Where no value is relative, no span is left with nothing
  but repeats. With a kind for each property, the result is that of a plain model
  (tests/repeat_rules.tests).
- Very large input is run through the built package (test/large.stet and test/large_documents.stet).

## Working on the package

Run `stet test` as you work, and .ci/run before a change lands. NOTES.md has the rules that must
always hold, and the finer ones that this page leaves out. core/styles/README.md explains the stages
that styled HTML goes through, and the words that their code uses.
