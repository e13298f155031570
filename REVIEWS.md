# Reviews

## 2027-01-08, of 38b905d

I called both HTML functions from a throwaway program, with no browser. I tried about 150
hand-written pages, mails and pastes, every named character reference, and long, deep and unclosed
input of up to 9 MB. Drawn input covered:
- 150,000 documents with styled blocks, read by an independent reader for each character's values
  and the counts, tidied twice, and tidied a block at a time;
- 150,000 more, for split links and for wrappers left to merge or drop;
- 2.7 million pieces of tag soup, with odd CSS, exclusions and stacking, for panics and for a second
  tidying that changes anything;
- 70,000 paragraphs whose spans were grouped in three ways (rule 8).

Nothing panicked or lost text, and nothing took more than 7 s. I found two bugs. Trees were only
tried through HTML.

### Bugs

**1. A whole link is chopped up, though it has the highest priority.** The schema has `a` at
priority 1, and `span[font-size]`. Both HTML calls do this.

```html
<span style="font-size:90%">See <a href="/g" style="font-size:inherit">the <span style="font-size:20px">big</span> guide</a> now</span>
```

The right answer has one link, as the input does. SPEC.md says that the mark with the higher
priority is never the one split. NOTES.md allows a split only where rules 3 and 7 clash, and the
input itself keeps both. The program returns three links, and counts three splits:

```html
<span style="font-size:90%">See <a href="/g" style="font-size:inherit">the </a></span><a href="/g" style="font-size:inherit"><span style="font-size:20px">big</span></a><span style="font-size:90%"><a href="/g" style="font-size:inherit"> guide</a> now</span>
```

It also happens with `1.2em` on the link. And with `span[text-decoration]` declared, it happens to a
link with `line-through` in an underlined span, if part of the link is underlined again.

**2. A span that undoes a `font` shorthand or element is dropped as a repeat of its block's.** The
schema has `span[font]` and `span[font-size]`.

```html
<p style="font-size:12px"><span style="font:20px serif"><span style="font-size:12px">x</span></span></p>
```

The right answer keeps the 12px span. NOTES.md says that a value stays if `font` "sets its property
on the span or outside it", and rule 13 only drops one if the text gets the same value without it.
The program counts it as redundant, and x goes from 12px to 20px:

```html
<p style="font-size:12px"><span style="font:20px serif">x</span></p>
```

`font-family` goes the same way. So does `color`, with `font[color]` and `span[color]` declared.
Here two red letters turn blue and green, and neither span is left:

```html
<p style="color:red"><font color="blue"><span style="color:red">x</span></font><font color="green"><span style="color:red">y</span></font></p>
<p style="color:red"><font color="blue">x</font><font color="green">y</font></p>   <!-- tidied -->
```

With no style on the `p`, the spans stay but move outside, so the look changes there too. That's the
first gap below.

### Gaps for the owner to decide

README.md or NOTES.md allows each of these. I saw them all, and each changes what a reader sees, with
no warning. The kinds are declared with no exclusions. An exclusion drops the whole outer element,
so it's seldom a cure.

1. **Elements that set the same thing by different names can swap places,** often with all counts
   zero. This is common in mail.
   - `<span style="color:red"><font color="blue">x</font></span>` turns red.
   - `<font color="red"><font color="blue" face="A">x</font></font>` turns red.
   - `<span style="font-weight:400"><b>x</b></span>` is no longer bold.
   - `<sup><span style="font-size:8px">2</span></sup>` gets smaller than 8px.
2. **A link loses its color.** In
   `<span style="color:red">See </span><a href="/g"><span style="color:red">this</span></a>`, the
   span moves outside the link. In a red paragraph it goes altogether (the first question in
   NOTES.md), as does one that undoes a class, or the size of a `sup`.
3. **README.md's `tidy_paste` loses nested classes,** since the kinds that it declares replace.
   In `<span class="spoiler">It was <span class="name">Bob</span></span>`, Bob ends up outside the
   spoiler. README.md only warns of empty icons there.
4. **An inner value overrides an outer one even where a browser shows both.** Yellow
   `background-color` around `transparent` loses its highlight. Hidden text appears where
   `display:none` was around `display:inline`, or `opacity:0` around `opacity:1`.
5. **Boxes are treated as text formatting.** Two neighbors with `display:block` become one line.
   Two with `display:inline-block` and different widths become one box around two plain spans, whose
   widths then do nothing, if each property has a kind.
6. **A variable's value is taken for a repeat.** In `<p style="--c:red;color:var(--c)">`, a span
   with `--c:blue;color:var(--c)` loses its `color` if `span[--c]` is declared, and turns red.
7. **References become raw characters, whatever the page's charset.** `caf&eacute;` comes back as
   `café` after `<meta charset="iso-8859-1">`, and a leading byte order mark is dropped. Such a page
   is garbled if it's saved as UTF-8 and nothing else gives its encoding.
8. **The inline call repeats an `id`.** `<span id="a">x<span id="b">y</span>z</span>` has `a` twice.

## 2027-01-08, of 2cda2ab

I looked where the review above didn't, from a throwaway program that added the package by
`stet add`. There was no browser, so what one would do is taken from the HTML and CSS standards. I
tried about 120 hand-written inputs (forms, embedded content, odd comments and CSS, shorthands), a
tree a million deep, and schemas of up to 8,000 kinds. Drawn input covered:
- 260,000 trees, passed directly, against a model of formatting, splits, order and counts, with
  extreme priorities and text that isn't ASCII;
- 690,000 paragraphs and styled blocks that mix spans with classes, links, styled `b` and `mark`,
  ties, stacking and sparse schemas, for values, attributes, counts and rules 2 and 9;
- 660,000 more for splits at the highest priority, and 290,000 for lost anchors;
- 350,000 pieces of tag soup with no styled block, compared with cd66fbf, from before the ticket.
  Each one that was accepted then gets the same answer now.

Nothing panicked or lost text. I found two more bugs. The first review's bug 1 also splits styled
`b`, `i` and `mark` at the highest priority, and in my draws only where a value was relative.

### Bugs

**1. A form loses its fields.** This is `document_html.tidy`, with any schema. Older pages often put
a form between a table and its rows:

```html
<table><form action="/s"><tr><td><input name="q"><input type="submit"></td></tr></form></table>
<table><form action="/s"></form><tr><td><input name="q"><input type="submit"></td></tr></table>   <!-- tidied -->
```

The standard gives each field to the last form whose end tag hasn't been read, even if that element
has been closed. So the input's form works. In the result neither field has a form, and the button
does nothing. The right answer keeps the fields in their form, or else fails with `BadNesting`. The
two trees are the same, so rule 11 doesn't catch it, and tests/documents.tests expects the moved end
tag in a form with no fields. A form that begins in one cell and ends in the next loses its button
in the same way:

```html
<table><tr><td><form action="/s"><input name="q"></td><td><input type="submit"></form></td></tr></table>
<table><tr><td><form action="/s"><input name="q"></form></td><td><input type="submit"></td></tr></table>   <!-- tidied -->
```

**2. A span is dropped for repeating a value that the outer span itself overrides.** The schema has
`span[font]` and `span[font font-weight]`. Both HTML calls do this, with no block.

```html
<span style="font:12px Arial;font-weight:bold">a<span style="font:12px Arial">b</span>c</span>
<span style="font:12px Arial;font-weight:bold">abc</span>   <!-- tidied, with one redundant -->
```

The letter b turns bold. The right answer leaves it plain, by rule 1. README.md leaves `font`
against its parts to the schema on different elements, but here one span has both, and with `13px`
on the inner span the program gets it right. With their own kinds declared, these go wrong too:
- In `<span style="font-size:12px;font:20px serif">a<span style="font-size:12px">b</span>c</span>`,
  b goes from 12px to 20px. It's the same with a link outside, and with `background-color` and
  `background`.
- `<span style="font:20px serif;font-weight:bold"><span style="font:12px serif;font-style:italic">b</span></span>`
  comes back with the outer span inside, as `font-weight:bold;font:12px serif`. So b is no longer
  italic, and all the counts are zero.

### Gaps for the owner to decide

README.md or NOTES.md allows each of these, and none gives a warning.

1. **Formatting that's turned off and on again stays off.** In
   `<b>a<span style="font-weight:normal">b<b>c</b>d</span>e</b>`, the inner `b` goes as redundant,
   and c is no longer bold. Likewise a size that's given again inside `font`.
2. **More swaps like the first review's.** With `background:white` around
   `background-color:yellow`, the highlight is painted over. An attribute of the same name can lose
   too: `<span dir="rtl"><span class="q" dir="ltr">x</span></span>` turns right to left, and `lang`
   goes the same way.
3. **A document loses its icon links.** `<a href="/fb" class="icon" aria-label="Facebook"></a>` goes
   as empty. README.md protects icons by leaving their kind undeclared, but every link is `a`.
4. **Outlook's conditions become plain comments.** `<![if !mso]>…<![endif]>` comes back as
   `<!--[if !mso]-->…<!--[endif]-->`. That's the same to a browser, but it isn't the syntax that
   hides content from Outlook.
5. **A table leaves its paragraph, even with no doctype.** `<p align=center><table>…</table>y</p>`
   becomes an empty centered `p`, the table, y and another empty `p`. A browser reads that input
   with quirks, and keeps it all in the first `p`.
6. **README.md's `tidy_paste` lets a paste choose its own cost.** Time grows with the number of
   kinds of span, which README.md's costs leave out. I drew paragraphs of three nested spans, each
   with nine tenths of a list of properties. With 30 properties, 1.3 MB took 63 s. With 100, 300 KB
   took 88 s, and with 300, 950 KB took six minutes. With up to about 100 kinds and 30 properties,
   nothing took over 6 s, so this is mainly a risk with hostile input.
