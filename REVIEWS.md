# Reviews

## 2027-01-08, of 38b905d

I called both HTML functions from a throwaway program, with no browser. I tried about 150
hand-written pages, mails and pastes, every named character reference, and long, deep and unclosed
input of up to 9 MB. Drawn input covered:
- 150,000 documents with styled blocks, read by an independent reader for each character's values
  and the counts, tidied twice, and tidied a block at a time;
- 150,000 more, for split links and for wrappers left to merge or drop;
- 2.7 million pieces of tag soup, with odd CSS, exclusions and stacking, for panics and for a second
  tidying that changes anything;
- 70,000 paragraphs whose spans were grouped in three ways (rule 8).

Nothing panicked or lost text, and nothing took more than 7 s. I found two bugs. Trees were only
tried through HTML.

### Bugs

**1. A whole link is chopped up, though it has the highest priority.** The schema has `a` at
priority 1, and `span[font-size]`. Both HTML calls do this.

```html
<span style="font-size:90%">See <a href="/g" style="font-size:inherit">the <span style="font-size:20px">big</span> guide</a> now</span>
```

The right answer has one link, as the input does. SPEC.md says that the mark with the higher
priority is never the one split. NOTES.md allows a split only where rules 3 and 7 clash, and the
input itself keeps both. The program returns three links, and counts three splits:

```html
<span style="font-size:90%">See <a href="/g" style="font-size:inherit">the </a></span><a href="/g" style="font-size:inherit"><span style="font-size:20px">big</span></a><span style="font-size:90%"><a href="/g" style="font-size:inherit"> guide</a> now</span>
```

It also happens with `1.2em` on the link. And with `span[text-decoration]` declared, it happens to a
link with `line-through` in an underlined span, if part of the link is underlined again.

**2. A span that undoes a `font` shorthand or element is dropped as a repeat of its block's.** The
schema has `span[font]` and `span[font-size]`.

```html
<p style="font-size:12px"><span style="font:20px serif"><span style="font-size:12px">x</span></span></p>
```

The right answer keeps the 12px span. NOTES.md says that a value stays if `font` "sets its property
on the span or outside it", and rule 13 only drops one if the text gets the same value without it.
The program counts it as redundant, and x goes from 12px to 20px:

```html
<p style="font-size:12px"><span style="font:20px serif">x</span></p>
```

`font-family` goes the same way. So does `color`, with `font[color]` and `span[color]` declared.
Here two red letters turn blue and green, and neither span is left:

```html
<p style="color:red"><font color="blue"><span style="color:red">x</span></font><font color="green"><span style="color:red">y</span></font></p>
<p style="color:red"><font color="blue">x</font><font color="green">y</font></p>   <!-- tidied -->
```

With no style on the `p`, the spans stay but move outside, so the look changes there too. That's the
first gap below.

### Gaps for the owner to decide

README.md or NOTES.md allows each of these. I saw them all, and each changes what a reader sees, with
no warning. The kinds are declared with no exclusions. An exclusion drops the whole outer element,
so it's seldom a cure.

1. **Elements that set the same thing by different names can swap places,** often with all counts
   zero. This is common in mail.
   - `<span style="color:red"><font color="blue">x</font></span>` turns red.
   - `<font color="red"><font color="blue" face="A">x</font></font>` turns red.
   - `<span style="font-weight:400"><b>x</b></span>` is no longer bold.
   - `<sup><span style="font-size:8px">2</span></sup>` gets smaller than 8px.
2. **A link loses its color.** In
   `<span style="color:red">See </span><a href="/g"><span style="color:red">this</span></a>`, the
   span moves outside the link. In a red paragraph it goes altogether (the first question in
   NOTES.md), as does one that undoes a class, or the size of a `sup`.
3. **README.md's `tidy_paste` loses nested classes,** since the kinds that it declares replace.
   In `<span class="spoiler">It was <span class="name">Bob</span></span>`, Bob ends up outside the
   spoiler. README.md only warns of empty icons there.
4. **An inner value overrides an outer one even where a browser shows both.** Yellow
   `background-color` around `transparent` loses its highlight. Hidden text appears where
   `display:none` was around `display:inline`, or `opacity:0` around `opacity:1`.
5. **Boxes are treated as text formatting.** Two neighbors with `display:block` become one line.
   Two with `display:inline-block` and different widths become one box around two plain spans, whose
   widths then do nothing, if each property has a kind.
6. **A variable's value is taken for a repeat.** In `<p style="--c:red;color:var(--c)">`, a span
   with `--c:blue;color:var(--c)` loses its `color` if `span[--c]` is declared, and turns red.
7. **References become raw characters, whatever the page's charset.** `caf&eacute;` comes back as
   `café` after `<meta charset="iso-8859-1">`, and a leading byte order mark is dropped. Such a page
   is garbled if it's saved as UTF-8 and nothing else gives its encoding.
8. **The inline call repeats an `id`.** `<span id="a">x<span id="b">y</span>z</span>` has `a` twice.
