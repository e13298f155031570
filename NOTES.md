# Notes

## Open questions about the spec
- **May answers change, to mend two rare breaches of rule 3?** A link can be split for a rival of
  lower priority. Nearly always it has a style, and the rival is outside one part of it, inside the
  next and missing from a third, as with `em` and a link with a `font` shorthand. Far more rarely a
  link with no style is split, among spans and `font` elements that give the same family. The last
  two tests in tests/whole.tests have the inputs. Both are left, since every answer had to stay.

## Rules that must always hold
1. My text comes back unchanged, and every character keeps exactly the formatting that it had.
2. Two inputs with the same text and formatting give me identical trees. So spans that give the same
   text the same values come back identical, however they were nested or grouped, unless their
   properties are tied. A span that's tidy alone stays one span.
3. Where marks overlap, the one with the higher priority for staying whole is never the one split.
4. Nothing is left to tidy: no empty or redundant wrapper, and no neighbors that could be merged.
   The same schema accepts the result, and tidying it again changes and counts nothing.
5. A mark that lasts longer is on the outside, unless that would take another split, or break rule 3
   or 7.
6. The counts account for every wrapper.
7. In HTML, every character keeps the look that its styles and the elements in README.md's list gave
   it. It keeps each property's innermost value that isn't relative, and exactly the relative ones
   inside that, in order, repeats included. A link keeps its attributes. A span's overridden
   property isn't formatting, but the order of two other elements that give a property different
   values is, and so is where such an element comes among relative values. In a document, a block
   can give a `color`, `font-family` or `font-size` in a span's place, but only the same value.
8. A span whose properties are tied never has them parted.
9. An anchor is never lost.
10. A browser finds the same kept elements in a tidied document as in mine, nested the same way,
    with the same attributes and the same text in each. Every field keeps its form.
11. In a document, inline content with no kept element comes back just as the inline call gives it,
    less the values that only repeat its block's. The rules above hold for each kept element's
    contents, and no mark crosses its tags.

## Other rules for marks
- Of two marks that exclude each other, the outer one stays off even where a third mark, further in,
  overrides the inner one.
- A mark's length is that of all the unbroken text that has it, even where its wrappers have to be
  split. It's counted in Unicode code points, and an atom counts as one.
- Of two crossing marks with the same priority and length, the one that starts later is split. Of
  wrappers around exactly the same text, the outermost is the one whose mark lasts longer, then the
  one with the higher priority, then the first by kind and value, compared as bytes. The order in
  which kinds are declared never matters.
- Outside a document, a mark of an undeclared kind is refused, even if its wrapper is empty.
- An empty wrapper counts as empty, even if it repeats another or its block. Of bold inside bold,
  the inner one is the redundant one. Merges and splits cancel out within one unbroken stretch of a
  mark, and never across stretches.
- Reordering wrappers isn't counted, and nor is a span that only loses some properties. So zero
  counts don't mean that the markup is unchanged.

## Other rules for reading and writing HTML
- Misnested tags are read as the HTML standard says, so at most three identical elements are
  reopened. `</p>` is an empty `p`, and `</br>` is a `br`.
- HTML comes back with lowercase names, sorted attributes in double quotes, and one spelling for
  each character. Attribute values are compared exactly, except for a span's style.
- A span's style comes back as `name:value;name:value`, sorted, with lowercase names apart from
  `--custom` ones. Spaces and comments around names and values are dropped, as are parts with no
  colon, and an open quote or bracket is closed. A style with nothing left is dropped. Values are
  compared exactly, and escapes aren't decoded, so `c\olor` isn't `color`. A property with no value
  is kept, and is part of the kind, but overrides nothing.
- Identical marks that are neighbors are always merged, so two quotations become one `q`.
- A comment is an atom, so a wrapper around one isn't empty. A CDATA section becomes a comment, and
  so does a doctype, unless it begins a document.
- An element that has an `id`, and nothing in it but anchors, becomes an anchor itself if it would
  be replaced or excluded, and goes just before what it held.
- Inside an element that's an atom, such as `svg` or `button`, tags are only checked to pair up. So
  a link there that's inside another link, or a button inside a button, isn't read as a browser
  would. In a document, a tag there is only checked against rule 10 if it would end an element
  around the atom, and the call then fails, naming the atom. A fallback such as
  `<p><video><p>…</p></video></p>` is let through, if the rest of the outer `p` has tags that pair
  up, and only elements that a browser reopens are between the two.

## Other rules for styles
Elements that set one property by different names are *rivals*.

- An element's own style overrides its attributes and its default. `b` gives `bold`, `i` gives
  `italic` and `code` gives `monospace`, and rivals that give the same value can swap places. So can
  `small`, `big`, `sub` and `sup` with each other. A `font` element's `size` is never relative.
- If its kind replaces, `small` inside `small` counts twice just where a style or a `font` element
  also gives the character a size. A block's size doesn't count, so a span's size stays there even
  if it repeats the block's. The same goes for `big`, `sub` and `sup`.
- `!important` and comments make no difference to whether a value is relative or ties. A number in
  `calc(…)` counts, and one in a string or a `url(…)` doesn't.
- An element only replaces one of its own kind if they set the same properties. The `color`
  attribute of `font` counts as that property, so it replaces `<font style="color:…">`. An element
  with a relative value only replaces or repeats one whose value for that property is overridden.
  Otherwise both stay, in their order.
- Properties of one span whose order decides the look, such as `font` and `font-size`, stay together
  in that order, as do repeats of one property. They're found by their names, and by a fixed list of
  those that are irregular. On different spans they aren't joined, which is an exception to rule 2.
- A declaration that its own style goes on to override, as `font-weight` does `font`, isn't repeated
  by a span inside that gives it again. That holds for any shorthand. If what overrides it is
  relative, it counts as relative too.
- A span's value stays though a rival hides it, so a red span around a link is left as it is. That's
  an exception to rules 2 and 4. The value goes only where the rival would otherwise be split, and
  has at least the span's priority.

## Other rules for regrouping spans
- A span with other attributes, such as a class, isn't regrouped, since its style has to go on
  overriding its class. Nor is a span whose kind is in an exclusion, accumulates or stacks, or sets
  all the properties of one that does, or a span that sets a `--Property` with capitals or has a
  property with no value. These are exceptions to rule 2.
- Unless it accumulates, stacks or is tied, such a span takes an overriding value from a regrouped
  span inside it, if no other element sets that property and no kind of regrouped span has a lower
  priority. It doesn't take one past a rival, or if it has a relative value and a higher priority
  has to stay inside it. Otherwise its overridden value stays in the HTML.
- Each of a span's properties is a mark of its own where the schema allows, so a value that
  neighboring spans share goes around them, even if that adds a wrapper. Of the kinds that could
  give a character its values, those that repeat the fewest properties are used, and then those of
  the highest priority. If very many kinds share properties that have no kinds of their own, that
  search can give up, and repeat more than it had to.
- A character keeps its own spans, less those that make no difference, if no kinds are found that
  give its relative values exactly, and repeat no value that would tie a span. That's an exception
  to rules 2 and 5. With a kind of span for each property, it only happens where properties that
  stay together have a relative value, or one of them is overridden by a value that ties.
- A span lasts as long as the shortest of its values. But if a longer one overrides an element
  around the same text, the span may be placed by that value, and so be outside a mark that outlasts
  its other values.
- A regrouped span goes on through other elements that give its value only if that same span is on
  both sides, inside the same overridden elements. It's then one mark, and any piece that it's split
  into is kept, even one around just those elements, despite rule 4. It doesn't go on through a
  character that keeps its own spans, or if it has properties that stay together, or would repeat a
  value that only another span gives, or would be overridden by one of its own kind.

## Other rules for staying whole
- Where rules 3 and 7 clash, the look wins. A span is split to stay inside an element that it
  overrides, or is relative to. Any other element stays whole, and those of lower priority move
  inside it. Spans then bring its values back, so a link with `color:inherit` that's partly in red
  text gets a red span and an `inherit` span inside it. `small` and the like can also move inside a
  relative size that's a plain factor.
- If no spans can bring its values back, the elements that moved inside it take them. It's split
  instead if they're its rivals, are links, accumulate or stack, if a relative value would be lost
  or counted twice, if a span would need a tying value, or if an element would lose its own
  `text-decoration`, or be replaced by one of its kind.
- Before an element is split to stay inside one of lower priority, that one is put around the rest
  of it too, if it's overridden, replaced or repeated everywhere there, and adds no line. That's an
  exception to rule 4. It may not be found for a character that keeps its own spans, and a link is
  never put in a link.
- A link that's partly in any colored rival takes the color from that part, unless the rival has a
  higher priority. A `font` or a span with nothing left goes. If the schema has no kind for what's
  left, or it would replace another element, the color becomes `inherit`.
- A link that's only partly inside a tied span that has a color is split. Rule 8 doesn't let the
  span lose the color, and inside the link the span would recolor the text.

## Other rules for documents
- Misnested tags can leave a heading or an `li` directly in another, or a form or a link in another.
  No HTML spells that, so the call fails, naming the inner one.
- A field is a `button`, `fieldset`, `input`, `object`, `output`, `select` or `textarea`, even in an
  atom other than `template` or `noscript`. One that has no `form` attribute is refused if it comes
  after its form was closed and before that form's end tag. That's so even if a misnested mark would
  then make a browser take it from the form.
- A `meta`, a `style` or the like that comes between `head` and `body` moves into the head. What
  comes after `</body>` moves into the body, apart from comments and trailing white space. Even that
  white space goes inside an element that's still open, as in `<body><p>a</body>\n`, since a browser
  puts it there.
- As in a browser, a second or late `head` or `body` start tag ends a `colgroup`, and goes back into
  a body that had ended, though the tag is left out.
- A fragment is read as a page is, so a `</p>` before any content is ignored, and scripts are taken
  to be on, so `noscript` is one atom.
- A kept element that a browser opens again, such as an unclosed `<b id="x">`, is written each time.
- An element that's missing from the source gets an end tag where a browser needs one, as in
  `<td>a</td></tr><td>b</td>`. Likewise `</body>` goes before a `style` or the like that would
  otherwise move from a missing body into the head.
- Rule 10 leaves out a missing `html`, `head` or `body`, and white space that begins a missing body,
  since a browser skips that once an empty mark before it is dropped.
- `col` and `frame` are atoms even where a browser ignores them, and `frameset` is read as an
  unknown element is.
- Despite rule 11, a document follows the standard where the inline call doesn't: for `marquee`,
  `applet`, `image`, a NUL, and the parts of a `select` or a `ruby` that are outside one.

## Other rules for values that repeat a block's
- It's decided for each character. A span's value stays where it overrides another element's. But if
  that's a span that's regrouped or replaced, the value goes, and the outer span is split around it.
- A value also stays if `font` or `all` sets its property on the span or outside it, if another
  rival outside it does, or if an element outside it has a class. It then stays inside that element,
  unless a styled element between them gives the same value.
- A block's value that `font` or `all` overrides doesn't count. Nor does a style on `html`, since a
  missing `body` is a block with no style.
- Of a property that's given twice in one style, the value that wins is compared, and both go.
- A regrouped span's other properties are given by kinds that are regrouped, if those set none an
  extra time. That goes for all of a character's spans together, so among relative values even a
  span with nothing left can stay for want of kinds.
- Otherwise one kind has to give them all, and be in no exclusion with the character's other marks.
  For a regrouped span that's a last resort, once it has lost what it can the first way, and only if
  no other element there sets any of its properties.
- If the schema lets a span drop just some of its repeats, it drops none, unless the schema can also
  write it as two spans, one of which would lose them. Then it loses those, as rule 2 wants.
- A span that goes takes away the outer elements that it excludes.
- A span stays around a heading that would otherwise be directly in another (rule 10).
