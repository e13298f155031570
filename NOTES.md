# Notes

## Open questions about the spec
- **Should `inherit`, `2em` or an invalid value override the one around it?** It does, by rule 7,
  though that changes the look. `color:inherit` inside `color:red` is no longer red, and `2em`
  inside `20px` is no longer 40px. Keeping the outer value there would be an exception to rule 8.
- **May a span's properties be parted where one depends on another?** They are, by rule 8. A span
  with `color` and `text-decoration` can come back with the underline outside the color, and so not
  in that color. So can `border` and `padding`, or `font-size` and a length in `em`. Such spans
  could be kept whole instead, as they are if their kind accumulates.
- **Is an empty element always clutter, and are twins always one?** Yes. So the anchor
  `<a id="top"></a>` and the icon `<i class="icon"></i>` are dropped, and two neighboring quotations
  become one `q`. A schema can't refuse the anchor, since it's an `a`. An empty element with an `id`
  or a `name` could be an atom instead.
- **Should input that's very costly be refused?** None is. 70 KB with 10,000 nested marks that stack
  takes 800 MB, and 60 KB that reopens 2,000 different elements 2,000 times takes 550 MB. Twice that
  input takes four times as much. A limit on the marks that are open at once would protect a server.
- **Is a span that sets `font` and `font-size` the same as two nested spans that do?** No. In one
  span their order decides the look, so they stay together in that order, as do repeats of one
  property. On different spans they aren't compared, and aren't joined. That's an exception to rule
  8.
- **Is a span with other attributes, such as a class, regrouped?** No, since its style has to go on
  overriding its class. Nor is a span whose kind is in an exclusion, accumulates or stacks, or sets
  all the properties of one that does, or a span that sets a `--Property` with capitals or has a
  property with no value. These are exceptions to rule 8 too. Unless it accumulates or stacks, such
  a span does take the value of a regrouped span inside it, if no other element sets that property
  and no kind of regrouped span has a lower priority. Otherwise its overridden value stays in the
  HTML.
- **What if keeping a style's value means splitting the higher priority?** Rules 3 and 7 can clash,
  and then the value wins. A span is split to stay inside an element that it overrides. Any other
  element stays whole, and a span brings its value back, or else the elements that moved inside it
  take that value. If they're links, accumulate or stack, they can't, and it's split.
- **Is a span split where an element inside it gives the same value?** Yes, whatever their
  priorities, since its value is dropped as redundant there. If the schema has no kinds for what's
  left, the whole span may be written again inside that element. That's an exception to rules 3
  and 5. The span could go on through that element instead, but then rule 8 would also join two
  spans on either side of it, and a relative value would count twice there.
- **How long does a span last, if its values last for different lengths?** As long as the shortest.
  But if a longer one overrides an element around the same text, the span may be placed by that
  value, and so be outside a mark that outlasts its other values.
- **What of a block, if its kind is declared?** It's a mark like any other, so `<p>a</p><p>b</p>`
  becomes one paragraph, and a list or a table is turned inside out. That's an exception to rule 1.
  Blocks could be refused, or their contents tidied one block at a time.
- **Which of two marks that exclude each other wins?** The inner one, as in CSS. The outer one stays
  off even where a third mark, further in, overrides the inner one.
- **What does it mean to accumulate?** It could mean that different values apply together (two
  comments), or that repeats add up (small inside small). A kind can ask for either. In both, the
  order of the wrappers isn't part of the formatting, so tidying may change it, but see rule 7.
- **What if the longer mark has the lower priority?** If it holds the other entirely, it goes
  outside, and neither is split. If they cross, priority decides, and the longer one is split.
- **What is markup?** A tree of text and wrappers. Inline HTML can be tidied too, through that tree.

## Rules that must always hold
1. My text comes back unchanged, and every character keeps exactly the formatting that it had.
2. Two inputs with the same text and formatting give me identical trees.
3. Where marks overlap, the one with the higher priority for staying whole is never the one split.
4. Nothing is left to tidy: no empty or redundant wrapper, and no neighbors that could be merged.
5. A mark that lasts longer is on the outside, unless that would take another split, or break rule 3
   or 7.
6. The counts account for every wrapper, and are all zero if my markup was tidy already.
7. In HTML, every character keeps the innermost value of each style property. A link keeps its
   attributes. A span's overridden property isn't formatting, but the order of two other elements
   that give a property different values is.
8. Spans that give the same text the same values come back identical, however they were nested or
   grouped, and a span that's tidy alone stays one span.
9. Tidied HTML is accepted by the same schema, and tidying it again changes and counts nothing.

## Other rules
- A mark's length is counted in Unicode code points, and an atom counts as one. It's the length
  of all the unbroken text that has the mark, even where its wrappers have to be split.
- Of two crossing marks with the same priority and length, the one that starts later is split.
- Of wrappers around exactly the same text, the outermost is the one whose mark lasts longer, then
  the one with the higher priority, then the first by kind and value, compared as bytes. The order
  in which kinds are declared never matters.
- A mark of an undeclared kind is refused, even if its wrapper is empty.
- A wrapper that's both empty and a repeat counts as empty. Of bold inside bold, the inner one is
  the redundant one.
- Merges and splits cancel out within one unbroken stretch of a mark, and never across stretches.
  Reordering wrappers isn't counted, so zero counts don't mean that the tree is unchanged.
- In HTML, misnested tags are read as the HTML standard says, so at most three identical elements
  are reopened. `</p>` is an empty `p`, and `</br>` is a `br`.
- HTML comes back with lowercase names, sorted attributes in double quotes, and one spelling for
  each character. Attribute values are compared exactly, except for a span's style.
- A span's style comes back as `name:value;name:value`, sorted, with lowercase names apart from
  `--custom` ones. Spaces and comments around names and values are dropped, as are parts with no
  colon, and an open quote or bracket is closed. A style with nothing left is dropped. The
  properties that keep their order are found by their names, and by a fixed list of those that are
  irregular. Values are compared exactly, so `red` isn't `RED`, and escapes aren't decoded, so
  `c\olor` isn't `color`. A property with no value is kept, and is part of the kind, but overrides
  nothing.
- Each of a span's properties is a mark of its own where the schema allows, so a value that
  neighboring spans share goes around them, even if that adds a wrapper. Of the kinds that could
  give a character its values, those that repeat the fewest properties are used, and then those of
  the highest priority. If very many kinds share properties that have no kinds of their own, that
  search can give up, and repeat more than it had to.
- An element only replaces one of its own kind if they set the same properties. The `color`
  attribute of `font` counts as that property, so despite rule 7 it replaces
  `<font style="color:…">`.
- Inside an element that's an atom, such as `svg` or `button`, tags are only checked to pair up. So
  a link there that's inside another link, or a button inside a button, isn't read as a browser
  would.
- An HTML comment is kept, as an atom, so a wrapper around one isn't empty. A doctype or a CDATA
  section becomes a comment.
