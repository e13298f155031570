# Notes

## Open questions about the spec
- **Which of two marks that exclude each other wins?** The inner one, as in CSS. The outer one stays
  off even where a third mark, further in, overrides the inner one.
- **What does it mean to accumulate?** It could mean that different values apply together (two
  comments), or that repeats add up (small inside small). A kind can ask for either. In both, the
  order of the wrappers isn't part of the formatting, so tidying may change it.
- **What if the longer mark has the lower priority?** If it holds the other entirely, it goes
  outside, and neither is split. If they cross, priority decides, and the longer one is split.
- **What is markup?** A tree of text and wrappers. Inline HTML can be tidied too, through that tree.

## Rules that must always hold
1. My text comes back unchanged, and every character keeps exactly the formatting that it had.
2. Two inputs with the same text and formatting give me identical trees.
3. Where marks overlap, the one with the higher priority for staying whole is never the one split.
4. Nothing is left to tidy: no empty or redundant wrapper, and no neighbors that could be merged.
5. A mark that lasts longer is on the outside, unless that would take another split or break rule 3.
6. The counts account for every wrapper, and are all zero if my markup was tidy already.

## Other rules
- A mark's length is counted in Unicode code points, and an atom counts as one.
- Of two crossing marks with the same priority and length, the one that starts later is split.
- Of wrappers around exactly the same text, the outermost is the one whose mark lasts longer, then
  the one with the higher priority, then the first by kind and value, compared as bytes. The order
  in which kinds are declared never matters.
- A mark of an undeclared kind is refused, even if its wrapper is empty.
- A wrapper that's both empty and a repeat counts as empty. Of bold inside bold, the inner one is
  the redundant one.
- Merges and splits cancel out within one unbroken stretch of a mark, and never across stretches.
  Reordering wrappers isn't counted, so zero counts don't mean that the tree is unchanged.
- In HTML, misnested tags are read as the HTML standard says, except that any number of identical
  elements can be reopened, where it allows three. `</p>` is an empty `p`, and `</br>` is a `br`.
- HTML comes back with lowercase names, sorted attributes in double quotes, and one spelling for each
  character. Attribute values are compared exactly, so `color:red` isn't merged with `color: red`.
- An HTML comment is kept, as an atom, so a wrapper around one isn't empty. A doctype or a CDATA
  section becomes a comment.
