# How styled HTML is tidied

Content with a `style` attribute or a `font` element comes here. It's laid out as any tree is,
except that an element stays inside those whose values it overrides.

## The stages

styled.stet runs a *pass*, and runs another where the result may not be tidy yet. A pass takes a
`Draft` through these stages, each of which has a file in draft/.

1. **Reading** lists the texts and atoms as *leaves*, and gives each a path, and then a look.
2. **Blocks** drops the values that only repeat those of an HTML block. Only documents have this.
3. **Mending** changes looks so that elements stay whole, at the gaps that breaks.stet finds.
4. **Bridging** lets a span go on through text that gets its value from other elements.
5. **Stretches** turns each unbroken series of one identity into a stretch, for core/layout to
   place.
6. **Building** writes the tree, joins spans around the same text, and counts the wrappers.

## The words

Take the x in `<b><span style="color:blue;font-size:9px"><a href="/g" style="color:red">x`.

- Its **path** is the input's elements that apply to it, outermost first. Here that's all three
  (paths.stet). A **chain** is the values that a path gives one property (chains.stet).
- Its **layers** are the elements to write around it instead. Here the span is *regrouped* into one
  with just the size, if the schema has that kind (layers.stet and regrouping.stet).
- A **slot** is a layer, with what it has to be inside. Layers that agree form a **band**, and have
  to stay inside the band before (bands.stet). Slots can share a wrapper if they have the same
  **identity**, which is the same element inside the same identities (identities.stet).
- A **look** is a path with all its slots (look.stet). Leaves with the same path share one, until a
  later stage revises it. Two looks are *alike* if a browser shows the same for both, which is what
  the package's README.md means by keeping the look.

These words describe elements (element.stet).

- A **plain** span has nothing but a style, and a kind that lets it be taken apart and regrouped.
  Every other element is **intact**.
- A **simple** span is a plain one with no **compound**, which is several declarations that have to
  stay together, such as `font` and `font-size`.
- A **remnant** is a plain span that only exists on the way, since the schema may have no kind for
  it. It has to be regrouped before it's written.
- An element is **whole** if one wrapper holds all of its unbroken text. It's **broken** where it
  has different identities on the two sides of a gap, and **confined** where it has to be inside an
  element of lower priority.
- **Rivals** set one property by different names, as `b` and `font-weight` do. They have a **stake**
  in their order, as do a class and a span inside it that repeats the block's value (rivals.stet).
