// Reads embedded content and controls as atoms. Their tags come back as they are, but a browser may
// take one to end an element around the atom, and the end tags that are supplied would then be
// wrong.

part of parsing

// What the elements that are open in an atom keep a start tag from reaching outside it.
type Shield { paragraph: Bool = false, item: Bool = false, cell: Bool = false, form: Bool = false }

fn Shield.inside(self, tag: html.Tag) -> Shield {
  is_inert = not tag.foreign and tag.name is "noscript" | "template"
  bounds_scope = if tag.foreign {
    html.is_integration_tag(tag.name)
  } else {
    is_inert or tag.name is "applet" | "button" | "marquee" | "object" | "select" | "table"
  }

  Shield {
    paragraph: @paragraph or bounds_scope,
    item: @item or bounds_scope or (not tag.foreign and roles.shields_items(tag.name)),
    cell: @cell or is_inert or tag.name == "table",
    form: @form or is_inert,
  }
}

// The atom that's being read, with a shield for each element that's open in it.
type Atom { name: Text = "", sealed: Sealed = Sealed(), shields: List<Shield> = [] }

// A paragraph that a block in an atom has ended, as a video's fallback often does. That's harmless
// so long as the rest of its tags pair up, since a browser then reads the result in the same way.
type CutParagraph { id: Size, atom: Text }

fn Parser.add_to_atom(edit self, token: html.Token) {
  var shield = @atom.shields.last() else Shield {}
  if token is :start(tag) {
    if not @atom.sealed.is_open() {
      @make_way(tag)
      @atom.name = tag.name
    } else if not tag.foreign {
      @check_reach(tag.name, shield)
    }

    if not tag.foreign and not shield.form { @note_field(tag) }
    shield = shield.inside(tag)
  }

  if @atom.sealed.add(token) is some(whole) { @add_atom(whole) }
  @atom.shields.truncate(@atom.sealed.depth())
  @atom.shields.grow_to(@atom.sealed.depth(), shield)
}

fn Parser.check_reach(edit self, name: Str, shield: Shield) fails BadNesting | UnclosedElement {
  role = role_of(name)
  if name == "form" and not shield.form and @form is not none { fail BadNesting { name } }
  if (role == :item and not shield.item and @stack.item_ended_by(name) is not none)
      or (roles.is_table_part(name) and not shield.cell and @stack.innermost("table") is not none) {
    fail UnclosedElement { name: @atom.name }
  }

  if role.ends_paragraph
      and not shield.paragraph
      and @cut is none
      and @stack.in_scope("p") is some(id) {
    @cut = CutParagraph { id, atom: @atom.name }

    // A browser wouldn't open any other element again for the rest of the paragraph.
    if @stack.before_special(id).any(inner => @stack.tag(inner).role != :formatting) {
      @refuse_if_cut()
    }
  }
}

// Takes an end tag, which in a cut paragraph has to be the current element's.
fn Parser.check_end_if_cut(edit self, name: Str) fails UnclosedElement {
  if @current().name() != name { @refuse_if_cut() }
  if @cut?.id == @stack.current() { @cut = none }
}

fn Parser.refuse_if_cut(self) fails UnclosedElement {
  if @cut is some(cut) { fail UnclosedElement { name: cut.atom } }
}
