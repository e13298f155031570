// Numbers the different looks of a piece of HTML. Most text shares its path with other text, so
// each look is only worked out once. The methods that find or make one return its index in `all`.

import ../kinds { Schema }
import ./elements { Elements }
import ./enclosing { Outer }
import ./identities { Identities }
import ./layers { Layers }
import ./look { Look }

// A change to a look that leaves the character as a browser showed it. Each case has all that the
// outcome depends on: a slot and the identities in its way, a slot and what to put it in, or the
// identity of a span to add.
pub type Revision = freed | loosened(Size, List<Size>) | enclosed(Size, List<Outer>) | bridged(Size)

pub type Looks {
  pub readonly all: List<Look> = [],
  by_path: Map<List<Size>, Size> = Map(),
  // Each revision that was tried on a look, and its outcome.
  revisions: Map<(Size, Revision), Size?> = Map(),
  identities: Identities = Identities(),
}

pub fn Looks.new() -> Looks { Looks {} }

pub fn Looks.identity_count(self) -> Size { @identities.count() }

pub fn Looks.of_path(edit self, schema: Schema, edit elements: Elements, path: [Size]) -> Size {
  if @by_path.get(path) is some(index) { return index }
  needed = layers.of_path(schema, edit elements, path)
  @all.push(Look(elements, edit @identities, path, needed))
  @by_path[copy path] = @all.size - 1
  @all.size - 1
}

// Adds a look that has the path of another, but these layers.
pub fn Looks.with_layers(edit self, elements: Elements, look: Size, nested: Layers) -> Size {
  @all.push(Look(elements, edit @identities, @all[look].path, nested))
  @all.size - 1
}

// Returns the outcome of a revision, or none if it can't be made. `work_out` is only called the
// first time.
pub fn Looks.revised(
  edit self,
  look: Size,
  take revision: Revision,
  work_out: fn(edit Looks) -> Size?,
) -> Size? {
  key = (look, revision)
  if @revisions.get(key) is some(known) { return known }
  outcome = work_out(edit self)
  @revisions[key] = outcome
  outcome
}

// Whether what's made of these looks can depend on the order of elements that agree, which tidying
// may change. That's so if one is fragile itself, or needed loosening, or was enclosed.
pub fn Looks.are_fragile(self) -> Bool {
  @all.any(look => look.is_fragile) or @revisions.any((key, outcome) => match key.1 {
    :loosened(_, _) => true
    :enclosed(_, _) => outcome is not none
    :freed | :bridged(_) => false
  })
}
