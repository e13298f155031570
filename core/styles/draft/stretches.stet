// Turns a draft's slots into the stretches that core/layout places.

part of draft

// Each leaf is a run of the layout, and each unbroken series of an identity is a stretch. So a
// stretch lies within those that it has to be inside, and placing keeps it that way, since whatever
// cuts the outer one there cuts the inner one too.
fn Draft.find_stretches(self) -> Layout {
  claim result.stretches.all(stretch => stretch.edges.is_empty())
  claim layout.is_indexed(result.stretches, result.covering)

  var plan = @stretches_by(slot => slot.identity)
  if @looks.all.all(look => look.slots.all(slot => slot.outer_bands.is_empty())) { return plan }

  // An element lasts as long as it applies, whatever it has to be inside on the way.
  bare = @stretches_by(slot => slot.bare_identity)
  for at, indexes in plan.covering {
    for slot, index in indexes {
      edit stretch = plan.stretches[index]
      if stretch.start == at {
        stretch.characters =
          max(stretch.characters, bare.stretches[bare.covering[at][slot]].characters)
      }
    }
  }

  plan
}

fn Draft.stretches_by(self, identity_of: fn(Slot) -> Size) -> Layout {
  claim result.stretches.all(stretch => stretch.edges.is_empty())
  claim layout.is_indexed(result.stretches, result.covering)

  var stretches = List<Stretch>(), covering = List<List<Size>>()
  var latest = List<Size?>.filled(@looks.identity_count(), none)
  for at, leaf in @leaves {
    characters = if leaf.node is :text(text) { text.char_count() } else { 1 }
    var indexes = List<Size>()
    for slot in @looks.all[leaf.look].slots {
      invariant layout.is_indexed(stretches, covering + [indexes])

      identity = identity_of(slot)
      if latest[identity] is some(index) and stretches[index].end == at {
        stretches[index].end = at + 1
        stretches[index].characters += characters
        indexes.push(index)
      } else {
        latest[identity] = stretches.size
        indexes.push(stretches.size)
        priority = @elements.all[slot.element].priority
        stretches.push(Stretch { start: at, end: at + 1, characters, priority })
      }
    }

    covering.push(indexes)
  }

  Layout { stretches, covering }
}
