// Lists the values that a path gives each property.

import ./elements { Elements }
import ./rivals

// What gives a value: an element that's kept intact, or a span that may be regrouped. Each has its
// position in the path, which a new span lacks.
pub type Giver = intact(Size) | span(Size?)

pub data Step {
  value: Text,
  is_relative: Bool,
  is_tying: Bool,
  giver: Giver,
  // Its position in the path, and how many values of any property come before it there.
  at: Size,
  order: Size,
  // Whether it's a span's, and undoes a class, or a rival that no intact element has undone.
  undoes_rival_or_class: Bool,
}

// One property's values, outermost first. Its *base* is the innermost that isn't relative.
pub data Chain { steps: List<Step> }

pub fn of_path(elements: Elements, path: [Size]) -> Map<Text, Chain> {
  var chains = Map<Text, Chain>(), order = 0
  for at, id in path {
    element = elements.all[id]
    for name, value in element.values {
      edit chain = chains.get_or_insert(name, Chain { steps: [] })
      is_relative = element.relative.has(name)
      var giver: Giver = if element.is_plain { :span(at) } else { :intact(at) }

      // Of two spans that give the same value, the inner one is the redundant one.
      if element.is_plain
          and not is_relative
          and chain.steps.last() is some(outer)
          and outer.giver is :span(_)
          and outer.value == value {
        giver = outer.giver
      }

      undoes_rival_or_class = element.is_plain
        and not is_relative
        and (rivals.is_masked(elements, path[..at], element, name)
          or path[chain.last_intact()..at].any(
            outer => rivals.undoes(element, name, elements.all[outer])
          ))
      is_tying = element.tying.has(name)
      chain.steps.push(Step {
        value,
        is_relative,
        is_tying,
        giver,
        at,
        order,
        undoes_rival_or_class,
      })

      order += 1
    }
  }

  chains
}

// The position in the path of the last intact element that gives a value.
fn Chain.last_intact(self) -> Size {
  @steps.last_where(step => step.giver is :intact(_))?.at else 0
}

// Returns the values of each property that affect a character.
pub fn values(elements: Elements, path: [Size]) -> Map<Text, List<Text>> {
  Map.of_pairs(of_path(elements, path).map((name, chain) => (copy name, chain.values())))
}

// The base, if there is one, and the relative values inside it. Only these affect the character.
pub fn Chain.applied(self) -> [Step] { @steps[@applied_from()..] }

fn Chain.applied_from(self) -> Size { @steps.find_last_where(step => not step.is_relative) else 0 }

pub fn Chain.values(self) -> List<Text> { @applied().map(step => step.value) }

pub fn Chain.base(self) -> read Step? { @steps.last_where(step => not step.is_relative) }

// Leaves out the values of spans that are overridden, or that another element gives anyway.
pub fn Chain.needed(self) -> List<Step> {
  start = @applied_from()
  outer = @steps[..start].filter(step => step.giver is :intact(_))
  base = @steps[start]
  is_given =
    base.giver is :span(_) and outer.last()?.value == base.value and not base.undoes_rival_or_class
  outer + @steps[start + Int(is_given)..]
}

// Adds what spans have to give, so that the same values apply as in `wanted`. Returns false if a
// relative value is in the way, and there's no base to override it with.
pub fn Chain.restore(edit self, wanted: Chain) -> Bool {
  given = @values()
  is_on_course = wanted.values().first_items(given.size) == given
  if not is_on_course and wanted.base() is none { return false }
  for step in wanted.applied()[if is_on_course { given.size } else { 0 }..] {
    @steps.push(Step {
      ..step,
      giver: if step.giver is :span(_) { step.giver } else { :span(none) },
    })
  }

  true
}
