// The terms and lemmas of `flatten`'s proof.

part of runs

spec fn times_applied(applied: [Applied], mark: Mark) -> Int {
  applied.count(each => each.mark == mark)
}

spec fn is_sound(schema: Schema, applied: [Applied]) -> Bool {
  (every mark: Mark { schema.stacks(mark) or times_applied(applied, mark) <= 1 })
    and every a in applied {
      every b in applied { not schema.clash(a.mark, b.mark) }
    }
}

spec fn is_ascending(applied: [Applied]) -> Bool {
  every j in 0..applied.size {
    every i in 0..j { applied[i].mark <= applied[j].mark }
  }
}

spec fn Level.unread(self, schema: Schema, mark: Mark) -> [Cell] {
  profile(schema, mark, @rest, times_applied(@applied, mark))
}

spec fn unread_outside(schema: Schema, mark: Mark, outer: [Level]) -> [Cell] {
  last = outer.last() else return []
  last.unread(schema, mark) + unread_outside(schema, mark, outer[..outer.size - 1])
}

proof fn first_and_rest(schema: Schema, nodes: [Node]) {
  require nodes.size > 0
  claim every mark: Mark {
    every times: Int {
      profile(schema, mark, nodes, times)
        == node_profile(schema, mark, nodes[0], times) + profile(schema, mark, nodes[1..], times)
    }
  }
}

proof fn as_marks(schema: Schema, applied: [Applied]) {
  require is_sound(schema, applied)

  spec marks = applied.map(each => each.mark)
  claim every mark: Mark { times_in(marks, mark) == times_applied(applied, mark) }
  claim can_coexist(schema, marks)
  claim if is_ascending(applied) { is_in_order(marks) }
}
