// What it is for a formula to have a group, stated by trying every choice, and the lemmas which
// show that groups.stet agrees.
part of groups

pub spec fn is_there(whole: Formula, groups: [Group], certainty: Certainty) -> Bool {
  match certainty {
    :always => every way: Formula {
      if is_way(way, whole) { shows(way, groups) }
    }
    :sometimes => any way: Formula { is_way(way, whole) and shows(way, groups) }
  }
}

// Whether `way` is the formula with each of its choices made.
spec fn is_way(way: Formula, whole: Formula) -> Bool {
  match whole {
    :atom(element, count) => way is :atom(same, number) and same == element and number == count
    :vacancy => way is :vacancy
    :choice(options) => any option in options { is_way(way, option) }
    :chain(parts) => way is :chain(picks)
      and picks.size == parts.size
      and every at, part in parts { is_way(picks[at], part) }
  }
}

// Whether a formula that has no choices left has one of the groups.
spec fn shows(way: Formula, groups: [Group]) -> Bool {
  match way {
    :atom(_, _) => any group in groups { group.size == 1 and is_atom(way, group[0]) }
    :chain(picks) => any at, pick in picks {
      shows(pick, groups) or any group in groups { ends_at(picks, at, group) }
    }
    :vacancy | :choice(_) => false
  }
}

// Whether the group's atoms are side by side, with the last of them at this position.
spec fn ends_at(picks: [Formula], last: Int, group: [Atom]) -> Bool {
  group.size - 1 <= last < picks.size
    and every at, wanted in group { is_atom(picks[last + 1 - group.size + at], wanted) }
}

spec fn is_atom(pick: Formula, wanted: Atom) -> Bool {
  pick is :atom(element, count)
    and element == wanted.element
    and (wanted.count is none or count == wanted.count)
}

// The rest of this file is only the proof.

spec fn mark_of(way: Formula, groups: [Group]) -> Mark {
  if way is :atom(element, count) { return :atom(element, count) }
  if shows(way, groups) { :hit } else { :miss }
}

spec fn are_marks_of(marks: [Mark], part: Formula, groups: [Group]) -> Bool {
  opaque
  (every way: Formula {
    if is_way(way, part) { marks.has(mark_of(way, groups)) }
  })
    and every mark in marks {
      any way: Formula { is_way(way, part) and mark_of(way, groups) == mark }
    }
}

spec fn are_ways(picks: [Formula], parts: [Formula]) -> Bool {
  picks.size == parts.size and every at, part in parts { is_way(picks[at], part) }
}

spec fn chain_shows(picks: [Formula], groups: [Group]) -> Bool {
  any at, pick in picks {
    shows(pick, groups) or any group in groups { ends_at(picks, at, group) }
  }
}

spec fn are_last_marks(marks: [Mark], picks: [Formula], groups: [Group]) -> Bool {
  marks.size <= picks.size
    and every at, mark in marks { mark == mark_of(picks[picks.size - marks.size + at], groups) }
}

spec fn Progress.sums_up(self, picks: [Formula], groups: [Group], kept: Int) -> Bool {
  opaque
  @is_found == chain_shows(picks, groups)
    and @recent.size == min(kept, picks.size)
    and are_last_marks(@recent, picks, groups)
}

spec fn sum_up_all(reached: [Progress], parts: [Formula], groups: [Group], kept: Int) -> Bool {
  opaque
  (every picks: List<Formula> {
    if are_ways(picks, parts) {
      any progress in reached { progress.sums_up(picks, groups, kept) }
    }
  })
    and every progress in reached {
      any picks: List<Formula> {
        are_ways(picks, parts) and progress.sums_up(picks, groups, kept)
      }
    }
}

spec fn marks_end_with(marks: [Mark], group: [Atom]) -> Bool {
  group.size <= marks.size and every at, wanted in group {
    marks[marks.size - group.size + at] is :atom(element, count)
      and element == wanted.element
      and (wanted.count is none or count == wanted.count)
  }
}

spec fn marks_show(marks: [Mark], groups: [Group]) -> Bool {
  marks.last() is some(:hit) or any group in groups { marks_end_with(marks, group) }
}

spec fn Progress.follows(self, before: Progress, mark: Mark, groups: [Group], kept: Int) -> Bool {
  opaque
  marks = before.recent + [mark]
  @is_found == (before.is_found or marks_show(marks, groups))
    and @recent == marks[max(marks.size - max(kept, 0), 0)..]
}

spec fn are_next(
  next: [Progress],
  reached: [Progress],
  marks: [Mark],
  groups: [Group],
  kept: Int,
) -> Bool {
  (every before in reached {
    every mark in marks {
      any after in next { after.follows(before, mark, groups, kept) }
    }
  })
    and every after in next {
      any before in reached {
        any mark in marks { after.follows(before, mark, groups, kept) }
      }
    }
}

proof fn one_more_pick(
  before: Progress,
  after: Progress,
  picks: [Formula],
  groups: [Group],
  kept: Size,
) {
  require picks.size > 0, every group in groups { group.size <= kept + 1 }
  require before.sums_up(picks[..picks.size - 1], groups, kept)
  require after.follows(before, mark_of(picks[picks.size - 1], groups), groups, kept)
  claim after.sums_up(picks, groups, kept)
}

proof fn one_more_part(
  reached: [Progress],
  next: [Progress],
  marks: [Mark],
  parts: [Formula],
  groups: [Group],
  kept: Size,
) {
  require parts.size > 0, parts.size <= 1 << 48, every group in groups { group.size <= kept + 1 }
  require sum_up_all(reached, parts[..parts.size - 1], groups, kept)
  require are_marks_of(marks, parts[parts.size - 1], groups)
  require are_next(next, reached, marks, groups, kept)
  claim sum_up_all(next, parts, groups, kept)

  last = parts.size - 1
  prove every picks: List<Formula> {
    if are_ways(picks, parts) {
      any after in next { after.sums_up(picks, groups, kept) }
    }
  } by {
    prove are_ways(picks[..last], parts[..last])
    prove every before: Progress, after: Progress {
      if before.sums_up(picks[..last], groups, kept)
          and after.follows(before, mark_of(picks[last], groups), groups, kept) {
        after.sums_up(picks, groups, kept)
      }
    } by {
      one_more_pick(before, after, picks, groups, kept)
    }
  }

  prove every before: Progress, after: Progress, picks: List<Formula>, way: Formula {
    if are_ways(picks, parts[..last])
        and before.sums_up(picks, groups, kept)
        and is_way(way, parts[last])
        and after.follows(before, mark_of(way, groups), groups, kept) {
      any longer: List<Formula> {
        are_ways(longer, parts) and after.sums_up(longer, groups, kept)
      }
    }
  } by {
    one_more_pick(before, after, picks + [way], groups, kept)
  }
}

proof fn marks_of_chain(
  part: Formula,
  parts: List<Formula>,
  ends: [Progress],
  marks: [Mark],
  groups: [Group],
  kept: Size,
) {
  require part is :chain(inner) and identical(inner, parts), sum_up_all(ends, parts, groups, kept)
  require every mark: Mark {
    marks.has(mark) == any end in ends {
      mark == if end.is_found { Mark.hit } else { :miss }
    }
  }

  claim are_marks_of(marks, part, groups)

  prove every way: Formula {
    if is_way(way, part) { marks.has(mark_of(way, groups)) }
  } by {
    if way is :chain(picks) {
      prove are_ways(picks, parts)
      prove shows(way, groups) == chain_shows(picks, groups)
    }
  }

  prove every end: Progress, picks: List<Formula> {
    if are_ways(picks, parts) and end.sums_up(picks, groups, kept) {
      any way: Formula {
        is_way(way, part) and mark_of(way, groups) == if end.is_found { Mark.hit } else { :miss }
      }
    }
  } by {
    way = Formula.chain(picks)
    prove is_way(way, part) and shows(way, groups) == chain_shows(picks, groups)
    prove mark_of(way, groups) == if end.is_found { Mark.hit } else { :miss }
  }
}
