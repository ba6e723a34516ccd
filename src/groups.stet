// Looks in a formula for an element, or for a group of atoms such as CO3.
part groups_spec

import ./elements { Element }
import ./formula { Formula }

// A count of none matches any count.
pub data Atom { element: Element, count: Int? }
pub type Group = List<Atom> where it.size > 0

// Whether it has to be there for every choice of the interchangeable parts, or just for some.
pub type Certainty = always | sometimes

// Reads a group such as `CO3`. An element by itself, as in `Si`, may have any count.
pub fn read_group(text: Str) -> Group? {
  // A formula may have spaces and charges, but here `F Cl` or `Fe2+` wouldn't mean what it seems
  // to.
  if not text.char_list().all(char => char is 'A'..='Z' | 'a'..='z' | '0'..='9' | '₀'..='₉') {
    return none
  }

  // A formula may also begin with an amount, as `7H2O` does, but its tree doesn't keep that.
  if text.get(0) is not some('A'..='Z') { return none }

  parsed = formula.parse(text) catch _ { return none }
  match parsed {
    :atom(element, some(count)) => [Atom { element, count: if count == 1 { none } else { count } }]
    :chain(parts) => {
      var group = List<Atom>()
      for part in parts {
        :atom(element, some(count)) = part else return none
        group.push(Atom { element, count })
      }

      group
    }
    :atom(_, none) | :vacancy | :choice(_) => none
  }
}

// Whether the formula has one of the groups. It needn't be the same one for every choice, so
// `(P,As)O4` always has one of PO4 and AsO4. A group's atoms must be written side by side.
pub fn has_any(whole: Formula, groups: [Group], certainty: Certainty) -> Bool {
  claim result == is_there(whole, groups, certainty)

  marks = marks_of(whole, groups)
  match certainty {
    :always => marks.all(mark => ends_in_group([mark], groups))
    :sometimes => marks.any(mark => ends_in_group([mark], groups))
  }
}

// What a part comes to once its choices are made. A chain is a hit if one of the groups is in it.
type Mark = atom(element: Element, count: Int?) | hit | miss

// All that still matters about a chain's parts so far. Choices that come to the same Progress are
// followed only once, or a long formula would have too many of them.
data Progress { is_found: Bool = false, recent: List<Mark> = [] }

// Every mark that some choice gives this part.
fn marks_of(part: Formula, groups: [Group]) -> List<Mark> {
  claim are_marks_of(result, part, groups)

  match part {
    :atom(element, count) => [:atom(element, count)]
    :vacancy => [:miss]
    :choice(options) => {
      var marks = List<Mark>()
      for at, option in options {
        invariant every earlier in 0..at {
          every way: Formula {
            if is_way(way, options[earlier]) { marks.has(mark_of(way, groups)) }
          }
        }

        marks.extend(marks_of(option, groups))
      }

      marks
    }
    :chain(parts) => {
      kept = (groups.map(group => group.size).max() else 1) - 1
      ends = follow(parts, groups, kept)
      var marks = List<Mark>()
      if ends.any(end => end.is_found) { marks.push(:hit) }
      if ends.any(end => not end.is_found) { marks.push(:miss) }
      proof marks_of_chain(part, parts, ends, marks, groups, kept)
      marks
    }
  }
}

// Every Progress that some choice leads to, by the end of a chain. It keeps the last `kept` marks.
fn follow(parts: [Formula], groups: [Group], kept: Size) -> List<Progress> {
  proved require every group in groups { group.size <= kept + 1 }
  claim sum_up_all(result, parts, groups, kept)

  var reached: List<Progress> = [Progress {}]
  for at, part in parts {
    // Each way to make the choices so far has its Progress, and each Progress has such a way.
    invariant sum_up_all(reached, parts[..at], groups, kept)

    marks = marks_of(part, groups)
    next = advance(reached, marks, groups, kept)
    proof one_more_part(reached, next, marks, parts[..at + 1], groups, kept)
    reached = next
  }

  reached
}

fn advance(reached: [Progress], marks: [Mark], groups: [Group], kept: Size) -> List<Progress> {
  claim are_next(result, reached, marks, groups, kept)

  var next = Set<Progress>()
  for at, progress in reached {
    invariant every before in reached[..at] {
      every mark in marks {
        any after in next { after.follows(before, mark, groups, kept) }
      }
    }

    invariant every after in next {
      any before in reached {
        any mark in marks { after.follows(before, mark, groups, kept) }
      }
    }

    spec had = next
    for done, mark in marks {
      invariant every after in had { next.has(after) }
      invariant every each in marks[..done] {
        any after in next { after.follows(progress, each, groups, kept) }
      }

      next.add(progress.after(mark, groups, kept))
    }
  }

  next.keys()
}

fn Progress.after(self, mark: Mark, groups: [Group], kept: Size) -> Progress {
  claim result.follows(self, mark, groups, kept)

  marks = @recent + [mark]
  Progress { is_found: @is_found or ends_in_group(marks, groups), recent: marks.last_items(kept) }
}

fn ends_in_group(marks: [Mark], groups: [Group]) -> Bool {
  claim result == marks_show(marks, groups)

  marks.last() is some(:hit) or groups.any(group => ends_with(marks, group))
}

fn ends_with(marks: [Mark], group: Group) -> Bool {
  claim result == marks_end_with(marks, group)

  if group.size > marks.size { return false }
  for at, wanted in group {
    :atom(element, count) = marks[marks.size - group.size + at] else return false
    if element != wanted.element or (wanted.count is not none and count != wanted.count) {
      return false
    }
  }

  true
}
