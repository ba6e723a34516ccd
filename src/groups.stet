// Looks in a formula for an element, or for a group of atoms such as CO3.
import ./elements { Element }
import ./formula { Formula }

// A count of none matches any count.
pub data Atom { element: Element, count: Int? }
pub type Group = List<Atom> where it.size > 0

// Whether it has to be there for every choice of the interchangeable parts, or just for some.
pub type Certainty = always | sometimes

// Reads a group such as `CO3`. An element by itself, as in `Si`, may have any count.
pub fn read_group(text: Str) -> Group? {
  // A formula may have spaces and charges, but here `F Cl` or `Fe2+` wouldn't mean what it seems
  // to.
  if not text.char_list().all(char => char is 'A'..='Z' | 'a'..='z' | '0'..='9' | '₀'..='₉') {
    return none
  }

  parsed = formula.parse(text) catch _ { return none }
  match parsed {
    :atom(element, some(count)) => [Atom { element, count: if count == 1 { none } else { count } }]
    :chain(parts) => {
      var group = List<Atom>()
      for part in parts {
        :atom(element, some(count)) = part else return none
        group.push(Atom { element, count })
      }

      group
    }
    :atom(_, none) | :vacancy | :choice(_) => none
  }
}

// Whether the formula has one of the groups. It needn't be the same one for every choice, so
// `(P,As)O4` always has one of PO4 and AsO4. A group's atoms must be written side by side.
pub fn has_any(whole: Formula, groups: [Group], certainty: Certainty) -> Bool {
  match whole {
    :atom(_, _) => starts_with_any(whole, [], groups, certainty)
    :vacancy => false
    :choice(options) => certainty.holds(options, option => has_any(option, groups, certainty))
    :chain(parts) => {
      for at, part in parts {
        if has_any(part, groups, certainty) { return true }
        if starts_with_any(part, parts[at + 1..], groups, certainty) { return true }
      }

      false
    }
  }
}

fn starts_with_any(first: Formula, rest: [Formula], groups: [Group], certainty: Certainty) -> Bool {
  match first {
    :atom(element, count) => {
      begun = groups.filter(group => group[0].matches(element, count))
      if begun.any(group => group.size == 1) { return true }
      if begun.is_empty() or rest.is_empty() { return false }
      tails: List<Group> = begun.map(group => copy group[1..])
      starts_with_any(rest[0], rest[1..], tails, certainty)
    }
    :choice(options) => {
      certainty.holds(options, option => starts_with_any(option, rest, groups, certainty))
    }
    :vacancy | :chain(_) => false
  }
}

fn Atom.matches(self, element: Element, count: Int?) -> Bool {
  @element == element and (@count is none or @count == count)
}

fn Certainty.holds(self, options: [Formula], is_met: fn(Formula) -> Bool) -> Bool {
  match self {
    :always => options.all(is_met)
    :sometimes => options.any(is_met)
  }
}
