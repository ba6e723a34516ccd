// Tells the elements that a formula requires from those that it only allows.
import ./elements { Element }
import ./formula { Formula }

pub type Composition { pub readonly required: List<Element>, pub readonly optional: List<Element> }
  claim every element in @required { not @optional.has(element) }

// A species' formula. Whatever builds one has to show that the composition is that formula's.
pub type Chemistry {
  pub readonly written: Text,
  pub readonly formula: Formula,
  pub readonly composition: Composition,
}
  claim @composition.describes(@formula)

pub fn Chemistry.new(written: Str, take formula: Formula) -> Chemistry {
  composition = Composition.of(formula)
  Chemistry { written, formula, composition }
}

// Every element in the formula is required or optional, and no others are listed. The formula can't
// do without a required one, and it can do without an optional one, given all the others.
pub spec fn Composition.describes(self, formula: Formula) -> Bool {
  is_complete = every element: Element {
    is_written_in(formula, element) == (@required.has(element) or @optional.has(element))
  }

  needs_required = every element in @required {
    every supply: [Element] {
      if can_be_made(formula, supply) { supply.has(element) }
    }
  }

  spares_optional = every element in @optional {
    every supply: [Element] {
      if lacks_only(supply, element) { can_be_made(formula, supply) }
    }
  }

  is_complete and needs_required and spares_optional
}

// Whether a crystal that has only these elements to draw on can fill every place in the formula.
pub spec fn can_be_made(formula: Formula, supply: [Element]) -> Bool {
  match formula {
    :atom(element, _) => supply.has(element)
    :vacancy => true
    :chain(parts) => every part in parts { can_be_made(part, supply) }
    :choice(options) => any option in options { can_be_made(option, supply) }
  }
}

// Both lists are in order of atomic number.
pub fn Composition.of(formula: Formula) -> Composition {
  claim result.describes(formula)

  var required = List<Element>(), optional = List<Element>()
  for element in 0..elements.count {
    if not mentions(formula, element) { continue }
    if requires(formula, element) { required.push(element) } else { optional.push(element) }
  }

  Composition { required, optional }
}

pub spec fn lacks_only(supply: [Element], missing: Element) -> Bool {
  every element: Element { element == missing or supply.has(element) }
}

fn requires(formula: Formula, wanted: Element) -> Bool {
  claim every supply: [Element] {
    if result and can_be_made(formula, supply) { supply.has(wanted) }
  }

  claim every supply: [Element] {
    if not result and lacks_only(supply, wanted) { can_be_made(formula, supply) }
  }

  match formula {
    :atom(element, _) => element == wanted
    :vacancy => false
    :chain(parts) => parts.any(part => requires(part, wanted))
    :choice(options) => options.all(option => requires(option, wanted))
  }
}

pub spec fn is_written_in(formula: Formula, wanted: Element) -> Bool {
  match formula {
    :atom(element, _) => element == wanted
    :vacancy => false
    :chain(parts) | :choice(parts) => any part in parts { is_written_in(part, wanted) }
  }
}

fn mentions(formula: Formula, wanted: Element) -> Bool {
  claim result == is_written_in(formula, wanted)

  match formula {
    :atom(element, _) => element == wanted
    :vacancy => false
    :chain(parts) | :choice(parts) => parts.any(part => mentions(part, wanted))
  }
}
