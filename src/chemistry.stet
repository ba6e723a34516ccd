// Tells the elements that a formula requires from those that it only allows.
import ./elements { Element }
import ./formula { Formula }

pub type Composition { pub readonly required: List<Element>, pub readonly optional: List<Element> }
  claim every element in @required { not @optional.has(element) }

// Whether a crystal that has only these elements to draw on can fill every place in the formula.
pub spec fn can_be_made(formula: Formula, supply: [Element]) -> Bool {
  match formula {
    :atom(element, _) => supply.has(element)
    :vacancy => true
    :chain(parts) => every part in parts { can_be_made(part, supply) }
    :choice(options) => any option in options { can_be_made(option, supply) }
  }
}

// Both lists are in order of atomic number.
pub fn Composition.of(formula: Formula) -> Composition {
  // The formula can't do without a required element.
  claim every element in result.required {
    every supply: [Element] {
      if can_be_made(formula, supply) { supply.has(element) }
    }
  }

  // It can do without an optional one, given all the others.
  claim every element in result.optional {
    every supply: [Element] {
      if lacks_only(supply, element) { can_be_made(formula, supply) }
    }
  }

  // Every element in the formula is one or the other, and no others are listed.
  claim every element: Element {
    is_written_in(formula, element)
      == (result.required.has(element) or result.optional.has(element))
  }

  var required = List<Element>(), optional = List<Element>()
  for element in 0..elements.count {
    if not mentions(formula, element) { continue }
    if requires(formula, element) { required.push(element) } else { optional.push(element) }
  }

  Composition { required, optional }
}

pub spec fn lacks_only(supply: [Element], missing: Element) -> Bool {
  every element: Element { element == missing or supply.has(element) }
}

fn requires(formula: Formula, wanted: Element) -> Bool {
  claim every supply: [Element] {
    if result and can_be_made(formula, supply) { supply.has(wanted) }
  }

  claim every supply: [Element] {
    if not result and lacks_only(supply, wanted) { can_be_made(formula, supply) }
  }

  match formula {
    :atom(element, _) => element == wanted
    :vacancy => false
    :chain(parts) => parts.any(part => requires(part, wanted))
    :choice(options) => options.all(option => requires(option, wanted))
  }
}

pub spec fn is_written_in(formula: Formula, wanted: Element) -> Bool {
  match formula {
    :atom(element, _) => element == wanted
    :vacancy => false
    :chain(parts) | :choice(parts) => any part in parts { is_written_in(part, wanted) }
  }
}

fn mentions(formula: Formula, wanted: Element) -> Bool {
  claim result == is_written_in(formula, wanted)

  match formula {
    :atom(element, _) => element == wanted
    :vacancy => false
    :chain(parts) | :choice(parts) => parts.any(part => mentions(part, wanted))
  }
}
