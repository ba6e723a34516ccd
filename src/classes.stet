// The curator's rules for sorting species into chemical classes.
import ./chemistry { Chemistry, is_written_in }
import ./elements { Element }
import ./formula { Formula }
import ./groups { Certainty, Group }
import ./input { Mistake, name_key }
import ./reference { Reference, Species }

// A position in `Classes.names`.
pub type ClassId = Int

// `names` is in the order that the rules first give them, and ends with `no_class`.
pub type Classes { pub readonly names: List<Text>, rules: List<Rule> }

const no_class = "(no class)"

data Rule { class: ClassId, condition: Condition }
type Condition = species(List<Text>) | all_of(List<Test>) | otherwise
type Test = has(List<Group>, Certainty) | only(List<Element>) | uncombined | negated(Test)

data BadRule { problem: Text }

// Each line is a class, a colon and a condition.
pub fn Classes.read(text: Str, reference: Reference) -> Classes {
  var classes = Classes { names: [], rules: [] }, mistakes = List<Mistake>()
  for (line, content) in input.content_lines(text) {
    classes.add_rule(content, reference) catch e {
      mistakes.push(Mistake { line, problem: e.problem })
    }
  }

  input.refuse_any(mistakes)
  classes.names.push(no_class)
  classes
}

fn Classes.add_rule(edit self, line: Str, reference: Reference) {
  (written, rest) = line.cut(':')
  name = input.tidy(written)
  if name.is_empty() or name_key(name) == no_class {
    fail BadRule { problem: "expected the name of a class" }
  }

  words = rest else fail BadRule { problem: "expected a class, a colon and a condition" }
  condition = read_condition(input.tidy(words), reference)
  if @rules.any(rule => rule.condition is :otherwise) and needs_formula(condition, reference) {
    fail BadRule { problem: "no species gets past the \"otherwise\" above this rule" }
  }

  class = @names.find_where(known => name_key(known) == name_key(name)) else @names.size
  if class == @names.size { @names.push(name) }
  @rules.push(Rule { class, condition })
}

// Whether every species that the condition could fit has a formula.
fn needs_formula(condition: Condition, reference: Reference) -> Bool {
  :species(names) = condition else return true
  not reference.species.any(species => species.chemistry is none and names.has(species.name))
}

fn read_condition(text: Str, reference: Reference) -> Condition {
  if text == "otherwise" { return :otherwise }
  if text.strip_prefix("species ") is some(names) {
    return :species(input.split_names(names, ';').map(name => listed_name(name, reference)))
  }

  :all_of(text.split_text(" and ").map(part => read_test(part)))
}

fn listed_name(name: Str, reference: Reference) -> Text {
  id = reference.find_species(name) else fail BadRule { problem: "{name} isn't a listed species" }
  reference.species[id].name
}

fn read_test(text: Str) -> Test {
  positive = text.strip_prefix("not ") else return read_plain_test(text)
  :negated(read_plain_test(positive))
}

fn read_plain_test(text: Str) -> Test {
  if text == "uncombined" { return :uncombined }
  if text.strip_prefix("has ") is some(list) { return :has(read_groups(list), :always) }
  if text.strip_prefix("may have ") is some(list) { return :has(read_groups(list), :sometimes) }
  if text.strip_prefix("lacks ") is some(list) {
    return :negated(:has(read_groups(list), :sometimes))
  }

  if text.strip_prefix("only ") is some(list) { return :only(read_elements(list)) }
  fail BadRule { problem: "expected has, may have, lacks, only or uncombined at \"{text}\"" }
}

fn read_groups(list: Str) -> List<Group> {
  list.split(',').map(part => {
    groups.read_group(part.trim())
      else fail BadRule { problem: "\"{part.trim()}\" isn't an element, or a group such as CO3" }
  })
}

fn read_elements(list: Str) -> List<Element> {
  list.split(',').map(part => {
    elements.from_symbol(part.trim())
      else fail BadRule { problem: "\"{part.trim()}\" isn't an element" }
  })
}

// The class of a species that no rule fits.
pub fn Classes.unclassified(self) -> ClassId { @names.size - 1 }

pub fn Classes.classify(self, species: Species) -> ClassId {
  // The first rule that fits decides.
  claim every at, rule in @rules {
    if describes(rule.condition, species)
        and not any earlier in @rules[..at] { describes(earlier.condition, species) } {
      result == rule.class
    }
  }

  claim if not any rule in @rules { describes(rule.condition, species) } {
    result == @unclassified()
  }

  @rules.first_where(rule => rule.fits(species))?.class else @unclassified()
}

// What each condition means in README.md. It looks only at the species' name and parsed formula.
spec fn describes(condition: Condition, species: Species) -> Bool {
  if condition is :species(names) {
    return any name in names { name == species.name }
  }

  known = species.chemistry else return false
  if condition is :all_of(tests) {
    return every test in tests { is_true_of(test, known.formula) }
  }

  true
}

spec fn is_true_of(test: Test, formula: Formula) -> Bool {
  match test {
    :has(wanted, certainty) => groups.is_there(formula, wanted, certainty)
    :only(allowed) => every element: Element {
      allowed.has(element) or not is_written_in(formula, element)
    }
    :uncombined => not has_chain(formula)
    :negated(inner) => not is_true_of(inner, formula)
  }
}

spec fn has_chain(formula: Formula) -> Bool {
  formula is :chain(_)
    or (formula is :choice(options) and any option in options { has_chain(option) })
}

// Without a formula, a species can only be classified by name.
fn Rule.fits(self, species: Species) -> Bool {
  claim result == describes(@condition, species)

  match @condition {
    :species(names) => names.has(species.name)
    :all_of(tests) => species.chemistry is some(known) and tests.all(test => test.passes(known))
    :otherwise => species.chemistry is not none
  }
}

fn Test.passes(self, chemistry: Chemistry) -> Bool {
  claim result == is_true_of(self, chemistry.formula)

  match self {
    :has(wanted, certainty) => groups.has_any(chemistry.formula, wanted, certainty)
    :only(allowed) => {
      chemistry.composition.required.all(element => allowed.has(element))
        and chemistry.composition.optional.all(element => allowed.has(element))
    }
    :uncombined => is_uncombined(chemistry.formula)
    :negated(inner) => not inner.passes(chemistry)
  }
}

// Whether the formula is one element, as S8 is, or a choice of single elements, as (Au,Ag) is.
fn is_uncombined(formula: Formula) -> Bool {
  claim result == not has_chain(formula)

  match formula {
    :atom(_, _) | :vacancy => true
    :choice(options) => options.all(option => is_uncombined(option))
    :chain(_) => false
  }
}
