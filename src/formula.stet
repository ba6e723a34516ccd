// Reads a chemical formula into a tree of what it's made of. This file has the grammar.
part formula_spelling, formula_refusals, formula_amounts

import scan { Scanner }
import ./chemistry { can_be_made, is_written_in }
import ./elements { Element }

// An atom's count is none unless it's a fixed whole number. A part that may be absent is a choice
// between that part and a vacancy. A bracket's own count isn't kept, as nothing asks for it.
pub type Formula =
  | atom(element: Element, count: Int?)
  | vacancy
  | chain(List<Formula>)
  | choice(List<Formula>)

pub data Unreadable { reason: Text }

const digits = ascii_set("0123456789")
const spaces = ascii_set(" ")

pub fn parse(text: Str) -> Formula {
  spelling = Spelling.of(text)
  refuse_unclear_spelling(spelling)

  var input = scan.new(spelling.plain)
  options = parse_options(edit input) catch TooDeep(_) {
    fail Unreadable { reason: "its brackets are nested too deeply" }
  }

  if not input.is_at_end() { fail unexpected(input, "expected an element") }
  refuse_unbracketed_choice(options)
  choice_of(options)
}

fn unexpected(input: Scanner, problem: Str) -> Unreadable {
  place = if input.is_at_end() { "the end" } else { "\"{input.rest}\"" }
  Unreadable { reason: "{problem} at {place}" }
}

// Reads interchangeable parts, such as `OH,F`.
fn parse_options(edit input: Scanner) -> List<Formula> {
  max_depth 64  // Real formulas nest three or four deep. This only protects the stack.

  var options: List<Formula> = [parse_sections(edit input)]
  while input.eat(",") { options.push(parse_sections(edit input)) }
  options
}

// Reads parts that are joined by dots, such as `CaSO4·2H2O`.
fn parse_sections(edit input: Scanner) -> Formula {
  var sections = List<Formula>()
  loop {
    input.skip_while(spaces)
    amount = parse_amount(edit input, is_leading: true)
    sections.push(with_presence(parse_chain(edit input), amount))
    if not input.eat("*") and not input.eat(".") { return chain_of(sections) }
  }
}

fn parse_chain(edit input: Scanner) -> Formula {
  var parts = List<Formula>()
  loop {
    input.skip_while(spaces)
    part = parse_part(edit input) else break
    amount = parse_amount_and_charge(edit input, part)
    parts.push(with_presence(with_count(part, amount.count), amount))
  }

  if parts.is_empty() { fail unexpected(input, "expected an element") }
  chain_of(parts)
}

// Reads an element, a vacancy or a bracket, or returns none if something else comes next.
fn parse_part(edit input: Scanner) -> Formula? {
  if input.eat("□") or input.eat("[]") { return :vacancy }
  for (open, close) in [("(", ")"), ("[", "]"), ("\{", "}")] {
    if input.eat(open) {
      inner = choice_of(parse_options(edit input))
      if not input.eat(close) { fail unexpected(input, "expected \"{close}\"") }
      return inner
    }
  }

  if input.peek_byte() is not some('A'..='Z') { return none }
  refuse_bare_numeral(input)

  for size in [3, 2, 1] {
    symbol = input.rest.first_bytes(size)
    element = elements.from_symbol(symbol) else continue

    // A mistyped symbol, such as Fn or Ci, mustn't pass for a shorter one.
    if continues_symbol(input.rest[symbol.size..]) { break }
    _ = input.eat(symbol)
    return :atom(element, 1)
  }

  fail unexpected(input, "unknown element")
}

// Whether the text begins with a small letter that belongs to the symbol before it. x, y and z
// don't, as they begin an amount, as in `Nax`. n can be an amount too, but `Fn` is likelier to be
// a slip for Fe or Zn.
fn continues_symbol(rest: Str) -> Bool { rest.get(0) is some('a'..='w') }

fn choice_of(take options: List<Formula>) -> Formula {
  if options.size == 1 { options[0] } else { :choice(options) }
}

fn chain_of(take parts: List<Formula>) -> Formula {
  if parts.size == 1 { parts[0] } else { :chain(parts) }
}

// A count after interchangeable atoms belongs to each, so that `(Si,Al)2O7` can hold `Si2O7`.
fn with_count(part: Formula, count: Int?) -> Formula {
  // A count changes neither what's needed nor what's written.
  claim every supply: [Element] { can_be_made(result, supply) == can_be_made(part, supply) }
  claim every element: Element {
    is_written_in(result, element) == is_written_in(part, element)
  }

  match part {
    :atom(element, some(1)) => :atom(element, count)
    :choice(options) => :choice(options.map(option => with_count(option, count)))
    :atom(_, _) | :vacancy | :chain(_) => part
  }
}

fn with_presence(take part: Formula, amount: Amount) -> Formula {
  // A part whose amount may be zero needs nothing, and its elements are still listed.
  claim every supply: [Element] {
    can_be_made(result, supply) == (amount.may_be_zero or can_be_made(old part, supply))
  }

  claim every element: Element {
    is_written_in(result, element) == is_written_in(old part, element)
  }

  if amount.may_be_zero { :choice([part, :vacancy]) } else { part }
}
