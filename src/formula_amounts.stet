// Reads the amounts in a formula, and skips its charges.
part of formula

// The number that follows an element or a bracket, or comes before water.
data Amount { count: Int? = 1, may_be_zero: Bool = false }

const signs = ascii_set("+-")
const decimal_digits = ascii_set("0123456789.")
const variables = ascii_set("nxyz")
const in_amount = ascii_set("0123456789./+-nxyz")
const water_spellings: List<Text> = ["H2O", "(H2O)", "[H2O]", "\{H2O}"]

const oxidation_states: List<Text> = [
  "(I)", "(II)", "(III)", "(IV)", "(V)", "(VI)", "(VII)", "(VIII)",
]

// Reads what follows a part: its amount, with a charge on either side.
fn parse_amount_and_charge(edit input: Scanner, part: Formula) -> Amount {
  start = input
  if count_before_sign(part, input.rest) is none { skip_charge(edit input) }
  amount = parse_amount(edit input, is_leading: false)
  skip_charge(edit input)
  refuse_unclear_charge(start, input.text_since(start.offset()), part, amount)
  amount
}

// H, O and F have one charge each, so any other number before a sign, as in `NO3-`, is a count.
fn count_before_sign(part: Formula, rest: Str) -> Str? {
  :atom(element, _) = part else return none
  number = rest[..rest.skip(0, digits)]
  if number.is_empty() or not signs.has(try rest.get(number.size)) { return none }
  match elements.symbol(element) {
    "H" | "F" => number
    "O" if not rest.starts_with("2-") => number
    else => none
  }
}

// Skips a charge, such as `2+`, `-`, `^3+^` or `(III)`.
fn skip_charge(edit input: Scanner) {
  var spaced = input
  spaced.skip_while(spaces)
  if oxidation_states.any(state => spaced.eat(state)) {
    input = spaced
    return
  }

  var ahead = input
  has_caret = ahead.eat("^")
  number = ahead.eat_while(digits)
  if number.size > 1 or number == "0" or ahead.eat_while(signs).is_empty() { return }
  if has_caret {
    _ = ahead.eat("^")
  } else {
    // The sign that was just read may belong to an amount, as in `1-x`. It's one byte long.
    last_sign = ahead.offset() - 1
    if continues_amount(ahead.text[last_sign..]) { return }
  }

  input = ahead
}

// Whether a sign joins two terms, as in `1-x`, `1+x` and `2-3`. In `Fe2+3` it ends a charge.
fn continues_amount(rest: Str) -> Bool {
  match rest.bytes {
    ['-', '0'..='9', ..] => true
    ['-', '(', ..] => bracketed_term(rest[1..]) is not none
    ['+' | '-', ..] => rest.get(rest.skip(1, decimal_digits)) is some(next) and variables.has(next)
    else => false
  }
}

// Returns the `(x+y)` that the text starts with, if it starts with such a term.
fn bracketed_term(text: Str) -> Str? {
  if not text.starts_with("(") { return none }
  end = text.skip(1, in_amount)
  if text.get(end) == ')' and text[..end].find_in(variables) is not none {
    text[..end + 1]
  } else {
    none
  }
}

// Reads an amount such as `2`, `0.5`, `1/2`, `2-3`, `n` or `(1-x)`. If there's none, it's 1.
fn parse_amount(edit input: Scanner, is_leading: Bool) -> Amount {
  var ahead = input
  is_bracketed = ahead.eat("(")
  start = ahead.offset()
  terms = eat_terms(edit ahead, is_leading or is_bracketed)
  first = terms.first() else return Amount {}
  whole = ahead.text_since(start)
  if is_bracketed and not ahead.eat(")") { return Amount {} }

  // This catches the digit typed for the letter, as in Si02.
  if whole == "0" or whole.bytes is ['0', '0'..='9', ..] {
    fail unexpected(input, "expected the letter O or an amount above zero")
  }

  input = ahead
  is_variable = first.bytes.any(byte => byte is 'x'..='z')
  Amount { count: whole.to_int(), may_be_zero: is_variable or terms.any(term => is_zero(term)) }
}

// A range may have its zero at either end, as in `Na1-0Ca0-1`, so this is asked of every term.
fn is_zero(term: Str) -> Bool { term[..term.skip(0, decimal_digits)].to_float() == 0.0 }

// Reads terms that are joined by signs, such as `1-x`, `2-3` or `3-(x+y)`.
fn eat_terms(edit input: Scanner, is_point_decimal: Bool) -> List<Text> {
  first = eat_term(edit input, is_point_decimal)
  if first.is_empty() { return [] }

  var terms: List<Text> = [first]
  while continues_amount(input.rest) {
    input.skip_while(signs)
    if bracketed_term(input.rest) is some(term) {
      terms.push(term)
      _ = input.eat(term)
    } else {
      terms.push(eat_term(edit input, is_point_decimal))
    }
  }

  terms
}

// Reads a number, a variable or both, such as `0.5`, `x`, `2x` or `x/2`.
fn eat_term(edit input: Scanner, is_point_decimal: Bool) -> Str {
  start = input.offset()
  number = input.eat_while(digits)
  if not number.is_empty() and input.rest.bytes is ['.', '0'..='9', ..] {
    if is_point_decimal or number == "0" or not is_water(input.rest[1..]) {
      _ = input.eat(".")
      input.skip_while(digits)
    }
  }

  _ = input.eat("n") or input.eat("x") or input.eat("y") or input.eat("z")
  if input.offset() > start and input.rest.bytes is ['/', '1'..='9', ..] {
    _ = input.eat("/")
    input.skip_while(digits)
  }

  input.text_since(start)
}

// A typewriter has no raised dot, so the period in `CaSO4.2H2O` isn't a decimal point.
fn is_water(rest: Str) -> Bool {
  var ahead = scan.new(rest)
  _ = eat_terms(edit ahead, is_point_decimal: true)
  ahead.skip_while(spaces)
  water_spellings.any(water => ahead.rest.starts_with(water))
}
