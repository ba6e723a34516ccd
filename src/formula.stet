// Reads a chemical formula into a tree of what it's made of.
import scan { Scanner }
import ./chemistry { can_be_made, is_written_in }
import ./elements { Element }

// An atom's count is none unless it's a fixed whole number. A part that may be absent is a choice
// between that part and a vacancy. A bracket's own count isn't kept, as nothing asks for it.
pub type Formula =
  | atom(element: Element, count: Int?)
  | vacancy
  | chain(List<Formula>)
  | choice(List<Formula>)

pub data Unreadable { reason: Text }

// The number that follows an element or a bracket, or comes before water.
data Amount { count: Int? = 1, may_be_zero: Bool = false }

const digits = ascii_set("0123456789")
const spaces = ascii_set(" ")
const signs = ascii_set("+-")
const decimal_digits = ascii_set("0123456789.")
const variables = ascii_set("nxyz")
const in_amount = ascii_set("0123456789./+-nxyz")
const dots = ascii_set("*.")
const before_water = ascii_set("0123456789/+-nxyz([\{ ")
const water_spellings: List<Text> = ["H2O", "(H2O)", "[H2O]", "\{H2O}"]

const oxidation_states: List<Text> = [
  "(I)", "(II)", "(III)", "(IV)", "(V)", "(VI)", "(VII)", "(VIII)",
]

pub fn parse(text: Str) -> Formula {
  if ends_in_polytype(text) {
    fail Unreadable {
      reason: "its ending names a polytype: leave that out, or write a range as Fe(2-3)C",
    }
  }

  if has_raised_count(text) {
    fail Unreadable {
      reason: "a raised number has no sign: write a count as CO3, or a charge as Fe³⁺",
    }
  }

  plain = plain_spelling(text)
  if has_mistyped_water(plain) {
    fail Unreadable { reason: "H20 has a zero for the letter O" }
  }

  if has_decimal_comma(plain) {
    fail Unreadable { reason: "a comma between digits is unclear: write 1.5, ·2H2O or (CO3, 2Cl)" }
  }

  var input = scan.new(plain)
  options = parse_options(edit input) catch TooDeep(_) {
    fail Unreadable { reason: "its brackets are nested too deeply" }
  }

  if not input.is_at_end() { fail unexpected(input, "expected an element") }

  // Without brackets, nothing says how much of `Zn,FeS` is interchangeable.
  if options.size > 1 and options.any(option => option is not :atom(_, _)) {
    fail Unreadable { reason: "interchangeable parts need brackets, and water needs a dot" }
  }

  choice_of(options)
}

// Gives each typeset sign its keyboard form. Superscripts are charges, which nothing here uses.
fn plain_spelling(text: Str) -> Text {
  var plain = ""
  chars = text.char_list()
  for at, char in chars {
    match char {
      '₀'..='₉' => plain.add_int(Int(char) - Int('₀'))
      // A decimal's digits would be lowered on both sides, unlike those of `CuSO₄.3Cu(OH)₂`.
      '.' if at > 0 and chars[at - 1..] is ['₀'..='₉', '.', '0'..='9', ..] => plain.add("*")
      '⁰' | '¹' | '²' | '³' | '⁴'..='⁻' | '_' | 'Σ' => {}
      '·' | '•' | '∙' | '⋅' => plain.add("*")
      '–' | '−' | '₋' => plain.add("-")
      '₊' => plain.add("+")
      'ₓ' => plain.add("x")
      'ₙ' => plain.add("n")
      '☐' | '◻' | '▢' => plain.add("□")
      else => plain.push_char(if char.is_space() { ' ' } else { char })
    }
  }

  plain
}

fn unexpected(input: Scanner, problem: Str) -> Unreadable {
  place = if input.is_at_end() { "the end" } else { "\"{input.rest}\"" }
  Unreadable { reason: "{problem} at {place}" }
}

// Reads interchangeable parts, such as `OH,F`.
fn parse_options(edit input: Scanner) -> List<Formula> {
  max_depth 64  // Real formulas nest three or four deep. This only protects the stack.

  var options: List<Formula> = [parse_sections(edit input)]
  while input.eat(",") { options.push(parse_sections(edit input)) }
  options
}

// Reads parts that are joined by dots, such as `CaSO4·2H2O`.
fn parse_sections(edit input: Scanner) -> Formula {
  var sections = List<Formula>()
  loop {
    input.skip_while(spaces)
    amount = parse_amount(edit input, is_leading: true)
    sections.push(with_presence(parse_chain(edit input), amount))
    if not input.eat("*") and not input.eat(".") { return chain_of(sections) }
  }
}

fn parse_chain(edit input: Scanner) -> Formula {
  var parts = List<Formula>()
  loop {
    input.skip_while(spaces)
    part = parse_part(edit input) else break
    amount = parse_suffix(edit input, part)
    parts.push(with_presence(with_count(part, amount.count), amount))
  }

  if parts.is_empty() { fail unexpected(input, "expected an element") }
  chain_of(parts)
}

// Reads an element, a vacancy or a bracket, or returns none if something else comes next.
fn parse_part(edit input: Scanner) -> Formula? {
  if input.eat("□") or input.eat("[]") { return :vacancy }
  for (open, close) in [("(", ")"), ("[", "]"), ("\{", "}")] {
    if input.eat(open) {
      inner = choice_of(parse_options(edit input))
      if not input.eat(close) { fail unexpected(input, "expected \"{close}\"") }
      return inner
    }
  }

  if input.peek_byte() is not some('A'..='Z') { return none }
  if input.rest.bytes is ['I' | 'V', 'I' | 'V', ..] and input.rest.get(2) is not some('a'..='w') {
    fail unexpected(input, "expected an oxidation state written as Fe(II)")
  }

  for size in [3, 2, 1] {
    symbol = input.rest.first_bytes(size)
    element = elements.from_symbol(symbol) else continue

    // A mistyped symbol, such as Fn or Ci, mustn't pass for a shorter one.
    if input.rest.get(symbol.size) is some('a'..='w') { break }
    _ = input.eat(symbol)
    return :atom(element, 1)
  }

  fail unexpected(input, "unknown element")
}

// Reads what follows a part: its amount, with a charge on either side.
fn parse_suffix(edit input: Scanner, part: Formula) -> Amount {
  start = input
  count = count_before_sign(part, input.rest)
  if count is none { skip_charge(edit input) }
  amount = parse_amount(edit input, is_leading: false)
  skip_charge(edit input)

  suffix = input.text_since(start.offset())
  if has_group(part) and (suffix.contains("(I)") or suffix.contains("(V)")) {
    fail Unreadable {
      reason: "(I) or (V) after a group is unclear: write the element without brackets",
    }
  }

  if suffix.has('^') or suffix.ends_with(")") { return amount }

  refuse_joining_sign(start, suffix)
  if count is some(number) and number.size > 1 and amount.count is not none {
    fail unexpected(start, "expected a count and a charge written as O3^2-^")
  }

  amount
}

// A bare sign may be there to join two compounds, as in `CaSO4+2H2O` and `Au-Ag`.
fn refuse_joining_sign(start: Scanner, suffix: Str) {
  if suffix.find_in(signs) is none { return }

  var after = scan.new(start.rest[suffix.size..])
  after.skip_while(spaces)
  if suffix.ends_with("-") and not suffix.ends_with("--") and starts_part(after) {
    fail unexpected(start, "expected a series written as (Mg,Fe), or a charge as ^2-^,")
  }

  after.skip_while(decimal_digits)
  if after.rest.starts_with("H2O") {
    fail unexpected(after, "expected a dot, and not a sign, before the water")
  }
}

// H, O and F have one charge each, so any other number before a sign, as in `NO3-`, is a count.
fn count_before_sign(part: Formula, rest: Str) -> Str? {
  :atom(element, _) = part else return none
  number = rest[..rest.skip(0, digits)]
  if number.is_empty() or not signs.has(try rest.get(number.size)) { return none }
  match elements.symbol(element) {
    "H" | "F" => number
    "O" if not rest.starts_with("2-") => number
    else => none
  }
}

fn has_group(part: Formula) -> Bool {
  part is :chain(_) or (part is :choice(options) and options.any(option => has_group(option)))
}

fn starts_part(input: Scanner) -> Bool { input.peek() is some('A'..='Z' | '(' | '[' | '{' | '□') }

// Skips a charge, such as `2+`, `-`, `^3+^` or `(III)`.
fn skip_charge(edit input: Scanner) {
  var spaced = input
  spaced.skip_while(spaces)
  if oxidation_states.any(state => spaced.eat(state)) {
    input = spaced
    return
  }

  var ahead = input
  has_caret = ahead.eat("^")
  number = ahead.eat_while(digits)
  if number.size > 1 or number == "0" or ahead.eat_while(signs).is_empty() { return }
  if has_caret {
    _ = ahead.eat("^")
  } else if continues_amount(input.rest[ahead.offset() - input.offset() - 1..]) {
    return
  }

  input = ahead
}

// Whether a sign joins two terms, as in `1-x`, `1+x` and `2-3`. In `Fe2+3` it ends a charge.
fn continues_amount(rest: Str) -> Bool {
  match rest.bytes {
    ['-', '0'..='9', ..] => true
    ['-', '(', ..] => bracketed_term(rest[1..]) is not none
    ['+' | '-', ..] => rest.get(rest.skip(1, decimal_digits)) is some(next) and variables.has(next)
    else => false
  }
}

// Returns the `(x+y)` that the text starts with, if it starts with such a term.
fn bracketed_term(text: Str) -> Str? {
  if not text.starts_with("(") { return none }
  end = text.skip(1, in_amount)
  if text.get(end) == ')' and text[..end].find_in(variables) is not none {
    text[..end + 1]
  } else {
    none
  }
}

// Reads an amount such as `2`, `0.5`, `1/2`, `2-3`, `n` or `(1-x)`. If there's none, it's 1.
fn parse_amount(edit input: Scanner, is_leading: Bool) -> Amount {
  var ahead = input
  is_bracketed = ahead.eat("(")
  start = ahead.offset()
  terms = eat_terms(edit ahead, is_leading or is_bracketed)
  first = terms.first() else return Amount {}
  whole = ahead.text_since(start)
  if is_bracketed and not ahead.eat(")") { return Amount {} }

  // This catches the digit typed for the letter, as in Si02.
  if whole == "0" or whole.bytes is ['0', '0'..='9', ..] {
    fail unexpected(input, "expected the letter O or an amount above zero")
  }

  input = ahead
  is_variable = first.bytes.any(byte => byte is 'x'..='z')
  Amount { count: whole.to_int(), may_be_zero: is_variable or terms.any(term => is_zero(term)) }
}

// A range may have its zero at either end, as in `Na1-0Ca0-1`, so this is asked of every term.
fn is_zero(term: Str) -> Bool { term[..term.skip(0, decimal_digits)].to_float() == 0.0 }

// Reads terms that are joined by signs, such as `1-x`, `2-3` or `3-(x+y)`.
fn eat_terms(edit input: Scanner, is_point_decimal: Bool) -> List<Text> {
  first = eat_term(edit input, is_point_decimal)
  if first.is_empty() { return [] }

  var terms: List<Text> = [first]
  while continues_amount(input.rest) {
    input.skip_while(signs)
    if bracketed_term(input.rest) is some(term) {
      terms.push(term)
      _ = input.eat(term)
    } else {
      terms.push(eat_term(edit input, is_point_decimal))
    }
  }

  terms
}

// Reads a number, a variable or both, such as `0.5`, `x`, `2x` or `x/2`.
fn eat_term(edit input: Scanner, is_point_decimal: Bool) -> Str {
  start = input.offset()
  number = input.eat_while(digits)
  if not number.is_empty() and input.rest.bytes is ['.', '0'..='9', ..] {
    if is_point_decimal or number == "0" or not is_water(input.rest[1..]) {
      _ = input.eat(".")
      input.skip_while(digits)
    }
  }

  _ = input.eat("n") or input.eat("x") or input.eat("y") or input.eat("z")
  if input.offset() > start and input.rest.bytes is ['/', '1'..='9', ..] {
    _ = input.eat("/")
    input.skip_while(digits)
  }

  input.text_since(start)
}

// A typewriter has no raised dot, so the period in `CaSO4.2H2O` isn't a decimal point.
fn is_water(rest: Str) -> Bool {
  var ahead = scan.new(rest)
  _ = eat_terms(edit ahead, is_point_decimal: true)
  ahead.skip_while(spaces)
  water_spellings.any(water => ahead.rest.starts_with(water))
}

// Twenty hydrogens are possible in an organic mineral, but not by themselves after a dot.
fn has_mistyped_water(text: Str) -> Bool {
  sections = text.split_in(dots).list()
  sections[1..].any(section => section[section.skip(0, before_water)..].starts_with("H20"))
}

const polytype_frames: List<(Ascii, Text)> = [('-', ""), ('(', ")"), ('[', "]"), ('{', "}")]

// The endings of `MoS2-2H` and `ZnS(2H1)` would pass for a range or a bracket, and add an element.
fn ends_in_polytype(text: Str) -> Bool {
  // The plain spelling drops a raised sign, but that's what makes `(2H⁺)` an ion.
  signed = text.replace("⁺", "^").replace("⁻", "^")
  plain = plain_spelling(signed).replace("—", "-").replace(" ", "")
  polytype_frames.any(((open, close)) => {
    unclosed = plain.strip_suffix(close) else return false
    suffix = unclosed.cut_last(open).1 else return false
    suffix.trim_chars(digits) is "H" | "C" and digits.has(suffix[0])
  })
}

// Old books raise their counts, as in `SiO²`. A charge has a sign beside its number.
fn has_raised_count(text: Str) -> Bool {
  var has_number = false, has_sign = false
  for char in "{text} ".chars {
    match char {
      '⁰' | '¹' | '²' | '³' | '⁴'..='⁹' => has_number = true
      '⁺' | '⁻' | '+' | '-' | '–' | '−' => has_sign = true
      else => {
        if has_number and not has_sign { return true }
        (has_number, has_sign) = (false, false)
      }
    }
  }

  false
}

fn has_decimal_comma(text: Str) -> Bool {
  for at in 0..text.size {
    if text.bytes[at..] is ['0'..='9', ',', '0'..='9', ..] { return true }
  }

  false
}

fn choice_of(take options: List<Formula>) -> Formula {
  if options.size == 1 { options[0] } else { :choice(options) }
}

fn chain_of(take parts: List<Formula>) -> Formula {
  if parts.size == 1 { parts[0] } else { :chain(parts) }
}

// A count after interchangeable atoms belongs to each, so that `(Si,Al)2O7` can hold `Si2O7`.
fn with_count(part: Formula, count: Int?) -> Formula {
  // A count changes neither what's needed nor what's written.
  claim every supply: [Element] { can_be_made(result, supply) == can_be_made(part, supply) }
  claim every element: Element {
    is_written_in(result, element) == is_written_in(part, element)
  }

  match part {
    :atom(element, some(1)) => :atom(element, count)
    :choice(options) => :choice(options.map(option => with_count(option, count)))
    :atom(_, _) | :vacancy | :chain(_) => part
  }
}

fn with_presence(take part: Formula, amount: Amount) -> Formula {
  // A part whose amount may be zero needs nothing, and its elements are still listed.
  claim every supply: [Element] {
    can_be_made(result, supply) == (amount.may_be_zero or can_be_made(old part, supply))
  }

  claim every element: Element {
    is_written_in(result, element) == is_written_in(old part, element)
  }

  if amount.may_be_zero { :choice([part, :vacancy]) } else { part }
}
