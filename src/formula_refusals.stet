// Refuses spellings that could be read, but that may mean something else.
part of formula

const dots = ascii_set("*.")
const before_water = ascii_set("0123456789/+-nxyz([\{ ")

// The checks of the whole text, which come before the grammar.
fn refuse_unclear_spelling(spelling: Spelling) {
  reason = if ends_in_polytype(spelling.signed) {
    "its ending names a polytype: leave that out, or write a range as Fe(2-3)C"
  } else if has_raised_count(spelling.written) {
    "a raised number has no sign: write a count as CO3, or a charge as Fe³⁺"
  } else if has_mistyped_water(spelling.plain) {
    "H20 has a zero for the letter O"
  } else if has_decimal_comma(spelling.plain) {
    "a comma between digits is unclear: write 1.5, ·2H2O or (CO3, 2Cl)"
  } else {
    return
  }

  fail Unreadable { reason }
}

// What may stand before and after a polytype's suffix. A long dash means nothing anywhere else.
const polytype_frames: List<(Text, Text)> = [
  ("-", ""),
  ("—", ""),
  ("(", ")"),
  ("[", "]"),
  ("\{", "}"),
]

// The suffixes of `MoS2-2H` and `ZnS(2H1)` would pass for a range or a bracket, and add an element.
fn ends_in_polytype(text: Str) -> Bool {
  unspaced = text.replace(" ", "")
  polytype_frames.any(((open, close)) => {
    unclosed = unspaced.strip_suffix(close) else return false
    unclosed.contains(open)
      and unclosed.split_text(open).last() is some(suffix)
      and suffix.trim_chars(digits) is "H" | "C"
      and digits.has(suffix[0])
  })
}

// Old books raise their counts, as in `SiO²`. A charge has a sign beside its number.
fn has_raised_count(text: Str) -> Bool {
  var has_number = false, has_sign = false
  for char in "{text} ".chars {
    match char {
      '⁰' | '¹' | '²' | '³' | '⁴'..='⁹' => has_number = true
      '⁺' | '⁻' | '+' | '-' | '–' | '−' => has_sign = true
      else => {
        if has_number and not has_sign { return true }
        (has_number, has_sign) = (false, false)
      }
    }
  }

  false
}

// Twenty hydrogens are possible in an organic mineral, but not by themselves after a dot.
fn has_mistyped_water(text: Str) -> Bool {
  sections = text.split_in(dots).list()
  sections[1..].any(section => section[section.skip(0, before_water)..].starts_with("H20"))
}

fn has_decimal_comma(text: Str) -> Bool {
  for at in 0..text.size {
    if text.bytes[at..] is ['0'..='9', ',', '0'..='9', ..] { return true }
  }

  false
}

// Without brackets, nothing says how much of `Zn,FeS` is interchangeable.
fn refuse_unbracketed_choice(options: [Formula]) {
  if options.size > 1 and options.any(option => option is not :atom(_, _)) {
    fail Unreadable { reason: "interchangeable parts need brackets, and water needs a dot" }
  }
}

// The numeral in `FeII` would pass for iodine, but `VIr3` has vanadium and iridium.
fn refuse_bare_numeral(input: Scanner) {
  if input.rest.bytes is ['I' | 'V', 'I' | 'V', ..] and not continues_symbol(input.rest[2..]) {
    fail unexpected(input, "expected an oxidation state written as Fe(II)")
  }
}

// `written` is the part's amount and charge, which were read from `start`.
fn refuse_unclear_charge(start: Scanner, written: Str, part: Formula, amount: Amount) {
  if has_group(part) and (written.contains("(I)") or written.contains("(V)")) {
    fail Unreadable {
      reason: "(I) or (V) after a group is unclear: write the element without brackets",
    }
  }

  // Carets or brackets leave no doubt about what a sign is for.
  if written.has('^') or written.ends_with(")") { return }

  refuse_joining_sign(start, written)

  // In `CO32-`, nothing says where the count ends and the charge begins.
  if count_before_sign(part, start.rest) is some(number)
      and number.size > 1
      and amount.count is not none {
    fail unexpected(start, "expected a count and a charge written as O3^2-^")
  }
}

// A bare sign may be there to join two compounds, as in `CaSO4+2H2O` and `Au-Ag`.
fn refuse_joining_sign(start: Scanner, written: Str) {
  if written.find_in(signs) is none { return }

  var after = scan.new(start.rest[written.size..])
  after.skip_while(spaces)
  if written.ends_with("-") and not written.ends_with("--") and starts_part(after) {
    fail unexpected(start, "expected a series written as (Mg,Fe), or a charge as ^2-^,")
  }

  after.skip_while(decimal_digits)
  if after.rest.starts_with("H2O") {
    fail unexpected(after, "expected a dot, and not a sign, before the water")
  }
}

fn starts_part(input: Scanner) -> Bool { input.peek() is some('A'..='Z' | '(' | '[' | '{' | '□') }

fn has_group(part: Formula) -> Bool {
  part is :chain(_) or (part is :choice(options) and options.any(option => has_group(option)))
}
