// Refuses spellings that the grammar would accept, but that may mean something else.
part of formula

const dots = ascii_set("*.")
const before_water = ascii_set("0123456789/+-nxyz([\{ ")

const polytype_frames: List<(Ascii, Text)> = [('-', ""), ('(', ")"), ('[', "]"), ('{', "}")]

// The endings of `MoS2-2H` and `ZnS(2H1)` would pass for a range or a bracket, and add an element.
fn ends_in_polytype(text: Str) -> Bool {
  // The plain spelling drops a raised sign, but that's what makes `(2H⁺)` an ion.
  signed = text.replace("⁺", "^").replace("⁻", "^")
  plain = plain_spelling(signed).replace("—", "-").replace(" ", "")
  polytype_frames.any(((open, close)) => {
    unclosed = plain.strip_suffix(close) else return false
    suffix = unclosed.cut_last(open).1 else return false
    suffix.trim_chars(digits) is "H" | "C" and digits.has(suffix[0])
  })
}

// Old books raise their counts, as in `SiO²`. A charge has a sign beside its number.
fn has_raised_count(text: Str) -> Bool {
  var has_number = false, has_sign = false
  for char in "{text} ".chars {
    match char {
      '⁰' | '¹' | '²' | '³' | '⁴'..='⁹' => has_number = true
      '⁺' | '⁻' | '+' | '-' | '–' | '−' => has_sign = true
      else => {
        if has_number and not has_sign { return true }
        (has_number, has_sign) = (false, false)
      }
    }
  }

  false
}

// Twenty hydrogens are possible in an organic mineral, but not by themselves after a dot.
fn has_mistyped_water(text: Str) -> Bool {
  sections = text.split_in(dots).list()
  sections[1..].any(section => section[section.skip(0, before_water)..].starts_with("H20"))
}

fn has_decimal_comma(text: Str) -> Bool {
  for at in 0..text.size {
    if text.bytes[at..] is ['0'..='9', ',', '0'..='9', ..] { return true }
  }

  false
}

// A bare sign may be there to join two compounds, as in `CaSO4+2H2O` and `Au-Ag`.
fn refuse_joining_sign(start: Scanner, suffix: Str) {
  if suffix.find_in(signs) is none { return }

  var after = scan.new(start.rest[suffix.size..])
  after.skip_while(spaces)
  if suffix.ends_with("-") and not suffix.ends_with("--") and starts_part(after) {
    fail unexpected(start, "expected a series written as (Mg,Fe), or a charge as ^2-^,")
  }

  after.skip_while(decimal_digits)
  if after.rest.starts_with("H2O") {
    fail unexpected(after, "expected a dot, and not a sign, before the water")
  }
}

fn starts_part(input: Scanner) -> Bool { input.peek() is some('A'..='Z' | '(' | '[' | '{' | '□') }

fn has_group(part: Formula) -> Bool {
  part is :chain(_) or (part is :choice(options) and options.any(option => has_group(option)))
}
