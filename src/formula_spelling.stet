// Respells a typeset formula, so that the rest of the parser only meets keyboard characters.
part of formula

// Gives each typeset sign its keyboard form. Superscripts are charges, which nothing here uses.
fn plain_spelling(text: Str) -> Text {
  var plain = ""
  chars = text.char_list()
  for at, char in chars {
    match char {
      '₀'..='₉' => plain.add_int(Int(char) - Int('₀'))
      // A decimal's digits would be lowered on both sides, unlike those of `CuSO₄.3Cu(OH)₂`.
      '.' if at > 0 and chars[at - 1..] is ['₀'..='₉', '.', '0'..='9', ..] => plain.add("*")
      '⁰' | '¹' | '²' | '³' | '⁴'..='⁻' | '_' | 'Σ' => {}
      '·' | '•' | '∙' | '⋅' => plain.add("*")
      '–' | '−' | '₋' => plain.add("-")
      '₊' => plain.add("+")
      'ₓ' => plain.add("x")
      'ₙ' => plain.add("n")
      '☐' | '◻' | '▢' => plain.add("□")
      else => plain.push_char(if char.is_space() { ' ' } else { char })
    }
  }

  plain
}
