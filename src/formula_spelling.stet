// Respells a typeset formula, so that the grammar needs only one form of each digit and sign.
part of formula

// `signed` still has its raised signs, which tell the ion `(2H⁺)` from the polytype `(2H)`. The
// grammar has no use for charges, so it reads `plain`, which lacks them.
data Spelling { written: Str, signed: Text, plain: Text }

fn Spelling.of(written: Str) -> Spelling {
  signed = respell(written)
  plain = signed.replace("⁺", "").replace("⁻", "")
  Spelling { written, signed, plain }
}

// Gives each typeset character its keyboard form. Raised digits go, and raised signs stay.
fn respell(text: Str) -> Text {
  var typed = ""
  chars = text.char_list()
  for at, char in chars {
    match char {
      '₀'..='₉' => typed.add_int(Int(char) - Int('₀'))
      // A decimal's digits would be lowered on both sides, unlike those of `CuSO₄.3Cu(OH)₂`.
      '.' if at > 0 and chars[at - 1..] is ['₀'..='₉', '.', '0'..='9', ..] => typed.add("*")
      '⁰' | '¹' | '²' | '³' | '⁴'..='⁹' | '_' | 'Σ' => {}
      '·' | '•' | '∙' | '⋅' => typed.add("*")
      '–' | '−' | '₋' => typed.add("-")
      '₊' => typed.add("+")
      'ₓ' => typed.add("x")
      'ₙ' => typed.add("n")
      '☐' | '◻' | '▢' => typed.add("□")
      else => typed.push_char(if char.is_space() { ' ' } else { char })
    }
  }

  typed
}
