import ./fixtures { lowered, raised }

// Spells out the tree, with a bracket for each chain and a ? for a count that isn't a whole number.
fn outline(formula: Formula) -> Text {
  match formula {
    :atom(element, some(1)) => "{elements.symbol(element)}"
    :atom(element, some(count)) => "{elements.symbol(element)}{count}"
    :atom(element, none) => "{elements.symbol(element)}?"
    :vacancy => "□"
    :chain(parts) => "[{parts.map(part => outline(part)).join(" ")}]"
    :choice(options) => "({options.map(option => outline(option)).join("|")})"
  }
}

fn read_as(text: Str) -> Text {
  formula = parse(text) catch e { return e.reason }
  outline(formula)
}

test "elements, counts and brackets" {
  expect read_as("Au") == "Au"
  expect read_as("CO") == "[C O]" and read_as("Co") == "Co"
  expect read_as("CaMg(CO3)2") == "[Ca Mg [C O3]]"
  expect read_as("K\{Al2[Si3AlO10]}(OH)2") == "[K [Al2 [Si3 Al O10]] [O H]]"
  expect read_as(" Ca (REE) F5 ") == "[Ca REE F5]"
  expect read_as("Be₃Al₂Si₆O₁₈") == "[Be3 Al2 Si6 O18]"
}

test "water, however its dot is typed" {
  dot = each("·", "•", "⋅", "*", ".", " · ", " . ")
  amount = each("", "2", "12", "0.5", "1/2", "10-12", "2.5–3", "n")
  expect read_as("CaSO4{dot}{amount}H2O") == "[[Ca S O4] [H2 O]]"
  expect read_as("CaSO4{dot}{amount}(H2O)") == "[[Ca S O4] [H2 O]]"
}

test "interchangeable elements and vacancies" {
  expect read_as("(Mg,Fe)2SiO4") == "[(Mg2|Fe2) Si O4]"
  expect read_as("Ca5(PO4)3(F, Cl, OH)") == "[Ca5 [P O4] (F|Cl|[O H])]"
  expect read_as("(☐,Na)[]Mg") == "[(□|Na) □ Mg]"
  expect read_as("Au,Ag") == "(Au|Ag)"
}

test "amounts that vary" {
  expect read_as(each("Fe1-xS", "Fe(1-x)S", "Fe₁₋ₓS", "Fe1+xS", "Fe0.9S", "Fe2-3S")) == "[Fe? S]"
  expect read_as(each("NaxS", "Na2xS", "Nax/2S", "Na0-2S", "Na0.0-0.3S")) == "[(Na?|□) S]"
  expect read_as("SiO2·0-2H2O") == "[[Si O2] ([H2 O]|□)]"
  expect read_as("3CaO·Al2O3") == "[[Ca O] [Al2 O3]]"
}

test "a charge isn't a count" {
  text = each("Fe2+Fe3+2O4", "Fe²⁺Fe³⁺₂O₄", "Fe^2+^Fe^3+^_2_O_4_", "Fe++Fe+++2O4")
  expect read_as(text) == "[Fe Fe2 O4]"
  expect read_as("(NH4)+Cl-") == "[[N H4] Cl]"
}

test read_as {
  ""           => "expected an element at the end"
  "Ca(CO3"     => `expected ")" at the end`
  "Ca(CO3]"    => `expected ")" at "]"`
  "CaCO3)"     => `expected an element at ")"`
  "(Fe,)S"     => `expected an element at ")S"`
  "CaSO4·"     => "expected an element at the end"
  "CaSO4 2H2O" => `expected an element at "2H2O"`
  "NaCi"       => `unknown element at "Ci"`
  "FnS"        => `unknown element at "FnS"`
  "quartz"     => `expected an element at "quartz"`
  "Na0-S"      => `expected the letter O or an amount above zero at "0-S"`
  "Si02"       => `expected the letter O or an amount above zero at "02"`
}

expect read_as("(".repeat(5000)) == "its brackets are nested too deeply"

table Piece | text: Str {
  iron      | "Fe"
  water     | "H2O"
  open      | "("
  close     | ")"
  comma     | ","
  period    | "."
  zero      | "0"
  two       | "2"
  plus      | "+"
  minus     | "-"
  caret     | "^"
  unknown   | "x"
  vacancy   | "□"
  accent    | "é"
}

test "a formula that's accepted keeps every element that was written" (pieces: List<Piece>) {
  text = pieces.map(piece => piece.text).join("")
  formula = parse("Cu{text}") catch _ { return }
  expect outline(formula).count("Fe") == text.count("Fe")
  expect outline(formula).count("O") == text.count("O")
}

test "an oxidation state isn't iodine or vanadium" {
  expect read_as("Fe(II)Fe(III)2O4") == "[Fe Fe2 O4]"
  expect read_as("Mn(IV)O2") == "[Mn O2]" and read_as("Ca(IO3)2") == "[Ca [I O3]]"
}

test "water that's typed with a zero is refused" {
  expect read_as(each("CaSO4.2H20", "CaSO4 · 2(H20)", "SiO2·nH20", "SiO2·y[H20]"))
    == "H20 has a zero for the letter O"
  expect read_as("C18H20") == "[C18 H20]"
}

test "a comma that may not be a choice is refused" {
  expect read_as(each("Ca1,5SiO4", "K(Si2,5Al1,5O10)", "CuSO4,5H2O"))
    == "a comma between digits is unclear: write 1.5, ·2H2O or (CO3, 2Cl)"
  expect read_as(each("MgSO4,H2O", "CaSO4, 2H2O", "Zn,FeS"))
    == "interchangeable parts need brackets, and water needs a dot"
  expect read_as("Pb2(CO3, 2Cl)") == "[Pb2 ([C O3]|Cl)]"
}

// The tests below write one formula in two ways: as README.md does, and as another source might.
// The other spelling may be refused, but it mustn't be read as something else.
fn is_misread(spelling: Str, meant: Str) -> Bool {
  right = outline(parse(meant))
  formula = parse(spelling) catch _ { return false }
  outline(formula) != right
}

table Part  | text: Str {
  iron      | "Fe"
  sulfur    | "S"
  oxygen    | "O"
  hydroxide | "(OH)"
  either    | "(Na,K)"
}

type Count = Int where 1 <= it <= 12
type Compound = List<(Part, Count)> where 1 <= it.size <= 3

fn written(compound: Compound) -> Text {
  compound.map(((part, count)) => part.text + if count == 1 { "" } else { "{count}" }).join("")
}

test "a comma for a point or a dot is never misread" (left: Compound, right: Compound) {
  for (open, close) in [("", ""), ("K(", ")2")] {
    meant = "{open}{written(left)}Al1.5{written(right)}{close}"
    expect not is_misread(meant.replace(".", ","), meant)
  }

  for amount in ["", "2", "n"] {
    meant = "{written(left)}·{amount}H2O"
    for comma in [",", ", "] { expect not is_misread(meant.replace("·", comma), meant) }
  }

  expect not is_misread("Zn,Fe{written(right)}", "(Zn,Fe){written(right)}")
}

test "a sign that joins two compounds isn't a charge or a range" {
  expect read_as("Mg2SiO4-Fe2SiO4")
    == `expected a series written as (Mg,Fe), or a charge as ^2-^, at "4-Fe2SiO4"`
  expect read_as(each("CaSO4+2H2O", "CaSO4-2H2O", "CaSO4+xH2O"))
    == `expected a dot, and not a sign, before the water at "H2O"`
  expect read_as("Pb2+2(S6+O3S2-)(S3)-·H2O") == "[[Pb2 [S O3 S] S3] [H2 O]]"
  expect read_as(each("S^2-^Fe^2+^H2O", "S²⁻Fe²⁺H2O")) == "[S Fe H2 O]"
}

test "compounds that a sign joins are never misread" (left: Compound, right: Compound) {
  (first, second) = (written(left), written(right))
  for dash in ["-", "–", "- ", " - "] {
    expect not is_misread("{first}{dash}{second}", "({first},{second})")
    expect not is_misread("K({first}{dash}{second})", "K({first},{second})")
  }

  for sign in ["+", "-", " + "] {
    for amount in ["", "2", "2 ", "0.5", "n", "x", "0-2"] {
      expect not is_misread("{first}{sign}{amount}H2O", "{first}·{amount}H2O")
    }
  }
}

test "a count isn't thrown away as a charge" {
  expect read_as("Na+NO3-") == "[Na N O3]" and read_as("(NH4+,K+)Cl") == "[([N H4]|K) Cl]"
  expect read_as("Ca2+CO32-") == `expected a count and a charge written as O3^2-^ at "32-"`
  expect read_as("CaCO³")
    == "a raised number has no sign: write a count as CO3, or a charge as Fe³⁺"
  expect read_as("Fe⁺³(O2-,F1-)") == "[Fe (O|F)]" and read_as("Fe²+O") == "[Fe O]"
}

test "a group keeps its count, however it and its charge are typed" {
  atoms = each("SO", "NH", "BF")
  for count in 2..=12 {
    meant = "K({atoms}{count})"
    expect not is_misread(raised(meant), meant)
    for charge in ["+", "-", "2+", "2-", "3-"] {
      for marked in ["^{charge}^", raised(charge)] {
        expect read_as("K({atoms}{count}{marked})") == read_as(meant)
      }

      // O2- is how the oxide ion is written, as NOTES.md says.
      bare = "K({atoms}{count}{charge})"
      expect is_misread(bare, meant) == (bare == "K(SO2-)")
    }
  }
}

test "a Roman numeral adds no iodine or vanadium" {
  expect read_as("Fe (II)O") == "[Fe O]" and read_as("As (V)2O5") == "[As2 O5]"
  expect read_as("FeIIO") == `expected an oxidation state written as Fe(II) at "IIO"`
  expect read_as("Fe(II,III)3O4") == `expected an oxidation state written as Fe(II) at "II,III)3O4"`
  expect read_as("VIr3") == "[V Ir3]" and read_as("Pb5(VO4)3I") == "[Pb5 [V O4] I]"
}

test "an oxidation state is never misread, however it's set off" (rest: Compound) {
  meant = "Mn{written(rest)}"
  for state in ["I", "II", "III", "IV", "V", "VI", "VII", "VIII"] {
    for space in ["", " "] {
      expect read_as("Mn{space}({state}){written(rest)}") == read_as(meant)
    }

    // Outside round brackets, a lone I or V is the element.
    if state.size == 1 { continue }
    for spelling in [state, " {state} ", "[{state}]", "^{state}^", "( {state} )", "(I,{state})"] {
      expect not is_misread("Mn{spelling}{written(rest)}", meant)
      expect not is_misread("{spelling}{meant}", meant)
    }
  }
}

test "a period between a lowered and a full-size digit is a dot" {
  expect read_as("CuSO₄.3Cu(OH)₂") == "[[Cu S O4] [Cu [O H]]]"
}

test "lowered counts tell a dot from a decimal point" (left: Compound, right: Compound) {
  (first, second) = (lowered(written(left)), lowered(written(right)))
  for amount in ["", "3", "12", "0.5", "0-2", "x"] {
    expect read_as("{first}.{amount}{second}") == outline(parse("{first}·{amount}{second}"))
  }

  meant = "{written(left)}O3.5{written(right)}"
  expect read_as(lowered(meant)) == outline(parse(meant))
}

test "iodine in brackets after a group isn't dropped as an oxidation state" {
  expect read_as(each("Pb5(PO4)3(I)", "Pb5 (PO4)3 (I)"))
    == "(I) or (V) after a group is unclear: write the element without brackets"
}

test "no element is lost by bracketing it after a group" {
  group = each("(PO4)", "(PO4)3", "(PO4)3 ", "(PO4,AsO4)3", "(F,OH)")
  for element in 0..elements.count {
    symbol = elements.symbol(element)
    expect not is_misread("Pb5{group}({symbol})", "Pb5{group}{symbol}")
  }
}

test "a polytype's suffix is refused, however it's typed" (compound: Compound, layers: Count) {
  for symmetry in ["H", "C", "H1", "C12", "H₂", "H_1_"] {
    for (open, close) in [
      ("-", ""),
      ("–", ""),
      ("−", ""),
      ("—", ""),
      (" - ", " "),
      ("(", ")"),
      (" [", "]"),
      ("\{", "}"),
      ("-( ", " )"),
    ] {
      for base in [written(compound), lowered(written(compound)), "Fe²⁺{written(compound)}·2H2O"] {
        expect read_as("{base}{open}{layers}{symmetry}{close}").contains("polytype")
      }
    }
  }
}

test "an ending that's only like a polytype's is still read" {
  expect read_as(each("Fe(2-3)C", "Fe2-2.5C", "Fe2-3C⁴⁻", "Fe1-xC")) == "[Fe? C]"
  expect read_as("Fe3C") == "[Fe3 C]" and read_as("Cu1.8-2S") == "[Cu? S]"
  expect read_as("Na1-2Cl") == "[Na? Cl]" and read_as("Na1-2CO3") == "[Na? C O3]"
  expect read_as(each("ZnS(H)", "ZnS(2H+)", "ZnS(2H⁺)")) == "[Zn S H]"
  expect read_as("Zn(Fe, 2H)") == "[Zn (Fe|H)]" and read_as("ZnS·2H") == "[[Zn S] H]"
}
