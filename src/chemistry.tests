import ./fixtures { lowered }
import ./formula as formulas

// The required elements, a slash, and the optional ones.
fn split(text: Str) -> Text {
  composition = Composition.of(formulas.parse(text))
  [composition.required, composition.optional]
    .map(list => list.map(element => elements.symbol(element)).join(" "))
    .join(" / ")
}

test split {
  "SiO2"                  => "O Si / "
  "CaSO4·2H2O"            => "H O S Ca / "
  "SiO2·nH2O"             => "H O Si / "
  "SiO2·0-2H2O"           => "O Si / H"
  "(Mg,Fe)2SiO4"          => "O Si / Mg Fe"
  "(Au,Ag)"               => " / Ag Au"
  "Ca5(PO4)3(F,Cl,OH)"    => "O P Ca / H F Cl"
  "Fe(Fe,Ni)2S4"          => "S Fe / Ni"
  "Pb(SO4,CrO4)"          => "O Pb / S Cr"
  "(□,Na)Mg[(Si,Al)O3,F]" => "Mg / O F Na Al Si"
  "KxMn1-xO2"             => "O Mn / K"
}

// Each kind of amount, and whether NOTES.md lets it be zero.
table Quantity    | text: Str  | may_be_zero: Bool {
  one             | ""         | false
  whole           | "3"        | false
  tens            | "10"       | false
  decimal         | "1.5"      | false
  small           | "0.05"     | false
  fraction        | "1/2"      | false
  range           | "2-3"      | false
  range_to_ten    | "1-10"     | false
  small_range     | "0.1-0.3"  | false
  falling_range   | "1-0.75"   | false
  difference      | "1-x"      | false
  long_difference | "2-0.5x-y" | false
  sum             | "1+2x"     | false
  some_number     | "2n"       | false
  from_zero       | "0-2"      | true
  from_decimal    | "0.0-0.3"  | true
  to_fraction     | "0-1/2"    | true
  to_variable     | "0-x"      | true
  to_some_number  | "0-n"      | true
  down_to_zero    | "1-0"      | true
  down_to_decimal | "0.1-0.0"  | true
  nothing         | "0.00"     | true
  no_halves       | "0/2"      | true
  variable        | "x"        | true
  last_variable   | "z"        | true
  multiple        | "2y"       | true
  small_multiple  | "0.5x"     | true
  share           | "x/2"      | true
  variables       | "x+y"      | true
}

type Typeface = plain | bracketed | lowered

fn Quantity.typed(self, typeface: Typeface) -> Text {
  match typeface {
    :plain => @text
    :bracketed => if self is :one { "" } else { "({@text})" }
    :lowered => lowered(@text)
  }
}

test "an amount makes its own part optional just if it may be zero" {
  charge = each("", "²⁺", "^2+^", "(II)")
  for quantity in Quantity.all {
    for typeface in Typeface.all {
      amount = charge + quantity.typed(typeface)
      expect split("KFe{amount}S") == if quantity.may_be_zero { "S K / Fe" } else { "S K Fe / " }
      expect split("K(OH){amount}") == if quantity.may_be_zero { "K / H O" } else { "H O K / " }
    }
  }
}

test "water is optional just if its amount may be zero, however it's typed" {
  dot = each("·", "*", ".", " . ")
  water = each("H2O", " H2O", "(H2O)", "[H2O]", "H₂O")
  for quantity in Quantity.all {
    for typeface in Typeface.all {
      expect split("CaCl2{dot}{quantity.typed(typeface)}{water}")
        == if quantity.may_be_zero { "Cl Ca / H O" } else { "H O Cl Ca / " }
    }
  }
}

// A period before water is a hydrate's dot, unless a bracket makes it a decimal point.
expect split("Na1.0-2H2O") == "Na / H O" and split("Na(1.0-2)H2O") == "H O Na / "

test "the first term of an amount isn't taken for a charge" {
  expect split("Na3-(x+y)CaxKyCl3") == "Na Cl / K Ca"
  expect split("CaAl1+0.5xSiO6") == "O Al Si Ca / "
}

test "an amount that starts above zero is required, whatever terms follow" {
  first = each("1", "3", "12", "1.5", "2-y")
  for factor in ["", "2", "10", "0.5"] {
    for variable in ["x", "n", "z/2"] {
      term = factor + variable
      for rest in ["+{term}", "-{term}", "-({term})", "-(y+{term})", "-({term})-y"] {
        expect split("Fe{first}{rest}S") == "S Fe / " and split("Fe({first}{rest})S") == "S Fe / "
      }
    }
  }
}

// Anorthite, whose sodium falls to nothing as its calcium rises.
expect split("Na0.1-0.0Ca0.9-1.0Al1.9-2.0Si2.1-2.0O8") == "O Al Si Ca / Na"

table Sample | symbol: Str {
  hydrogen   | "H"
  oxygen     | "O"
  sodium     | "Na"
  iron       | "Fe"
}

type Edit =
  | add(Sample, Quantity, Typeface)
  | bracket(Quantity, Typeface)
  | offer(Sample)
  | offer_vacancy
  | hydrate(Quantity)

type Edits = List<Edit> where it.size <= 8

// Writes a formula a piece at a time, and beside it the elements of every crystal that it allows.
test "a written formula requires just the elements that all its crystals have" (edits: Edits) {
  var text = "Fe", crystals: List<List<Sample>> = [[:iron]]
  for change in edits {
    match change {
      :add(sample, quantity, typeface) => {
        text = "[{text}]{sample.symbol}{quantity.typed(typeface)}"
        filled = crystals.map(crystal => crystal + [sample])
        crystals = if quantity.may_be_zero { crystals + filled } else { filled }
      }
      :bracket(quantity, typeface) => {
        text = "({text}){quantity.typed(typeface)}"
        if quantity.may_be_zero { crystals.push([]) }
      }
      :offer(sample) => {
        text = "({text},{sample.symbol})"
        crystals.push([sample])
      }
      :offer_vacancy => {
        text = "(□,{text})"
        crystals.push([])
      }
      :hydrate(quantity) => {
        text = "{text}·{quantity.text}H2O"
        wet = crystals.map(crystal => crystal + [Sample.hydrogen, :oxygen])
        crystals = if quantity.may_be_zero { crystals + wet } else { wet }
      }
    }

    composition = Composition.of(formulas.parse(text))
    for sample in Sample.all {
      element = elements.from_symbol(sample.symbol) else panic("the samples are elements")
      uses = crystals.count(crystal => crystal.has(sample))
      expect composition.required.has(element) == (uses == crystals.size)
      expect composition.optional.has(element) == (0 < uses < crystals.size)
    }
  }
}
