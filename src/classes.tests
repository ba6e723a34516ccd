import ./fixtures { mistakes_from }

const rules = """
  # The order matters.
  Oxides: species quartz; Limonite
  Elements: uncombined
  Alloys: only Fe, Ni
  Silicates: has Si and has O
  Carbonates: has CO3
  Hydrous sulfates: has SO4 and has H2O
  Sulfates: has SO4
  Sulfides: has S, Se, Te and lacks O
  Perhaps fluorides: may have F and not has F
  OXIDES: has O
  """

fn reference_with(formula: Str) -> Reference {
  Reference.read("""
    name,status,formula,refers to
    Sample,species,"{formula}",
    Quartz,species,SiO2,
    Limonite,species,,
    Amethyst,variety,,Quartz
    """)
}

fn class_of(formula: Str) -> Text {
  reference = reference_with(formula)
  classes = Classes.read(rules, reference)
  classes.names[classes.classify(reference.species[0])]
}

test class_of {
  "S8"              => "Elements"
  "(Au,Ag)"         => "Elements"
  "Ni3Fe"           => "Alloys"
  "Ni3(Fe,Co)"      => "(no class)"
  "Ca5(SiO4)2(CO3)" => "Silicates"
  "CaCO3"           => "Carbonates"
  "CaSO4·2H2O"      => "Hydrous sulfates"
  "CaSO4"           => "Sulfates"
  "Pb(S,Se)"        => "Sulfides"
  "Sb2S2(O,S)"      => "(no class)"
  "Mg(OH,F)2"       => "Perhaps fluorides"
  "BiOF"            => "Oxides"
  ""                => "(no class)"
}

test "a rule that names a species goes ahead of the chemistry below it, and needs no formula" {
  reference = reference_with("Au")
  classes = Classes.read(rules, reference)
  expect classes.names[0] == "Oxides" and classes.names.size == 10
  expect reference.species.map(species => classes.classify(species)) == [1, 0, 0]
}

test "otherwise takes every species that has a formula" {
  reference = reference_with("Au")
  classes = Classes.read("Oxides: has O\nOthers: otherwise", reference)
  expect reference.species.map(species => classes.names[classes.classify(species)])
    == ["Others", "Oxides", "(no class)"]
}

fn mistakes_in(text: Str) -> Text {
  mistakes_from(() => Classes.read(text, reference_with("Au")))
}

test mistakes_in {
  ""                       => ""
  "Oxides\n: has O"        => "1: expected a class, a colon and a condition | 2: expected the name of a class"
  "A: with O"              => `1: expected has, may have, lacks, only or uncombined at "with O"`
  "A: has O and S"         => `1: expected has, may have, lacks, only or uncombined at "S"`
  "A: has O or S"          => `1: "O or S" isn't an element, or a group such as CO3`
  "A: has F Cl"            => `1: "F Cl" isn't an element, or a group such as CO3`
  "A: only Fe,"            => `1: "" isn't an element`
  "A: species Amethyst"    => "1: Amethyst isn't a listed species"
  "A: otherwise\nB: has O" => `2: no species gets past the "otherwise" above this rule`
}

test "an amount is refused before an element or a group, as it is after brackets" {
  wanted = each("H2O", "S", "S2")
  after = "({wanted})7"
  for condition in ["has", "may have", "lacks", "only", "not has", "has O and lacks", "has F,"] {
    refusal = mistakes_in("A: {condition} {after}")
    expect refusal.contains(after)
    for amount in ["1", "2", "12", "₇", "n", "2n", "x", "0.5", "7 "] {
      expect mistakes_in("A: {condition} {amount}{wanted}")
        == refusal.replace(after, "{amount}{wanted}")
    }
  }
}

const samples: List<Text> = ["(Au,Ag)", "FeS2", "(Zn,Fe)S", "CaSO4", "Pb(S,Cr)O4", ""]

// Each condition has an x for each of the samples that it fits, worked out by hand.
table Clause  | text: Str          | fitting: Str {
  uncombined  | "uncombined"       | "x....."
  has_iron    | "has Fe"           | ".x...."
  has_either  | "has Zn, Fe"       | ".xx..."
  has_sulfate | "has SO4"          | "...x.."
  has_a_group | "has SO4, CrO4"    | "...xx."
  may_have    | "may have SO4, Ag" | "x..xx."
  lacks       | "lacks Fe, Cr"     | "x..x.."
  only        | "only Fe, S, Au"   | ".x...."
  only_more   | "only Zn, Fe, S"   | ".xx..."
}

data Term { clause: Clause, is_negated: Bool }
type Terms = List<Term> where 1 <= it.size <= 2
type ClassName = Int where 0 <= it < 3
data Line { class: ClassName, terms: Terms }

fn Line.text(self) -> Text {
  terms = @terms.map(term => "{if term.is_negated { "not " } else { "" }}{term.clause.text}")
  "Class {@class}: {terms.join(" and ")}\n"
}

test "the first of the written rules that fits gives the class" (lines: List<Line>) {
  rows = List.filled_by(samples.size, at => "S{at},species,\"{samples[at]}\",\n")
  reference = Reference.read("name,status,formula,refers to\n{rows.join("")}")
  classes = Classes.read(lines.map(line => line.text()).join(""), reference)
  for at, species in reference.species {
    first = lines.first_where(line => {
      samples[at] != ""
        and line.terms.all(term => (term.clause.fitting[at] == 'x') != term.is_negated)
    })

    expect classes.names[classes.classify(species)]
      == if first is some(line) { "Class {line.class}" } else { "(no class)" }
  }
}

test "rules whose lines end in CR aren't all one comment" {
  expect Classes.read("# Mine\rOxides: has O\r", reference_with("Au")).names.has("Oxides")
}

test "a species with no formula can be named below otherwise" {
  expect mistakes_in("Others: otherwise\nOxides: species Limonite") == ""
}

// Limonite is the only species with no formula.
table Wording | text: Str {
  chemical    | "has O"
  otherwise   | "otherwise"
  quartz      | "species Quartz"
  limonite    | "species Limonite"
  both        | "species Quartz; Limonite"
}

test "a rule is refused just if an otherwise takes all that it could fit" (
  wordings: List<Wording>,
) {
  var refused = List<Text>()
  for at, wording in wordings {
    if wordings[..at].has(:otherwise) and wording is not :limonite | :both {
      refused.push("{at + 1}: no species gets past the \"otherwise\" above this rule")
    }
  }

  expect mistakes_in(wordings.map(each => "A: {each.text}\n").join("")) == refused.join(" | ")
}
