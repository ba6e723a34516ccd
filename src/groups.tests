import ./chemistry { Composition }

fn how_often(text: Str, wanted: Str) -> Str {
  whole = formula.parse(text)
  groups = wanted.words().map(word => read_group(word) else panic("the test's groups are valid"))
  if has_any(whole, groups, :always) { return "always" }
  if has_any(whole, groups, :sometimes) { "sometimes" } else { "never" }
}

test how_often {
  "CaCO3", "CO3"                 => "always"
  "Cu3(CO3)2(OH)2", "CO3"        => "always"
  "CaC2O4·H2O", "CO3"            => "never"
  "Co3O4", "CO3"                 => "never"
  "AlOOH", "OH"                  => "always"
  "CaSO4·2H2O", "OH"             => "never"
  "MgO·H2O", "OH"                => "never"
  "CaSO4.2H2O", "H2O"            => "always"
  "S8", "S"                      => "always"
  "FeS", "S2"                    => "never"
  "Pb5(PO4,AsO4)3Cl", "PO4"      => "sometimes"
  "Pb5(PO4,AsO4)3Cl", "PO4 AsO4" => "always"
  "Pb5[(P,As)O4]3Cl", "PO4"      => "sometimes"
  "Pb5[(P,As)O4]3Cl", "PO4 AsO4" => "always"
  "Ca2(Si,Al)2O7", "Si2O7"       => "sometimes"
  "Ca5(PO4)3(F,Cl,OH)", "F Cl"   => "sometimes"
}

expect read_group(each("", "Qz", "(F,Cl)", "Ca(OH)2", "Fex", "Fe0.5", "F Cl", "Fe2+")) is none

table Scrap | text: Str {
  water     | "H2O"
  sulfur    | "S"
  iron      | "Fe"
  two       | "2"
  seven     | "7"
  lowered   | "₇"
  many      | "n"
  unknown   | "x"
  dot       | "·"
  plus      | "+"
  open      | "("
  close     | ")"
}

type Scraps = List<Scrap> where it.size <= 4

test "a group that's accepted keeps all that was written" (scraps: Scraps) {
  text = scraps.map(scrap => scrap.text).join("")
  group = read_group(text) else return
  spelled = group.map(atom => {
    count = atom.count else 1
    elements.symbol(atom.element) + if count == 1 { "" } else { "{count}" }
  })

  expect spelled.join("") == text.replace("₇", "7")
}

type Few = Int where 0 <= it < 3
type Step = atom(Few) | vacancy | join | offer

// Builds a formula on a stack, and beside it a plain list of every way to make its choices.
test "agrees with trying every choice" (steps: List<Step>, first: Few, second: Few) {
  var whole: Formula = :atom(0, 1), ways: List<List<Int>> = [[0]]
  var stack = List<(Formula, List<List<Int>>)>()
  for step in steps.first_items(16) {
    if step is :atom(_) | :vacancy { stack.push((whole, ways)) }
    match step {
      :atom(element) => {
        whole = :atom(element, 1)
        ways = [[element]]
      }
      :vacancy => {
        whole = :vacancy
        ways = [[]]
      }
      :join => if stack.pop() is some((other, other_ways)) {
        whole = :chain([other, whole])
        ways = other_ways.flat_map(left => ways.map(right => left + right))
      }
      :offer => if stack.pop() is some((other, other_ways)) {
        whole = :choice([other, whole])
        ways = other_ways + ways
      }
    }

    groups: List<Group> = [first, second].map(element => [Atom { element, count: none }])
    expect has_any(whole, groups, :always) == ways.all(way => way.has(first) or way.has(second))
    expect has_any(whole, groups, :sometimes) == ways.any(way => way.has(first) or way.has(second))

    composition = Composition.of(whole)
    uses = ways.count(way => way.has(first))
    expect composition.required.has(first) == (uses == ways.size)
    expect composition.optional.has(first) == (0 < uses < ways.size)
  }
}

test "one choice may have one group, and another a different one somewhere else" {
  expect how_often("ThSi(O,OH)4", "SiO4 OH") == "always"
  expect how_often("ThSi(O,F)4", "SiO4 F") == "always"
  expect how_often("ThSi(O,OH,F)4", "SiO4 OH") == "sometimes"
}

test "many choices in a row, or deep inside each other, take no time" {
  expect how_often("(O,S)".repeat(200), "OS SO") == "sometimes"
  expect how_often("S(".repeat(30) + "Fe" + ")O".repeat(30), "SO4") == "never"
}

// Each option is spelled out for the model, with a bar at the edge of a bracket or a vacancy.
table Option  | text: Str | spelled: Str {
  sulfur      | "S"       | "S."
  oxygen      | "O"       | "O."
  two_oxygens | "O2"      | "O2."
  hydrogen    | "H"       | "H."
  hydroxide   | "(OH)"    | "|O.H.|"
  vacancy     | "□"       | "|"
}

table Sought | text: Str | spelled: Str {
  sulfur     | "S"       | "S."
  dioxide    | "SO2"     | "S.O2."
  hydroxide  | "OH"      | "O.H."
  three      | "SOH"     | "S.O.H."
  doubled    | "OOH"     | "O.O.H."
}

type Site = List<Option> where 1 <= it.size <= 3
type Sites = List<Site> where it.size <= 5

test "finds a group just where trying every choice finds it" (sites: Sites) {
  var text = "Fe", ways: List<Text> = ["Fe."]
  for site in sites {
    text.add("({site.map(option => option.text).join(",")})")
    ways = ways.flat_map(way => site.map(option => way + option.spelled))
  }

  for first in Sought.all {
    for second in Sought.all {
      found = ways.count(way => way.contains(first.spelled) or way.contains(second.spelled))
      expect how_often(text, "{first.text} {second.text}")
        == if found == ways.size { "always" } else if found > 0 { "sometimes" } else { "never" }
    }
  }
}
