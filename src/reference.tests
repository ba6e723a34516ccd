import ./fixtures { mistakes_from }

const header = "name,status,formula,refers to\n"

const list = """
  Amethyst,variety,SiO2,Quartz
  Quartz,species,SiO2,
  Amethystine quartz,old name,,amethyst
  Smithsonite,species,ZnCO3,
  Hemimorphite,species,Zn4Si2O7(OH)2·H2O,
  Calamine,old name,,Smithsonite; Hemimorphite
  Galmei,synonym,,Calamine
  Zinc spar,old name,,Smithsonite
  Zinc spar,old name,,Hemimorphite
  Silex,old name,,Quartz; Amethyst
  Schorl,species,,
  Elbaite,species,,
  Schorl,old name,,Elbaite
  Aphrizite,variety,,Schorl
  Garnet,group,,Pyrope
  Pyrope,species,Mg3Al2(SiO4)3,
  Carbuncle,old name,,Garnet
  Limonite,group,,
  """

fn describe(reference: Reference, name: Str) -> Text {
  match reference.resolve(name) {
    :species(id) => reference.species[id].name
    :ambiguous(ids) => "({ids.map(id => reference.species[id].name).join(" ")})?"
    :unknown => "unknown"
  }
}

fn meaning_of(name: Str) -> Text { describe(Reference.read(header + list), name) }

test meaning_of {
  " QUARTZ "            => "Quartz"
  "Amethyst"            => "Quartz"
  "Amethystine  quartz" => "Quartz"
  "Silex"               => "Quartz"
  "Calamine"            => "(Smithsonite Hemimorphite)?"
  "Galmei"              => "(Smithsonite Hemimorphite)?"
  "Zinc spar"           => "(Smithsonite Hemimorphite)?"
  "Schorl"              => "(Schorl Elbaite)?"
  "Aphrizite"           => "Schorl"
  "Garnet"              => "(Pyrope)?"
  "Carbuncle"           => "(Pyrope)?"
  "Limonite"            => "()?"
  "Quartz?"             => "unknown"
}

test "a variety isn't a species, even if it has a formula" {
  expect Reference.read(header + list).species.map(each => each.name).join(" ")
    == "Quartz Smithsonite Hemimorphite Schorl Elbaite Pyrope"
}

fn mistakes_in(rows: Str) -> Text { mistakes_from(() => Reference.read(header + rows)) }

test mistakes_in {
  ""                            => ""
  "A,mineral,,"                 => "2: the status must be species, old name, synonym, variety or group"
  ",species,S,"                 => "2: expected one name, with no semicolon"
  "A;B,species,S,"              => "2: expected one name, with no semicolon"
  "A,species,S,B"               => "2: A is a species, so it can't refer to another name"
  "A,species,Qz,\nB,variety,,A" => `2: can't read the formula of A: unknown element at "Qz"`
  "A,species,S,\na,species,C,"  => "3: a is already listed as a species"
  "A,variety,,"                 => "2: A doesn't say what it refers to"
  "A,variety,,B"                => "2: A refers to B, which isn't listed"
  "A,synonym,,B\nB,synonym,,A"  => "2: A only leads in a circle | 3: B only leads in a circle"
}

type OldName = Int where 0 <= it < 4
type AnyName = Int where 0 <= it < 7

// N0 to N3 are old names, which may refer to each other in any tangle. N4 to N6 are species.
test "a name resolves just if all its paths end at one species" (links: List<(OldName, AnyName)>) {
  all_links = links + [(0, 4), (1, 0), (2, 5), (3, 2)]
  rows = all_links.map(((from, to)) => "N{from},old name,,N{to}\n").join("")
  reference = Reference.read(header + rows + "N4,species,,\nN5,species,,\nN6,species,,\n")
  expect reference.species.size == 3

  for start in 0..7 {
    var reached = Set.of([start])
    for _ in 0..7 {
      for (from, to) in all_links {
        if reached.has(from) { reached.add(to) }
      }
    }

    ends = [4, 5, 6].filter(name => reached.has(name)).map(name => "N{name}")
    expected = if ends.size == 1 { ends[0] } else { "({ends.join(" ")})?" }
    expect describe(reference, "N{start}") == expected
  }
}

data Link { from: AnyName, to: AnyName, is_group: Bool = false }

// Here N0 to N2 are species, and any name may also be a variety or a group.
test "no other row adds a species, or makes an uncertain name certain" (links: List<Link>) {
  all_links = links + [3, 4, 5, 6].map(from => Link { from, to: from - 3 })
  rows = all_links.map(link => {
    "n{link.from},{if link.is_group { "group" } else { "Variety" }},S,N{link.to}\n"
  })

  reference = Reference.read(header + "N0,species,,\n{rows.join("")}N1,species,,\nN2,species,,\n")
  expect reference.species.map(each => each.name) == ["N0", "N1", "N2"]

  for start in 0..7 {
    var reached = Set.of([start]), is_group = false
    for _ in 0..7 {
      for link in all_links {
        // A reference to a species' name stops there, though a label with that name goes on.
        if link.from != start and (link.from < 3 or not reached.has(link.from)) { continue }
        reached.add(link.to)
        is_group = is_group or link.is_group
      }
    }

    ends = [0, 1, 2].filter(name => reached.has(name)).map(name => "N{name}")
    expected = if ends.size == 1 and not is_group { ends[0] } else { "({ends.join(" ")})?" }
    expect describe(reference, "N{start}") == expected
  }
}
