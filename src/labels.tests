const species_list = """
  name,status,formula,refers to
  Silver,species,,
  Galena,species,,
  Pyrite,species,,
  Proustite,species,,
  Quartz,species,,
  Calcite,species,,
  Smithsonite,species,,
  Hemimorphite,species,,
  Almandine,species,,
  Åkermanite,species,,
  Monazite-(Ce),species,,
  Amethyst,variety,,Quartz
  Cone in cone,variety,,Calcite
  Calamine,old name,,Smithsonite; Hemimorphite
  "Silver, ruby",old name,,Proustite
  Native silver,synonym,,Silver
  Garnet,group,,Almandine
  Monazite,group,,Monazite-(Ce)
  Limonite,group,,
  """

// Each part as it's written, and what it comes to.
fn parts_with(label: Str, more_names: Str) -> Text {
  reference = Reference.read("{species_list}\n{more_names}")
  read(label, reference, Mode.of(true, reference)).parts
    .map(part => "{part.written} = {describe(part.reading, reference)}")
    .join(" | ")
}

fn describe(reading: Reading, reference: Reference) -> Text {
  match reading {
    :named(:species(id)) => reference.species[id].name
    :named(:ambiguous(ids)) => "ambiguous{names_of(ids, reference)}"
    :named(:unknown) => "unknown"
    :replaced => "replaced"
    :doubtful(ids) => "doubtful{names_of(ids, reference)}"
  }
}

fn names_of(ids: [SpeciesId], reference: Reference) -> Text {
  ids.map(id => " {reference.species[id].name}").join("")
}

fn parts_of(label: Str) -> Text { parts_with(label, "") }

test parts_of {
  // A label divides outside brackets.
  "Galena,Pyrite&Quartz"                 => "Galena = Galena | Pyrite = Pyrite | Quartz = Quartz"
  "åKERMANITE IN mud"                    => "åKERMANITE = Åkermanite | mud = unknown"
  "on Galena, and Calamine,"             => "Galena = Galena | Calamine = ambiguous Smithsonite Hemimorphite"
  "Galena-on-Quartz"                     => "Galena-on-Quartz = unknown"
  "Galena and/or Pyrite"                 => "Galena and/or Pyrite = unknown"
  "((a), Galena, b) with Quartz"         => "((a), Galena, b) = unknown | Quartz = Quartz"

  // With no parts, or unbalanced brackets, it's looked up whole.
  ", with &"                             => ", with & = unknown"
  "Galena on (Quartz"                    => "Galena on (Quartz = unknown"
  "Galena, )Quartz("                     => "Galena, )Quartz( = unknown"

  // A listed name is never cut up, or picked out of other words.
  "Silver, ruby on cone IN cone"         => "Silver, ruby = Proustite | cone IN cone = Calcite"
  "Silver ,ruby"                         => "Silver ,ruby = Proustite"
  "Silver, rubyish"                      => "Silver = Silver | rubyish = unknown"
  "Native silver, ruby"                  => "Native silver = Silver | ruby = unknown"
  "Massive Galena"                       => "Massive Galena = unknown"
  "Silver, ruby red"                     => "Silver, ruby red = unknown"
  "Grey cone in cone"                    => "Grey cone in cone = unknown"
  "Cone in Quartz"                       => "Cone = unknown | Quartz = Quartz"
  "Monazite-(Ce) & Monazite-(La, Nd)"    => "Monazite-(Ce) = Monazite-(Ce) | Monazite-(La, Nd) = unknown"

  // A mark of doubt covers its own part, which gives each species once, in the list's order.
  "Pyrite OR Galena or pyrite on Quartz" => "Pyrite OR Galena or pyrite = doubtful Galena Pyrite | Quartz = Quartz"
  "Cf.Calamine"                          => "Cf.Calamine = doubtful Smithsonite Hemimorphite"
  "?Silver, ruby"                        => "?Silver, ruby = doubtful Proustite"
  "Quartz (or Garnet, Galena)"           => "Quartz (or Garnet, Galena) = doubtful Galena Quartz Almandine"
  "Massive Galena?"                      => "Massive Galena? = doubtful"
  "Limonite (?)"                         => "Limonite (?) = doubtful"
  "Monazite-(Ce)?"                       => "Monazite-(Ce)? = doubtful Monazite-(Ce)"
  "Monazite-(Ce?)"                       => "Monazite-(Ce?) = doubtful"
  "cf. Fahlore-(Silver)"                 => "cf. Fahlore-(Silver) = doubtful"
  "Fahlore-(Fe) Galena?"                 => "Fahlore-(Fe) Galena? = doubtful"

  // A part that only questions the one before it, past a comma, puts that one in doubt too.
  "Galena, ?"                            => "Galena = doubtful Galena | ? = doubtful"
  "Pyrite, or Galena"                    => "Pyrite = doubtful Pyrite | or Galena = doubtful Galena"
  "Pyrite, replaced by Galena"           => "Pyrite = doubtful Pyrite | replaced by Galena = unknown"

  // Square brackets are read as round ones.
  "Quartz [after Calcite, Galena, Mud]"  => "Quartz [after Calcite, Galena, Mud] = doubtful Galena Quartz Calcite"

  // One part is replaced, and the rest are doubtful until "with", "on" or "in".
  "Quartz PS.AFTER Galena or Pyrite?"    => "Quartz = Quartz | Galena or Pyrite? = replaced"
  "Pseudomorph after cone in cone"       => "cone in cone = replaced"
  "after Galena after Pyrite"            => "Galena = replaced | Pyrite = replaced"
  "after a, b & Pyrite in c, Galena"     => "a = replaced | b = doubtful | Pyrite = doubtful Pyrite | c = unknown | Galena = Galena"
  "after a (on b), Galena"               => "a (on b) = replaced | Galena = doubtful Galena"
  "Quartz after, on Galena"              => "Quartz = Quartz | Galena = replaced"
  "Quartz after"                         => "Quartz = Quartz"
  "ps. after"                            => "ps. after = unknown"
  "Quartz pseudomorph"                   => "Quartz pseudomorph = unknown"

  // Two names count if one is a species that the other allows.
  "Quartz,VAR.Amethyst"                  => "Quartz,VAR.Amethyst = Quartz"
  "Smithsonite(Calamine)"                => "Smithsonite(Calamine) = Smithsonite"
  "Garnet ( var. Almandine )"            => "Garnet ( var. Almandine ) = Almandine"
  "Monazite (Monazite-(Ce))"             => "Monazite (Monazite-(Ce)) = Monazite-(Ce)"
  "Proustite var. Silver, ruby"          => "Proustite var. Silver, ruby = Proustite"

  // An unlisted variety leaves each name to itself.
  "Calamine (var. dry, pale)"            => "Calamine = ambiguous Smithsonite Hemimorphite | dry, pale = unknown"
  "Galena var. Ore-(Ag)"                 => "Galena = Galena | Ore-(Ag) = unknown"

  // All that's inside "(var. …)" is one name.
  "Quartz (var. Calcite (twin))"         => "Quartz = Quartz | Calcite (twin) = unknown"
  "Quartz (var. Amethyst var. Ore)"      => "Quartz = Quartz | Amethyst var. Ore = unknown"
  "Quartz (var. Amethyst?)"              => "Quartz (var. Amethyst?) = doubtful Quartz"

  // Any other pair is doubtful, and so are three names.
  "Quartz var. Calcite"                  => "Quartz var. Calcite = doubtful Quartz Calcite"
  "Mud var. Amethyst"                    => "Mud var. Amethyst = doubtful Quartz"
  "Garnet (Garnet)"                      => "Garnet (Garnet) = doubtful Almandine"
  "Pyrite var. Limonite"                 => "Pyrite var. Limonite = doubtful Pyrite"
  "Quartz (with Calcite)"                => "Quartz (with Calcite) = doubtful Quartz Calcite"
  "Mud (Fahlore-(Silver))"               => "Mud (Fahlore-(Silver)) = doubtful"
  "Quartz var. Calcite (twin)"           => "Quartz var. Calcite (twin) = doubtful Quartz Calcite"

  // These aren't pairs.
  "(Quartz)"                             => "(Quartz) = unknown"
  "var. Amethyst"                        => "var. Amethyst = unknown"
  "Quartz var."                          => "Quartz var. = unknown"
  "Quartz ()"                            => "Quartz () = unknown"
  "Quartz (Amethyst) twin"               => "Quartz (Amethyst) twin = unknown"
}

// What the label's first part comes to.
fn first_part_of(label: Str) -> Text {
  listing = "Or ore,synonym,,Quartz\nAltered,group,,\nBy ore,synonym,,Quartz"
  parts_with(label, listing).cut_text(" | ").0
}

test first_part_of {
  "Galena,,( ? , ? & ? )"       => "Galena = doubtful Galena"
  "Galena, OR"                  => "Galena = doubtful Galena"
  "Galena, Replaced By(Pyrite)" => "Galena = doubtful Galena"
  "Quartz var. Ore, ?"          => "Quartz var. Ore = doubtful Quartz"
  "replaced by Galena, ?"       => "replaced by Galena = doubtful"
  "replaced by Galena?"         => "replaced by Galena? = doubtful"
  "after Galena, ?"             => "Galena = replaced"

  // The next part has to be an afterthought, with nothing but commas before it.
  "Galena, Pyrite?"             => "Galena = Galena"
  "Galena, cf. ?"               => "Galena = Galena"
  "Galena, (? and ?)"           => "Galena = Galena"
  "Galena, ()"                  => "Galena = Galena"
  "Galena, (or Pyrite)"         => "Galena = Galena"
  "Galena, replaced"            => "Galena = Galena"
  "Galena, Pyrite or Quartz"    => "Galena = Galena"
  "Galena, Pyrite, ?"           => "Galena = Galena"
  "Galena, & ?"                 => "Galena = Galena"
  "Galena with, or Pyrite"      => "Galena = Galena"

  // Its words have no effect inside a listed name.
  "Galena, or ore"              => "Galena = Galena"
  "Galena, altered to Pyrite"   => "Galena = Galena"
  "Galena, replaced by ore"     => "Galena = Galena"
}

test "names that differ only in the spaces around a mark keep their own meanings" {
  expect parts_with("Silver,ruby & Silver, ruby & Silver , ruby", "\"Silver,ruby\",synonym,,Galena")
    == "Silver,ruby = Galena | Silver, ruby = Proustite | Silver , ruby = unknown"
}

test "a bracket in a listed name never lets the label divide inside brackets" {
  label = each("Ore (a, Galena, b)", "(a, Galena, ore)", "Ore (a on Galena")
  expect parts_with(label, "Ore (a,synonym,,Pyrite\nore),synonym,,Pyrite") == "{label} = unknown"
}

test "a listed name keeps its square brackets, even if they're unbalanced" {
  name = each("Ore [old]", "Ore [old", "ore]", "Galena [after Quartz]")
  listing = "{name},synonym,,Pyrite"
  expect parts_with("{name} on Calcite", listing) == "{name} = Pyrite | Calcite = Calcite"
  expect parts_with("Pyrite [{name}]", listing) == "Pyrite [{name}] = Pyrite"
}

test "square brackets stand for a listed name's round ones, but not the other way about" {
  expect parts_of("Monazite-[Ce]") == "Monazite-[Ce] = Monazite-(Ce)"
  expect parts_with("Ore (old)", "Ore [old],synonym,,Pyrite") == "Ore (old) = doubtful"
  expect parts_with("Ore [a] & Ore (a)", "Ore [a],synonym,,Pyrite\nOre (a),synonym,,Galena")
    == "Ore [a] = Pyrite | Ore (a) = Galena"
}

test "a name that's listed with square brackets beats a longer one that needs them round" {
  expect parts_with("Ore [a] on b", "Ore [a],synonym,,Pyrite\nOre (a) on b,synonym,,Galena")
    == "Ore [a] = Pyrite | b = unknown"
}

table Scrap   | text: Str {
  quartz      | "Quartz"
  amethyst    | "Amethyst"
  calamine    | "Calamine"
  silver      | "Silver"
  ruby        | "ruby"
  hyphen      | "Monazite-"
  accent      | "Åkermanite"
  comma       | ","
  on          | "on"
  after       | "after"
  pseudomorph | "ps."
  variety     | "var."
  query       | "?"
  open        | "("
  close       | ")"
  bracketed   | "( Quartz )"
}

type Scraps = List<Scrap> where it.size <= 10

test "any jumble of words keeps all its names, whatever its case and spacing" (scraps: Scraps) {
  reference = Reference.read(species_list)
  mode = Mode.of(true, reference)
  label = scraps.map(scrap => scrap.text).join(" ")
  parts = read(label, reference, mode).parts
  for word in ["Quartz", "Amethyst", "Calamine", "Silver", "ruby", "Monazite-", "Åkermanite", "?"] {
    expect parts.sum(part => part.written.count(word)) == label.count(word)
  }

  var cramped = label.upper_ascii().replace(". ", ".")
  for mark in [",", "?", "(", ")"] {
    cramped = cramped.replace(" {mark}", mark).replace("{mark} ", mark)
  }

  expect read(cramped, reference, mode).parts.map(part => part.reading)
    == parts.map(part => part.reading)
}

test "a jumble is read alike, whichever of its brackets are square" (scraps: Scraps) {
  reference = Reference.read(species_list)
  mode = Mode.of(true, reference)
  label = scraps.map(scrap => scrap.text).join(" ")
  round = read(label, reference, mode).parts
  for (open, close) in [("[", "]"), ("[", ")"), ("(", "]")] {
    expect read(label.replace("(", open).replace(")", close), reference, mode).parts
      == round.map(part => Part {
        ..part,
        written: part.written.replace("(", open).replace(")", close),
      })
  }
}

test "listing a label cures it, alone or inside a longer one" {
  name = each("Galena?", "Galena or Quartz", "Galena after Quartz", "Galena (Quartz)", "var. Ore")
  listing = "{name},synonym,,Pyrite"
  expect parts_with(name, listing) == "{name} = Pyrite"
  expect parts_with("Silver, {name} & Calcite", listing)
    == "Silver = Silver | {name} = Pyrite | Calcite = Calcite"
}
