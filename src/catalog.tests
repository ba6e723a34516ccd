const species_list = """
  name,status,formula,refers to
  Quartz,species,SiO2,
  Galena,species,PbS,
  Amethyst,variety,,Quartz
  Glance,old name,,Galena; Quartz
  """

const outline = "England\n  Cornwall\n  Devon\nPeru"

// Each specimen's number, species and origin.
fn specimens_in(rows: Str) -> Text {
  reference = Reference.read(species_list)
  places = Places.read(outline)
  read("number,minerals,locality\n{rows}", reference, places, :whole)
    .map(specimen => {
      names = specimen.species.map(id => reference.species[id].name).join("+")
      origin = if specimen.origin is :place(id) { places.all[id].name } else { "{specimen.origin}" }
      "{specimen.number} [{names}] {origin}"
    })
    .join(" | ")
}

test specimens_in {
  ""                                  => ""
  "1,Galena; Quartz,Peru"             => "1 [Galena+Quartz] Peru"
  "1,Amethyst; quartz; Quartz,Peru"   => "1 [Quartz] Peru"
  "1,Glance; Mud,Mars\n2,,"           => "1 [] unresolved | 2 [] unrecorded"
  "1,Galena,England\n2,Galena,\n 1 ,Quartz,Devon" => "1 [Galena+Quartz] Devon | 2 [Galena] unrecorded"
  "1,Galena,Devon\n1,Galena,"         => "1 [Galena] Devon"
  "1,Galena,Devon\n1,Quartz,Cornwall" => "1 [Galena+Quartz] conflicting"
  "1,Galena,Devon\n1,Quartz,Mars"     => "1 [Galena+Quartz] unresolved"
}

expect specimens_in("1,Quartz,\n,Galena,") fails input.Mistakes {
  list: [Mistake { line: 3, problem: "the specimen has no number" }],
}
