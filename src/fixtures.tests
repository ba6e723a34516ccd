import ./catalog
import ./classes { Classes }
import ./collection { Collection }
import ./labels { Mode }
import ./places { Places }
import ./reference { Reference }

const species = """
  name,status,formula,refers to
  Quartz,species,SiO2,
  Galena,species,PbS,
  Sphalerite,species,"(Zn,Fe)S",
  Pyrite,species,FeS2,
  Gold,species,Au,
  Amethyst,variety,,Quartz
  Glance,old name,,Galena; Sphalerite
  """

const two_classes = "Sulfides: has S\nOxides: has O"
pub const four_classes = "Lead: has Pb\nIron: has Fe\nZinc: may have Zn\nOxides: has O"
const outline = "Europe\n  England\n    Cornwall\n  Spain\nAmerica\n  Peru\n  Chile"

// A collection with these rows in its catalog, and the small lists above.
pub fn collection_of(
  rows: Str,
  hierarchy: Str = outline,
  more_species: Str = "",
  reads_labels: Bool = false,
  rules: Str = two_classes,
  header: Str = "number,minerals,locality",
) -> Collection {
  reference = Reference.read("{species}\n{more_species}")
  places = Places.read(hierarchy)
  mode = Mode.of(reads_labels, reference)
  specimens = catalog.read("{header}\n{rows}", reference, places, mode)
  Collection.new(reference, Classes.read(rules, reference), places, specimens)
}

// A section's lines below its column titles, with one space between words.
pub fn rows_of(section: Str) -> List<Text> {
  section.lines()[3..].map(line => line.words().list().join(" "))
}
