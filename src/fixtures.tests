import ./catalog
import ./classes { Classes }
import ./collection { Collection }
import ./input { Mistakes }
import ./labels { Mode }
import ./places { Places }
import ./reference { Reference }

const species = """
  name,status,formula,refers to
  Quartz,species,SiO2,
  Galena,species,PbS,
  Sphalerite,species,"(Zn,Fe)S",
  Pyrite,species,FeS2,
  Gold,species,Au,
  Amethyst,variety,,Quartz
  Glance,old name,,Galena; Sphalerite
  """

const two_classes = "Sulfides: has S\nOxides: has O"
pub const four_classes = "Lead: has Pb\nIron: has Fe\nZinc: may have Zn\nOxides: has O"
const outline = "Europe\n  England\n    Cornwall\n  Spain\nAmerica\n  Peru\n  Chile"

// A collection with these rows in its catalog, and the small lists above.
pub fn collection_of(
  rows: Str,
  hierarchy: Str = outline,
  more_species: Str = "",
  reads_labels: Bool = false,
  rules: Str = two_classes,
  header: Str = "number,minerals,locality",
) -> Collection {
  reference = Reference.read("{species}\n{more_species}")
  places = Places.read(hierarchy)
  mode = Mode.of(reads_labels, reference)
  specimens = catalog.read("{header}\n{rows}", reference, places, mode)
  Collection.new(reference, Classes.read(rules, reference), places, specimens, mode)
}

// A section's lines below its column titles, with one space between words.
pub fn rows_of(section: Str) -> List<Text> {
  section.lines()[3..].map(line => line.words().list().join(" "))
}

// The mistakes that a file's reader finds, each with its line. It's empty if there are none.
pub fn mistakes_from<T: Owned>(read_file: fn() -> T fails Mistakes) -> Text {
  _ = read_file() catch e {
    return e.list.map(each => "{each.line}: {each.problem}").join(" | ")
  }

  ""
}

// The text with its digits and signs as superscripts.
pub fn raised(text: Str) -> Text { typeset(text, "⁰¹²³⁴⁵⁶⁷⁸⁹⁺⁻") }

// The text with its digits, its signs and each x and n as subscripts.
pub fn lowered(text: Str) -> Text { typeset(text, "₀₁₂₃₄₅₆₇₈₉₊₋ₓₙ") }

fn typeset(text: Str, typeface: Str) -> Text {
  var spelling: Text = text
  for at, char in typeface.char_list() {
    spelling = spelling.replace("0123456789+-xn"[at..at + 1], "{char}")
  }

  spelling
}
