import ./fixtures { collection_of, four_classes, rows_of }

const rows = """
  1,Galena; Pyrite; Quartz,Cornwall
  2,Galena,England
  3,Amethyst,Spain
  4,Glance,Europe
  5,Gold,Mars
  """

test "a region counts each specimen and species inside it once" {
  collection = collection_of(rows)
  regions = Regions.of(collection, 2)
  expect rows_of(by_region(collection, regions))
    == ["Europe 4 80% 3", "England 2 40% 3", "Spain 1 20% 1", "(no place) 1 20% 1"]
  expect rows_of(by_class_and_region(collection, regions, Headings.of(collection, none)))
    == ["Europe 2 2 .", "England 2 1 .", "Spain . 1 ."]
}

test "the depth decides which places are regions, and changes no count" {
  collection = collection_of(rows)
  expect rows_of(by_region(collection, Regions.of(collection, 1)))
    == ["Europe 4 80% 3", "(no place) 1 20% 1"]
  expect rows_of(by_region(collection, Regions.of(collection, 3))).has("Cornwall 1 20% 3")
}

// The column titles and the rows, when only the largest of four classes is kept.
fn joined_table(catalog_rows: Str) -> List<Text> {
  collection = collection_of(catalog_rows, rules: four_classes)
  section = by_class_and_region(collection, Regions.of(collection, 2), Headings.of(collection, 1))
  section.lines()[2..].map(line => line.words().list().join(" "))
}

test "a specimen in several joined classes counts once in each of its regions" {
  expect joined_table("1,Quartz,Spain\n2,Quartz; Gold,Spain\n3,Galena; Pyrite,Cornwall")
    == ["Region Oxides (other classes) (no class)", "Europe 2 1 1", "England . 1 .", "Spain 2 . 1"]
}

test "the joined classes have a column just if they have a specimen, even one with no place" {
  expect joined_table("1,Galena,Europe") == ["Region Lead", "Europe 1"]
  expect joined_table("1,Galena,Europe\n2,Quartz,") == ["Region Lead (other classes)", "Europe 1 ."]
}

// The Region column of both tables, from the row of `name`, which is at this level, to the end.
fn region_columns(name: Str, level: Int) -> List<List<Text>> {
  names = List.filled_by(level - 1, at => "Outer{at}") + [name]
  outline = List.filled_by(level, at => " ".repeat(at) + names[at]).join("\n")
  collection = collection_of("1,Galena,{name}", outline)
  regions = Regions.of(collection, level)
  [
    by_region(collection, regions),
    by_class_and_region(collection, regions, Headings.of(collection, none)),
  ].map(section => section.lines()[2 + level..].map(line => "{line.cut_text("  1").0.trim_end()}"))
}

table Letter | text: Str {
  narrow     | "w"
  accented   | "é"
  wide       | "石"
  joined     | "👩‍🔬"
}

type Length = Int where 1 <= it <= 80
type Name = List<(Letter, Length)> where 1 <= it.size <= 4

fn expect_indent_at_every_level(name: Str) {
  at_top = region_columns(name, 1)
  expect at_top.all(lines => lines.join("").replace(" ", "") == name.replace(" ", ""))
  for level in [2, 3, 40] {
    expect region_columns(name, level)
      == at_top.map(lines => lines.map(line => "  ".repeat(level - 1) + line))
  }
}

test "a name is wrapped as at the top level, and each line has its region's indent" (name: Name) {
  expect_indent_at_every_level(name.map(((letter, length)) => letter.text.repeat(length)).join(" "))
}

test "a name that only just fits, or just doesn't, keeps its indent" {
  expect_indent_at_every_level(each("", "Isle of ") + "w".repeat(each(60..75)))
  expect_indent_at_every_level(Letter.joined.text.repeat(36))
}
