import ./fixtures { collection_of, four_classes, rows_of }

const rows = """
  1,Galena; Pyrite; Quartz,Cornwall
  2,Galena,England
  3,Amethyst,Spain
  4,Glance,Europe
  5,Gold,Mars
  """

test "a region counts each specimen and species inside it once" {
  collection = collection_of(rows)
  regions = Regions.of(collection, 2)
  expect rows_of(by_region(collection, regions))
    == ["Europe 4 80% 3", "England 2 40% 3", "Spain 1 20% 1", "(no place) 1 20% 1"]
  expect rows_of(by_class_and_region(collection, regions, Headings.of(collection, none)))
    == ["Europe 2 2 .", "England 2 1 .", "Spain . 1 ."]
}

test "the depth decides which places are regions, and changes no count" {
  collection = collection_of(rows)
  expect rows_of(by_region(collection, Regions.of(collection, 1)))
    == ["Europe 4 80% 3", "(no place) 1 20% 1"]
  expect rows_of(by_region(collection, Regions.of(collection, 3))).has("Cornwall 1 20% 3")
}

// The column titles and the rows, when only the largest of four classes is kept.
fn joined_table(catalog_rows: Str) -> List<Text> {
  collection = collection_of(catalog_rows, rules: four_classes)
  section = by_class_and_region(collection, Regions.of(collection, 2), Headings.of(collection, 1))
  section.lines()[2..].map(line => line.words().list().join(" "))
}

test "a specimen in several joined classes counts once in each of its regions" {
  expect joined_table("1,Quartz,Spain\n2,Quartz; Gold,Spain\n3,Galena; Pyrite,Cornwall")
    == ["Region Oxides (other classes) (no class)", "Europe 2 1 1", "England . 1 .", "Spain 2 . 1"]
}

test "the joined classes have a column just if they have a specimen, even one with no place" {
  expect joined_table("1,Galena,Europe") == ["Region Lead", "Europe 1"]
  expect joined_table("1,Galena,Europe\n2,Quartz,") == ["Region Lead (other classes)", "Europe 1 ."]
}
