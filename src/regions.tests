import ./fixtures { collection_of, rows_of }

const rows = """
  1,Galena; Pyrite; Quartz,Cornwall
  2,Galena,England
  3,Amethyst,Spain
  4,Glance,Europe
  5,Gold,Mars
  """

test "a region counts each specimen and species inside it once" {
  collection = collection_of(rows)
  regions = Regions.of(collection, 2)
  expect rows_of(by_region(collection, regions))
    == ["Europe 4 80% 3", "England 2 40% 3", "Spain 1 20% 1", "(no place) 1 20% 1"]
  expect rows_of(by_class_and_region(collection, regions))
    == ["Europe 2 2 .", "England 2 1 .", "Spain . 1 ."]
}

test "the depth decides which places are regions, and changes no count" {
  collection = collection_of(rows)
  expect rows_of(by_region(collection, Regions.of(collection, 1)))
    == ["Europe 4 80% 3", "(no place) 1 20% 1"]
  expect rows_of(by_region(collection, Regions.of(collection, 3))).has("Cornwall 1 20% 3")
}
