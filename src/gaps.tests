import ./fixtures { collection_of, rows_of }

test "classes rank by their missing species, and an ambiguous name fills no gap" {
  collection = collection_of("1,Amethyst; Glance,")
  expect rows_of(in_classes(collection, 9))[..2]
    == ["Sulfides 3 Galena*, Pyrite, Sphalerite*", "(no class) 1 Gold"]
  expect rows_of(in_classes(collection, 1))[..2] == ["Sulfides 3 Galena*, …", "… and 1 more"]
}

test "an optional element fills no gap" {
  collection = collection_of("1,Sphalerite; Quartz; Gold,")
  expect rows_of(in_elements(collection, 9)) == ["Fe 1 Pyrite", "Pb 1 Galena"]
}

test "an empty region stands for those inside it" {
  collection = collection_of("1,Gold,Spain")
  expect rows_of(in_regions(collection, Regions.of(collection, 3), 9))
    == ["America 2", "England, Europe 1"]
}

test "a class that a region lacks ranks by how many specimens it would be expected to have" {
  collection = collection_of("1,Quartz,Peru\n2,Quartz,Chile\n3,Galena,Spain\n4,Quartz,Cornwall")
  expect rows_of(in_classes_by_region(collection, Regions.of(collection, 2), 9))[..3]
    == ["Spain, Europe Oxides 0.8", "America Sulfides 0.5", "England, Europe Sulfides 0.3"]
}
