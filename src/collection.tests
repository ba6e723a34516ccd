import ./fixtures { collection_of }

test "a specimen counts once under each species, and once in a class that two of them share" {
  collection = collection_of("1,Galena; Pyrite; Quartz; Amethyst,\n2,Galena,\n2,Galena,\n3,Glance,")
  expect collection.specimens.size == 3
  expect collection.listed.map(id => "{collection.species_name(id)} {collection.by_species.of(id)}")
    == ["Galena 2", "Gold 0", "Pyrite 1", "Quartz 1", "Sphalerite 0"]
  expect collection.by_class.of(0) == 2 and collection.by_class.of(1) == 1
}
