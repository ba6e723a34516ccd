import ./fixtures { collection_of, rows_of }

test "a label is shown if it isn't listed whole and gave a species" {
  rows = """
    1,Amethyst on Gold & Quartz; AMETHYST ON GOLD & QUARTZ,
    2,Gold; Mud on Glance; with Pyrite,
    3,With pyrite,
    """
  collection = collection_of(rows, reads_labels: true)
  expect rows_of(read_in_parts(collection, 2))
    == ["with Pyrite 2 Pyrite", "Amethyst on Gold & Quartz 1 Quartz, Gold"]
  expect rows_of(read_in_parts(collection, 1)) == ["with Pyrite 2 Pyrite", "… and 1 more"]
}

test "every replaced part is listed, and none is held or starred" {
  rows = "1,Gold after Glance,\n2,Gold after pyrite; Quartz after Pyrite,\n3,after PYRITE,"
  collection = collection_of(rows, reads_labels: true)
  expect rows_of(replaced(collection, 1)) == ["pyrite 2 2, …", "Glance 1 1"]
  expect collection.by_species.keys().map(id => "{collection.species_name(id)}")
    == ["Gold", "Quartz"]
  expect not collection.listed.any(id => collection.may_be_hidden(id))
  expect not collection.specimens.any(specimen => specimen.has_unresolved_name())
}
