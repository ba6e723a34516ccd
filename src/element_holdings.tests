import ./fixtures { collection_of, rows_of }

test "iron is required by pyrite and optional in sphalerite, and the two are never added" {
  collection = collection_of("1,Sphalerite; Galena,\n2,Sphalerite,\n3,Pyrite,")
  sections = by_element(collection).split_text("\n\n").list()
  expect rows_of(sections[0]) == ["S 3 3 3", "Fe 1 1 1", "Pb 1 1 1"]
  expect rows_of(sections[1])[..2] == ["Fe 2 1 1", "Zn 2 1 1"]
}
