import ./fixtures { collection_of, rows_of }

const rows = """
  1,Quartz; Amethyst; Gold,Peru
  2,Amethyst,Peru
  3,Quartz,
  4,Pyrite; Galena; Quartz,Spain
  5,Pyrite,Chile
  6,Glance,Chile
  """

test "places rank by their species" {
  expect rows_of(richest_places(collection_of(rows), 2))
    == ["Spain, Europe 3 1", "Peru, America 2 2", "… and 1 more"]
}

test "two names on one specimen aren't a repeat" {
  collection = collection_of(rows)
  expect rows_of(most_repeated(collection, 9)) == ["Quartz 4 67% 2", "Pyrite 2 33% 2"]
  expect rows_of(repeats_from_one_place(collection, 9)) == ["Quartz 2 Peru, America"]
  expect most_repeated(collection_of("1,Quartz; Amethyst,"), 9).ends_with("None.\n")
}

test "a sole example is marked if another specimen's ambiguous name could be the same" {
  expect rows_of(sole_examples(collection_of(rows)))[..2] == ["Galena* 4 Spain", "Gold 1 Peru"]
  expect rows_of(sole_examples(collection_of("1,Galena; Glance,"))) == ["Galena 1"]
}

test "a sole example shows only the first of its localities" {
  expect rows_of(sole_examples(collection_of("1,Gold,Peru\n1,Gold,Chile\n1,Gold,Spain")))
    == ["Gold 1 Peru (and 2 more)"]
}

test "tied repeats are in the order of the alphabet, whatever their accents and case" {
  names = "Quartz; baryte; Åkermanite"
  collection = collection_of(
    "1,{names},Peru\n2,{names},Peru",
    more_species: "baryte,species,,\nÅkermanite,species,,",
  )
  for section in [most_repeated(collection, 9), repeats_from_one_place(collection, 9)] {
    expect rows_of(section).map(row => "{row.cut(' ').0}") == ["Åkermanite", "baryte", "Quartz"]
  }
}
