import ./fixtures { collection_of, rows_of }

test "an unresolved name is listed once, with each specimen that has it" {
  collection = collection_of("1,Glance; Quartz,\n2,Mud; MUD,\n3,mud,\n4,Mud,")
  expect rows_of(names(collection, 2)) == [
    "Mud 3 not in the reference list; see 2, 3, …",
    "Glance 1 ambiguous: Galena, Sphalerite; see 1",
  ]
}

test "a locality is listed if any part of it isn't matched" {
  collection = collection_of("1,,Mars\n2,,\"Lima, Peru\"\n3,,Peru\n4,,")
  expect rows_of(localities(collection, 9)) == [
    "Lima, Peru 1 matched only as far as Peru, America; see 2",
    "Mars 1 not in the list of places; see 1",
  ]
}

test "blank cells and shared numbers are listed" {
  collection = collection_of("1,,Peru\n2,Gold,\n3,Gold,Peru\n3,Quartz,Spain\n4,Gold,Peru")
  expect rows_of(entries(collection)) == [
    "No mineral is named 1 1",
    "No locality is given 1 2",
    "Several rows have one number 1 3",
    "Its rows disagree on the place 1 3",
  ]
}

test "a catalog's control characters never reach the terminal" {
  expect not names(collection_of("\u{1b}[1,\u{1b}[2J,"), 9).has('\u{1b}')
}

test "one long locality doesn't widen every row" {
  collection = collection_of("1,,{"long story ".repeat(900)}\n2,,Mars")
  expect localities(collection, 9).lines().all(line => line.size < 160)
}

test "a doubtful part is listed as it's written, and stars what it could be" {
  collection =
    collection_of("1,Pyrite or Glance on Quartz,\n2,Mud?; Gold; Gold?,", reads_labels: true)
  expect rows_of(names(collection, 2)) == [
    "Gold? 1 doubtful: Gold; see 2",
    "Mud? 1 doubtful; see 2",
    "Pyrite or Glance 1 doubtful: Galena, Sphalerite, …; see 1",
  ]

  expect collection.listed.map(id => collection.hedged_name(id))
    == ["Galena*", "Gold", "Pyrite*", "Quartz", "Sphalerite*"]
}

test "a wording has a row for each reason that it's unresolved" {
  rows = "1,Glance,\n2,Gold after Mud & glance,\n3,Glance; after Mud & Glance,"
  expect rows_of(names(collection_of(rows, reads_labels: true), 2)) == [
    "Glance 2 ambiguous: Galena, Sphalerite; see 1, 3",
    "glance 2 doubtful: Galena, Sphalerite; see 2, 3",
  ]
}
