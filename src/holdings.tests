import ./fixtures { collection_of, four_classes, rows_of }

// The section's rows and any line of other classes, without the note that's always there.
fn class_rows(rows: Str, limit: Int?, rules: Str = four_classes) -> List<Text> {
  collection = collection_of(rows, rules: rules)
  rows_of(by_class(collection, Headings.of(collection, limit)))
    .filter(row => not row.starts_with("A specimen counts"))
}

test "the largest classes are kept in the rules' order, and the earlier wins a tie" {
  expect class_rows("1,Quartz,\n2,Quartz,\n3,Sphalerite,\n4,Pyrite,", 2) == [
    "Iron 1 1 1 100% ####################",
    "Oxides 2 1 1 100% ####################",
    "(other classes) 1 1 2 50% ##########----------",
    "(no class) . . 1 0% --------------------",
    "Other classes: Lead, Zinc",
  ]
}

test "a specimen in several joined classes counts once, and (no class) takes no class's place" {
  rows = "1,Quartz; Gold,\n2,Quartz; Gold,\n3,Galena; Pyrite; Sphalerite; Gold,"
  expect class_rows(rows, 1) == [
    "Oxides 2 1 1 100% ####################",
    "(other classes) 1 3 3 100% ####################",
    "(no class) 3 1 1 100% ####################",
    "Other classes: Lead, Iron, Zinc",
  ]
}

test "nothing is joined if there's room for every class" {
  rules = each(four_classes, "")
  expect class_rows("1,Quartz,", each(4, 5, Int.max_value()), rules)
    == class_rows("1,Quartz,", none, rules)
}

test "one line names all the joined classes, however many there are" {
  names = List.filled_by(78, at => "Class {at}")
  rules = names.map(name => "{name}: has O").join("\n")
  expect class_rows("1,Quartz,", 1, rules).last() == "Other classes: {names[1..].join(", ")}"
}

test "a class that's called (other classes) isn't mixed up with the joined ones" {
  expect class_rows("1,Quartz,", 1, "(other classes): has O\nRest: otherwise") == [
    "(other classes) 1 1 1 100% ####################",
    "(other classes) . . 4 0% --------------------",
    "Other classes: Rest",
  ]
}
